// Requests that race are compared with a small model that takes them one at a time.
import concurrency_check { Timing }
import tasks
import server/scenarios { udp_connect_to }
import ./helpers { App, send, with_server }

with scenarios

// In these steps every estimate is ample, so an answer shows exactly which changes it took in.
type Step =
  | register(number: Int, name: Text, rate: Int)
  | remove(number: Int, name: Text)
  | cap(number: Int, name: Text, rate: Int)
  | estimate(number: Int)

data Model {
  streams: List<(Text, Int)> = [],
  caps: Map<Text, Int> = Map(),
  last_change: Int = 0,
  last_estimate: Int = 0,
}

fn Step.request(self, token: Str) -> Text {
  match self {
    :register(number, name, rate) => "register {number} {token} {name} 0 0 {rate} 1"
    :remove(number, name) => "remove {number} {token} {name}"
    :cap(number, name, rate) => "cap {number} {token} {name} {rate}"
    :estimate(number) => "estimate {number} {token} 1000"
  }
}

fn Model.reply(edit self, step: Step) -> Text {
  match step {
    :register(number, name, rate) => {
      if number < @last_change { return "error register {number} stale\n" }
      @last_change = number
      match @streams.find_where(stream => stream.0 == name) {
        some(at) => @streams[at] = (name, rate)
        none => @streams.push((name, rate))
      }

      "ok register {number}\n"
    }
    :remove(number, name) => {
      if number < @last_change { return "error remove {number} stale\n" }
      @last_change = number
      @streams.retain(stream => stream.0 != name)
      @caps.swap_remove(name)
      "ok remove {number}\n"
    }
    :cap(number, name, rate) => {
      if number < @last_change { return "error cap {number} stale\n" }
      if @streams.all(stream => stream.0 != name) { return "error cap {number} unknown_stream\n" }
      @last_change = number
      @caps[name] = rate
      "ok cap {number}\n"
    }
    :estimate(number) => {
      if number < @last_estimate { return "error estimate {number} stale\n" }
      @last_estimate = number
      "ok estimate {number} 1000\n"
        + @streams
          .map(((name, rate)) => "{name} {min(rate, @caps.get(name) else rate)} running\n")
          .join("")
    }
  }
}

test "changes and estimates that race are answered as if they came one at a time" {
  callers: List<List<Step>> = [
    [:register(1, "audio", 10), :register(4, "audio", 11), :remove(7, "camera")],
    [:register(2, "camera", 20), :remove(6, "audio"), :register(8, "screen", 30)],
    [:cap(3, "audio", 5), :cap(5, "camera", 15), :cap(9, "screen", 25)],
    [:estimate(1), :estimate(3), :estimate(5)],
    [:estimate(2), :estimate(4), :estimate(6)],
  ]
  with_server(() => {
    token = App([]).token
    for caller in 0..callers.size { udp_connect_to("caller-{caller}", 8090) }
    histories = simulate(only: [], () => tasks.map_index(callers.size, caller => {
      callers[caller].map(
        step => concurrency_check.call(step, Timing { gaps: [0s, 1ms, 150ms] }, sent => {
          send(sent.request(token), "caller-{caller}")
        })
      )
    }))

    calls = concurrency_check.merge(histories)
    violation = concurrency_check.find_violation(Model {}, calls, (model, call) => {
      call.result == model.reply(call.request)
    })

    expect violation is none
  })
}
