// Runs the built server over real sockets: with the largest senders, with as many senders as one
// address may have, with too little memory, with a log that nobody reads, and with no port.
import exec
import net
import tasks
import ./callers { Caller, Sender, lines_of, long_named_streams }
import ./servers { max_senders_per_address, max_streams, with_server }

const max_rate = 1_000_000_000_000
const socket_count = 50

// Each stream has the longest name and a priority of its own, and needs 1/256 of the largest rate.
fn try_largest_sender(caller: Caller) {
  token = caller.open()
  minimum = max_rate / max_streams
  var all_running = "ok estimate 1 {max_rate}\n", all_paused = "ok estimate 2 0\n"
  for number in 0..max_streams {
    name = number.zero_pad(64)
    stream = "{name} {255 - number} {minimum} {max_rate} 1000"
    caller.expect_reply("register {number} {token} {stream}", "ok register {number}\n")
    all_running.add("{name} {minimum} running\n")
    all_paused.add("{name} 0 paused\n")
  }

  caller.expect_reply("estimate 1 {token} {max_rate}", all_running)
  caller.expect_reply("estimate 2 {token} 0", all_paused)
  caller.expect_reply("close 0 {token}", "ok close 0\n")
}

// Each stream has the longest name and 8 layers, and the top ones just add up to the largest rate.
fn try_largest_layered_sender(caller: Caller) {
  token = caller.open()
  step = max_rate / max_streams / 8
  for number in 0..max_streams {
    stream = "{number.zero_pad(64)} 0 {step} {8 * step} {1000 - number} {layers_of(step)} hold=1"
    caller.expect_reply("register {number} {token} {stream}", "ok register {number}\n")
  }

  path = [
    (0, "0 paused"),
    (max_rate, "0 paused held"),
    (max_rate / 8, "{step} running"),
    (max_rate, "{step} running held"),
    (max_rate, "{8 * step} running"),
  ]
  for number, (estimate, outcome) in path {
    answer = "ok estimate {number} {estimate}\n{lines_of(max_streams, outcome)}"
    for _ in 0..2 {
      caller.expect_reply("estimate {number} {token} {estimate}", answer)
    }
  }

  // The streams fall to a cap at once, and are held when it's lifted.
  sender = Sender { token, stream_count: max_streams }
  caps = [("{8 * step - 1}", "{7 * step} running"), ("none", "{7 * step} running held")]
  for turn, (cap, outcome) in caps {
    cap_all(caller, sender, first_number: (turn + 1) * max_streams, cap)
    number = path.size + turn
    answer = "ok estimate {number} {max_rate}\n{lines_of(max_streams, outcome)}"
    caller.expect_reply("estimate {number} {token} {max_rate}", answer)
  }

  caller.expect_reply("close 0 {token}", "ok close 0\n")
}

fn cap_all(caller: Caller, sender: Sender, first_number: Int, cap: Str) {
  for at in 0..sender.stream_count {
    number = first_number + at
    caller.expect_reply("cap {number} {sender.token} {at.zero_pad(64)} {cap}", "ok cap {number}\n")
  }
}

// The first 8 multiples of `step`.
fn layers_of(step: Int) -> Text {
  "layers={List.filled_by(8, at => "{(at + 1) * step}").join(",")}"
}

fn try_call(caller: Caller, audio_rate: Int) {
  token = caller.open()
  caller.expect_reply("register 1 {token} audio 1 {audio_rate} {audio_rate} 1", "ok register 1\n")
  caller.expect_reply("register 2 {token} camera 0 100000 900000 1", "ok register 2\n")
  for number in 0..5 {
    camera_rate = number * 50_000
    camera = if camera_rate < 100_000 { "0 paused" } else { "{camera_rate} running" }
    estimate = audio_rate + camera_rate
    caller.expect_reply(
      "estimate {number} {token} {estimate}",
      "ok estimate {number} {estimate}\naudio {audio_rate} running\ncamera {camera}\n",
    )
  }
}

// The largest senders come and go, and then one address opens as many as it may.
fn try_limits(server: net.Port) {
  try_largest_sender(Caller(server))
  try_largest_layered_sender(Caller(server))
  tasks.each_index(socket_count, at => {
    caller = Caller(server)
    for serial in at..max_senders_per_address by socket_count { try_call(caller, 30_000 + serial) }
  })

  Caller(server).expect_reply("open 0", "error open 0 too_many_senders\n")
}

// Fills the server with large senders, until it refuses to grow.
fn try_running_out_of_memory(caller: Caller) {
  early = caller.open()
  caller.expect_reply("register 1 {early} audio 0 10 20 1", "ok register 1\n")
  caller.expect_reply("estimate 1 {early} 15", "ok estimate 1 15\naudio 15 running\n")
  _ = fill_while_estimating(caller, estimate: 1000)
  caller.expect_reply("estimate 2 {early} 12", "ok estimate 2 12\naudio 12 running\n")
  caller.expect_reply("remove 2 {early} audio", "ok remove 2\n")
}

// Fills the server with senders whose streams are all paused, and then their paths recover.
fn try_resuming_when_full(caller: Caller) {
  tokens = fill_while_estimating(caller, estimate: 0)
  for turn, estimate in [max_streams / 2, max_streams, 0] {
    var answer = "ok estimate {turn + 2} {estimate}\n"
    for number in 0..max_streams {
      outcome = if number < estimate { "1 running" } else { "0 paused" }
      answer.add("{number.zero_pad(64)} {outcome}\n")
    }

    for token in tokens {
      caller.expect_reply("estimate {turn + 2} {token} {estimate}", answer)
    }
  }
}

// Fills the server with senders that have sent no estimate, and then they all send some.
fn try_first_estimates_when_full(caller: Caller) {
  expect_answers(caller, caller.fill(long_named_streams("1 1 10 1")))
}

// Fills the server with layered streams, and gives each of them other layers after an estimate.
fn try_changing_layers_when_full(caller: Caller) {
  senders = caller.fill(long_named_streams("1 1 8 1 {layers_of(1)}"))
  for Sender { token, stream_count } in senders {
    paused = "ok estimate 0 0\n{lines_of(stream_count, "0 paused")}"
    caller.expect_reply("estimate 0 {token} 0", paused)
    for at in 0..stream_count {
      (number, stream) = (max_streams + at, "{at.zero_pad(64)} 1 2 16 1 {layers_of(2)} hold=1")
      caller.expect_reply("register {number} {token} {stream}", "ok register {number}\n")
    }

    caller.expect_reply("estimate 0 {token} 0", paused)
  }

  for turn, outcome in ["0 paused held", "16 running"] {
    for Sender { token, stream_count } in senders {
      answer = "ok estimate {turn + 1} 9000\n{lines_of(stream_count, outcome)}"
      caller.expect_reply("estimate {turn + 1} {token} 9000", answer)
    }
  }
}

// Fills the server with layered streams, caps every one, and then lifts the caps.
fn try_capping_when_full(caller: Caller) {
  senders = caller.fill(long_named_streams("1 1 8 1 {layers_of(1)}"))
  for turn, (cap, outcome) in [("3", "3 running"), ("none", "8 running")] {
    for sender in senders {
      cap_all(caller, sender, first_number: (turn + 1) * max_streams, cap)
    }

    for Sender { token, stream_count } in senders {
      answer = "ok estimate {turn} 9000\n{lines_of(stream_count, outcome)}"
      caller.expect_reply("estimate {turn} {token} 9000", answer)
    }
  }
}

// Fills the server, and then has it take all the memory that it still may: each sender remembers a
// removal of the longest name, and the log of the estimates piles up.
fn try_crowding_when_full(caller: Caller) {
  idle = List.filled_by(max_senders_per_address - 500, _ => caller.open())
  senders = caller.fill(long_named_streams("1 1 10 1"))
  for token in idle {
    caller.expect_reply("remove 0 {token} {"x".repeat(64)}", "ok remove 0\n")
  }

  expect_answers(caller, senders)
}

fn expect_answers(caller: Caller, senders: [Sender]) {
  for number, (estimate, outcome) in [(0, "0 paused"), (10 * max_streams, "10 running")] {
    for sender in senders {
      answer = "ok estimate {number} {estimate}\n{lines_of(sender.stream_count, outcome)}"
      caller.expect_reply("estimate {number} {sender.token} {estimate}", answer)
    }
  }
}

// Fills the server with senders that each send an estimate as they come, and returns their tokens.
// Each stream needs 1 bit per second.
fn fill_while_estimating(caller: Caller, estimate: Int) -> List<Text> {
  var tokens = List<Text>()
  while caller.try_open(long_named_streams("0 1 1 1")) is some(token) {
    reply = caller.ask("estimate 1 {token} {estimate}")
    if not reply.starts_with("ok ") { panic("a first estimate was answered with {reply}") }
    tokens.push(token)
  }

  if tokens.is_empty() { panic("there was no room for any sender") }
  tokens
}

// These estimates are logged in about 10 MB, which is far more than can wait to be written.
fn try_flooding_the_log(caller: Caller) {
  token = caller.open(long_named_streams("0 1 1 1"))
  all_paused = lines_of(max_streams, "0 paused")
  for number in 0..200 {
    caller.expect_reply("estimate {number} {token} 0", "ok estimate {number} 0\n{all_paused}")
  }
}

fn expect_no_start(arguments: [Text], exit_code: Int) {
  run = exec.run(servers.command_for("64M", arguments), timeout: 20s) catch e {
    panic("a server with {arguments} didn't end: {e}")
  }

  if run.status != :exited(exit_code) {
    panic("a server with {arguments} exited with {run.code()}")
  }

  if (run.unchecked_output + run.error).contains("listening on") {
    panic("a server with {arguments} said that it was listening")
  }
}

fn try_starting_without_a_port(taken: net.Port) {
  expect_no_start([], exit_code: 2)
  expect_no_start(["--listen", "{servers.loopback}:{taken}"], exit_code: 1)
}

// Each case has a server of its own, so they run side by side.
fn main() {
  _ = tasks.all(
    () => with_server("1G", try_limits),
    () => with_server("64M", server => try_running_out_of_memory(Caller(server))),
    () => with_server("64M", server => try_resuming_when_full(Caller(server))),
    () => with_server("64M", server => try_first_estimates_when_full(Caller(server))),
    () => with_server("16M", log: :pipe, server => try_crowding_when_full(Caller(server))),
    () => with_server("32M", server => try_changing_layers_when_full(Caller(server))),
    () => with_server("16M", server => try_capping_when_full(Caller(server))),
    () => with_server("1G", log: :pipe, server => try_flooding_the_log(Caller(server))),
    () => with_server("64M", try_starting_without_a_port),
  )
}
