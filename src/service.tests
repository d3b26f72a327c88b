import bytes
import sim { Sim }
import ./registry { Registry, Token }
import ./requests

with Senders = Registry.new()

const home: Addr = :v4(1)

fn send(text: Str, may_grow: Bool = true) -> Reply {
  handle(home, requests.parse(text) else panic("the tests send only requests"), may_grow)
}

fn open() -> Token {
  :opened(token) = send("open 0") else panic("there's room for a few senders")
  token
}

fn find(token: Token) -> Sender? { Senders.find(SenderKey { address: home, token }) }

// Opens a sender that has two streams, and whose last estimate was for only one of them.
fn open_growing() -> Token {
  token = open()
  expect send("register 1 {token} audio 0 10 20 1") == :done
  expect send("estimate 1 {token} 100") is :divided(_)
  expect send("register 2 {token} camera 0 10 20 1") == :done
  token
}

test "a request that's refused for lack of memory changes nothing, and can be sent again" {
  token = open_growing()
  request = each(
    "register 3 {token} screen 0 10 20 1",
    "register 3 {token} audio 0 10 20 1 layers=10,20",
    "open 1",
  )
  before = find(token)
  expect send(request, may_grow: false) == :refused(:out_of_memory)
  expect find(token) == before
  expect Senders.open.calls.size == 1
  expect send(request) is not :refused(_)
}

test "a request that needs no more memory is accepted when it's short" {
  token = open_growing()
  expect send("register 2 {token} camera 0 10 20 1", may_grow: false) == :done
  expect send("estimate 1 {token} 100", may_grow: false) is :divided(_)
  expect send("estimate 2 {token} 100", may_grow: false) is :divided(_)
  expect send("register 3 {token} audio 0 5 5 1", may_grow: false) == :done
  expect send("remove 4 {token} camera", may_grow: false) == :done
  expect send("estimate 3 {token} 100", may_grow: false) is :divided(_)
  expect send("close 1 {token}", may_grow: false) == :done
  expect find(token) is none
}

test "a stream may have other layers when memory is short, but not more of them" {
  token = open()
  camera = "{token} camera 0 10 90 1"
  expect send("register 1 {camera} layers=10,50,90") == :done
  expect send("estimate 1 {token} 100", may_grow: false) is :divided(_)
  expect send("register 2 {camera} layers=10,60,90", may_grow: false) == :done
  expect send("register 3 {camera} layers=10,50,60,90", may_grow: false) == :refused(:out_of_memory)
  expect send("register 4 {camera} layers=10,90", may_grow: false) == :done
  expect send("register 5 {camera}", may_grow: false) == :done
}

test "a capped stream still has all of its layers when memory is short" {
  token = open()
  camera = "{token} camera 0 10 90 1 layers=10,50,90"
  expect send("register 1 {camera}") == :done
  expect send("cap 2 {token} camera 10", may_grow: false) == :done
  expect send("estimate 1 {token} 100", may_grow: false) is :divided(_)
  expect send("register 3 {camera}", may_grow: false) == :done
  expect send("cap 4 {token} camera none", may_grow: false) == :done
  expect send("estimate 2 {token} 100", may_grow: false) is :divided(answer)
    and answer.lines[0].outcome.rate == 90
}

test "an estimate for a longer name than the last one's is answered when memory is short" {
  token = open()
  expect send("register 1 {token} a 0 10 20 1") == :done
  expect send("estimate 1 {token} 100") is :divided(_)
  expect send("remove 2 {token} a") == :done
  expect send("register 3 {token} {"a".repeat(64)} 0 10 20 1") == :done
  expect send("estimate 2 {token} 100", may_grow: false) is :divided(answer)
    and answer.lines.map(line => (line.name, line.outcome.rate)) == [("a".repeat(64), 20)]
}

type NameSize = Int where 1 <= it <= 64
type Small = Int where 0 <= it <= 20
type LayerCount = Int where 1 <= it <= 8

// `remove`, `cap` and `add_layers` pick one of the names that have been registered.
type Step =
  | register(NameSize, minimum: Small)
  | add_layers(Small, LayerCount)
  | remove(Small)
  | cap(Small, Small?)
  | estimate(Small)

fn Step.datagram(self, number: Int, token: Token, names: [Text]) -> Text {
  match self {
    :register(size, minimum) => "register {number} {token} {"a".repeat(size)} 0 {minimum} 20 1"
    :add_layers(pick, count) => {
      layers = List.filled_by(count, at => "{at + 1}").join(",")
      "register {number} {token} {names[pick % names.size]} 0 1 {count} 1 layers={layers} hold=1"
    }
    :remove(pick) => "remove {number} {token} {names[pick % names.size]}"
    :cap(pick, some(rate)) => "cap {number} {token} {names[pick % names.size]} {rate}"
    :cap(pick, none) => "cap {number} {token} {names[pick % names.size]} none"
    :estimate(estimate) => "estimate {number} {token} {estimate}"
  }
}

// The runtime's measure of a sender. It remembers one change, which may be of any size, so
// this first makes that the same one each time.
fn measure(token: Token, number: Int) -> Int {
  expect send("remove {number} {token} nothing") == :done
  bytes.memory_size(find(token)) else panic("a sender is plain data")
}

test "no request makes a sender larger when memory is short" (steps: List<(Step, Bool)>) {
  token = open()
  var names: List<Text> = ["a"]
  for turn, (step, may_grow) in steps {
    if step is :register(size, _) { names.push("a".repeat(size)) }
    before = measure(token, 3 * turn)
    used_before = Senders.memory_usage().used
    _ = send(step.datagram(3 * turn + 1, token, names), may_grow)
    expect may_grow or Senders.memory_usage().used <= used_before
    expect may_grow or measure(token, 3 * turn + 2) <= before
  }
}

// Opens a sender, and has it send each step.
fn open_after(steps: [Step]) -> Token {
  token = open()
  var names: List<Text> = ["a"]
  for number, step in steps {
    if step is :register(size, _) { names.push("a".repeat(size)) }
    _ = send(step.datagram(number, token, names))
  }

  token
}

test "senders that have gone leave the rest, and the memory in use, as they were" (
  own_steps: List<Step>,
  crowd: List<(List<Step>, Bool)>,
) {
  token = open_after(own_steps)
  (sender, used) = (find(token), Senders.memory_usage().used)
  for (steps, is_closed) in crowd {
    other = open_after(steps)
    expect Senders.memory_usage().used > used
    if is_closed { expect send("close 0 {other}") == :done }
  }

  _ = tasks.sleep(5m)
  Senders.save(
    SenderKey { address: home, token },
    find(token) else panic("it's open"),
    Clock.monotonic(),
  )
  Senders.close_silent(Clock.monotonic())
  Senders.refit()
  expect find(token) == sender and Senders.memory_usage().used == used
}

test "a refused request doesn't end a sender's silence" {
  token = open_growing()
  (request, refusal) = each(
    ("remove 1 {token} audio", Refusal.stale),
    ("estimate 0 {token} 100", Refusal.stale),
    ("cap 3 {token} screen 10", Refusal.unknown_stream),
    ("cap 3 {token} audio 9", Refusal.cap_below_min),
    ("estimate 2 {token} lots", Refusal.bad_request),
    ("register 3 {token} screen 0 10 20 1", Refusal.out_of_memory),
  )
  _ = tasks.sleep(4m)
  expect send(request, may_grow: false) == :refused(refusal)
  Senders.close_silent(Clock.monotonic() + 1m)
  expect find(token) is none
}

test "an accepted request ends a sender's silence, even if it's a repeat" {
  token = open_growing()
  request = each(
    "register 2 {token} camera 0 10 20 1",
    "remove 3 {token} nothing",
    "cap 3 {token} audio none",
    "estimate 1 {token} 100",
    "estimate 2 {token} 100",
  )
  _ = tasks.sleep(4m)
  expect send(request) is not :refused(_)
  Senders.close_silent(Clock.monotonic() + 4m)
  expect find(token) is not none
}

// An estimate is worked out from its number, so that a division can be checked against what was
// sent. They jump about between 0 and 990.
fn estimate_numbered(number: Int) -> Int { number * 37 % 100 * 10 }

fn is_within_estimate(token: Token) -> Bool {
  sender = find(token) else return false
  last = sender.last_estimate else return true
  sender.streams.answered().sum(line => Int(line.outcome.rate)) <= estimate_numbered(last.number)
}

fn pause() { _ = tasks.sleep(Duration.from_ms(Sim.below(3))) }

fn keep_changing(token: Token) {
  for number in 0..12 {
    pause()
    name = sim.one_of(["audio", "camera", "screen"])
    minimum = Sim.below(400)
    maximum = minimum + Sim.below(600)
    layers = if maximum > minimum and Sim.below(2) == 0 { "layers={minimum},{maximum}" } else { "" }
    terms = "{Sim.below(2)} {minimum} {maximum} {1 + Sim.below(5)}"
    stream = "{name} {terms} {layers} hold={Sim.below(3)}"
    request = if Sim.below(4) == 0 {
      "remove {number} {token} {name}"
    } else {
      "register {number} {token} {stream}"
    }

    expect send(request) == :done
  }
}

// Some of the numbers repeat or go back, as they would if datagrams were copied or delayed.
fn keep_estimating(token: Token) {
  for turn in 0..12 {
    pause()
    number = turn + Sim.below(3)
    estimate = estimate_numbered(number)
    match send("estimate {number} {token} {estimate}") {
      :divided(answer) => expect answer.lines.sum(line => Int(line.outcome.rate)) <= estimate
      reply => expect reply == :refused(:stale)
    }
  }
}

// Other senders come and go, and the table is refitted behind them.
fn keep_crowding() {
  for _ in 0..2 {
    token = open_growing()
    pause()
    expect send("close 0 {token}") == :done
    pause()
    Senders.refit()
  }
}

test "no sender's rates ever add up to more than their estimate" {
  tokens = [open(), open(), open()]
  always(
    () => tokens.all(token => is_within_estimate(token)),
    () => {
      simulate(() => tasks.each_index(tokens.size, at => {
        _ = tasks.all(
          () => keep_changing(tokens[at]),
          () => keep_estimating(tokens[at]),
          keep_crowding,
        )
      }))
    },
  )
}
