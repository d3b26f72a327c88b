import sim { Sim }
import ./registry { Registry, Token }

with Senders = Registry.new()

const home: Addr = :v4(1)

fn send(text: Str) -> Reply {
  handle(home, protocol.parse(text) else panic("the tests send only requests"))
}

fn open() -> Token {
  :opened(token) = send("open 0") else panic("there's room for a few senders")
  token
}

// An estimate is worked out from its number, so that a division can be checked against what was
// sent. They jump about between 0 and 990.
fn estimate_numbered(number: Int) -> Int { number * 37 % 100 * 10 }

fn is_within_estimate(token: Token) -> Bool {
  sender = Senders.find(SenderKey { address: home, token }) else return false
  last = sender.last_division else return true
  last.division.running.sum(grant => Int(grant.rate)) <= estimate_numbered(last.number)
}

fn pause() { _ = tasks.sleep(Duration.from_ms(Sim.below(3))) }

fn keep_changing(token: Token) {
  for number in 0..12 {
    pause()
    name = sim.one_of(["audio", "camera", "screen"])
    minimum = Sim.below(400)
    stream = "{name} {Sim.below(2)} {minimum} {minimum + Sim.below(600)} {1 + Sim.below(5)}"
    request = if Sim.below(4) == 0 {
      "remove {number} {token} {name}"
    } else {
      "register {number} {token} {stream}"
    }

    expect send(request) == :done
  }
}

// Some of the numbers repeat or go back, as they would if datagrams were copied or delayed.
fn keep_estimating(token: Token) {
  for turn in 0..12 {
    pause()
    number = turn + Sim.below(3)
    estimate = estimate_numbered(number)
    match send("estimate {number} {token} {estimate}") {
      :divided(division) => expect division.running.sum(grant => Int(grant.rate)) <= estimate
      reply => expect reply == :refused(:stale)
    }
  }
}

test "no sender's rates ever add up to more than their estimate" {
  tokens = [open(), open(), open()]
  always(
    () => tokens.all(token => is_within_estimate(token)),
    () => {
      simulate(() => tasks.each_index(tokens.size, at => {
        _ = tasks.all(() => keep_changing(tokens[at]), () => keep_estimating(tokens[at]))
      }))
    },
  )
}
