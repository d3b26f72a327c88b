import ./answer { Outcome }
import ./stream { Name, Priority }

fn stream(name: Name, priority: Priority, minimum: Rate, maximum: Rate) -> Stream {
  Stream { name, priority, minimum, maximum, weight: 1 }
}

fn describe(entrants: [Entrant], estimate: Rate) -> Text {
  lines = divide(entrants, estimate).answer().lines.map(line => {
    Outcome { rate, is_paused, times_held } = line.outcome
    held = if times_held > 0 { ",held:{times_held}" } else { "" }
    if is_paused { "{line.name}=paused{held}" } else { "{line.name}={rate}{held}" }
  })

  lines.join(" ")
}

// Each stream's first answer.
fn outcome(streams: [Stream], estimate: Rate) -> Text {
  describe(streams.map(stream => Entrant { stream, last: none }), estimate)
}

fn call() -> List<Stream> {
  [stream("screen", 1, 300, 2000), stream("audio", 3, 30, 60), stream("camera", 2, 150, 1000)]
}

test "nothing is paused when the estimate just covers the minimums" {
  expect outcome(call(), 480) == "audio=30 camera=150 screen=300"
}

test "the lowest priority is paused first, and the others share what it would have had" {
  expect outcome(call(), 479) == "audio=60 camera=419 screen=paused"
  expect outcome(call(), 179) == "audio=60 camera=paused screen=paused"
  expect outcome(call(), 0) == "audio=paused camera=paused screen=paused"
}

test "nothing runs below a paused stream, even if it would fit" {
  streams = [stream("big", 2, 500, 900), stream("small", 1, 10, 20), stream("free", 0, 0, 20)]
  expect outcome(streams, 499) == "big=paused small=paused free=paused"
}

test "within a priority, each stream runs if it fits beside the earlier ones" {
  streams = [stream("a", 1, 60, 60), stream("b", 1, 60, 60), stream("c", 1, 30, 90)]
  expect outcome(streams, 100) == "a=60 c=40 b=paused"
}

test "a stream with no minimum isn't paused by an estimate of 0" {
  expect outcome([stream("data", 0, 0, 20)], 0) == "data=0"
  expect outcome([], 0) == ""
}

// A stream with a hold of 2, whose last answer gave it this rate or else paused it.
fn after(stream: Stream, rate: Rate?, times_held: u16 = 0) -> Entrant {
  last = Outcome { rate: rate else 0, is_paused: rate is none, times_held }
  Entrant { stream: Stream { ..stream, hold: 2 }, last }
}

fn camera() -> Stream {
  Stream { ..stream("camera", 1, 10, 90), layers: [10, 30, 50, 90] }
}

test "a paused stream is held while it fits, until it has served its hold" {
  expect describe([after(camera(), none)], 100) == "camera=paused,held:1"
  expect describe([after(camera(), none, times_held: 1)], 10) == "camera=paused,held:2"
  expect describe([after(camera(), none, times_held: 1)], 9) == "camera=paused"
  expect describe([after(camera(), none, times_held: 2)], 100) == "camera=90"
}

test "a held stream leaves its bandwidth to its own priority, and nothing runs or is held below it" {
  (peer, lower) = (stream("peer", 1, 95, 200), stream("lower", 0, 0, 5))
  expect describe([after(camera(), none), after(peer, 95), after(lower, none)], 100)
    == "peer=100 camera=paused,held:1 lower=paused"
}

test "only a step above the last rate is held, and only if it fits at its turn" {
  expect describe([after(camera(), 50)], 49) == "camera=30"
  expect describe([after(camera(), 50)], 89) == "camera=50"
  expect describe([after(camera(), 50)], 90) == "camera=50,held:1"
  expect describe([after(camera(), 49)], 90) == "camera=30,held:1"

  file = after(stream("file", 1, 0, 900), 0)
  expect describe([after(camera(), 50), file], 178) == "camera=50 file=128"
  expect describe([after(camera(), 50), file], 179) == "camera=50,held:1 file=129"
}

test "a running stream doesn't wait for a minimum that has been raised" {
  expect describe([after(camera(), 5)], 100) == "camera=10,held:1"
}

test "any division keeps the spec's limits" (entrants: List<Entrant>, estimate: Rate) {
  division = divide(entrants, estimate)
  expect division.running.sum(allocation => allocation.rate) <= estimate
  for Allocation { entrant, rate, .. } in division.running {
    expect entrant.stream.minimum <= rate <= entrant.stream.maximum
  }

  is_covered = entrants.sum(entrant => entrant.stream.minimum) <= estimate
  expect division.paused.is_empty()
    == (is_covered and division.paused.all(pause => not pause.is_held))
  expect division.running.size + division.paused.size == entrants.size
}
