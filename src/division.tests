import ./stream { Name, Priority }

fn stream(name: Name, priority: Priority, minimum: Rate, maximum: Rate) -> Stream {
  Stream { name, priority, minimum, maximum, weight: 1 }
}

fn outcome(streams: [Stream], estimate: Rate) -> Text {
  division = divide(streams, estimate)
  running = division.running.map(grant => "{grant.stream.name}={grant.rate}")
  (running + division.paused.map(stream => "{stream.name}=paused")).join(" ")
}

fn call() -> List<Stream> {
  [stream("screen", 1, 300, 2000), stream("audio", 3, 30, 60), stream("camera", 2, 150, 1000)]
}

test "nothing is paused when the estimate just covers the minimums" {
  expect outcome(call(), 480) == "audio=30 camera=150 screen=300"
}

test "the lowest priority is paused first, and the others share what it would have had" {
  expect outcome(call(), 479) == "audio=60 camera=419 screen=paused"
  expect outcome(call(), 179) == "audio=60 camera=paused screen=paused"
  expect outcome(call(), 0) == "audio=paused camera=paused screen=paused"
}

test "nothing runs below a paused stream, even if it would fit" {
  streams = [stream("big", 2, 500, 900), stream("small", 1, 10, 20), stream("free", 0, 0, 20)]
  expect outcome(streams, 499) == "big=paused small=paused free=paused"
}

test "within a priority, each stream runs if it fits beside the earlier ones" {
  streams = [stream("a", 1, 60, 60), stream("b", 1, 60, 60), stream("c", 1, 30, 90)]
  expect outcome(streams, 100) == "a=60 c=40 b=paused"
}

test "a stream with no minimum isn't paused by an estimate of 0" {
  expect outcome([stream("data", 0, 0, 20)], 0) == "data=0"
  expect outcome([], 0) == ""
}

test "any division keeps the spec's limits" (streams: List<Stream>, estimate: Rate) {
  division = divide(streams, estimate)
  expect division.running.sum(grant => grant.rate) <= estimate
  expect division.running.all(grant => grant.stream.minimum <= grant.rate <= grant.stream.maximum)
  expect division.paused.is_empty() == (streams.sum(stream => stream.minimum) <= estimate)
  expect division.running.size + division.paused.size == streams.size
}
