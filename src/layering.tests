import ./stream { Layers, Priority, Weight, max_rate }

fn plain(priority: Priority, minimum: Rate, maximum: Rate, weight: Weight = 1) -> Stream {
  Stream { name: "s", priority, minimum, maximum, weight }
}

fn layered(priority: Priority, layers: Layers, weight: Weight = 1) -> Stream {
  (minimum, maximum) = (layers[0], layers[layers.size - 1])
  Stream { name: "s", priority, minimum, maximum, weight, layers }
}

fn rates(streams: [Stream], estimate: Rate) -> List<Int> {
  entrants = streams.map(stream => Entrant { stream, last: none })
  allocate(entrants, estimate).map(allocation => Int(allocation.rate))
}

test "a stream alone gets the highest layer that fits" {
  (estimate, rate) = each((10, 10), (49, 10), (50, 50), (89, 50), (90, 90), (max_rate, 90))
  expect rates([layered(0, [10, 50, 90])], estimate) == [rate]
}

test "a layer waits for a plain stream's bits, and a tie goes to the earlier stream" {
  (camera, file) = (layered(0, [10, 50]), plain(0, 0, 900))
  expect rates([camera, file], 98) == [10, 88]
  expect rates([camera, file], 99) == [50, 49]
  expect rates([file, camera], 99) == [89, 10]
  expect rates([file, camera], 100) == [50, 50]
}

test "the step that leaves its stream with the least for its weight goes first" {
  expect rates([layered(0, [0, 40]), layered(0, [0, 60], weight: 2)], 99) == [0, 60]
  expect rates([layered(0, [0, 40]), layered(0, [0, 80], weight: 2)], 99) == [40, 0]
}

test "when a step doesn't fit, the others go on, and then so does the next priority" {
  streams = [layered(1, [0, 50]), layered(1, [60, 70, 80]), layered(0, [0, 5]), plain(0, 0, 2)]
  expect rates(streams, 100) == [0, 80, 5, 2]
}

test "the extremes" {
  expect rates([layered(0, [0])], 9) == [0]
  expect rates([layered(0, [0, max_rate])], max_rate) == [max_rate]
  expect rates([layered(255, [0, 1], weight: 1000), layered(0, [0, max_rate])], max_rate) == [1, 0]
}
