import bytes

fn camera() -> Stream {
  Stream { name: "camera", priority: 1, minimum: 10, maximum: 90, weight: 1, layers: [10, 50, 90] }
}

test "a cap only changes what a division sees, and takes no memory" {
  last = Outcome { rate: 50, is_paused: false, times_held: 1 }
  var streams = StreamTable.new()
  streams.add(camera())
  streams.record([Line { name: "camera", outcome: last }])
  size = bytes.memory_size(streams)

  streams.replace(camera(), cap: 60)
  expect streams.get("camera") == Registered { stream: camera(), cap: 60, last }
  expect streams.entrants()
    == [Entrant { stream: Stream { ..camera(), maximum: 50, layers: [10, 50] }, last }]
  expect bytes.memory_size(streams) == size

  streams.replace(camera(), cap: none)
  expect streams.entrants() == [Entrant { stream: camera(), last }]
}
