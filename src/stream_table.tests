import bytes
import ./stream { max_rate }

fn camera() -> Stream {
  Stream { name: "camera", priority: 1, minimum: 10, maximum: 90, weight: 1, layers: [10, 50, 90] }
}

test "a cap only changes what a division sees, and takes no memory" {
  last = Outcome { rate: 50, is_paused: false, times_held: 1 }
  var streams = StreamTable.new()
  streams.add(camera())
  streams.record([Line { name: "camera", outcome: last }])
  size = bytes.memory_size(streams)

  streams.replace(camera(), cap: 60)
  expect streams.get("camera") == Registered { stream: camera(), cap: 60, last }
  expect streams.entrants()
    == [Entrant { stream: Stream { ..camera(), maximum: 50, layers: [10, 50] }, last }]
  expect bytes.memory_size(streams) == size

  streams.replace(camera(), cap: none)
  expect streams.entrants() == [Entrant { stream: camera(), last }]
}

test "a row is charged for the widest that it can be" {
  layers: Layers = List.filled_by(8, at => max_rate - 7 + at)
  name: Name = "x".repeat(64)
  stream = Stream {
    name,
    priority: 255,
    minimum: layers[0],
    maximum: max_rate,
    weight: 1000,
    layers,
    hold: 1000,
  }

  outcome = Outcome { rate: max_rate, is_paused: true, times_held: 1000 }
  row = Row {
    name,
    current: Terms.of(stream, cap: max_rate),
    answered: Answered { place: 255, outcome },
  }

  // The list's own header is written just once.
  size = bytes.encode(StreamTable { rows: [row, row] }).size
    - bytes.encode(StreamTable { rows: [row] }).size
  expect (size - name.size - layers.size * memory.layer_bytes).round_up(8) == memory.row_bytes
}
