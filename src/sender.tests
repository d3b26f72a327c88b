import ./stream { Layers, max_rate }

test "a sender is unpacked as it was packed" (steps: List<(Change, Rate?)>) {
  var sender = Sender.new()
  for number, (change, estimate) in steps {
    sender.apply(number, change, may_grow: true) catch _ {}
    if estimate is some(rate) { _ = sender.divide(number, rate) }
    var kept = KeptSender(sender)
    expect kept.get() == sender
    kept.pack()
    expect kept.form is :packed(_) and kept.get() == sender
  }
}

test "a sender with no streams is charged for the widest that it can be" {
  var sender = Sender.new()
  sender.apply(1 << 56, :remove("x".repeat(64)), may_grow: false)
  _ = sender.divide(1 << 56, max_rate)
  var kept = KeptSender(sender)
  kept.pack()
  :packed(packed) = kept.form else panic("it was just packed")
  expect packed.bytes().size.round_up(8) == memory.sender_bytes
}

// Its numbers take as many bytes as they can, and 200 such streams can all run.
fn widest_stream(name: Name, layer_count: Size) -> Stream {
  minimum = max_rate / 200
  layers: Layers =
    List.filled_by(layer_count, at => if at == 0 { minimum } else { max_rate - 8 + at })
  maximum = layers.last() else max_rate
  Stream { name, priority: 255, minimum, maximum, weight: 1000, layers, hold: 1000 }
}

test "the widest caps, answers and last changes fit in the bytes that a sender is charged for" {
  (stream_count, name_size, layer_count) = (each(0, 1, 200, 256), each(3, 64), each(0, 1, 8))
  streams = List.filled_by(stream_count, at => widest_stream(at.zero_pad(name_size), layer_count))
  var sender = Sender.new(), number = (1 << 56) - 1000
  for at, stream in streams { sender.apply(at, :register(stream), may_grow: true) }
  charged = sender.max_packed_size()

  for stream in streams {
    number += 1
    sender.apply(number, :cap(stream.name, max_rate), may_grow: false)
  }

  _ = sender.divide(1 << 56, max_rate)
  last_change: Change = if streams.first() is some(stream) and each(true, false) {
    :register(stream)
  } else {
    :remove("x".repeat(64))
  }

  sender.apply(1 << 56, last_change, may_grow: false)
  var kept = KeptSender(sender)
  kept.pack()
  expect sender.max_packed_size() == charged
    and kept.form is :packed(packed)
    and packed.bytes().size <= charged
}
