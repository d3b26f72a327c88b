import bytes

test "bytes read back as they were kept, in as few blocks as their capacity needs" {
  size = each(0, 1, 119, 120, 121, 240, 100_000)
  capacity = each(0, 120, 121, 1000)
  kept = List.filled_by(size, at => u8(at % 251))
  blocks = Blocks(kept, capacity)
  expect blocks.bytes() == kept
  var payload = List<u8>()
  append_payload(edit payload, blocks.first)
  expect payload.size == max(size, capacity).round_up(120)
}

test "a block is the size that it's meant to be" {
  block = Block { payload: [0; payload_size], next: none }
  expect bytes.memory_size(block) == bytes.memory_size([u8(0); block_size])
}
