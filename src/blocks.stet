// Bytes that are kept in blocks of one size.
//
// The runtime can only use a hole in a page of memory for another value of the same size, and a
// page with anything in it counts as used. So if senders were kept as values of many sizes, the few
// who outlast a crowd would keep most of its memory taken. A freed block suits any sender.

pub const block_size = 128
const link_size = 8
const payload_size = block_size - link_size

// A list of the blocks would be of any size itself, so they're linked.
data Block { payload: [u8; payload_size], next: Box<Block>? }

pub type Blocks { first: Box<Block>?, size: Size }
  claim @size <= payload_of(@first).size

spec fn payload_of(chain: Box<Block>?) -> [u8] {
  block = chain else return []
  block.payload[..] + payload_of(block.next)
}

pub spec fn Blocks.contents(self) -> [u8] { payload_of(@first)[..@size] }

pub fn count_for(size: Size) -> Size { size.ceil_div(payload_size) }

// They have space for at least `capacity` bytes, however few they hold.
pub fn Blocks.new(take bytes: List<u8>, capacity: Size) -> Blocks {
  claim result.contents() == old bytes

  size = bytes.size
  count = count_for(max(size, capacity))
  bytes.grow_to(count * payload_size, 0)
  var first: Box<Block>? = none
  for at in reverse 0..count {
    invariant payload_of(first) == bytes[at * payload_size..]

    var payload: [u8; payload_size] = [0; payload_size]
    payload.copy_from(bytes[at * payload_size..(at + 1) * payload_size])
    first = Box.of(Block { payload, next: first })
  }

  Blocks { first, size }
}

pub fn Blocks.bytes(self) -> List<u8> {
  claim result == @contents()

  var bytes = List<u8>()
  bytes.reserve(@size + payload_size)
  append_payload(edit bytes, @first)
  bytes.truncate(@size)
  bytes
}

fn append_payload(edit bytes: List<u8>, chain: Box<Block>?) {
  claim bytes == old bytes + payload_of(chain)

  block = chain else return
  bytes.extend(block.payload)
  append_payload(edit bytes, block.next)
}
