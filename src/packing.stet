// How a sender is kept between its requests.
part of sender

// A Sender's fields without its claims, which would be slow to test each time that it's read.
data Fields is Bytes {
  streams: StreamTable,
  last_change: NumberedChange?,
  last_estimate: NumberedEstimate?,
}

pub type PackedSender { pub readonly blocks: Blocks, pub readonly sender: ProofOnly<Sender> }
  claim bytes.spells(@blocks.contents(), fields_of(@sender))

spec fn fields_of(sender: Sender) -> Fields {
  Fields {
    streams: sender.streams,
    last_change: sender.last_change,
    last_estimate: sender.last_estimate,
  }
}

// The most bytes that a sender is written in without its streams, but with its last estimate and a
// last change that's a removal or a cap.
const max_sender_bytes = 120

// The same for a stream without its name and layers, but with its cap and its line in an answer.
const max_row_bytes = 72

// The most bytes that the sender could come to without a new name or more layers. It always has
// this much room, so that no other request has to be refused when memory is short.
fn Sender.room(self) -> Size {
  sizes = @streams.varying_sizes()

  // Its last change may repeat any stream's name and layers.
  max_sender_bytes + sizes.sum(size => max_row_bytes + size) + (sizes.max() else 0)
}

pub fn Sender.pack(take self) -> PackedSender {
  claim result.sender == old self

  room = @room()
  Sender { streams, last_change, last_estimate } = take self
  var written = List<u8>()
  written.reserve(room)
  bytes.encode_to(Fields { streams, last_change, last_estimate }, edit written)
  PackedSender { blocks: Blocks(written, room), sender: proof_only(old self) }
}

pub fn PackedSender.unpack(self) -> Sender {
  claim result == @sender

  Fields { streams, last_change, last_estimate } =
    bytes.try_decode<Fields>(@blocks.bytes()) else panic("a sender reads back as it was written")
  Sender { streams, last_change, last_estimate }
}
