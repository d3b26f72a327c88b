// How a sender is kept between its requests.
part of sender

// A Sender's fields without its claims, which would be slow to test each time that it's read.
data Fields is Bytes {
  streams: StreamTable,
  last_change: NumberedChange?,
  last_estimate: NumberedEstimate?,
}

type Form = whole(Box<Sender>) | packed(Blocks)

// `block_count` is how many blocks it takes once it's packed.
pub type KeptSender {
  form: Form,
  pub readonly block_count: u32,
  pub readonly sender: ProofOnly<Sender>,
}
  claim match @form {
    :whole(boxed) => boxed.value == @sender
    :packed(packed) => bytes.spells(packed.contents(), fields_of(@sender))
  }

pub spec fn KeptSender.is_packed(self) -> Bool { @form is :packed(_) }

spec fn fields_of(sender: Sender) -> Fields {
  Fields {
    streams: sender.streams,
    last_change: sender.last_change,
    last_estimate: sender.last_estimate,
  }
}

// The most bytes that a sender is written in without its streams, but with its last estimate and a
// last change that's a removal or a cap.
const max_sender_bytes = 120

// The same for a stream without its name and layers, but with its cap and its line in an answer.
const max_row_bytes = 72

// The most bytes that the sender could come to without a new name or more layers. It always has
// this much room, so that no other request has to be refused when memory is short.
fn Sender.room(self) -> Size {
  sizes = @streams.varying_sizes()

  // Its last change may repeat any stream's name and layers.
  max_sender_bytes + sizes.sum(size => max_row_bytes + size) + (sizes.max() else 0)
}

// It's left whole until `pack` is called.
pub fn KeptSender.new(take sender: Sender) -> KeptSender {
  claim result.sender == old sender

  block_count = u32.of(blocks.count_for(sender.room())) else panic("a sender has at most 512 rows")
  KeptSender { form: :whole(Box.of(sender)), block_count, sender: proof_only(old sender) }
}

pub fn KeptSender.pack(edit self) {
  claim @is_packed() and @sender == old @sender and @block_count == old @block_count

  :whole(boxed) = @form else return
  room = boxed.room()
  Sender { streams, last_change, last_estimate } = boxed.value
  var written = List<u8>()
  written.reserve(room)
  bytes.encode_to(Fields { streams, last_change, last_estimate }, edit written)
  @form = :packed(Blocks(written, room))
}

pub fn KeptSender.get(self) -> Sender {
  claim result == @sender

  match @form {
    :whole(boxed) => boxed.value
    :packed(packed) => {
      Fields { streams, last_change, last_estimate } =
        bytes.try_decode<Fields>(packed.bytes()) else panic("a sender reads back as it was written")
      Sender { streams, last_change, last_estimate }
    }
  }
}
