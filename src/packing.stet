// How a sender is kept between its requests.
part of sender

// A Sender's fields without its claims, which would be slow to test each time that it's read.
data Fields is Bytes {
  streams: StreamTable,
  last_change: NumberedChange?,
  last_estimate: NumberedEstimate?,
}

type Form = whole(Box<Sender>) | packed(Blocks)

// `block_count` is how many blocks it takes once it's packed.
pub type KeptSender {
  form: Form,
  pub readonly block_count: u32,
  pub readonly sender: ProofOnly<Sender>,
}
  claim match @form {
    :whole(boxed) => boxed.value == @sender
    :packed(packed) => bytes.spells(packed.contents(), fields_of(@sender))
  }

pub spec fn KeptSender.is_packed(self) -> Bool { @form is :packed(_) }

spec fn fields_of(sender: Sender) -> Fields {
  Fields {
    streams: sender.streams,
    last_change: sender.last_change,
    last_estimate: sender.last_estimate,
  }
}

fn Sender.max_packed_size(self) -> Size { memory.max_packed_size(@streams.row_shapes()) }

// It's left whole until `pack` is called.
pub fn KeptSender.new(take sender: Sender) -> KeptSender {
  claim result.sender == old sender

  block_count =
    u32.of(blocks.count_for(sender.max_packed_size())) else panic("a sender has at most 512 rows")
  KeptSender { form: :whole(Box.of(sender)), block_count, sender: proof_only(old sender) }
}

pub fn KeptSender.pack(edit self) {
  claim @is_packed() and @sender == old @sender and @block_count == old @block_count

  :whole(boxed) = @form else return
  capacity = boxed.max_packed_size()
  Sender { streams, last_change, last_estimate } = boxed.value
  var written = List<u8>()
  written.reserve(capacity)
  bytes.encode_to(Fields { streams, last_change, last_estimate }, edit written)
  @form = :packed(Blocks(written, capacity))
}

pub fn KeptSender.get(self) -> Sender {
  claim result == @sender

  match @form {
    :whole(boxed) => boxed.value
    :packed(packed) => {
      Fields { streams, last_change, last_estimate } =
        bytes.try_decode<Fields>(packed.bytes()) else panic("a sender reads back as it was written")
      Sender { streams, last_change, last_estimate }
    }
  }
}
