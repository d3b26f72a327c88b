// A media stream, as its sender registered it.
//
// A stream has five shapes, so that each stage of the work sees only what it needs:
// - `Stream` is just what a registration says.
// - `Registered`, in stream_table.stet, adds what outlasts a registration: the stream's cap, and
//   what its last answer gave it. A sender's rules and claims are about these.
// - `Terms` is private to that table. It's the part of a row that a removal takes away, while the
//   name and the last answer stay for a repeated estimate.
// - `Entrant`, in holding.stet, is what a division sees. The cap has been applied to its maximum
//   and layers, so the division and its proofs needn't know about caps.
// - `PlainStream`, in sharing.stet, is just the four numbers that sharing by weight needs. Layers
//   and holds have been settled by then.

pub const max_rate = 1_000_000_000_000
pub const max_priority = 255
pub const max_weight = 1000
pub const max_name_size = 64
pub const max_layers = 8
pub const max_hold = 1000

// Bits per second.
pub type Rate = Int where 0 <= it <= max_rate

// A larger number is more important.
pub type Priority = Int where 0 <= it <= max_priority

pub type Weight = Int where 1 <= it <= max_weight

// How many answers in a row hold a stream before it rises.
pub type Hold = u16 where it <= max_hold

// A name is one plain word, so it can't be mistaken for anything else in a reply or the log.
pub type Name = Text where 1 <= it.size <= max_name_size and it.bytes.skip(0, name_bytes) == it.size

// The only rates that a stream's encoder makes, in rising order. A plain stream has none.
pub type Layers = List<Rate>
  where it.size <= max_layers and every i in 0..it.size {
    every j in 0..i { it[j] < it[i] }
  }

pub data Stream {
  name: Name,
  priority: Priority,
  minimum: Rate,
  maximum: Rate,
  weight: Weight,
  layers: Layers = [],
  hold: Hold = 0,
} where minimum <= maximum and spans(layers, minimum, maximum)

pub fn Stream.is_plain(self) -> Bool { @layers.is_empty() }

// No rate would suit a stream whose cap was below its minimum.
pub fn allows_minimum(cap: Rate?, minimum: Rate) -> Bool {
  cap is not some(rate) or minimum <= rate
}

// It has none of `whole`'s rates that are above the cap, and is the same in every other way.
pub spec fn Stream.is_capped_form_of(self, whole: Stream, cap: Rate) -> Bool {
  self == Stream { ..whole, maximum: @maximum, layers: @layers }
    and @maximum <= min(whole.maximum, cap)
    and @is_plain() == whole.is_plain()
    and (not @is_plain() or @maximum == min(whole.maximum, cap))
    and every rate: Rate {
      @layers.has(rate) == (whole.layers.has(rate) and rate <= cap)
    }
}

// The stream as it's divided under a cap.
pub fn Stream.capped_at(take self, cap: Rate) -> Stream {
  require @minimum <= cap
  claim result.is_capped_form_of(old self, cap)

  if @maximum <= cap { return self }
  layers = @layers.filter(layer => layer <= cap)
  Stream { ..self, maximum: layers.last() else cap, layers }
}

pub fn spans(layers: [Rate], minimum: Rate, maximum: Rate) -> Bool {
  layers.is_empty() or (layers[0] == minimum and layers[layers.size - 1] == maximum)
}

const name_bytes =
  ascii_set_where(byte => byte.is_letter() or byte.is_digit() or byte is '-' | '_' | '.')
