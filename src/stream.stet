// A media stream, as its sender registered it.

pub const max_rate = 1_000_000_000_000
pub const max_priority = 255
pub const max_weight = 1000
pub const max_name_size = 64

// Bits per second.
pub type Rate = Int where 0 <= it <= max_rate

// A larger number is more important.
pub type Priority = Int where 0 <= it <= max_priority

pub type Weight = Int where 1 <= it <= max_weight

// A name is one plain word, so it can't be mistaken for anything else in a reply or the log.
pub type Name = Text
  where 1 <= it.size <= max_name_size and it.bytes.all(byte => is_name_byte(byte))

pub data Stream { name: Name, priority: Priority, minimum: Rate, maximum: Rate, weight: Weight }
  where minimum <= maximum

fn is_name_byte(byte: u8) -> Bool {
  byte.is_letter() or byte.is_digit() or byte is '-' | '_' | '.'
}
