// One sender's streams, and what its requests do to them.
import ./division { Division }
import ./stream { Name, Rate, Stream }

pub const max_streams = 256

pub type Change = register(Stream) | remove(Name)

pub type Refusal = bad_request | unknown_sender | too_many_senders | too_many_streams

// The streams are in the order that they were first registered.
pub type Sender { streams: List<Stream> }

pub fn Sender.new() -> Sender { Sender { streams: [] } }

// Registering a name again replaces its stream, and removing one that isn't there does nothing.
pub fn Sender.apply(edit self, change: Change) fails Refusal {
  match change {
    :register(stream) => {
      if @streams.find_where(other => other.name == stream.name) is some(at) {
        @streams[at] = stream
      } else {
        if @streams.size >= max_streams { fail :too_many_streams }
        @streams.push(stream)
      }
    }
    :remove(name) => @streams.retain(stream => stream.name != name)
  }
}

pub fn Sender.divide(self, estimate: Rate) -> Division { division.divide(@streams, estimate) }
