// One sender's streams, and what its requests do to them.
//
// Datagrams can be repeated and reordered, so each request has a number, and one that isn't newer
// than the last is refused unless it's a copy of it. Changes and estimates are numbered separately,
// since they come from different parts of an app.
import ./division { Division }
import ./stream { Name, Rate, Stream }

pub const max_streams = 256

pub type Change = register(Stream) | remove(Name)

pub type Refusal = bad_request | unknown_sender | stale | too_many_senders | too_many_streams

// `is_repeat` means that the division was made for an earlier copy of the request.
pub data Answer { division: Division, is_repeat: Bool }

data NumberedChange { number: Size, change: Change }
pub data NumberedDivision { number: Size, division: Division }

pub type Sender {
  streams: List<Stream>,  // in the order that they were first registered
  last_change: NumberedChange?,
  pub readonly last_division: NumberedDivision?,
}

pub fn Sender.new() -> Sender {
  Sender { streams: [], last_change: none, last_division: none }
}

pub fn Sender.apply(edit self, number: Size, change: Change) fails Refusal {
  if @last_change is some(last) and number <= last.number {
    if number == last.number and change == last.change { return }
    fail :stale
  }

  match change {
    :register(stream) => register(edit @streams, stream)
    :remove(name) => @streams.retain(stream => stream.name != name)
  }

  @last_change = NumberedChange { number, change }
}

// Registering a name again replaces its stream.
fn register(edit streams: List<Stream>, stream: Stream) fails Refusal {
  if streams.find_where(other => other.name == stream.name) is some(at) {
    streams[at] = stream
  } else {
    if streams.size >= max_streams { fail :too_many_streams }
    streams.push(stream)
  }
}

pub fn Sender.divide(edit self, number: Size, estimate: Rate) -> Answer fails Refusal {
  if @last_division is some(last) and number <= last.number {
    if number == last.number and estimate == last.division.estimate {
      return Answer { division: last.division, is_repeat: true }
    }

    fail :stale
  }

  divided = division.divide(@streams, estimate)
  @last_division = NumberedDivision { number, division: divided }
  Answer { division: divided, is_repeat: false }
}
