// One sender's streams, and what its requests do to them.
//
// Datagrams can be repeated and reordered, so each request has a number, and one that isn't newer
// than the last is refused unless it's a copy of it. Changes and estimates are numbered separately,
// since they come from different parts of an app.
import ./division { Division }
import ./stream { Name, Rate, Stream }

pub const max_streams = 256

pub type Change = register(Stream) | remove(Name)

pub type Refusal =
  | bad_request
  | unknown_sender
  | stale
  | too_many_senders
  | too_many_streams
  | out_of_memory

// `is_repeat` means that the division was made for an earlier copy of the request.
pub data Answer { division: Division, is_repeat: Bool }

data NumberedChange { number: Size, change: Change }
pub data NumberedDivision { number: Size, division: Division }

pub type Sender {
  streams: List<Stream>,  // in the order that they were first registered
  last_change: NumberedChange?,
  pub readonly last_division: NumberedDivision?,
}
  claim @streams.size <= max_streams
  claim has_distinct_names(@streams)

spec fn has_distinct_names(streams: [Stream]) -> Bool {
  every i in 0..streams.size {
    every j in 0..i { streams[i].name != streams[j].name }
  }
}

// `after` has the stream that was registered and not the one that was removed, and all the others
// are as they were.
spec fn is_applied(change: Change, before: [Stream], after: [Stream]) -> Bool {
  match change {
    :register(stream) =>
      after.has(stream) and without(after, stream.name) == without(before, stream.name)
    :remove(name) => after == without(before, name)
  }
}

spec fn without(streams: [Stream], name: Str) -> [Stream] {
  streams.filter(stream => stream.name != name)
}

pub fn Sender.new() -> Sender {
  Sender { streams: [], last_change: none, last_division: none }
}

// How many copies of streams the sender holds, which is what its memory grows with.
pub fn Sender.footprint(self) -> Int {
  last = @last_division else return @streams.size
  @streams.size + last.division.running.size + last.division.paused.size
}

pub fn Sender.apply(edit self, number: Size, change: Change) fails Refusal {
  spec is_new = old @last_change is not some(last) or number > last.number
  claim if is_new and succeeds {
    is_applied(change, old @streams, @streams) and @last_change == NumberedChange { number, change }
  } else {
    self == old self
  }

  claim if is_new and (old @streams.size < max_streams or change is :remove(_)) { succeeds }
  claim if succeeds { @last_change == NumberedChange { number, change } }
  claim @last_division == old @last_division

  if @last_change is some(last) and number <= last.number {
    if number == last.number and change == last.change { return }
    fail :stale
  }

  match change {
    :register(stream) => register(edit @streams, stream)
    :remove(name) => @streams.retain(stream => stream.name != name)
  }

  @last_change = NumberedChange { number, change }
}

// Registering a name again replaces its stream.
fn register(edit streams: List<Stream>, stream: Stream) fails Refusal {
  if streams.find_where(other => other.name == stream.name) is some(at) {
    streams[at] = stream
  } else {
    if streams.size >= max_streams { fail :too_many_streams }
    streams.push(stream)
  }
}

pub fn Sender.divide(edit self, number: Size, estimate: Rate) -> Answer fails Refusal {
  spec is_new = old @last_division is not some(last) or number > last.number
  claim if is_new {
    succeeds
      and is_permutation(result.division.streams(), @streams)
      and result.division.paused.is_empty() == (@streams.sum(stream => stream.minimum) <= estimate)
  } else {
    self == old self
  }

  claim if succeeds {
    result.division.estimate == estimate
      and @last_division == NumberedDivision { number, division: result.division }
  }

  claim @streams == old @streams and @last_change == old @last_change

  if @last_division is some(last) and number <= last.number {
    if number == last.number and estimate == last.division.estimate {
      return Answer { division: last.division, is_repeat: true }
    }

    fail :stale
  }

  divided = division.divide(@streams, estimate)
  @last_division = NumberedDivision { number, division: divided }
  Answer { division: divided, is_repeat: false }
}
