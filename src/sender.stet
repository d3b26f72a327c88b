// One sender's streams, and what its requests do to them.
//
// Datagrams can be repeated and reordered, so each request has a number, and one that isn't newer
// than the last is refused unless it's a copy of it. Changes and estimates are numbered separately,
// since they come from different parts of an app.
part packing

import bytes { Bytes }
import ./answer { Answer, Line, total_of }
import ./blocks { Blocks }
import ./division { Division }
import ./holding { Entrant }
import ./memory
import ./stream { Name, Rate, Stream, allows_minimum }
import ./stream_table { Registered, StreamTable }

pub const max_streams = 256

// A cap of none lifts the stream's cap.
pub type Change = register(Stream) | remove(Name) | cap(Name, Rate?)

pub type Refusal =
  | bad_request
  | unknown_sender
  | unknown_stream
  | stale
  | cap_below_min
  | too_many_senders
  | too_many_streams
  | out_of_memory

// `division` is none if the answer was already given to an earlier copy of the request.
pub data Response { answer: Answer, division: Division? }

data NumberedChange { number: Size, change: Change }

pub data NumberedEstimate { number: Size, estimate: Rate }

pub type Sender {
  pub readonly streams: StreamTable,
  last_change: NumberedChange?,
  pub readonly last_estimate: NumberedEstimate?,
}
  claim @streams.current().size <= max_streams and @streams.answered().size <= max_streams
  claim if @last_estimate is some(last) { total_of(@streams.answered()) <= last.estimate }
  claim has_distinct_names(@streams.current())

spec fn has_distinct_names(streams: [Registered]) -> Bool {
  streams.all_distinct(each => each.stream.name)
}

// `after` has the stream that was registered and not the one that was removed, and all the others
// are as they were. A name that's registered again keeps its place, its cap and what its last
// answer gave it. A new one goes last, with no cap, and has had no answer. A cap changes
// nothing but its stream's cap. Neither a cap nor a registration leaves a stream's cap below its
// minimum.
spec fn is_applied(change: Change, before: [Registered], after: [Registered]) -> Bool {
  match change {
    :register(stream) => {
      at = before.find_where(other => other.stream.name == stream.name) else before.size
      cap = if at < before.size { before[at].cap } else { none }
      last = if at < before.size { before[at].last } else { none }
      allows_minimum(cap, stream.minimum)
        and after.find(Registered { stream, cap, last }) == at
        and without(after, stream.name) == without(before, stream.name)
    }
    :remove(name) => after == without(before, name)
    :cap(name, cap) => before.find_where(other => other.stream.name == name) is some(at)
      and allows_minimum(cap, before[at].stream.minimum)
      and after == before[..at] + [Registered { ..before[at], cap }] + before[at + 1..]
  }
}

spec fn without(streams: [Registered], name: Str) -> [Registered] {
  streams.filter(each => each.stream.name != name)
}

// Each stream is as it was, and now remembers its line in the answer, which kept its hold.
spec fn keeps_holds(before: [Registered], after: [Registered], lines: [Line]) -> Bool {
  after.size == before.size and every at, each in before {
    after[at].stream == each.stream
      and after[at].cap == each.cap
      and after[at].last is some(outcome)
      and lines.has(Line { name: each.stream.name, outcome })
      and Entrant { stream: each.stream, last: each.last }.keeps_its_hold(outcome)
  }
}

// No line gives a stream more than its cap.
spec fn keeps_caps(streams: [Registered], lines: [Line]) -> Bool {
  every each in streams {
    every line in lines {
      if line.name == each.stream.name and each.cap is some(cap) { line.outcome.rate <= cap }
    }
  }
}

spec fn Sender.would_add_stream(self, change: Change) -> Bool {
  change is :register(stream) and @streams.current().all(other => other.stream.name != stream.name)
}

spec fn Sender.would_leave_cap_below_minimum(self, change: Change) -> Bool {
  match change {
    :register(stream) => @named(stream.name)?.cap is some(cap) and cap < stream.minimum
    :cap(name, some(cap)) => @named(name) is some(known) and cap < known.stream.minimum
    :cap(_, none) | :remove(_) => false
  }
}

spec fn Sender.would_cap_unknown_stream(self, change: Change) -> Bool {
  change is :cap(name, _) and @named(name) is none
}

spec fn Sender.named(self, name: Str) -> Registered? {
  @streams.current().first_where(each => each.stream.name == name)
}

// The change registers a new name, or gives a stream more layers than it has.
pub spec fn Sender.would_grow(self, change: Change) -> Bool {
  change is :register(stream) and @streams.current().all(other => {
    other.stream.name != stream.name or other.stream.layers.size < stream.layers.size
  })
}

// `answer` divides this estimate among the streams that the sender has now.
pub spec fn Sender.is_divided_by(self, answer: Answer, estimate: Rate) -> Bool {
  answer == division.divide(@streams.entrants(), estimate).answer()
}

// A change that isn't newer than the last is only accepted if it's a copy of it. A newer one is
// only refused if it would cap a stream that isn't there, put a cap below a minimum, add a stream
// to a full sender, or grow one while memory is short.
pub spec fn Sender.refusal_of_change(
  self,
  number: Size,
  change: Change,
  may_grow: Bool,
) -> Refusal? {
  if @last_change == NumberedChange { number, change } { return none }
  if @last_change is some(last) and number <= last.number { return :stale }
  if @would_cap_unknown_stream(change) { return :unknown_stream }
  if @would_leave_cap_below_minimum(change) { return :cap_below_min }
  if @would_add_stream(change) and @streams.current().size == max_streams {
    return :too_many_streams
  }

  if @would_grow(change) and not may_grow { :out_of_memory } else { none }
}

pub spec fn Sender.refusal_of_estimate(self, number: Size, estimate: Rate) -> Refusal? {
  last = @last_estimate else return none
  is_copy = number == last.number and estimate == last.estimate
  if number > last.number or is_copy { none } else { :stale }
}

// This is what `before` became when it accepted the change.
pub spec fn Sender.follows_change(self, before: Sender, number: Size, change: Change) -> Bool {
  if before.last_change is some(last) and number <= last.number { return self == before }
  is_applied(change, before.streams.current(), @streams.current())
    and @streams.answered() == before.streams.answered()
    and @last_change == NumberedChange { number, change }
    and @last_estimate == before.last_estimate
}

// This is what `before` became when it answered the estimate with `answer`.
pub spec fn Sender.follows_estimate(
  self,
  before: Sender,
  number: Size,
  estimate: Rate,
  answer: Answer,
) -> Bool {
  is_new = before.last_estimate is not some(last) or number > last.number
  kept = @last_estimate else return false
  kept.number == number
    and kept.estimate == estimate
    and answer.estimate == estimate
    and answer.lines == @streams.answered()
    and @last_change == before.last_change
    and if is_new {
      before.is_divided_by(answer, estimate)
        and keeps_holds(before.streams.current(), @streams.current(), answer.lines)
        and keeps_caps(before.streams.current(), answer.lines)
    } else {
      self == before
    }
}

pub fn Sender.new() -> Sender {
  // It has no streams, and has used no numbers.
  claim result.streams.current().is_empty()
  claim every number: Size {
    (every change: Change {
      refusal = result.refusal_of_change(number, change, may_grow: true)
      if change is :cap(_, _) { refusal == :unknown_stream } else { refusal is none }
    }) and (every estimate: Rate { result.refusal_of_estimate(number, estimate) is none })
  }

  Sender { streams: StreamTable.new(), last_change: none, last_estimate: none }
}

// `may_grow` is false when memory is short.
pub fn Sender.apply(edit self, number: Size, change: Change, may_grow: Bool) fails Refusal {
  claim if (old self).refusal_of_change(number, change, may_grow) is some(refusal) {
    fails reason and reason == refusal and self == old self
  } else {
    succeeds and @follows_change(old self, number, change)
  }

  if @last_change is some(last) and number <= last.number {
    if number == last.number and change == last.change { return }
    fail :stale
  }

  match change {
    :register(stream) => register(edit @streams, stream, may_grow)
    :remove(name) => @streams.remove(name)
    :cap(name, cap) => set_cap(edit @streams, name, cap)
  }

  @last_change = NumberedChange { number, change }
}

// Registering a name again replaces its stream, and keeps its cap.
fn register(edit streams: StreamTable, stream: Stream, may_grow: Bool) fails Refusal {
  if streams.get(stream.name) is some(known) {
    if not allows_minimum(known.cap, stream.minimum) { fail :cap_below_min }
    if stream.layers.size > known.stream.layers.size and not may_grow { fail :out_of_memory }
    proof replacing_keeps_others(streams.current(), Registered { ..known, stream })
    streams.replace(stream, known.cap)
    return
  }

  if streams.size() >= max_streams { fail :too_many_streams }
  if not may_grow { fail :out_of_memory }
  streams.add(stream)
}

fn set_cap(edit streams: StreamTable, name: Str, cap: Rate?) fails Refusal {
  known = streams.get(name) else fail :unknown_stream
  if not allows_minimum(cap, known.stream.minimum) { fail :cap_below_min }
  streams.replace(known.stream, cap)
}

proof fn replacing_keeps_others(streams: [Registered], replacement: Registered) {
  spec name = replacement.stream.name
  claim if streams.find_where(other => other.stream.name == name) is some(at) {
    without(streams[..at] + [replacement] + streams[at + 1..], name) == without(streams, name)
  }
}

pub fn Sender.divide(edit self, number: Size, estimate: Rate) -> Response fails Refusal {
  spec is_new = old @last_estimate is not some(last) or number > last.number
  claim if (old self).refusal_of_estimate(number, estimate) is some(refusal) {
    fails reason and reason == refusal and self == old self
  } else {
    succeeds
      and @follows_estimate(old self, number, estimate, result.answer)
      and (result.division is not none) == is_new
  }

  // The division that's handed on is the one that was answered. It has each stream once, and pauses
  // none without need.
  claim if succeeds and result.division is some(made) {
    result.answer == made.answer()
      and is_permutation(made.entrants(), (old @streams).entrants())
      and division.pauses_only_when_short((old @streams).entrants(), made.paused, estimate)
  }

  if @last_estimate is some(last) and number <= last.number {
    if number == last.number and estimate == last.estimate {
      return Response { answer: Answer.new(estimate, @streams.answered()), division: none }
    }

    fail :stale
  }

  made = division.divide(@streams.entrants(), estimate)
  answer = made.answer()
  @last_estimate = NumberedEstimate { number, estimate }
  spec before = @streams.current()
  proof names_are_answered(@streams.entrants(), made, answer.lines)
  proof entrants_keep_names(before)
  @streams.record(answer.lines)
  proof holds_are_kept(before, @streams.current(), made.entrants(), answer.lines)
  proof caps_are_kept(before, made.entrants(), answer.lines)
  Response { answer, division: made }
}

proof fn names_are_answered(entrants: [Entrant], made: Division, lines: [Line]) {
  require is_permutation(made.entrants(), entrants), lines.size == made.entrants().size
  require every at in 0..lines.size { lines[at].name == made.entrants()[at].stream.name }
  claim is_permutation(lines.map(line => line.name), entrants.map(entrant => entrant.stream.name))

  prove lines.map(line => line.name) == made.entrants().map(entrant => entrant.stream.name)

  permutation_map(made.entrants(), entrants, entrant => entrant.stream.name)
}

proof fn entrants_keep_names(streams: [Registered]) {
  claim streams.map(each => each.entrant()).map(entrant => entrant.stream.name)
    == streams.map(each => each.stream.name)
}

// The line that has a stream's name is that stream's, since no other has the name.
proof fn holds_are_kept(
  before: [Registered],
  after: [Registered],
  listed: [Entrant],
  lines: [Line],
) {
  require has_distinct_names(before),
    is_permutation(listed, before.map(each => each.entrant())),
    lines.size == listed.size
  require every at in 0..lines.size {
    lines[at].name == listed[at].stream.name and listed[at].keeps_its_hold(lines[at].outcome)
  }

  require after.map(each => (each.stream, each.cap)) == before.map(each => (each.stream, each.cap))
  require every each in after {
    each.last is some(outcome) and lines.has(Line { name: each.stream.name, outcome })
  }

  claim keeps_holds(before, after, lines)
}

proof fn caps_are_kept(streams: [Registered], listed: [Entrant], lines: [Line]) {
  require has_distinct_names(streams), is_permutation(listed, streams.map(each => each.entrant()))
  require lines.size == listed.size
  require every at in 0..lines.size {
    lines[at].name == listed[at].stream.name and lines[at].outcome.rate <= listed[at].stream.maximum
  }

  claim keeps_caps(streams, lines)
}
