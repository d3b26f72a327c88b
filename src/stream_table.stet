// A sender's streams as they are now, and as they were at its last estimate.
//
// A stream's row has room for both from the moment that it's registered. So only a new name takes
// more memory, and an estimate never does.
import ./stream { Name, Priority, Rate, Stream, Weight }

// A stream without its name, which always takes the same amount of memory.
data Terms { priority: Priority, minimum: Rate, maximum: Rate, weight: Weight }
  where minimum <= maximum

// `current` is none once the stream has been removed, and `estimated` is none if the last estimate
// didn't have it.
data Row { name: Name, current: Terms?, estimated: Terms? }

// The rows are in the order that they were added.
pub type StreamTable { rows: List<Row> }
  // No row outlasts its use.
  claim every row in @rows { row.current is not none or row.estimated is not none }

fn Terms.of(stream: Stream) -> Terms {
  Stream { priority, minimum, maximum, weight, .. } = stream
  Terms { priority, minimum, maximum, weight }
}

fn named(name: Name, terms: Terms?) -> Stream? {
  Terms { priority, minimum, maximum, weight } = try terms
  Stream { name, priority, minimum, maximum, weight }
}

fn Row.is_current(self, name: Str) -> Bool { @current is not none and @name == name }

spec fn current_in(rows: [Row]) -> [Stream] { rows.filter_map(row => named(row.name, row.current)) }

spec fn estimated_in(rows: [Row]) -> [Stream] {
  rows.filter_map(row => named(row.name, row.estimated))
}

proof fn splits_at(rows: [Row], at: Int) {
  require 0 <= at < rows.size
  claim current_in(rows)
    == current_in(rows[..at]) + current_in([rows[at]]) + current_in(rows[at + 1..])
  claim estimated_in(rows)
    == estimated_in(rows[..at]) + estimated_in([rows[at]]) + estimated_in(rows[at + 1..])
}

pub fn StreamTable.new() -> StreamTable { StreamTable { rows: [] } }

pub fn StreamTable.current(self) -> List<Stream> {
  @rows.filter_map(row => named(row.name, row.current))
}

pub fn StreamTable.estimated(self) -> List<Stream> {
  @rows.filter_map(row => named(row.name, row.estimated))
}

pub fn StreamTable.size(self) -> Size {
  claim result == @current().size

  @rows.count(row => row.current is not none)
}

fn StreamTable.find(self, name: Str) -> Size? {
  claim if result is some(at) {
    at < @rows.size
      and @rows[at].is_current(name)
      and @current().find_where(stream => stream.name == name) == current_in(@rows[..at]).size
  } else {
    @current().all(stream => stream.name != name)
  }

  at = try @rows.find_where(row => row.is_current(name))
  proof splits_at(@rows, at)
  at
}

pub fn StreamTable.add(edit self, stream: Stream) {
  claim @current() == (old self).current() + [stream]
  claim @estimated() == (old self).estimated()

  @rows.push(Row { name: stream.name, current: Terms.of(stream), estimated: none })
}

// Returns false if no stream has that name.
pub fn StreamTable.replace(edit self, stream: Stream) -> Bool {
  spec before = (old self).current()
  claim if before.find_where(other => other.name == stream.name) is some(at) {
    result and @current() == before[..at] + [stream] + before[at + 1..]
  } else {
    not result and self == old self
  }

  claim @estimated() == (old self).estimated()

  at = @find(stream.name) else return false
  proof splits_at(@rows, at)
  @rows[at].current = Terms.of(stream)
  proof splits_at(@rows, at)
  true
}

// A stream that the last estimate had keeps its row until the next one.
pub fn StreamTable.remove(edit self, name: Str) {
  spec before = (old self).current()
  claim if before.find_where(other => other.name == name) is some(at) {
    @current() == before[..at] + before[at + 1..]
  } else {
    self == old self
  }

  claim @estimated() == (old self).estimated()

  at = @find(name) else return
  proof splits_at(@rows, at)
  if @rows[at].estimated is none {
    _ = @rows.remove(at)
    prove @rows == (old @rows)[..at] + (old @rows)[at + 1..]
  } else {
    @rows[at].current = none
    proof splits_at(@rows, at)
    prove @rows[..at] == (old @rows)[..at] and @rows[at + 1..] == (old @rows)[at + 1..]
  }
}

pub fn StreamTable.mark_estimated(edit self) {
  claim @current() == (old self).current() and @estimated() == @current()

  @rows.retain(row => row.current is not none)
  for edit row in @rows { row.estimated = row.current }
}
