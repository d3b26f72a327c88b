// A sender's streams as they are now, and what its last answer gave them.
//
// Both are in one row for each stream, so an estimate or a cap never adds a row. memory.stet says
// what a row is charged for.
import bytes { Bytes }
import ./answer { Line, Outcome }
import ./holding { Entrant }
import ./memory { RowShape }
import ./stream { Hold, Layers, Name, Priority, Rate, Stream, allows_minimum, max_weight, spans }

// All that a sender knows about one of its streams. `stream` is as it was last registered, whatever
// its cap, and `last` is what its last answer gave it.
pub data Registered { stream: Stream, cap: Rate?, last: Outcome? }
  where allows_minimum(cap, stream.minimum)

// A division only sees the rates that the cap leaves.
pub fn Registered.entrant(take self) -> Entrant {
  claim result.last == old @last
  claim if old @cap is some(limit) {
    result.stream.is_capped_form_of(old @stream, limit)
  } else {
    result.stream == old @stream
  }

  cap = @cap else return Entrant { stream: @stream, last: @last }
  Entrant { stream: @stream.capped_at(cap), last: @last }
}

// A stream and its cap, as a row holds them. The name is the row's, since a removed stream still
// needs it for its line in the last answer.
data Terms {
  priority: Priority,
  minimum: Rate,
  maximum: Rate,
  weight: Int,  // Its range is below, where the layout in saved/ has it.
  layers: Layers,
  hold: Hold,
  cap: Rate?,
}
  where 1 <= weight <= max_weight
    and minimum <= maximum
    and spans(layers, minimum, maximum)
    and allows_minimum(cap, minimum)

// `place` is the position of the stream's line in the answer.
data Answered { place: Size, outcome: Outcome }

data PlacedLine { place: Size, line: Line }

// `current` is none once the stream has been removed, and `answered` is none if the last answer
// didn't have it.
data Row { name: Name, current: Terms?, answered: Answered? }

// The rows are in the order that they were added.
pub type StreamTable { rows: List<Row> }
  // No row outlasts its use.
  claim every row in @rows { row.current is not none or row.answered is not none }

pub StreamTable is Bytes

fn Terms.of(stream: Stream, cap: Rate?) -> Terms {
  proved require allows_minimum(cap, stream.minimum)

  Stream { name: _, priority, minimum, maximum, weight, layers, hold } = stream
  Terms { priority, minimum, maximum, weight, layers, hold, cap }
}

fn Row.registered(self) -> Registered? {
  Terms { priority, minimum, maximum, weight, layers, hold, cap } = try @current
  stream = Stream { name: @name, priority, minimum, maximum, weight, layers, hold }
  Registered { stream, cap, last: @answered?.outcome }
}

fn Row.placed_line(self) -> PlacedLine? {
  Answered { place, outcome } = try @answered
  PlacedLine { place, line: Line { name: @name, outcome } }
}

fn in_order(placed: [PlacedLine]) -> List<Line> {
  placed.sorted_by(each => each.place).map(each => each.line)
}

fn Row.is_current(self, name: Str) -> Bool { @current is not none and @name == name }

spec fn current_in(rows: [Row]) -> [Registered] { rows.filter_map(row => row.registered()) }

spec fn answered_in(rows: [Row]) -> [PlacedLine] { rows.filter_map(row => row.placed_line()) }

proof fn splits_at(rows: [Row], at: Int) {
  require 0 <= at < rows.size
  claim current_in(rows)
    == current_in(rows[..at]) + current_in([rows[at]]) + current_in(rows[at + 1..])
  claim answered_in(rows)
    == answered_in(rows[..at]) + answered_in([rows[at]]) + answered_in(rows[at + 1..])
}

pub fn StreamTable.new() -> StreamTable { StreamTable { rows: [] } }

pub fn StreamTable.current(self) -> List<Registered> { @rows.filter_map(row => row.registered()) }

pub spec fn StreamTable.streams_with_caps(self) -> [(Stream, Rate?)] {
  @current().map(each => (each.stream, each.cap))
}

// The current streams as they enter a division.
pub fn StreamTable.entrants(self) -> List<Entrant> {
  claim result == @current().map(each => each.entrant())

  @rows.filter_map(row => (try row.registered()).entrant())
}

pub fn StreamTable.row_shapes(self) -> List<RowShape> {
  @rows.map(row => RowShape {
    name_size: row.name.size,
    layer_count: row.current?.layers.size else 0,
  })
}

// The lines of the last answer.
pub fn StreamTable.answered(self) -> List<Line> {
  in_order(@rows.filter_map(row => row.placed_line()))
}

pub fn StreamTable.size(self) -> Size {
  claim result == @current().size

  @rows.count(row => row.current is not none)
}

fn StreamTable.find(self, name: Str) -> Size? {
  claim if result is some(at) {
    at < @rows.size
      and @rows[at].is_current(name)
      and @current().find_where(each => each.stream.name == name) == current_in(@rows[..at]).size
  } else {
    @current().all(each => each.stream.name != name)
  }

  at = try @rows.find_where(row => row.is_current(name))
  proof splits_at(@rows, at)
  at
}

pub fn StreamTable.get(self, name: Str) -> Registered? {
  claim result == @current().first_where(each => each.stream.name == name)

  at = try @find(name)
  proof splits_at(@rows, at)
  @rows[at].registered()
}

pub fn StreamTable.add(edit self, stream: Stream) {
  claim @current() == (old self).current() + [Registered { stream, cap: none, last: none }]
  claim @answered() == (old self).answered()

  @rows.push(Row { name: stream.name, current: Terms.of(stream, cap: none), answered: none })
}

// The stream keeps its place, and what its last answer gave it.
pub fn StreamTable.replace(edit self, stream: Stream, cap: Rate?) {
  proved require allows_minimum(cap, stream.minimum)
  proved require @current().any(other => other.stream.name == stream.name)
  spec before = (old self).current()
  claim before.find_where(other => other.stream.name == stream.name) is some(at)
    and @current()
      == before[..at] + [Registered { stream, cap, last: before[at].last }] + before[at + 1..]
  claim @answered() == (old self).answered()

  at = @find(stream.name) else panic("only a stream that's there is replaced")
  proof splits_at(@rows, at)
  @rows[at].current = Terms.of(stream, cap)
  proof splits_at(@rows, at)
}

// A stream that the last answer had keeps its row until the next one.
pub fn StreamTable.remove(edit self, name: Str) {
  spec before = (old self).current()
  claim if before.find_where(other => other.stream.name == name) is some(at) {
    @current() == before[..at] + before[at + 1..]
  } else {
    self == old self
  }

  claim @answered() == (old self).answered()

  at = @find(name) else return
  proof splits_at(@rows, at)
  if @rows[at].answered is none {
    _ = @rows.remove(at)
    prove @rows == (old @rows)[..at] + (old @rows)[at + 1..]
  } else {
    @rows[at].current = none
    proof splits_at(@rows, at)
    prove @rows[..at] == (old @rows)[..at] and @rows[at + 1..] == (old @rows)[at + 1..]
  }
}

// The answer has a line for each current stream.
pub fn StreamTable.record(edit self, lines: [Line]) {
  proved require is_permutation(
    lines.map(line => line.name),
    @current().map(each => each.stream.name),
  )
  proved require @current().all_distinct(each => each.stream.name)
  claim @answered() == lines
  claim @streams_with_caps() == (old self).streams_with_caps()
  claim every each in @current() {
    each.last is some(outcome) and lines.has(Line { name: each.stream.name, outcome })
  }

  var places = Map<Str, Size>()
  places.reserve(lines.size)
  for place, line in lines {
    invariant every name, at in places { at < lines.size and lines[at].name == name }

    places[line.name] = place
  }

  spec before = @current()
  @rows.retain(row => row.current is not none)
  spec kept = @rows
  prove current_in(kept) == before
  proof each_is_current(kept)
  for at, edit row in @rows {
    invariant @rows.size == kept.size
    invariant every i in 0..kept.size {
      @rows[i].name == kept[i].name and @rows[i].current == kept[i].current
    }

    invariant every i in 0..at { @rows[i].is_answered_by(lines) }

    place = places.get(row.name) else panic("each stream has a line")
    row.answered = Answered { place, outcome: lines[place].outcome }
  }

  proof each_is_current(@rows)
  proof each_is_answered(@rows)
  prove every i in 0..before.size {
    @current()[i].stream == before[i].stream and @current()[i].cap == before[i].cap
  }

  proof permutation_size(lines.map(line => line.name), before.map(each => each.stream.name))
  proof order_is_restored(answered_in(@rows), lines)
}

spec fn Row.is_answered_by(self, lines: [Line]) -> Bool {
  @placed_line() is some(placed) and lines.get(placed.place) == placed.line
}

proof fn each_is_current(rows: [Row]) {
  require every row in rows { row.current is not none }
  claim current_in(rows).size == rows.size
  claim every at in 0..rows.size { rows[at].registered() == current_in(rows)[at] }

  if rows.size > 0 { each_is_current(rows[..rows.size - 1]) }
}

proof fn each_is_answered(rows: [Row]) {
  require every row in rows { row.answered is not none }
  claim answered_in(rows).size == rows.size
  claim every at in 0..rows.size { rows[at].placed_line() == answered_in(rows)[at] }

  if rows.size > 0 { each_is_answered(rows[..rows.size - 1]) }
}

// There are as many lines as places, and no two have the same one.
proof fn order_is_restored(placed: [PlacedLine], lines: [Line]) {
  require placed.size == lines.size,
    placed.size <= 1 << 48,
    placed.all_distinct(each => each.line.name)
  require every each in placed { lines.get(each.place) == each.line }
  claim in_order(placed) == lines

  sorted = placed.sorted_by(each => each.place)
  prove every at in 0..sorted.size { sorted[at].place == at } by {
    // It can't be any lower, since the earlier lines need places.
    places_are_spread(sorted, 0, at)

    // It can't be any higher, since the later lines need places too.
    places_are_spread(sorted, at, sorted.size - 1)
  }
}

proof fn places_are_spread(sorted: [PlacedLine], low: Int, high: Int) {
  require 0 <= low <= high < sorted.size
  require every at in 1..sorted.size { sorted[at - 1].place < sorted[at].place }
  claim sorted[high].place - sorted[low].place >= high - low

  if low < high { places_are_spread(sorted, low, high - 1) }
}
