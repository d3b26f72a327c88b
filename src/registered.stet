// All that a sender knows about one of its streams.
import ./answer { Outcome }
import ./holding { Entrant }
import ./stream { Rate, Stream, allows_minimum }

// `stream` is as it was last registered, whatever its cap. `last` is what its last answer gave it.
pub data Registered { stream: Stream, cap: Rate?, last: Outcome? }
  where allows_minimum(cap, stream.minimum)

// A division only sees the rates that the cap leaves.
pub fn Registered.entrant(take self) -> Entrant {
  claim result.last == old @last
  claim if old @cap is some(limit) {
    result.stream.is_capped_form_of(old @stream, limit)
  } else {
    result.stream == old @stream
  }

  cap = @cap else return Entrant { stream: @stream, last: @last }
  Entrant { stream: @stream.capped_at(cap), last: @last }
}
