// When a stream has to wait before it rises.
import ./answer { Outcome }
import ./stream { Rate, Stream }

// A stream that enters a division, with what its last answer gave it, if it has had one.
pub data Entrant { stream: Stream, last: Outcome? }

// It was paused, and has to wait before it resumes.
pub fn Entrant.waits_to_resume(self) -> Bool {
  @last is some(last) and last.times_held < @stream.hold and last.is_paused
}

// The layer is above its last rate, and it has to wait before it steps there.
pub fn Entrant.waits_for_layer(self, layer: Rate) -> Bool {
  @last is some(last) and last.times_held < @stream.hold and layer > last.rate
}

pub spec fn Entrant.may_be_held(self) -> Bool {
  @last is some(last) and last.times_held < @stream.hold
}

pub fn Entrant.outcome(self, rate: Rate, is_paused: Bool, is_held: Bool) -> Outcome {
  proved require not is_held or @may_be_held()

  times_held = if is_held and @last is some(last) { last.times_held + 1 } else { 0 }
  Outcome { rate, is_paused, times_held }
}

// The stream only rises once its hold has been served, and isn't held for any longer than that. Its
// first answer doesn't hold it, and any answer that doesn't hold it ends its run.
pub spec fn Entrant.keeps_its_hold(self, next: Outcome) -> Bool {
  last = @last else return next.times_held == 0
  is_higher_layer = not @stream.is_plain() and next.rate > max(last.rate, @stream.minimum)
  has_risen = not next.is_paused and (last.is_paused or is_higher_layer)
  (not has_risen or last.times_held >= @stream.hold)
    and (next.times_held == 0 or next.times_held == last.times_held + 1)
    and next.times_held <= @stream.hold
}
