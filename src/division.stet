// Divides one estimate: it decides which streams run, and then shares the estimate among them.
import ./answer { Answer, Line }
import ./holding { Entrant }
import ./layering { Allocation }
import ./stream { Rate, Stream }

// `is_held` means that the stream would have resumed but for its hold.
pub data Pause { entrant: Entrant, is_held: Bool }

// Both lists have the highest priority first.
pub type Division {
  pub readonly estimate: Rate,
  pub readonly running: List<Allocation>,
  pub readonly paused: List<Pause>,
}
  claim @running.sum(allocation => allocation.rate) <= @estimate
  claim every allocation in @running {
    allocation.entrant.stream.minimum <= allocation.rate <= allocation.entrant.stream.maximum
  }

  claim every allocation in @running { layering.is_on_a_layer(allocation) }
  claim every allocation in @running { layering.waits_as_it_should(allocation) }
  claim layering.leaves_nothing_usable(@running, @estimate)
  claim layering.is_fair(@running, @estimate)
  claim pauses_by_priority(@running.map(allocation => allocation.entrant), @paused, @estimate)
  claim resumes_after_holds(@running.map(allocation => allocation.entrant), @paused)

pub fn Division.allocated(self) -> Rate {
  prove @running.sum(allocation => allocation.rate) <= @estimate
  @running.sum(allocation => allocation.rate)
}

pub spec fn Division.entrants(self) -> [Entrant] {
  @running.map(allocation => allocation.entrant) + @paused.map(pause => pause.entrant)
}

// The running streams come first.
pub fn Division.answer(self) -> Answer {
  claim result.estimate == @estimate and result.lines.size == @entrants().size
  claim every at, entrant in @entrants() {
    result.lines[at].name == entrant.stream.name
      and result.lines[at].outcome.rate <= entrant.stream.maximum
      and entrant.keeps_its_hold(result.lines[at].outcome)
  }

  claim every at, allocation in @running {
    outcome = result.lines[at].outcome
    outcome.rate == allocation.rate
      and not outcome.is_paused
      and (outcome.times_held > 0) == allocation.is_held
  }

  claim every at, pause in @paused {
    outcome = result.lines[@running.size + at].outcome
    outcome.rate == 0 and outcome.is_paused and (outcome.times_held > 0) == pause.is_held
  }

  running = @running.map(
    allocation => line_of(allocation.entrant, allocation.rate, is_paused: false, allocation.is_held)
  )
  paused = @paused.map(pause => line_of(pause.entrant, 0, is_paused: true, pause.is_held))
  prove answer.total_of(running) == @running.sum(allocation => allocation.rate)
  Answer.new(@estimate, running + paused)
}

fn line_of(entrant: Entrant, rate: Rate, is_paused: Bool, is_held: Bool) -> Line {
  proved require not is_held or entrant.may_be_held()

  Line { name: entrant.stream.name, outcome: entrant.outcome(rate, is_paused, is_held) }
}

spec fn minimums(entrants: [Entrant]) -> Int { entrants.sum(entrant => entrant.stream.minimum) }

spec fn is_below(pause: Pause, other: Pause) -> Bool {
  pause.entrant.stream.priority < other.entrant.stream.priority
}

// Nothing runs below a paused stream. And a stream is only paused if it's held, if it's below
// another that's paused, or if its minimum doesn't fit beside those of the running streams.
spec fn pauses_by_priority(running: [Entrant], paused: [Pause], estimate: Int) -> Bool {
  every pause in paused {
    running.all(other => other.stream.priority >= pause.entrant.stream.priority)
      and (pause.is_held
        or paused.any(other => is_below(pause, other))
        or minimums(running) + pause.entrant.stream.minimum > estimate)
  }
}

// No stream runs that has to wait. One is only held if it has to, and isn't below a paused stream.
spec fn resumes_after_holds(running: [Entrant], paused: [Pause]) -> Bool {
  running.all(entrant => not entrant.waits_to_resume()) and every pause in paused {
    if pause.is_held {
      pause.entrant.waits_to_resume() and paused.all(other => not is_below(pause, other))
    }
  }
}

// If the estimate covers every minimum, only held streams and those below them are paused. If it
// doesn't, something is.
pub spec fn pauses_only_when_short(entrants: [Entrant], paused: [Pause], estimate: Int) -> Bool {
  if minimums(entrants) > estimate { return not paused.is_empty() }
  every pause in paused {
    pause.is_held or (paused[0].is_held and is_below(pause, paused[0]))
  }
}

// Among streams of one priority, the earlier in `entrants` is the first to get its minimum.
pub fn divide(take entrants: List<Entrant>, estimate: Rate) -> Division {
  claim result.estimate == estimate
  claim is_permutation(result.entrants(), old entrants)
  claim pauses_only_when_short(old entrants, result.paused, estimate)

  entrants.sort_by_int(entrant => -entrant.stream.priority)
  (admitted, paused) = admit(entrants, estimate)
  Division { estimate, running: layering.allocate(admitted, estimate), paused }
}

// Returns the streams that run and those that are paused.
fn admit(take ranked: List<Entrant>, estimate: Rate) -> (List<Entrant>, List<Pause>) {
  proved require every i in 0..ranked.size {
    every j in i..ranked.size { ranked[i].stream.priority >= ranked[j].stream.priority }
  }

  claim is_permutation(result.0 + result.1.map(pause => pause.entrant), ranked)
  claim minimums(result.0) <= estimate
  claim pauses_only_when_short(ranked, result.1, estimate)
  claim pauses_by_priority(result.0, result.1, estimate)
  claim resumes_after_holds(result.0, result.1)

  var admitted = List<Entrant>(), paused = List<Pause>(), unreserved = estimate
  for at, entrant in take ranked {
    invariant is_permutation(admitted + paused.map(pause => pause.entrant), (old ranked)[..at])
    invariant minimums(admitted) + unreserved == estimate
    invariant every other in paused { not is_below(paused[0], other) }

    // Unless the first stream to be paused was held, the minimums so far are already too much.
    invariant pauses_only_when_short((old ranked)[..at], paused, estimate)

    Stream { priority, minimum, .. } = entrant.stream
    is_outranked = paused.first() is some(first) and first.entrant.stream.priority > priority
    if is_outranked or minimum > unreserved {
      paused.push(Pause { entrant, is_held: false })
    } else if entrant.waits_to_resume() {
      paused.push(Pause { entrant, is_held: true })
    } else {
      unreserved -= minimum
      admitted.push(entrant)
    }
  }

  (admitted, paused)
}
