// Divides one estimate: it decides which streams run, and then shares the estimate among them.
import ./answer { Answer, Line, Outcome }
import ./layering { Allocation }
import ./stream { Rate, Stream }

// Both lists have the highest priority first.
pub type Division {
  pub readonly estimate: Rate,
  pub readonly running: List<Allocation>,
  pub readonly paused: List<Stream>,
}
  claim @running.sum(grant => grant.rate) <= @estimate
  claim every grant in @running { grant.stream.minimum <= grant.rate <= grant.stream.maximum }
  claim every grant in @running { layering.is_on_a_layer(grant) }
  claim layering.leaves_nothing_usable(@running, @estimate)
  claim layering.is_fair(@running, @estimate)
  claim pauses_by_priority(@running.map(grant => grant.stream), @paused, @estimate)

pub fn Division.allocated(self) -> Rate {
  prove @running.sum(grant => grant.rate) <= @estimate
  @running.sum(grant => grant.rate)
}

pub spec fn Division.streams(self) -> [Stream] { @running.map(grant => grant.stream) + @paused }

// The running streams come first.
pub fn Division.answer(self) -> Answer {
  running = @running.map(grant => Line {
    name: grant.stream.name,
    outcome: Outcome { rate: grant.rate, is_paused: false },
  })

  paused =
    @paused.map(stream => Line { name: stream.name, outcome: Outcome { rate: 0, is_paused: true } })
  Answer.new(@estimate, running + paused)
}

spec fn minimums(streams: [Stream]) -> Int { streams.sum(stream => stream.minimum) }

// Nothing runs below a paused stream. And a stream is only paused if it's below another that is, or
// if its minimum doesn't fit beside those of the running streams.
spec fn pauses_by_priority(running: [Stream], paused: [Stream], estimate: Int) -> Bool {
  every stream in paused {
    running.all(other => other.priority >= stream.priority)
      and (paused.any(other => other.priority > stream.priority)
        or minimums(running) + stream.minimum > estimate)
  }
}

// Among streams of one priority, the earlier in `streams` is the first to get its minimum.
pub fn divide(streams: [Stream], estimate: Rate) -> Division {
  claim result.estimate == estimate
  claim is_permutation(result.streams(), streams)
  claim result.paused.is_empty() == (minimums(streams) <= estimate)

  (admitted, paused) = admit(streams.sorted_by(stream => -stream.priority), estimate)
  Division { estimate, running: layering.allocate(admitted, estimate), paused }
}

// Returns the streams that run and those that are paused.
fn admit(ranked: [Stream], estimate: Rate) -> (List<Stream>, List<Stream>) {
  proved require every i in 0..ranked.size {
    every j in i..ranked.size { ranked[i].priority >= ranked[j].priority }
  }

  claim is_permutation(result.0 + result.1, ranked)
  claim minimums(result.0) <= estimate
  claim result.1.is_empty() == (minimums(ranked) <= estimate)
  claim pauses_by_priority(result.0, result.1, estimate)

  var admitted = List<Stream>(), paused = List<Stream>(), unreserved = estimate
  for at, stream in ranked {
    invariant is_permutation(admitted + paused, ranked[..at])
    invariant minimums(admitted) + unreserved == estimate
    invariant if paused.is_empty() {
      admitted == ranked[..at]
    } else {
      minimums(ranked[..at]) > estimate
    }

    invariant every other in paused { paused[0].priority >= other.priority }

    is_outranked = paused.first() is some(first) and first.priority > stream.priority
    if is_outranked or stream.minimum > unreserved {
      paused.push(stream)
    } else {
      unreserved -= stream.minimum
      admitted.push(stream)
    }
  }

  (admitted, paused)
}
