// Shares an estimate among plain streams whose minimums it covers.
//
// Picture the streams as vessels that fill as one water level rises. At level 0 each has its
// minimum. Each priority has its own band of levels, with the highest priority at the bottom, and
// within that band its streams fill in proportion to their weights until they're at their maximums.
// The answer is the highest level that the estimate can pay for.
import ./stream { Priority, Rate, Weight, max_priority, max_rate, max_weight }

// One level adds at most 1 bit per second to a stream, and a band fills even the lightest one.
const band_height = max_rate * max_weight
const top_level = (max_priority + 1) * band_height

// There's one level above the top, so that every level that's chosen has a next one.
pub type Level = Int where 0 <= it <= top_level + 1

// A stream that can use any rate between its limits.
pub data PlainStream { priority: Priority, minimum: Rate, maximum: Rate, weight: Weight }
  where minimum <= maximum

pub data Grant { stream: PlainStream, rate: Rate }

// The grants use the whole estimate, unless every stream is at its maximum.
pub spec fn leaves_nothing_usable(grants: [Grant], estimate: Int) -> Bool {
  grants.sum(grant => grant.rate) == estimate
    or every grant in grants { grant.rate == grant.stream.maximum }
}

// No stream is above its minimum at the cost of one that has a better right to it. That's one below
// its maximum with a higher priority, or with the same priority and less for its weight. A rate may
// have been rounded by 1.
pub spec fn is_fair(grants: [Grant]) -> Bool {
  every a in grants {
    every b in grants { is_fair_to(a, b) }
  }
}

spec fn is_fair_to(ahead: Grant, behind: Grant) -> Bool {
  if ahead.rate > ahead.stream.minimum and behind.rate < behind.stream.maximum {
    ahead.stream.priority > behind.stream.priority
      or (ahead.stream.priority == behind.stream.priority
        and (ahead.rate - 1) * behind.stream.weight < (behind.rate + 1) * ahead.stream.weight)
  }
}

// What a rate comes to for each unit of weight, in thousandths of a bit and rounded up.
pub spec fn per_weight(rate: Int, weight: Weight) -> Int { (rate * 1000 + weight - 1) / weight }

// Within a priority, it's as if each bit above the minimums went to the stream that would then have
// the least for its weight, and in a tie to the earlier one.
pub spec fn is_rounded_in_order(grants: [Grant]) -> Bool {
  every i in 0..grants.size {
    every j in 0..grants.size { is_rounded_fairly(grants[i], grants[j], wins_ties: i <= j) }
  }
}

spec fn is_rounded_fairly(ahead: Grant, behind: Grant, wins_ties: Bool) -> Bool {
  last_bit = per_weight(ahead.rate, ahead.stream.weight)
  next_bit = per_weight(behind.rate + 1, behind.stream.weight)
  if ahead.stream.priority == behind.stream.priority
      and ahead.rate > ahead.stream.minimum
      and behind.rate < behind.stream.maximum {
    last_bit < next_bit or (last_bit == next_bit and wins_ties)
  }
}

// How far `level` is into a priority's band.
fn depth_at(priority: Priority, level: Level) -> Int {
  (level - (max_priority - priority) * band_height).clamp(0, band_height)
}

pub fn rate_at(stream: PlainStream, level: Level) -> Rate {
  weighted_share = stream.weight * depth_at(stream.priority, level) / max_weight
  weighted_share.clamp(stream.minimum, stream.maximum)
}

// The first level at which a stream's share comes to `rate`.
pub fn level_of(priority: Priority, weight: Weight, rate: Rate) -> Level {
  claim result == (max_priority - priority) * band_height + per_weight(rate, weight)
  claim rate <= per_weight(rate, weight) <= band_height and result <= top_level

  (max_priority - priority) * band_height + (rate * max_weight).ceil_div(weight)
}

pub proof fn level_of_is_first(stream: PlainStream, rate: Rate, level: Level) {
  require stream.minimum < rate <= stream.maximum
  claim (rate <= rate_at(stream, level))
    == (level_of(stream.priority, stream.weight, rate) <= level)
}

pub proof fn levels_rise(priority: Priority, weight: Weight, low: Rate, high: Rate) {
  require low < high
  claim level_of(priority, weight, low) < level_of(priority, weight, high)
}

fn total_at(streams: [PlainStream], level: Level) -> i128 {
  streams.sum(stream => i128(rate_at(stream, level)))
}

fn highest_level_within(streams: [PlainStream], estimate: Rate) -> Level {
  proved require total_at(streams, 0) <= estimate
  claim result <= top_level and total_at(streams, result) <= estimate
  claim result == top_level or total_at(streams, result + 1) > estimate

  var low: Level = 0, high: Level = top_level + 1
  while high - low > 1 {
    // The estimate can always pay for `low`.
    invariant low < high and total_at(streams, low) <= estimate

    // It can never pay for `high`, unless that's above the top.
    invariant high > top_level or total_at(streams, high) > estimate

    middle = low + (high - low) / 2
    if total_at(streams, middle) <= estimate { low = middle } else { high = middle }
  }

  low
}

spec fn is_at_level(grant: Grant, level: Level) -> Bool {
  level <= top_level
    and rate_at(grant.stream, level) <= grant.rate <= rate_at(grant.stream, level + 1)
}

proof fn one_level_is_fair(a: Grant, b: Grant, level: Level) {
  require is_at_level(a, level), is_at_level(b, level)
  claim is_fair_to(a, b)

  if a.rate > a.stream.minimum
      and b.rate < b.stream.maximum
      and a.stream.priority == b.stream.priority {
    depth = depth_at(a.stream.priority, level)
    prove (a.rate - 1) * max_weight <= a.stream.weight * depth
    prove b.stream.weight * depth < (b.rate + 1) * max_weight
  }
}

// A tie is only possible if `a` was lifted to the next level and `b` wasn't.
proof fn one_level_is_rounded_fairly(a: Grant, b: Grant, level: Level, wins_ties: Bool) {
  require is_at_level(a, level), is_at_level(b, level)
  require wins_ties or a.rate == rate_at(a.stream, level) or b.rate == rate_at(b.stream, level + 1)
  claim is_rounded_fairly(a, b, wins_ties)
}

// Returns a grant for each stream, in the same order.
pub fn share(streams: [PlainStream], estimate: Rate) -> List<Grant> {
  proved require streams.sum(stream => stream.minimum) <= estimate
  claim result.map(grant => grant.stream) == streams
  claim result.sum(grant => grant.rate) <= estimate
  claim every grant in result { grant.stream.minimum <= grant.rate <= grant.stream.maximum }
  claim leaves_nothing_usable(result, estimate)
  claim is_fair(result)
  claim is_rounded_in_order(result)

  proof sum_same(streams, stream => rate_at(stream, 0), stream => stream.minimum)
  level = highest_level_within(streams, estimate)

  // What's left can't lift every stream to the next level, so the earliest ones get it.
  var grants = List<Grant>(), spare = estimate - Int(total_at(streams, level))
  for at, stream in streams {
    invariant grants.map(grant => grant.stream) == streams[..at]
    invariant every grant in grants { is_at_level(grant, level) }
    invariant spare >= 0
    invariant grants.sum(grant => grant.rate)
        + spare
        + streams[at..].sum(rest => rate_at(rest, level))
      == estimate
    invariant spare == 0
      or grants.sum(grant => grant.rate) == streams[..at].sum(done => rate_at(done, level + 1))
    invariant spare == 0 or every grant in grants { grant.rate == rate_at(grant.stream, level + 1) }
    invariant every i in 0..at {
      every j in 0..i {
        grants[i].rate == rate_at(grants[i].stream, level)
          or grants[j].rate == rate_at(grants[j].stream, level + 1)
      }
    }

    rate = rate_at(stream, level)
    extra = min(spare, rate_at(stream, level + 1) - rate)
    spare -= extra
    grants.push(Grant { stream, rate: rate + extra })
  }

  prove every a in grants {
    every b in grants { is_fair_to(a, b) }
  } by {
    one_level_is_fair(a, b, level)
  }

  prove every i in 0..grants.size {
    every j in 0..grants.size { is_rounded_fairly(grants[i], grants[j], wins_ties: i <= j) }
  } by {
    one_level_is_rounded_fairly(grants[i], grants[j], level, i <= j)
  }

  grants
}
