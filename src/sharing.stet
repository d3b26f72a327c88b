// Shares an estimate among streams whose minimums it covers.
//
// Picture the streams as vessels that fill as one water level rises. At level 0 each has its
// minimum. Each priority has its own band of levels, with the highest priority at the bottom, and
// within that band its streams fill in proportion to their weights until they're at their maximums.
// The answer is the highest level that the estimate can pay for.
import ./stream { Rate, Stream, max_priority, max_rate, max_weight }

// One level adds at most 1 bit per second to a stream, and a band fills even the lightest one.
const band_height = max_rate * max_weight
const top_level = (max_priority + 1) * band_height

// There's one level above the top, so that every level that's chosen has a next one.
type Level = Int where 0 <= it <= top_level + 1

pub data Grant { stream: Stream, rate: Rate }

fn rate_at(stream: Stream, level: Level) -> Rate {
  band_start = (max_priority - stream.priority) * band_height
  depth = (level - band_start).clamp(0, band_height)
  (stream.weight * depth / max_weight).clamp(stream.minimum, stream.maximum)
}

fn total_at(streams: [Stream], level: Level) -> Int {
  streams.sum(stream => rate_at(stream, level))
}

fn highest_level_within(streams: [Stream], estimate: Rate) -> Level {
  var low: Level = 0, high: Level = top_level + 1
  while high - low > 1 {
    middle = low + (high - low) / 2
    if total_at(streams, middle) <= estimate { low = middle } else { high = middle }
  }

  low
}

// Returns a grant for each stream, in the same order.
pub fn share(streams: [Stream], estimate: Rate) -> List<Grant> {
  require streams.sum(stream => stream.minimum) <= estimate

  level = highest_level_within(streams, estimate)

  // What's left can't lift every stream to the next level, so the earliest ones get it.
  var grants = List<Grant>(), spare = estimate - total_at(streams, level)
  for stream in streams {
    rate = rate_at(stream, level)
    extra = min(spare, rate_at(stream, level + 1) - rate)
    spare -= extra
    grants.push(Grant { stream, rate: rate + extra })
  }

  grants
}
