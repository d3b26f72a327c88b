// Divides one estimate: it decides which streams run, and then shares the estimate among them.
import ./sharing { Grant }
import ./stream { Rate, Stream }

// Both lists have the highest priority first.
pub type Division {
  pub readonly estimate: Rate,
  pub readonly running: List<Grant>,
  pub readonly paused: List<Stream>,
}

// Among streams of one priority, the earlier in `streams` is the first to get its minimum.
pub fn divide(streams: [Stream], estimate: Rate) -> Division {
  (admitted, paused) = admit(streams.sorted_by(stream => -stream.priority), estimate)
  Division { estimate, running: sharing.share(admitted, estimate), paused }
}

// Returns the streams that run and those that are paused. `ranked` has the highest priority first.
fn admit(ranked: [Stream], estimate: Rate) -> (List<Stream>, List<Stream>) {
  var admitted = List<Stream>(), paused = List<Stream>(), unreserved = estimate
  for stream in ranked {
    is_outranked = paused.first() is some(first) and first.priority > stream.priority
    if is_outranked or stream.minimum > unreserved {
      paused.push(stream)
    } else {
      unreserved -= stream.minimum
      admitted.push(stream)
    }
  }

  (admitted, paused)
}
