// What an app is told about one estimate.
import ./stream { Hold, Name, Rate }

// What an answer gave one stream. `times_held` counts the answers in a row that have held it, up to
// and including this one.
pub data Outcome { rate: Rate, is_paused: Bool, times_held: Hold }

pub data Line { name: Name, outcome: Outcome }

pub type Answer { pub readonly estimate: Rate, pub readonly lines: List<Line> }
  claim total_of(@lines) <= @estimate

pub spec fn total_of(lines: [Line]) -> Int { lines.sum(line => line.outcome.rate) }

pub fn Answer.new(estimate: Rate, take lines: List<Line>) -> Answer {
  proved require total_of(lines) <= estimate

  Answer { estimate, lines }
}
