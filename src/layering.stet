// Shares an estimate among running streams, some of which can only use certain rates.
//
// It's as if what's left after the minimums were handed out in steps, each of which has its turn at
// one of `sharing`'s levels. Only the steps to a layer are tried one by one, since a plain stream
// always takes the bits that come before them. Once the layers are settled, each layered stream is
// like a plain one that has just one rate, and `sharing` does the rest.
part proofs/layering

import ./holding { Entrant }
import ./sharing { Grant, Level, PlainStream }
import ./stream { Rate, Stream }

// `is_held` means that its next layer would have fit.
pub data Allocation { entrant: Entrant, rate: Rate, is_held: Bool }

// Turns go by level, and then by the stream's position.
data Turn { level: Level, at: Size } where level > 0

// The stream whose turn it is goes from one layer to the next.
data Step { turn: Turn, from: Rate, to: Rate }

pub spec fn is_on_a_layer(allocation: Allocation) -> Bool {
  allocation.entrant.stream.is_plain() or allocation.entrant.stream.layers.has(allocation.rate)
}

// It has taken no step that it had to wait for, and is only held if its next step is one.
pub spec fn waits_as_it_should(allocation: Allocation) -> Bool {
  Allocation { entrant, rate, is_held } = allocation
  layers = entrant.stream.layers
  (entrant.stream.is_plain() or rate == entrant.stream.minimum or not entrant.waits_for_layer(rate))
    and if is_held {
      any next in 1..layers.size {
        layers[next - 1] == rate and entrant.waits_for_layer(layers[next])
      }
    }
}

// What's left over is too little for any stream's next step, unless that's held.
pub spec fn leaves_nothing_usable(allocations: [Allocation], estimate: Int) -> Bool {
  left = estimate - allocations.sum(allocation => allocation.rate)
  every allocation in allocations {
    if allocation.entrant.stream.is_plain() {
      left == 0 or allocation.rate == allocation.entrant.stream.maximum
    } else {
      every layer in allocation.entrant.stream.layers {
        allocation.is_held or layer <= allocation.rate or layer - allocation.rate > left
      }
    }
  }
}

// The plain streams share as `sharing` says. No layer is reached before a bit whose turn is
// earlier, and a stream only stops below a layer that didn't fit at its turn, or is held and did.
pub spec fn is_fair(allocations: [Allocation], estimate: Int) -> Bool {
  grants = allocations.map(allocation => as_grant(allocation))
  sharing.is_fair(grants)
    and sharing.is_rounded_in_order(grants)
    and layers_wait_their_turn(allocations)
    and every at in 0..allocations.size { stops_for_a_reason(allocations, at, estimate) }
}

// To `sharing`, a layered stream has just the rate that it's at.
spec fn as_grant(allocation: Allocation) -> Grant {
  Stream { priority, minimum, maximum, weight, layers, .. } = allocation.entrant.stream
  rate = allocation.rate
  (low, high) = if layers.is_empty() { (minimum, maximum) } else { (rate, rate) }
  Grant { stream: PlainStream { priority, minimum: low, maximum: high, weight }, rate }
}

spec fn layers_wait_their_turn(allocations: [Allocation]) -> Bool {
  every i in 0..allocations.size {
    every j in 0..allocations.size {
      waits_its_turn(allocations[i], allocations[j], wins_ties: i < j)
    }
  }
}

spec fn waits_its_turn(layered: Allocation, plain: Allocation, wins_ties: Bool) -> Bool {
  last_step = sharing.per_weight(layered.rate, layered.entrant.stream.weight)
  next_bit = sharing.per_weight(plain.rate + 1, plain.entrant.stream.weight)
  if not layered.entrant.stream.is_plain()
      and layered.rate > layered.entrant.stream.minimum
      and plain.entrant.stream.is_plain()
      and plain.rate < plain.entrant.stream.maximum {
    layered.entrant.stream.priority > plain.entrant.stream.priority
      or (layered.entrant.stream.priority == plain.entrant.stream.priority
        and (last_step < next_bit or (last_step == next_bit and wins_ties)))
  }
}

spec fn stops_for_a_reason(allocations: [Allocation], at: Int, estimate: Int) -> Bool {
  allocation = allocations.get(at) else return true
  layers = allocation.entrant.stream.layers
  every next in 1..layers.size {
    if layers[next - 1] == allocation.rate {
      allocation.is_held == (total_at_turn(allocations, at, layers[next]) <= estimate)
    }
  }
}

// What the rates would add up to if the stream at `at` stepped to `layer` when its turn came.
spec fn total_at_turn(allocations: [Allocation], at: Int, layer: Rate) -> Int {
  allocation = allocations.get(at) else return 0
  level =
    sharing.level_of(allocation.entrant.stream.priority, allocation.entrant.stream.weight, layer)
  allocations[..at].sum(earlier => reached_by(earlier, level))
    + layer
    + allocations[at + 1..].sum(later => reached_by(later, max(level - 1, 0)))
}

// By a level, a plain stream asks for its share, and a layered one has the highest of the layers
// that it reached which is within its share.
spec fn reached_by(allocation: Allocation, level: Level) -> Int {
  Stream { priority, minimum, maximum, weight, layers, .. } = allocation.entrant.stream
  share = sharing.rate_at(PlainStream { priority, minimum, maximum, weight }, level)
  layers.last_where(layer => layer <= min(share, allocation.rate)) else share
}

fn Allocation.as_plain(self) -> PlainStream {
  Stream { priority, minimum, maximum, weight, .. } = @entrant.stream
  if @entrant.stream.is_plain() { return PlainStream { priority, minimum, maximum, weight } }
  PlainStream { priority, minimum: @rate, maximum: @rate, weight }
}

// Returns an allocation for each stream, in the same order.
pub fn allocate(take entrants: List<Entrant>, estimate: Rate) -> List<Allocation> {
  proved require entrants.sum(entrant => entrant.stream.minimum) <= estimate
  claim result.map(allocation => allocation.entrant) == old entrants
  claim result.sum(allocation => allocation.rate) <= estimate
  claim every each in result {
    each.entrant.stream.minimum <= each.rate <= each.entrant.stream.maximum
  }

  claim every allocation in result { is_on_a_layer(allocation) and waits_as_it_should(allocation) }
  claim leaves_nothing_usable(result, estimate)
  claim is_fair(result, estimate)

  steps = steps_in_order(entrants)
  var allocations = at_minimums(entrants)

  // The turn of the last step that was taken.
  spec var latest = Turn { level: 1, at: 0 }
  proof minimums_fit(allocations, estimate)
  for done, step in steps {
    invariant allocations.size == (old entrants).size
    invariant every at, allocation in allocations { allocation.entrant == (old entrants)[at] }
    invariant has_climbed_to(allocations, latest, estimate)
    invariant every later in done..steps.size { is_no_later(latest, steps[later].turn) }
    invariant every earlier in 0..done { is_settled(allocations, steps[earlier], estimate) }

    at = step.turn.at
    if allocations[at].rate != step.from { continue }
    spec before = allocations
    step_fits = fits(allocations, step, estimate)
    is_held = step_fits and allocations[at].entrant.waits_for_layer(step.to)
    allocations[at].is_held = is_held
    if step_fits and not is_held { allocations[at].rate = step.to }

    proof step_keeps_climb(before, allocations, step, latest, estimate)
    proof step_is_settled(before, allocations, step, latest, estimate)
    prove every earlier in 0..done { is_settled(allocations, steps[earlier], estimate) } by {
      step_keeps_settled(before, allocations, step, steps[earlier], estimate)
    }

    spec latest = if step_fits and not is_held { step.turn } else { latest }
  }

  spec climbed = allocations
  proof all_stop_for_a_reason(climbed, old entrants, steps, estimate)
  proof layers_fit(climbed, latest, estimate)
  share_the_rest(edit allocations, estimate)
  proof sharing_keeps_layers(climbed, allocations, latest, estimate)
  allocations
}

fn at_minimums(take entrants: List<Entrant>) -> List<Allocation> {
  claim result == (old entrants).map(entrant => at_minimum(entrant))

  var allocations = List<Allocation>()
  allocations.reserve(entrants.size)
  for entrant in take entrants { allocations.push(at_minimum(entrant)) }

  allocations
}

fn at_minimum(take entrant: Entrant) -> Allocation {
  Allocation { rate: entrant.stream.minimum, entrant, is_held: false }
}

fn step_to(stream: Stream, at: Size, layer: Int) -> Step {
  proved require 1 <= layer < stream.layers.size

  (from, to) = (stream.layers[layer - 1], stream.layers[layer])
  Step { turn: Turn { level: sharing.level_of(stream.priority, stream.weight, to), at }, from, to }
}

fn steps_in_order(entrants: [Entrant]) -> List<Step> {
  claim every step in result {
    step.turn.at < entrants.size and is_step_of(step, entrants[step.turn.at].stream)
  }

  claim has_every_step(result, entrants)
  claim every i in 0..result.size {
    every j in i..result.size { is_no_later(result[i].turn, result[j].turn) }
  }

  var steps = List<Step>()
  for at, entrant in entrants {
    // The streams so far have all of their steps.
    invariant has_every_step(steps, entrants[..at])

    for layer in 1..entrant.stream.layers.size {
      // Each step belongs to a stream.
      invariant every step in steps {
        step.turn.at < entrants.size and is_step_of(step, entrants[step.turn.at].stream)
      }

      // This stream's lower layers have their steps too.
      invariant every done in 1..layer {
        done >= entrant.stream.layers.size or steps.has(step_to(entrant.stream, at, done))
      }

      steps.push(step_to(entrant.stream, at, layer))
    }
  }

  steps.sort_by(step => (step.turn.level, step.turn.at))
  steps
}

// The streams that are listed earlier have had their turn at this level, and the later ones
// haven't.
fn fits(allocations: [Allocation], step: Step, estimate: Rate) -> Bool {
  proved require step.turn.at < allocations.size

  Turn { level, at } = step.turn
  total_at(allocations[..at], level) + step.to + total_at(allocations[at + 1..], level - 1)
    <= estimate
}

fn share_the_rest(edit allocations: List<Allocation>, estimate: Rate) {
  proved require allocations.sum(allocation => allocation.as_plain().minimum) <= estimate
  claim is_shared(old allocations, allocations, estimate)

  grants = sharing.share(allocations.map(allocation => allocation.as_plain()), estimate)
  for at, grant in grants { allocations[at].rate = grant.rate }

  prove allocations.map(allocation => as_grant(allocation)) == grants
}

fn total_at(allocations: [Allocation], level: Level) -> i128 {
  allocations.sum(allocation => i128(allocation.rate_at(level)))
}

fn Allocation.rate_at(self, level: Level) -> Rate {
  if @entrant.stream.is_plain() { sharing.rate_at(@as_plain(), level) } else { @rate }
}
