// Why `allocate` keeps its claims.
part of layering

spec fn is_no_later(turn: Turn, other: Turn) -> Bool {
  turn.level < other.level or (turn.level == other.level and turn.at <= other.at)
}

// The last level at which the stream at `at` has had its turn, when this one comes.
spec fn level_before(turn: Turn, at: Int) -> Level {
  if at < turn.at { turn.level } else { turn.level - 1 }
}

spec fn level_for(stream: Stream, rate: Rate) -> Level {
  sharing.level_of(stream.priority, stream.weight, rate)
}

spec fn is_step_of(step: Step, stream: Stream) -> Bool {
  step.turn.level == level_for(stream, step.to) and any next in 1..stream.layers.size {
    stream.layers[next - 1] == step.from and stream.layers[next] == step.to
  }
}

spec fn has_every_step(steps: [Step], entrants: [Entrant]) -> Bool {
  every at in 0..entrants.size {
    every layer in 1..entrants[at].stream.layers.size {
      at > 1 << 56 or steps.has(step_to(entrants[at].stream, at, layer))
    }
  }
}

// A plain stream is still at its minimum, and a layered one has taken no step after `latest`.
spec fn is_partway(allocation: Allocation, at: Int, latest: Turn) -> Bool {
  stream = allocation.entrant.stream
  level = level_for(stream, allocation.rate)
  is_on_a_layer(allocation)
    and waits_as_it_should(allocation)
    and stream.minimum <= allocation.rate <= stream.maximum
    and (allocation.rate == stream.minimum
      or (not stream.is_plain()
        and (level < latest.level or (level == latest.level and at <= latest.at))))
}

// The estimate covers the layers that have been reached, and every bit that comes before `latest`.
spec fn has_climbed_to(allocations: [Allocation], latest: Turn, estimate: Rate) -> Bool {
  previous: Level = latest.level - 1
  latest.at <= allocations.size
    and allocations[..latest.at].sum(each => each.rate_at(latest.level))
        + allocations[latest.at..].sum(each => each.rate_at(previous))
      <= estimate
    and every at in 0..allocations.size { is_partway(allocations[at], at, latest) }
}

// If its stream has stopped just below this step, that's as `stops_for_a_reason` says.
spec fn is_settled(allocations: [Allocation], step: Step, estimate: Rate) -> Bool {
  allocation = allocations.get(step.turn.at) else return false
  allocation.rate != step.from
    or allocation.is_held == (total_at_turn(allocations, step.turn.at, step.to) <= estimate)
}

// One turn of `allocate`'s loop made `after` from `before`.
spec fn is_tried(before: [Allocation], after: [Allocation], step: Step, estimate: Rate) -> Bool {
  Turn { level, at } = step.turn
  allocation = before.get(at) else return false
  step_fits = before[..at].sum(each => each.rate_at(level))
      + step.to
      + before[at + 1..].sum(each => each.rate_at(level - 1))
    <= estimate
  is_held = step_fits and allocation.entrant.waits_for_layer(step.to)
  rate = if step_fits and not is_held { step.to } else { step.from }
  is_step_of(step, allocation.entrant.stream)
    and allocation.rate == step.from
    and after == before.with_item_at(at, Allocation { entrant: allocation.entrant, rate, is_held })
}

// `after` has the rates that `sharing` gave to `before`.
spec fn is_shared(before: [Allocation], after: [Allocation], estimate: Rate) -> Bool {
  grants = after.map(allocation => as_grant(allocation))
  after.size == before.size
    and (every at in 0..after.size {
      after[at].entrant == before[at].entrant
        and after[at].is_held == before[at].is_held
        and before[at].as_plain().minimum <= after[at].rate <= before[at].as_plain().maximum
    })
    and grants.sum(grant => grant.rate) <= estimate
    and sharing.leaves_nothing_usable(grants, estimate)
    and sharing.is_fair(grants)
    and sharing.is_rounded_in_order(grants)
}

proof fn sums_in_order<A: Exact, B: Exact>(xs: [A], f: fn(A) -> Int, ys: [B], g: fn(B) -> Int) {
  require xs.size == ys.size, every i in 0..xs.size { f(xs[i]) <= g(ys[i]) }
  claim xs.sum(f) <= ys.sum(g)
  claim every i in 0..xs.size { ys.sum(g) - xs.sum(f) >= g(ys[i]) - f(xs[i]) }

  if xs.size > 0 { sums_in_order(xs[..xs.size - 1], f, ys[..ys.size - 1], g) }
}

proof fn sums_agree<A: Exact, B: Exact>(xs: [A], f: fn(A) -> Int, ys: [B], g: fn(B) -> Int) {
  require xs.size == ys.size, every i in 0..xs.size { f(xs[i]) == g(ys[i]) }
  claim xs.sum(f) == ys.sum(g)
}

proof fn minimums_fit(allocations: [Allocation], estimate: Rate) {
  require every each in allocations { each == at_minimum(each.entrant) }
  require allocations.sum(each => each.entrant.stream.minimum) <= estimate
  claim has_climbed_to(allocations, Turn { level: 1, at: 0 }, estimate)
}

proof fn later_step_is_unseen(before: Allocation, after: Allocation, step: Step, level: Level) {
  require is_step_of(step, before.entrant.stream), after.entrant == before.entrant
  require before.rate == step.from, after.rate == step.to, level < step.turn.level
  claim reached_by(after, level) == reached_by(before, level)
}

// A turn's total only depends on what the other streams had reached when it came.
proof fn total_is_kept(before: [Allocation], after: [Allocation], turn: Turn, layer: Rate) {
  require before.size == after.size, turn.at < before.size
  require after[turn.at].entrant == before[turn.at].entrant
  require turn.level == level_for(before[turn.at].entrant.stream, layer)
  require every i in 0..before.size {
    i == turn.at
      or reached_by(after[i], level_before(turn, i)) == reached_by(before[i], level_before(turn, i))
  }

  claim total_at_turn(after, turn.at, layer) == total_at_turn(before, turn.at, layer)

  Turn { level, at } = turn
  sums_agree(
    after[..at],
    each => reached_by(each, level),
    before[..at],
    each => reached_by(each, level),
  )
}

proof fn step_keeps_climb(
  before: [Allocation],
  after: [Allocation],
  step: Step,
  latest: Turn,
  estimate: Rate,
) {
  require is_tried(before, after, step, estimate)
  require has_climbed_to(before, latest, estimate), is_no_later(latest, step.turn)
  claim has_climbed_to(
    after,
    if after[step.turn.at].rate == step.to { step.turn } else { latest },
    estimate,
  )

  Turn { level, at } = step.turn
  if after[at].rate == step.to {
    prove after[..at] == before[..at] and after[at..] == [after[at]] + before[at + 1..]
  }
}

proof fn step_is_settled(
  before: [Allocation],
  after: [Allocation],
  step: Step,
  latest: Turn,
  estimate: Rate,
) {
  require is_tried(before, after, step, estimate)
  require has_climbed_to(before, latest, estimate), is_no_later(latest, step.turn)
  claim is_settled(after, step, estimate)

  Turn { level, at } = step.turn
  previous: Level = level - 1

  sums_agree(
    before[..at],
    each => reached_by(each, level),
    before[..at],
    each => each.rate_at(level),
  )
  sums_agree(
    before[at + 1..],
    each => reached_by(each, max(level - 1, 0)),
    before[at + 1..],
    each => each.rate_at(previous),
  )
}

proof fn step_keeps_settled(
  before: [Allocation],
  after: [Allocation],
  step: Step,
  earlier: Step,
  estimate: Rate,
) {
  require is_tried(before, after, step, estimate), is_settled(after, step, estimate)
  require is_settled(before, earlier, estimate), is_no_later(earlier.turn, step.turn)
  require is_step_of(earlier, before[earlier.turn.at].entrant.stream)
  claim is_settled(after, earlier, estimate)

  at = step.turn.at
  stream = before[at].entrant.stream
  if earlier.turn.at != at {
    level = level_before(earlier.turn, at)
    if after[at].rate == step.to { later_step_is_unseen(before[at], after[at], step, level) }
    prove reached_by(after[at], level) == reached_by(before[at], level)
  } else if earlier.from == step.to {
    sharing.levels_rise(stream.priority, stream.weight, step.to, earlier.to)
  } else if earlier.from == step.from {
    prove earlier == step
  }
}

proof fn all_stop_for_a_reason(
  allocations: [Allocation],
  entrants: [Entrant],
  steps: [Step],
  estimate: Rate,
) {
  require allocations.size == entrants.size, allocations.size <= 1 << 56
  require every at in 0..entrants.size { allocations[at].entrant == entrants[at] }
  require has_every_step(steps, entrants)
  require every step in steps { is_settled(allocations, step, estimate) }
  claim every at in 0..allocations.size { stops_for_a_reason(allocations, at, estimate) }

  prove every at in 0..entrants.size {
    every layer in 1..entrants[at].stream.layers.size {
      is_settled(allocations, step_to(entrants[at].stream, at, layer), estimate)
    }
  }
}

proof fn layers_fit(allocations: [Allocation], latest: Turn, estimate: Rate) {
  require has_climbed_to(allocations, latest, estimate)
  claim allocations.sum(allocation => allocation.as_plain().minimum) <= estimate

  Turn { level, at } = latest
  sum_le(allocations[..at], each => each.as_plain().minimum, each => each.rate_at(level))
}

// If the estimate covers every bit that comes before a turn, then sharing hands them all out.
proof fn bits_are_given(grants: [Grant], turn: Turn, estimate: Rate, i: Int) {
  require 0 <= i < grants.size, turn.at <= grants.size
  require every grant in grants { grant.stream.minimum <= grant.rate <= grant.stream.maximum }
  require sharing.leaves_nothing_usable(grants, estimate)
  require sharing.is_fair(grants), sharing.is_rounded_in_order(grants)
  require grants[..turn.at].sum(grant => sharing.rate_at(grant.stream, turn.level))
      + grants[turn.at..].sum(grant => sharing.rate_at(grant.stream, turn.level - 1))
    <= estimate
  claim grants[i].rate >= sharing.rate_at(grants[i].stream, level_before(turn, i))

  Turn { level, at } = turn
  previous: Level = level - 1
  if grants[i].rate < sharing.rate_at(grants[i].stream, level_before(turn, i)) {
    prove every j in 0..grants.size {
      grants[j].rate <= sharing.rate_at(grants[j].stream, level_before(turn, j))
    }

    (earlier, later) = (grants[..at], grants[at..])
    sums_in_order(
      earlier,
      grant => grant.rate,
      earlier,
      grant => sharing.rate_at(grant.stream, level),
    )
    sums_in_order(
      later,
      grant => grant.rate,
      later,
      grant => sharing.rate_at(grant.stream, previous),
    )
  }
}

proof fn layers_wait(before: [Allocation], after: [Allocation], latest: Turn, estimate: Rate) {
  require has_climbed_to(before, latest, estimate), is_shared(before, after, estimate)
  claim layers_wait_their_turn(after)

  Turn { level, at } = latest
  previous: Level = level - 1
  grants = after.map(allocation => as_grant(allocation))
  sums_agree(
    grants[..at],
    grant => sharing.rate_at(grant.stream, level),
    before[..at],
    each => each.rate_at(level),
  )
  sums_agree(
    grants[at..],
    grant => sharing.rate_at(grant.stream, previous),
    before[at..],
    each => each.rate_at(previous),
  )
  prove every i in 0..after.size {
    every j in 0..after.size { waits_its_turn(after[i], after[j], wins_ties: i < j) }
  } by {
    bits_are_given(grants, latest, estimate, j)
  }
}

proof fn still_stops(before: [Allocation], after: [Allocation], at: Size, estimate: Rate) {
  require before.size == after.size, at < after.size, stops_for_a_reason(before, at, estimate)
  require every i in 0..after.size {
    after[i].entrant == before[i].entrant
      and (after[i].entrant.stream.is_plain() or after[i] == before[i])
  }

  claim stops_for_a_reason(after, at, estimate)

  stream = after[at].entrant.stream
  prove every next in 1..stream.layers.size {
    total_at_turn(after, at, stream.layers[next]) == total_at_turn(before, at, stream.layers[next])
  } by {
    total_is_kept(
      before,
      after,
      Turn { level: level_for(stream, stream.layers[next]), at },
      stream.layers[next],
    )
  }
}

// With every plain stream at its maximum, a layer that didn't fit at its turn doesn't fit now.
proof fn layer_is_too_large(allocations: [Allocation], at: Int, layer: Int, estimate: Rate) {
  require 0 <= at < allocations.size, 0 <= layer < allocations[at].entrant.stream.layers.size
  require every each in allocations { is_on_a_layer(each) and each.rate == each.as_plain().maximum }
  require stops_for_a_reason(allocations, at, estimate), not allocations[at].is_held
  require allocations[at].entrant.stream.layers[layer] > allocations[at].rate
  claim allocations[at].entrant.stream.layers[layer] - allocations[at].rate
    > estimate - allocations.sum(each => each.rate)

  stream = allocations[at].entrant.stream
  if stream.layers.find(allocations[at].rate) is some(reached) {
    next = stream.layers[reached + 1]
    level = level_for(stream, next)

    sum_le(allocations[..at], each => reached_by(each, level), each => each.rate)
    sum_le(allocations[at + 1..], each => reached_by(each, max(level - 1, 0)), each => each.rate)
  }
}

proof fn nothing_is_usable(allocations: [Allocation], estimate: Rate) {
  require every allocation in allocations { is_on_a_layer(allocation) }
  require every at in 0..allocations.size { stops_for_a_reason(allocations, at, estimate) }
  require sharing.leaves_nothing_usable(
    allocations.map(allocation => as_grant(allocation)),
    estimate,
  )
  claim leaves_nothing_usable(allocations, estimate)

  left = estimate - allocations.sum(each => each.rate)
  if left != 0 {
    prove every at in 0..allocations.size {
      every layer in 0..allocations[at].entrant.stream.layers.size {
        if not allocations[at].is_held
            and allocations[at].entrant.stream.layers[layer] > allocations[at].rate {
          allocations[at].entrant.stream.layers[layer] - allocations[at].rate > left
        }
      }
    } by {
      layer_is_too_large(allocations, at, layer, estimate)
    }
  }
}

proof fn sharing_keeps_layers(
  before: [Allocation],
  after: [Allocation],
  latest: Turn,
  estimate: Rate,
) {
  require has_climbed_to(before, latest, estimate), is_shared(before, after, estimate)
  require before.size <= 1 << 56
  require every at in 0..before.size { stops_for_a_reason(before, at, estimate) }
  claim after.sum(allocation => allocation.rate) <= estimate
  claim every each in after {
    each.entrant.stream.minimum <= each.rate <= each.entrant.stream.maximum
  }

  claim every allocation in after { is_on_a_layer(allocation) and waits_as_it_should(allocation) }
  claim leaves_nothing_usable(after, estimate)
  claim is_fair(after, estimate)

  prove every at in 0..after.size { stops_for_a_reason(after, at, estimate) } by {
    still_stops(before, after, at, estimate)
  }

  layers_wait(before, after, latest, estimate)
  nothing_is_usable(after, estimate)
}
