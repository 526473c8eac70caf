// Why the burden bounds the room that a history needs.

part of burden

proof fn ticks_need_less(a: Time, b: Time) {
  require a <= b

  claim bits_for_ticks(a) <= bits_for_ticks(b) <= bits_for_ticks(a) + bits_for_ticks(b - a)
}

proof fn joined_range_needs_less(
  before: StrainRange,
  cycle: StrainRange,
  after: StrainRange,
  joined: StrainRange,
) {
  require 0 < cycle <= min(before, after), joined == before - cycle + after

  claim bits_for_range(joined) <= bits_for_range(before) + bits_for_range(after)
}

pub spec fn without_pair(points: [Point], at: Int) -> [Point] {
  opaque

  require 0 <= at < points.size - 3

  claim result.size == points.size - 2
  claim every i in 0..result.size {
    result[i] == points[if i <= at { i } else { i + 2 }]
  }

  points[..at + 1] + points[at + 3..]
}

proof fn removal_frees_headers(points: [Point], at: Int, since: Time) {
  require is_course(points), is_small_cycle(strains_of(points), at, no_cycle)
  decreases points.size

  spec kept = without_pair(points, at)

  claim weight(kept, since) + 16 <= weight(points, since)

  if points.size > at + 4 {
    removal_frees_headers(points[..points.size - 1], at, since)
    return
  }

  (a, b, c, d) = (points[at], points[at + 1], points[at + 2], points[at + 3])
  joining_frees_headers(a, b, c, d, since)
  prove weight(points[..at + 3], since)
    == weight(points[..at + 2], since) + swing_weight(b, c, since)
}

proof fn joining_frees_headers(a: Point, b: Point, c: Point, d: Point, since: Time) {
  require encloses(a.strain, b.strain, c.strain, d.strain), a.ticks <= b.ticks <= c.ticks <= d.ticks

  claim swing_weight(a, d, since) + 16
    <= swing_weight(a, b, since) + swing_weight(b, c, since) + swing_weight(c, d, since)

  start = min(a.ticks, since)
  ticks_need_less(min(b.ticks, since) - start, min(c.ticks, since) - start)
  ticks_need_less(min(c.ticks, since) - start, min(d.ticks, since) - start)
  joined_range_needs_less(
    distance(a.strain, b.strain),
    distance(b.strain, c.strain),
    distance(c.strain, d.strain),
    distance(a.strain, d.strain),
  )
}

proof fn last_pop_was_closed(stack: [Strain], strain: Strain) {
  require closes(stack, strain)
  decreases stack.size

  spec size = popped(stack, strain).size

  claim 0 < size <= stack.size - 2
    and encloses(stack[size - 1], stack[size], stack[size + 1], strain)
  claim stack[size + 1] <= stack[stack.size - 1] < strain
    or stack[size + 1] >= stack[stack.size - 1] > strain

  if closes(stack[..stack.size - 2], strain) {
    last_pop_was_closed(stack[..stack.size - 2], strain)
  }
}

// Compares a stack that takes a cycle and then `d` with one that takes only `d`.
proof fn skipping_leaves_no_more(stack: [Strain], b: Strain, c: Strain, d: Strain) {
  require stack.size > 0, encloses(stack[stack.size - 1], b, c, d), has_no_cycle(stack)

  spec rest = popped(stack, b)
  spec after_c = popped(rest + [b], c) + [c]
  spec direct = popped(stack, d).size + Int(ties(stack, d))

  claim direct <= rest.size + Int(ties(stack, b))
  claim direct <= popped(rest + [b], c).size + Int(ties(rest + [b], c))
  claim direct <= popped(after_c, d).size + Int(ties(after_c, d))

  promises.further_closes_more(stack, b, c, d)
  promises.cycle_closes_once(rest, b, c, d)
  if closes(stack, b) { last_pop_was_closed(stack, b) }
}

proof fn removal_leaves_no_more(strains: [Strain], at: Int, size: Int) {
  require is_small_cycle(strains, at, no_cycle), 0 <= size <= strains.size

  spec kept = without_cycle(strains, at)

  claim most_open(kept[..if size <= at + 1 { size } else { max(size - 2, at + 2) }])
    <= most_open(strains[..size])

  if size <= at + 1 {} else if size > at + 4 {
    promises.removal_takes_one_cycle(strains[..size - 1], at, no_cycle, Cycle {
      valley: 0,
      peak: 0,
    })
  } else {
    open_goes_on(strains, at + 1)
    promises.open_swings_have_no_cycle(strains[..at + 1])
    skipping_leaves_no_more(
      left_open(strains[..at + 1]),
      strains[at + 1],
      strains[at + 2],
      strains[at + 3],
    )
  }
}

proof fn open_goes_on(strains: [Strain], at: Int) {
  require 0 <= at < strains.size

  spec stack = left_open(strains[..at])

  claim left_open(strains[..at + 1]) == popped(stack, strains[at]) + [strains[at]]
  claim most_open(strains[..at + 1])
    == popped(stack, strains[at]).size + 1 + Int(ties(stack, strains[at]))
}

pub proof fn removal_keeps_course(points: [Point], at: Int) {
  require is_course(points), is_small_cycle(strains_of(points), at, no_cycle)

  spec kept = without_pair(points, at)

  claim is_course(kept) and strains_of(kept) == without_cycle(strains_of(points), at)
}

proof fn removal_adds_no_burden(points: [Point], at: Int, since: Time) {
  require is_course(points), is_small_cycle(strains_of(points), at, no_cycle)

  spec kept = without_pair(points, at)

  claim burden(kept, since) <= burden(points, since)

  (strains, older) = (strains_of(points), count_before(points, since))
  left = if older <= at + 1 { older } else { max(older - 2, at + 1) }
  prove count_before(kept, since) == left
  removal_keeps_course(points, at)
  promises.removal_takes_one_cycle(strains, at, no_cycle, Cycle { valley: 0, peak: 0 })
  prove by_removal(kept, since) <= by_removal(points, since) by {
    removal_frees_headers(points, at, since)
    promises.all_are_closed_or_open(strains)
  }

  prove by_count(strains_of(kept), left) <= by_count(strains, older) by {
    removal_leaves_no_more(strains, at, best_cut(strains, older))
  }
}

pub proof fn stacking_adds_no_burden(
  stack: Pile,
  point: Point,
  rest: [Point],
  limit: StrainRange,
  since: Time,
) {
  spec all = stack.points + [point] + rest
  spec left = stack.stacked(point, limit).points + rest

  require is_course(all)
  decreases stack.points.size

  claim is_course(left) and burden(left, since) <= burden(all, since)

  (range, size) = (top_cycle(strains_of(stack.points), point.strain), stack.points.size)
  if range > limit { return }
  lower = Pile {
    points: stack.points[..size - 2],
    tallied: stack.tallied + 1,
    cutoff: max(stack.cutoff, range),
  }

  removal_keeps_course(all, size - 3)
  removal_adds_no_burden(all, size - 3, since)
  stacking_adds_no_burden(lower, point, rest, limit, since)
}

pub proof fn stacking_all_adds_no_burden(
  stack: Pile,
  points: [Point],
  at: Int,
  limit: StrainRange,
  since: Time,
) {
  require is_course(stack.points + points), 0 <= at <= points.size
  decreases at

  spec left = stack.stacked_all(points[..at], limit).points + points[at..]

  claim is_course(left) and burden(left, since) <= burden(stack.points + points, since)

  if at == 0 { return }
  stacking_all_adds_no_burden(stack, points, at - 1, limit, since)
  before = stack.stacked_all(points[..at - 1], limit)
  stacking_adds_no_burden(before, points[at - 1], points[at..], limit, since)
}

pub proof fn burden_of_new_point(points: [Point], point: Point, since: Time) {
  require point.ticks >= since

  claim burden(points + [point], since) <= burden(points, since) + bits_per_reversal

  (all, strains, older) =
    (points + [point], strains_of(points + [point]), count_before(points, since))
  cut = best_cut(strains_of(points), older)
  prove strains[..cut] == strains_of(points)[..cut]
}

proof fn weight_is_size(points: [Point], since: Time) {
  require is_course(points), points.size > 0
  decreases points.size

  spec bits = bits_for(points) + 8 * (points.size - 1)

  claim weight(points, since)
    <= bits
    <= weight(points, since) + 4 * max(points[points.size - 1].ticks - since, 0)
  claim weight(points, since)
    <= bits_per_reversal * points.size + 56 * min(count_before(points, since), points.size - 1)

  if points.size == 1 { return }
  weight_is_size(points[..points.size - 1], since)
}

pub proof fn removal_needs_no_room(points: [Point], at: Int) {
  require is_course(points), is_small_cycle(strains_of(points), at, no_cycle)

  claim packed.bytes_for(without_pair(points, at)) <= packed.bytes_for(points)

  removal_frees_headers(points, at, rainflow.max_time)
  removal_keeps_course(points, at)
  weight_is_size(points, rainflow.max_time)
  weight_is_size(without_pair(points, at), rainflow.max_time)
}

pub proof fn all_are_open(strains: [Strain], size: Int) {
  require smallest_cycle(strains) == no_cycle, 0 <= size <= strains.size
  decreases size

  claim left_open(strains[..size]) == strains[..size] and closed_cycles(strains[..size]).size == 0

  if size == 0 { return }
  all_are_open(strains, size - 1)
  if is_small_cycle(strains, size - 4, no_cycle) {
    pile.none_is_smaller(strains, size - 4, no_cycle)
  }
}

pub proof fn burden_holds_open_swings(points: [Point], since: Time) {
  require is_course(points), points.size > 0, smallest_cycle(strains_of(points)) == no_cycle

  claim bits_for(points) + 8 * (points.size - 1)
    <= burden(points, since) + 4 * max(points[points.size - 1].ticks - since, 0)

  (strains, older) = (strains_of(points), count_before(points, since))
  weight_is_size(points, since)
  all_are_open(strains, strains.size)
}

pub proof fn burden_is_limited(points: [Point], since: Time) {
  require is_course(points)

  spec open = points.size - 2 * closed_cycles(strains_of(points)).size

  claim open >= 0 and burden(points, since) <= 56 + min(bits_for(points) + 8 * open, 79 * open)

  (strains, older) = (strains_of(points), count_before(points, since))
  promises.all_are_closed_or_open(strains)
  if points.size > 0 { weight_is_size(points, since) }
  prove most_open(strains[..best_cut(strains, older)]) <= most_open(strains[..strains.size])
}

// A cycle only ever waits for those inside it, which are no larger.
proof fn no_small_cycle_is_hidden(strains: [Strain], cycle: Cycle) {
  require cycle.peak - cycle.valley < smallest_cycle(strains)
  decreases strains.size

  claim closed_cycles(strains).count_of(cycle) == 0

  if smallest_cycle(strains) == no_cycle {
    all_are_open(strains, strains.size)
    return
  }

  at = pile.smallest_at(strains)
  shorter = without_cycle(strains, at)
  if smallest_cycle(shorter) < smallest_cycle(strains) {
    (other, range) = (pile.smallest_at(shorter), smallest_cycle(shorter))
    pile.none_is_smaller(
      strains,
      if other < at - 1 { other } else if other == at - 1 { at } else { other + 2 },
      range,
    )
  }

  no_small_cycle_is_hidden(shorter, cycle)
  pile.none_is_smaller(strains, at, distance(strains[at + 1], strains[at + 2]))
  promises.removal_takes_one_cycle(strains, at, no_cycle, cycle)
}

proof fn fewer_of_each(few: [Cycle], many: [Cycle]) {
  require every cycle: Cycle { few.count_of(cycle) <= many.count_of(cycle) }
  decreases few.size

  claim few.size <= many.size

  if few.size == 0 { return }
  if many.find(few[0]) is some(at) { fewer_of_each(few.without(0), many.without(at)) }
}

// So a count of closed cycles stays good until the cutoff reaches one of them.
pub proof fn large_cycles_stay_closed(
  before: [Strain],
  more: [Strain],
  after: [Strain],
  cutoff: Int,
) {
  require smallest_cycle(before) > cutoff, thins_to(before + more, after, cutoff)

  claim closed_cycles(before).size <= closed_cycles(after).size

  promises.thinning_keeps_large_cycles(before + more, after, cutoff)
  prove every cycle: Cycle {
    closed_cycles(before).count_of(cycle) <= closed_cycles(after).count_of(cycle)
  } by {
    if cycle.peak - cycle.valley <= cutoff { no_small_cycle_is_hidden(before, cycle) }
    counts_only_grow(before + more, before.size, cycle)
  }

  fewer_of_each(closed_cycles(before), closed_cycles(after))
}

proof fn counts_only_grow(strains: [Strain], size: Int, cycle: Cycle) {
  require 0 <= size <= strains.size
  decreases strains.size - size

  claim closed_cycles(strains[..size]).count_of(cycle) <= closed_cycles(strains).count_of(cycle)

  if size == strains.size { return }
  counts_only_grow(strains, size + 1, cycle)
}
