// A save that fits at one cutoff fits at every higher one, so a search can skip most of them.

part of fitting

proof fn stacking_is_popping(stack: Pile, point: Point, limit: StrainRange, cutoff: StrainRange) {
  require stack.stacked(point, limit).cutoff <= cutoff <= limit
  decreases stack.points.size

  claim stack.stacked(point, limit).points == popped(stack.points, point.strain, cutoff) + [point]

  range = top_cycle(strains_of(stack.points), point.strain)
  if range > limit { return }
  lower = Pile {
    points: stack.points[..stack.points.size - 2],
    tallied: stack.tallied + 1,
    cutoff: max(stack.cutoff, range),
  }

  stacking_is_popping(lower, point, limit, cutoff)
}

// The same reversals are left by any cutoff from the largest cycle that went, up to the limit.
pub proof fn stacking_is_thinning(
  empty: Pile,
  points: [Point],
  limit: StrainRange,
  cutoff: StrainRange,
) {
  require empty.points.size == 0, empty.stacked_all(points, limit).cutoff <= cutoff <= limit
  decreases points.size

  claim empty.stacked_all(points, limit).points == thinned(points, cutoff)

  last = points.last() else return
  earlier = points[..points.size - 1]
  stacking_is_thinning(empty, earlier, limit, cutoff)
  stacking_is_popping(empty.stacked_all(earlier, limit), last, limit, cutoff)
}

proof fn thinning_goes_on(points: [Point], last: Point, cutoff: StrainRange) {
  claim thinned(points + [last], cutoff)
    == popped(thinned(points, cutoff), last.strain, cutoff) + [last]
}

proof fn no_small_cycle_is_left(points: [Point], cutoff: StrainRange) {
  claim smallest_cycle(strains_of(thinned(points, cutoff))) > cutoff

  empty = Pile { points: [], tallied: 0, cutoff: 0 }
  stacking_is_thinning(empty, points, cutoff, cutoff)
  pile.smallest_after_stacking_all(empty, points, cutoff)
}

proof fn thinning_keeps_course(points: [Point], at: Int, cutoff: StrainRange) {
  require is_course(points), 0 <= at <= points.size

  claim is_course(thinned(points[..at], cutoff))
  claim at == points.size or can_follow(thinned(points[..at], cutoff), points[at])

  empty = Pile { points: [], tallied: 0, cutoff: 0 }
  stacking_is_thinning(empty, points[..at], cutoff, cutoff)
  pile.stacking_all_thins(empty, points, at, cutoff)
}

proof fn large_cycles_stay(points: [Point], cutoff: StrainRange) {
  require smallest_cycle(strains_of(points)) > cutoff
  decreases points.size

  claim thinned(points, cutoff) == points

  if points.size == 0 { return }
  large_cycles_stay(points[..points.size - 1], cutoff)
}

// `d` goes further than `b`, so it first closes all that `b` does.
proof fn further_pops_more(stack: [Point], b: Strain, c: Strain, d: Strain, cutoff: StrainRange) {
  require stack.size > 0, encloses(stack[stack.size - 1].strain, b, c, d)
  require stack[stack.size - 1].strain != c
  decreases stack.size

  spec rest = popped(stack, b, cutoff)

  claim rest.size > 0
    and encloses(rest[rest.size - 1].strain, b, c, d)
    and rest[rest.size - 1].strain != c
  claim popped(stack, d, cutoff) == popped(rest, d, cutoff)

  if top_cycle(strains_of(stack), b) <= cutoff {
    further_pops_more(stack[..stack.size - 2], b, c, d, cutoff)
  }
}

// It makes no difference to a thinning if the cycle on top has gone, when no other is as small.
proof fn smallest_can_go_first(below: [Point], b: Point, c: Point, d: Point, cutoff: StrainRange) {
  spec stack = below + [b] + [c]
  spec range = top_cycle(strains_of(stack), d.strain)

  require is_course(stack), range <= cutoff, range < smallest_cycle(strains_of(stack))

  claim thinned(stack + [d], cutoff) == thinned(below + [d], cutoff)

  (a, start) = (below[below.size - 1], thinned(below, cutoff))
  rest = popped(start, b.strain, cutoff)
  prove encloses(a.strain, b.strain, c.strain, d.strain) and range == distance(b.strain, c.strain)
  thinning_goes_on(below + [b], c, cutoff)
  prove thinned(stack, cutoff) == rest + [b] + [c]
      and rest.size > 0
      and encloses(rest[rest.size - 1].strain, b.strain, c.strain, d.strain)
      and popped(start, d.strain, cutoff) == popped(rest, d.strain, cutoff) by {
    if a.strain == c.strain {
      only_growth_is_below(stack, range)
      large_cycles_stay(stack, cutoff)
      pile.start_has_no_smaller(stack, below.size)
    } else {
      further_pops_more(start, b.strain, c.strain, d.strain, cutoff)
    }
  }

  prove popped(rest + [b] + [c], d.strain, cutoff) == popped(rest, d.strain, cutoff)
}

// A small swing that isn't closed, though the next is as large, has only smaller ones before it.
proof fn only_growth_is_below(points: [Point], range: Int) {
  spec size = points.size

  require is_course(points), size >= 3, range < smallest_cycle(strains_of(points))
  require distance(points[size - 3].strain, points[size - 2].strain)
    <= min(range, distance(points[size - 2].strain, points[size - 1].strain))
  decreases size

  claim smallest_cycle(strains_of(points)) == no_cycle

  if size == 3 { return }
  only_growth_is_below(points[..size - 1], range)
}

proof fn popping_can_go_first(stack: [Point], point: Point, low: StrainRange, high: StrainRange) {
  require is_course(stack), smallest_cycle(strains_of(stack)) > low, low <= high
  decreases stack.size

  claim thinned(popped(stack, point.strain, low) + [point], high) == thinned(stack + [point], high)

  if top_cycle(strains_of(stack), point.strain) > low { return }
  size = stack.size - 2
  prove stack == stack[..size] + [stack[size]] + [stack[size + 1]]
  smallest_can_go_first(stack[..size], stack[size], stack[size + 1], point, high)
  pile.course_starts(stack, size)
  popping_can_go_first(stack[..size], point, low, high)
}

// Even among equal strains, thinning in two steps keeps the same times as thinning in one.
pub proof fn thinning_twice(points: [Point], low: StrainRange, high: StrainRange) {
  require is_course(points), low <= high
  decreases points.size

  claim thinned(thinned(points, low), high) == thinned(points, high)

  last = points.last() else return
  earlier = points[..points.size - 1]
  thinning_twice(earlier, low, high)
  thinning_keeps_course(points, earlier.size, low)
  no_small_cycle_is_left(earlier, low)
  popping_can_go_first(thinned(earlier, low), last, low, high)
}

proof fn removal_shortens_start(points: [Point], at: Int, size: Int) {
  require is_course(points), is_small_cycle(strains_of(points), at, no_cycle)
  require 0 <= size <= points.size

  spec start = without_pair(points, at)[..max(size - 2, 0)]

  claim bytes_for(start) <= bytes_for(points[..size])

  if at + 3 < size { burden.removal_needs_no_room(points[..size], at) }
}

proof fn removal_still_fits(points: [Point], at: Int, bytes: Int) {
  require is_course(points), is_small_cycle(strains_of(points), at, no_cycle), fits(points, bytes)

  spec kept = without_pair(points, at)

  claim fits(kept, bytes)

  before = points[..points.size - 1]
  has_cycle = smallest_cycle(strains_of(before)) < no_cycle
  size = max(before.size - recent_size + Int(has_cycle), 0)
  removal_shortens_start(points, at, size)

  after = kept[..kept.size - 1]
  prove has_cycle or smallest_cycle(strains_of(after)) == no_cycle by {
    if at + 4 < points.size { pile.none_is_smaller(strains_of(before), at, no_cycle) }
  }
}

proof fn popping_still_fits(stack: [Point], rest: [Point], cutoff: StrainRange, bytes: Int) {
  require rest.size > 0, is_course(stack + rest), fits(stack + rest, bytes)
  decreases stack.size

  spec left = popped(stack, rest[0].strain, cutoff) + rest

  claim is_course(left) and fits(left, bytes)

  if top_cycle(strains_of(stack), rest[0].strain) > cutoff { return }
  burden.removal_keeps_course(stack + rest, stack.size - 3)
  removal_still_fits(stack + rest, stack.size - 3, bytes)
  popping_still_fits(stack[..stack.size - 2], rest, cutoff, bytes)
}

proof fn thinning_still_fits(points: [Point], at: Int, cutoff: StrainRange, bytes: Int) {
  require is_course(points), fits(points, bytes), 0 <= at <= points.size
  decreases at

  spec left = thinned(points[..at], cutoff) + points[at..]

  claim is_course(left) and fits(left, bytes)

  if at == 0 { return }

  stack = thinned(points[..at - 1], cutoff)
  thinning_still_fits(points, at - 1, cutoff, bytes)
  popping_still_fits(stack, points[at - 1..], cutoff, bytes)
}

// If one cutoff leaves too much, so does any below the smallest cycle that it leaves.
pub proof fn lower_cutoffs_overflow(points: [Point], bytes: Int, low: Int, tried: StrainRange) {
  spec left = thinned(points, tried)

  require is_course(points), not fits(left, bytes)

  claim overflows_below(points, bytes, low, smallest_cycle(strains_of(left)))

  prove every cutoff: StrainRange {
    if cutoff < smallest_cycle(strains_of(left)) { not fits(thinned(points, cutoff), bytes) }
  } by {
    more = thinned(points, cutoff)
    if cutoff >= tried {
      thinning_twice(points, tried, cutoff)
      large_cycles_stay(left, cutoff)
    } else if fits(more, bytes) {
      // Then `left` would fit too, since it's a thinning of `more`.
      thinning_twice(points, cutoff, tried)
      thinning_keeps_course(points, points.size, cutoff)
      thinning_still_fits(more, more.size, tried, bytes)
    }
  }
}
