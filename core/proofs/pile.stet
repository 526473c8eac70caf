// Stacking is a thinning, and leaves no small cycle behind.

part of pile

pub proof fn strains_join(first: [Point], second: [Point]) {
  claim strains_of(first + second) == strains_of(first) + strains_of(second)
}

pub proof fn strains_start(points: [Point], size: Int) {
  require 0 <= size <= points.size

  claim strains_of(points[..size]) == strains_of(points)[..size]
}

pub proof fn course_grows(points: [Point], next: Point) {
  claim is_course(points + [next]) == (is_course(points) and can_follow(points, next))
  claim strains_of(points + [next]) == strains_of(points) + [next.strain]

  prove strains_of(points + [next]) == strains_of(points) + [next.strain]

  thinning.zigzag_grows(strains_of(points), next.strain)
  unfold is_in_time_order(points)
  unfold is_in_time_order(points + [next])
  prove every i in 0..points.size { (points + [next])[i] == points[i] }
}

pub proof fn course_starts(points: [Point], size: Int) {
  require is_course(points), 0 <= size <= points.size

  claim is_course(points[..size])
    and (size == points.size or can_follow(points[..size], points[size]))
  claim strains_of(points[..size]) == strains_of(points)[..size]

  strains_start(points, size)
  if size < points.size { thinning.zigzag_turns(strains_of(points), size) }
  unfold is_in_time_order(points)
  unfold is_in_time_order(points[..size])
}

pub proof fn time_goes_on(points: [Point], early: Int, late: Int) {
  require is_course(points), 0 <= early <= late < points.size

  claim points[early].ticks <= points[late].ticks

  unfold is_in_time_order(points)
}

pub proof fn top_by_ranges(points: [Point], next: Point) {
  require is_course(points), can_follow(points, next), points.size >= 3

  spec size = points.size

  claim closes(strains_of(points), next.strain) == rainflow.is_closed(
    points[size - 3].strain,
    points[size - 2].strain,
    points[size - 1].strain,
    next.strain,
  )

  course_starts(points, size - 1)
  course_starts(points, size - 2)
}

pub proof fn course_pops(points: [Point], next: Point) {
  require is_course(points), can_follow(points, next), closes(strains_of(points), next.strain)

  claim is_course(points[..points.size - 2]) and can_follow(points[..points.size - 2], next)

  course_starts(points, points.size - 2)
  time_goes_on(points, points.size - 3, points.size - 1)
}

pub proof fn stacking_thins(pile: Pile, point: Point, limit: StrainRange) {
  require is_course(pile.points), can_follow(pile.points, point)
  decreases pile.points.size

  spec next = pile.stacked(point, limit)
  spec all = strains_of(pile.points) + [point.strain]

  claim is_course(next.points) and thins_to(all, strains_of(next.points), next.cutoff)

  unfold pile.stacked(point, limit)
  course_grows(pile.points, point)
  (range, size) = (top_cycle(strains_of(pile.points), point.strain), pile.points.size)
  if range > limit { return }
  lower = Pile {
    points: pile.points[..size - 2],
    tallied: pile.tallied + 1,
    cutoff: max(pile.cutoff, range),
  }

  course_pops(pile.points, point)
  stacking_thins(lower, point, limit)
  prove without_cycle(all, size - 3) == strains_of(lower.points) + [point.strain]
  thinning.thins_from(all, size - 3, strains_of(next.points), next.cutoff)
}

pub proof fn stacking_goes_on(pile: Pile, points: [Point], at: Int, limit: StrainRange) {
  require 0 <= at < points.size

  claim pile.stacked_all(points[..at + 1], limit)
    == pile.stacked_all(points[..at], limit).stacked(points[at], limit)

  unfold pile.stacked_all(points[..at + 1], limit)
  prove points[..at + 1][..at] == points[..at]
}

pub proof fn stacking_all_thins(pile: Pile, points: [Point], at: Int, limit: StrainRange) {
  require is_course(pile.points + points), 0 <= at <= points.size
  decreases at

  spec next = pile.stacked_all(points[..at], limit)
  spec all = pile.points + points[..at]

  claim is_course(next.points) and thins_to(strains_of(all), strains_of(next.points), next.cutoff)
  claim at == points.size or can_follow(next.points, points[at])
  claim all.size == 0
    or (next.points.size > 0
      and next.points[0] == all[0]
      and next.points[next.points.size - 1] == all[all.size - 1])

  prove (pile.points + points)[..all.size] == all
  course_starts(pile.points + points, all.size)
  if at == 0 { return }
  stacking_all_thins(pile, points, at - 1, limit)
  stacking_goes_on(pile, points, at - 1, limit)
  (before, earlier, point) =
    (pile.stacked_all(points[..at - 1], limit), pile.points + points[..at - 1], points[at - 1])
  stacking_thins(before, point, limit)
  prove strains_of(all) == strains_of(earlier) + [point.strain]
  thinning.thins_before(
    strains_of(earlier),
    strains_of(before.points),
    [point.strain],
    before.cutoff,
  )
  thinning.thins_twice(
    strains_of(all),
    strains_of(before.points) + [point.strain],
    strains_of(next.points),
    before.cutoff,
    next.cutoff,
  )
  thinning.thinning_keeps_shape(strains_of(all), strains_of(next.points), next.cutoff)
}

pub proof fn smallest_grows(strains: [Strain], next: Strain) {
  claim smallest_cycle(strains + [next]) == min(smallest_cycle(strains), top_cycle(strains, next))

  prove (strains + [next])[..strains.size] == strains
}

// A large cycle that a popped reversal had closed is closed by the new one too.
pub proof fn smallest_after_pop(strains: [Strain], next: Strain) {
  require top_cycle(strains, next) < smallest_cycle(strains)

  spec lower = strains[..strains.size - 2]

  claim smallest_cycle(lower) == smallest_cycle(strains)
    or (smallest_cycle(lower) > smallest_cycle(strains)
      and top_cycle(lower, next) == smallest_cycle(strains))

  (b, c) = (strains[strains.size - 2], strains[strains.size - 1])
  prove strains == lower + [b] + [c]
  smallest_grows(lower, b)
  smallest_grows(lower + [b], c)
}

pub proof fn smallest_after_stacking(pile: Pile, point: Point, limit: StrainRange) {
  require smallest_cycle(strains_of(pile.points)) > limit
  decreases pile.points.size

  spec next = pile.stacked(point, limit).points
  spec top = top_cycle(strains_of(pile.points[..next.size - 1]), point.strain)

  claim top > limit
  claim smallest_cycle(strains_of(next)) == min(smallest_cycle(strains_of(pile.points)), top)

  unfold pile.stacked(point, limit)
  (range, size) = (top_cycle(strains_of(pile.points), point.strain), pile.points.size)
  if range > limit {
    course_grows(pile.points, point)
    smallest_grows(strains_of(pile.points), point.strain)
    prove pile.points[..next.size - 1] == pile.points
    return
  }

  lower = Pile {
    points: pile.points[..size - 2],
    tallied: pile.tallied + 1,
    cutoff: max(pile.cutoff, range),
  }

  strains_start(pile.points, size - 2)
  smallest_after_pop(strains_of(pile.points), point.strain)
  smallest_after_stacking(lower, point, limit)
  unfold lower.stacked(point, limit)
  prove pile.points[..next.size - 1] == lower.points[..next.size - 1]
}

// Returns where the smallest cycle is.
pub spec fn smallest_at(strains: [Strain]) -> Int {
  opaque

  require smallest_cycle(strains) < no_cycle

  claim is_small_cycle(strains, result, smallest_cycle(strains))

  earlier = strains[..strains.size - 1]
  if smallest_cycle(earlier) == smallest_cycle(strains) {
    smallest_at(earlier)
  } else {
    strains.size - 4
  }
}

pub proof fn none_is_smaller(strains: [Strain], at: Int, range: Int) {
  require is_small_cycle(strains, at, range)
  decreases strains.size

  claim smallest_cycle(strains) <= min(range, max_range)

  if at < strains.size - 4 { none_is_smaller(strains[..strains.size - 1], at, range) }
}

pub proof fn empty_is_course() { claim is_course([]) }

pub proof fn smallest_goes_on(points: [Point], at: Int) {
  require 0 <= at < points.size

  spec earlier = strains_of(points[..at])

  claim smallest_cycle(strains_of(points[..at + 1]))
    == min(smallest_cycle(earlier), top_cycle(earlier, points[at].strain))

  prove strains_of(points[..at + 1]) == earlier + [points[at].strain]
  smallest_grows(earlier, points[at].strain)
}

pub proof fn start_has_no_smaller(points: [Point], size: Int) {
  require 0 <= size <= points.size
  decreases points.size - size

  claim smallest_cycle(strains_of(points[..size])) >= smallest_cycle(strains_of(points))

  if size == points.size { return }
  start_has_no_smaller(points, size + 1)
  smallest_goes_on(points, size)
}

pub proof fn smallest_after_stacking_all(pile: Pile, points: [Point], limit: StrainRange) {
  require smallest_cycle(strains_of(pile.points)) > limit
  decreases points.size

  claim limit
    < smallest_cycle(strains_of(pile.stacked_all(points, limit).points))
    <= smallest_cycle(strains_of(pile.points))

  if points.size == 0 { return }
  earlier = points[..points.size - 1]
  unfold pile.stacked_all(points, limit)
  smallest_after_stacking_all(pile, earlier, limit)
  smallest_after_stacking(pile.stacked_all(earlier, limit), points[points.size - 1], limit)
}

pub proof fn course_ends(points: [Point], start: Int) {
  require is_course(points), 0 <= start <= points.size

  claim is_course(points[start..])

  prove strains_of(points[start..]) == strains_of(points)[start..]

  unfold zigzags(strains_of(points))
  unfold zigzags(strains_of(points[start..]))
  unfold is_in_time_order(points)
  unfold is_in_time_order(points[start..])
}
