// Stacking is a thinning, and leaves no small cycle behind.

part of pile

pub proof fn strains_start(points: [Point], size: Int) {
  require 0 <= size <= points.size

  claim strains_of(points[..size]) == strains_of(points)[..size]
}

pub proof fn course_grows(points: [Point], next: Point) {
  claim is_course(points + [next]) == (is_course(points) and can_follow(points, next))
  claim strains_of(points + [next]) == strains_of(points) + [next.strain]
}

pub proof fn course_starts(points: [Point], size: Int) {
  require is_course(points), 0 <= size <= points.size

  claim is_course(points[..size])
    and (size == points.size or can_follow(points[..size], points[size]))
  claim strains_of(points[..size]) == strains_of(points)[..size]
}

pub proof fn time_goes_on(points: [Point], early: Int, late: Int) {
  require is_course(points), 0 <= early <= late < points.size

  claim points[early].ticks <= points[late].ticks
}

pub proof fn top_by_ranges(points: [Point], next: Point) {
  require is_course(points), can_follow(points, next), points.size >= 3

  spec size = points.size

  claim closes(strains_of(points), next.strain) == rainflow.is_closed(
    points[size - 3].strain,
    points[size - 2].strain,
    points[size - 1].strain,
    next.strain,
  )
}

pub proof fn course_pops(points: [Point], next: Point) {
  require is_course(points), can_follow(points, next), closes(strains_of(points), next.strain)

  claim is_course(points[..points.size - 2]) and can_follow(points[..points.size - 2], next)
}

pub proof fn stacking_thins(pile: Pile, point: Point, limit: StrainRange) {
  require is_course(pile.points), can_follow(pile.points, point)
  decreases pile.points.size

  spec next = pile.stacked(point, limit)
  spec all = strains_of(pile.points) + [point.strain]

  claim is_course(next.points) and thins_to(all, strains_of(next.points), next.cutoff)

  (range, size) = (top_cycle(strains_of(pile.points), point.strain), pile.points.size)
  if range > limit { return }
  lower = Pile {
    points: pile.points[..size - 2],
    tallied: pile.tallied + 1,
    cutoff: max(pile.cutoff, range),
  }

  stacking_thins(lower, point, limit)
}

pub proof fn stacking_goes_on(pile: Pile, points: [Point], at: Int, limit: StrainRange) {
  require 0 <= at < points.size

  claim pile.stacked_all(points[..at + 1], limit)
    == pile.stacked_all(points[..at], limit).stacked(points[at], limit)
}

pub proof fn stacking_all_thins(pile: Pile, points: [Point], at: Int, limit: StrainRange) {
  require is_course(pile.points + points), 0 <= at <= points.size
  decreases at

  spec next = pile.stacked_all(points[..at], limit)
  spec all = pile.points + points[..at]

  claim is_course(next.points) and thins_to(strains_of(all), strains_of(next.points), next.cutoff)
  claim at == points.size or can_follow(next.points, points[at])
  claim all.size == 0
    or (next.points.size > 0
      and next.points[0] == all[0]
      and next.points[next.points.size - 1] == all[all.size - 1])

  course_starts(pile.points + points, all.size)
  if at == 0 { return }
  stacking_all_thins(pile, points, at - 1, limit)
  (before, earlier, point) =
    (pile.stacked_all(points[..at - 1], limit), pile.points + points[..at - 1], points[at - 1])
  stacking_thins(before, point, limit)
  thinning.thins_before(
    strains_of(earlier),
    strains_of(before.points),
    [point.strain],
    before.cutoff,
  )
  thinning.thins_twice(
    strains_of(all),
    strains_of(before.points) + [point.strain],
    strains_of(next.points),
    before.cutoff,
    next.cutoff,
  )
  thinning.thinning_keeps_shape(strains_of(all), strains_of(next.points), next.cutoff)
}

pub proof fn smallest_after_stacking(pile: Pile, point: Point, limit: StrainRange) {
  require smallest_cycle(strains_of(pile.points)) > limit
  decreases pile.points.size

  spec next = pile.stacked(point, limit).points
  spec top = top_cycle(strains_of(pile.points[..next.size - 1]), point.strain)

  claim top > limit
  claim smallest_cycle(strains_of(next)) == min(smallest_cycle(strains_of(pile.points)), top)

  (range, size) = (top_cycle(strains_of(pile.points), point.strain), pile.points.size)
  if range > limit { return }

  lower = Pile {
    points: pile.points[..size - 2],
    tallied: pile.tallied + 1,
    cutoff: max(pile.cutoff, range),
  }

  smallest_after_stacking(lower, point, limit)
}

// Returns where the smallest cycle is.
pub spec fn smallest_at(strains: [Strain]) -> Int {
  opaque

  require smallest_cycle(strains) < no_cycle

  claim is_small_cycle(strains, result, smallest_cycle(strains))

  earlier = strains[..strains.size - 1]
  if smallest_cycle(earlier) == smallest_cycle(strains) {
    smallest_at(earlier)
  } else {
    strains.size - 4
  }
}

pub proof fn none_is_smaller(strains: [Strain], at: Int, range: Int) {
  require is_small_cycle(strains, at, range)
  decreases strains.size

  claim smallest_cycle(strains) <= min(range, max_range)

  if at < strains.size - 4 { none_is_smaller(strains[..strains.size - 1], at, range) }
}

pub proof fn smallest_goes_on(points: [Point], at: Int) {
  require 0 <= at < points.size

  spec earlier = strains_of(points[..at])

  claim smallest_cycle(strains_of(points[..at + 1]))
    == min(smallest_cycle(earlier), top_cycle(earlier, points[at].strain))
}

pub proof fn start_has_no_smaller(points: [Point], size: Int) {
  require 0 <= size <= points.size
  decreases points.size - size

  claim smallest_cycle(strains_of(points[..size])) >= smallest_cycle(strains_of(points))

  if size == points.size { return }
  start_has_no_smaller(points, size + 1)
}

pub proof fn smallest_after_stacking_all(pile: Pile, points: [Point], limit: StrainRange) {
  require smallest_cycle(strains_of(pile.points)) > limit
  decreases points.size

  claim limit
    < smallest_cycle(strains_of(pile.stacked_all(points, limit).points))
    <= smallest_cycle(strains_of(pile.points))

  if points.size == 0 { return }
  earlier = points[..points.size - 1]
  smallest_after_stacking_all(pile, earlier, limit)
  smallest_after_stacking(pile.stacked_all(earlier, limit), points[points.size - 1], limit)
}

pub proof fn course_ends(points: [Point], start: Int) {
  require is_course(points), 0 <= start <= points.size

  claim is_course(points[start..])
}

pub proof fn end_has_no_cycle(points: [Point], start: Int) {
  require smallest_cycle(strains_of(points)) == no_cycle, 0 <= start <= points.size

  claim smallest_cycle(strains_of(points[start..])) == no_cycle
  claim strains_of(points[start..]) == strains_of(points)[start..]
}

// With no closed cycle, a swing can only be smaller than the next if all those before it were too.
pub proof fn growth_goes_back(strains: [Strain], at: Int) {
  require zigzags(strains), smallest_cycle(strains) == no_cycle, is_outgrown(strains, at)
  decreases at

  claim growing_swings(strains) > at

  if at == 0 { return }

  // If the swing before were no smaller than this one, this one would be a closed cycle.
  prove is_outgrown(strains, at - 1)
  growth_goes_back(strains, at - 1)
}
