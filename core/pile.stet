// A plain model of the history's stack, for claims. None of this is compiled.

part proofs/pile

import ./promises { closed_cycles, closes, has_no_cycle, left_open }
import ./rainflow { Cycle, Point, Strain, StrainRange, max_range, no_cycle }
import ./thinning {
  Summary, first_cycle, followed_by, growing_swings, is_outgrown, is_small_cycle, thins_to,
  turns_to, without_cycle, zigzags,
}

pub spec data Pile { points: List<Point>, tallied: Int, cutoff: Int }

pub spec fn strains_of(points: [Point]) -> [Strain] {
  opaque

  claim result.size == points.size
  claim every i in 0..points.size { result[i] == points[i].strain }

  points.map(point => point.strain)
}

pub spec fn Pile.summary(self, halves: Int) -> Summary {
  Summary { strains: strains_of(@points), tallied: @tallied, halves, cutoff: @cutoff }
}

// Whether some points are peaks and valleys in turn, in order of time.
pub spec fn is_course(points: [Point]) -> Bool {
  zigzags(strains_of(points)) and is_in_time_order(points)
}

pub spec fn is_in_time_order(points: [Point]) -> Bool {
  opaque

  every j in 0..points.size {
    every i in 0..j { points[i].ticks <= points[j].ticks }
  }
}

pub spec fn can_follow(points: [Point], next: Point) -> Bool {
  turns_to(strains_of(points), next.strain)
    and (points.size == 0 or points[points.size - 1].ticks <= next.ticks)
}

// Returns the range of the cycle that a strain closes on top of a stack, or `no_cycle`.
pub spec fn top_cycle(stack: [Strain], strain: Strain) -> Int {
  if not closes(stack, strain) { return no_cycle }
  (Int(stack[stack.size - 2]) - Int(stack[stack.size - 1])).abs()
}

pub spec fn smallest_cycle(strains: [Strain]) -> Int {
  claim 0 < result <= no_cycle

  if strains.size < 4 { return no_cycle }
  earlier = strains[..strains.size - 1]
  min(smallest_cycle(earlier), top_cycle(earlier, strains[strains.size - 1]))
}

// Tallies the cycles that a point closes, up to a range of `limit`, and puts it on top.
pub spec fn Pile.stacked(self, point: Point, limit: StrainRange) -> Pile {
  opaque

  decreases @points.size

  claim 1 <= result.points.size <= @points.size + 1
    and (result.points.size > 1 or @points.size == 0)
  claim result.points == @points[..result.points.size - 1] + [point]
  claim result.points.size + 2 * result.tallied == @points.size + 2 * @tallied + 1
  claim @cutoff <= result.cutoff <= max(@cutoff, limit)

  range = top_cycle(strains_of(@points), point.strain)
  if range > limit { return Pile { ..self, points: @points + [point] } }
  Pile {
    points: @points[..@points.size - 2],
    tallied: @tallied + 1,
    cutoff: max(@cutoff, range),
  }.stacked(point, limit)
}

pub spec fn Pile.stacked_all(self, points: [Point], limit: StrainRange) -> Pile {
  opaque

  decreases points.size

  claim result.points.size + 2 * result.tallied == @points.size + 2 * @tallied + points.size
  claim @cutoff <= result.cutoff <= max(@cutoff, limit) and result.tallied >= @tallied
  claim points.size > 0 or result == self

  if points.size == 0 { return self }
  @stacked_all(points[..points.size - 1], limit).stacked(points[points.size - 1], limit)
}
