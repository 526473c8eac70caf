// What it means for a save to fit at a cutoff, in words for claims. None of this is compiled.

part proofs/fitting

import ./burden { without_pair }
import ./history { can_hold, recent_size }
import ./packed { bytes_for }
import ./pile { Pile, can_follow, is_course, smallest_cycle, strains_of, top_cycle }
import ./rainflow { Point, Strain, StrainRange, distance, no_cycle }
import ./thinning { encloses, is_small_cycle }

// Whether a log of this size can hold these reversals, of which the last is the newest reading.
pub spec fn fits(points: [Point], bytes: Int) -> Bool {
  can_hold(points[..max(points.size - 1, 0)], bytes)
}

// Returns some reversals without all their closed cycles up to a cutoff.
pub spec fn thinned(points: [Point], cutoff: StrainRange) -> [Point] {
  opaque

  decreases points.size

  last = points.last() else return []
  popped(thinned(points[..points.size - 1], cutoff), last.strain, cutoff) + [last]
}

// Returns a stack without the cycles that a strain closes, up to a cutoff.
spec fn popped(stack: [Point], strain: Strain, cutoff: StrainRange) -> [Point] {
  opaque

  decreases stack.size

  claim result.size <= stack.size and result == stack[..result.size]

  if top_cycle(strains_of(stack), strain) > cutoff { return stack }
  popped(stack[..stack.size - 2], strain, cutoff)
}

// Whether every cutoff from `low` to just below `high` leaves too much for a log of this size.
pub spec fn overflows_below(points: [Point], bytes: Int, low: Int, high: Int) -> Bool {
  opaque

  every cutoff: StrainRange {
    if low <= cutoff < high { not fits(thinned(points, cutoff), bytes) }
  }
}
