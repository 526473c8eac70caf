// How much room a history could need, once all its closed cycles are gone. None of this is
// compiled.
//
// Readings may wait only if the history is sure to have that room. Its *burden* is a number of bits
// that never rises when a cycle is removed, rises by a known amount with each new reversal, and is
// enough to hold it if no cycle is left. It leaves out the ticks after a moment called `since`,
// which cost at most one hex digit each.

part proofs/burden

import ./packed { bits_for, bits_for_range, bits_for_ticks }
import ./pile { Pile, can_follow, is_course, smallest_cycle, strains_of, top_cycle }
import ./promises { closed_by, closed_cycles, closes, has_no_cycle, left_open, popped }
import ./rainflow { Cycle, Point, Strain, StrainRange, Time, distance, no_cycle }
import ./thinning { encloses, is_small_cycle, thins_to, without_cycle }

// A header, and 15 bits of range.
pub const bits_per_reversal = 23

pub spec fn burden(points: [Point], since: Time) -> Int {
  opaque

  min(by_removal(points, since), by_count(strains_of(points), count_before(points, since)))
}

// Removing a cycle frees two headers, at least. The next swing may have some old ticks too.
spec fn by_removal(points: [Point], since: Time) -> Int {
  is_behind = points.size > 0 and points[points.size - 1].ticks < since
  weight(points, since) - 16 * closed_cycles(strains_of(points)).size + 56 * Int(is_behind)
}

// Only the open reversals stay, and only the `older` ones can start a swing that has old ticks.
spec fn by_count(strains: [Strain], older: Int) -> Int {
  require 0 <= older <= strains.size

  bits_per_reversal * left_open(strains).size + 56 * most_open(strains[..best_cut(strains, older)])
}

// Returns the place from `older` on that has the fewest open reversals before it.
spec fn best_cut(strains: [Strain], older: Int) -> Int {
  opaque

  require 0 <= older <= strains.size
  decreases strains.size - older

  claim older <= result <= strains.size
  claim every cut in older..strains.size + 1 {
    most_open(strains[..result]) <= most_open(strains[..cut])
  }

  if older == strains.size { return older }
  later = best_cut(strains, older + 1)
  if most_open(strains[..older]) <= most_open(strains[..later]) { older } else { later }
}

spec fn count_before(points: [Point], since: Time) -> Int {
  claim 0 <= result <= points.size and (result == 0 or points[result - 1].ticks < since)
  claim every i in result..points.size { points[i].ticks >= since }

  if points.size == 0 or points[points.size - 1].ticks < since { return points.size }
  count_before(points[..points.size - 1], since)
}

// The bits of all the swings, with their headers.
spec fn weight(points: [Point], since: Time) -> Int {
  if points.size < 2 { return 0 }
  weight(points[..points.size - 1], since)
    + swing_weight(points[points.size - 2], points[points.size - 1], since)
}

spec fn swing_weight(from: Point, to: Point, since: Time) -> Int {
  8
    + bits_for_range(distance(from.strain, to.strain))
    + bits_for_ticks(min(to.ticks, since) - min(from.ticks, since))
}

// If the last reversal closed a cycle by a tie, a stack may remove it and keep its twin.
spec fn most_open(strains: [Strain]) -> Int {
  opaque

  claim left_open(strains).size <= result <= left_open(strains).size + 1

  if strains.size == 0 { return 0 }
  left_open(strains).size
    + Int(ties(left_open(strains[..strains.size - 1]), strains[strains.size - 1]))
}

spec fn ties(stack: [Strain], strain: Strain) -> Bool {
  popped(stack, strain).size < stack.size and stack[popped(stack, strain).size] == strain
}
