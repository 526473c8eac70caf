// The promises of SPEC.md, and a proof that any thinning keeps them. None of this is compiled.

part proofs/promises, proofs/halves

import ./rainflow { Cycle, Cycles, Strain, max_range }
import ./thinning {
  Summary, encloses, first_cycle, followed_by, is_outgrown, is_small_cycle, last_shed, range_at,
  sheds_to, thins_to, without_cycle, zigzags,
}

pub spec fn reversals_of(readings: [Strain]) -> [Strain] { followed_by([], readings) }

// Whether a strain closes the top two reversals of a rainflow stack.
pub spec fn closes(stack: [Strain], strain: Strain) -> Bool {
  size = stack.size
  size >= 3 and encloses(stack[size - 3], stack[size - 2], stack[size - 1], strain)
}

// Returns a stack without the cycles that a strain closes.
pub spec fn popped(stack: [Strain], strain: Strain) -> [Strain] {
  claim result.size <= stack.size and result == stack[..result.size]

  if closes(stack, strain) { popped(stack[..stack.size - 2], strain) } else { stack }
}

pub spec fn closed_by(stack: [Strain], strain: Strain) -> [Cycle] {
  if not closes(stack, strain) { return [] }
  (b, c) = (stack[stack.size - 2], stack[stack.size - 1])
  [Cycle { valley: min(b, c), peak: max(b, c) }] + closed_by(stack[..stack.size - 2], strain)
}

// Returns the reversals that a rainflow count leaves open.
pub spec fn left_open(reversals: [Strain]) -> [Strain] {
  if reversals.size == 0 { return [] }
  last = reversals[reversals.size - 1]
  popped(left_open(reversals[..reversals.size - 1]), last) + [last]
}

// Returns the cycles of a rainflow count, in the order that they close.
pub spec fn closed_cycles(reversals: [Strain]) -> [Cycle] {
  if reversals.size == 0 { return [] }
  earlier = reversals[..reversals.size - 1]
  closed_cycles(earlier) + closed_by(left_open(earlier), reversals[reversals.size - 1])
}

pub spec fn is_count_of(cycles: Cycles, reversals: [Strain]) -> Bool {
  open = left_open(reversals)
  cycles.closed == closed_cycles(reversals)
    and cycles.open.size == max(open.size - 1, 0)
    and every i in 1..open.size {
      cycles.open[i - 1]
        == Cycle { valley: min(open[i - 1], open[i]), peak: max(open[i - 1], open[i]) }
    }
}

// Whether all of `kept` is in `original`, in the same order.
pub spec fn is_in_order(kept: [Strain], original: [Strain]) -> Bool {
  decreases original.size

  if kept.size == 0 or original.size == 0 { return kept.size == 0 }
  earlier = original[..original.size - 1]
  is_in_order(kept, earlier)
    or (kept[kept.size - 1] == original[original.size - 1]
      and is_in_order(kept[..kept.size - 1], earlier))
}

pub spec fn keeps_large_cycles(original: [Strain], kept: [Strain], cutoff: Int) -> Bool {
  left_open(kept) == left_open(original) and has_large_cycles(original, kept, cutoff)
}

pub spec fn has_large_cycles(original: [Strain], kept: [Strain], cutoff: Int) -> Bool {
  every cycle: Cycle {
    if cycle.peak - cycle.valley > cutoff {
      closed_cycles(kept).count_of(cycle) == closed_cycles(original).count_of(cycle)
    }
  }
}

// Whether only the oldest `halves` of the open swings are gone, and none was above the cutoff.
pub spec fn keeps_large_halves(
  original: [Strain],
  kept: [Strain],
  halves: Int,
  cutoff: Int,
) -> Bool {
  open = left_open(original)
  0 <= halves <= open.size
    and left_open(kept) == open[halves..]
    and (halves == 0 or halves + 1 < open.size)
    and every i in 0..halves { range_at(open, i) <= cutoff }
}

pub spec fn keeps_extremes(original: [Strain], kept: [Strain]) -> Bool {
  every strain in original { is_spanned(strain, kept) }
}

pub spec fn is_spanned(strain: Strain, kept: [Strain]) -> Bool {
  (any low in kept { low <= strain }) and (any high in kept { high >= strain })
}

pub spec fn keeps_promises(readings: [Strain], log: Summary) -> Bool {
  original = reversals_of(readings)
  has_large_cycles(original, log.strains, log.cutoff)
    and keeps_large_halves(original, log.strains, log.halves, log.cutoff)
    and closed_cycles(log.strains).size + log.tallied == closed_cycles(original).size
    and keeps_extremes(readings, log.strains)
    and is_in_order(log.strains, original)
}

pub spec fn empty_log() -> Summary { Summary { strains: [], tallied: 0, halves: 0, cutoff: 0 } }

pub proof fn thinning_keeps_promises(readings: [Strain], log: Summary) {
  require empty_log().leads_to(readings, log)

  claim keeps_promises(readings, log)

  original = reversals_of(readings)
  shedding_keeps_large_cycles(original, log.strains, log.halves, log.cutoff)
  all_are_closed_or_open(original)
  shedding_keeps_order(original, log.strains, log.halves, log.cutoff)
  prove every i in 0..readings.size { is_spanned(readings[i], log.strains) } by {
    reversals_span_readings(readings, i)
    shedding_keeps_span(readings[i], original, log.strains, log.halves, log.cutoff)
  }
}
