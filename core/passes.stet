// A pass of the sieve or the funnel is a thinning. None of this is compiled.

import ./marks { is_marked, rank, selected }
import ./rainflow { Strain }
import ./thinning { is_small_cycle, thins_to, without_cycle }

// A mark at k picks the cycle of strains k + 1 and k + 2. Each has to be a small one, and to share
// no reversal with another.
pub spec fn are_fair(picks: [Bool], strains: [Strain], cutoff: Int) -> Bool {
  opaque

  every k in 0..picks.size {
    if picks[k] {
      is_small_cycle(strains, k, cutoff) and not is_marked(picks, k - 1)
    }
  }
}

// Marks the strains that are in no picked cycle, and goes on for a row past the end.
pub spec fn spared_by(picks: [Bool]) -> [Bool] {
  opaque

  claim result.size == picks.size + 64
  claim every i in 0..result.size {
    result[i] == not (is_marked(picks, i - 1) or is_marked(picks, i - 2))
  }

  range_list(0, picks.size + 64).map(i => not (is_marked(picks, i - 1) or is_marked(picks, i - 2)))
}

pub proof fn pick_is_fair(picks: [Bool], strains: [Strain], cutoff: Int, at: Int) {
  require are_fair(picks, strains, cutoff)

  claim not is_marked(picks, at)
    or (is_small_cycle(strains, at, cutoff) and not is_marked(picks, at - 1))
}

// Taking out one cycle only lengthens the swing before the next, which stays closed.
proof fn pass_thins_before(picks: [Bool], strains: [Strain], cutoff: Int, at: Int) {
  require are_fair(picks, strains, cutoff), picks.size == strains.size
  require 0 <= at < strains.size, not is_marked(picks, at - 2)
  decreases at

  spec kept = selected(strains, spared_by(picks), at)

  claim thins_to(strains[..at + 1], kept + [strains[at]], cutoff)
  claim at == kept.size + 2 * rank(picks, at - 1)
  claim at == 0
    or (kept.size > 0
      and (kept[kept.size - 1] == strains[at - 1]
        or kept[kept.size - 1] < strains[at - 1] < strains[at]
        or kept[kept.size - 1] > strains[at - 1] > strains[at]))

  if at == 0 { return }

  marks.selection_goes_on(strains, spared_by(picks), at - 1)
  if not is_marked(picks, at - 3) {
    pass_thins_before(picks, strains, cutoff, at - 1)
    thinning.thins_before(strains[..at], kept, [strains[at]], cutoff)
    return
  }

  pass_thins_before(picks, strains, cutoff, at - 2)
  rest = strains[at - 1..at + 1]
  thinning.thins_before(strains[..at - 1], kept + [strains[at - 2]], rest, cutoff)
  thinning.thins_further(
    strains[..at + 1],
    kept + [strains[at - 2]] + rest,
    kept.size - 1,
    cutoff,
    cutoff,
  )
}

// It's a thinning up to each survivor, as a refusal needs.
pub proof fn pass_thins_up_to(picks: [Bool], strains: [Strain], cutoff: Int, at: Int) {
  require are_fair(picks, strains, cutoff), picks.size == strains.size
  require 0 <= at < strains.size, is_marked(spared_by(picks), at)

  claim thins_to(strains[..at + 1], selected(strains, spared_by(picks), at + 1), cutoff)
  claim at == rank(spared_by(picks), at) + 2 * rank(picks, at - 1)

  pass_thins_before(picks, strains, cutoff, at)
  marks.selection_goes_on(strains, spared_by(picks), at)
}

pub proof fn pass_thins(picks: [Bool], strains: [Strain], cutoff: Int) {
  require are_fair(picks, strains, cutoff), picks.size == strains.size

  spec size = strains.size

  claim thins_to(strains, selected(strains, spared_by(picks), size), cutoff)
  claim size == rank(spared_by(picks), size) + 2 * rank(picks, size)
  claim not is_marked(picks, size - 1) and not is_marked(picks, size - 2)

  if size == 0 { return }

  pass_thins_up_to(picks, strains, cutoff, size - 1)
}

// Whether a swing from `from` passes `via` on its way to `to`.
pub spec fn passes_through(from: Strain, via: Strain, to: Strain) -> Bool {
  from < via <= to or from > via >= to
}

pub proof fn survivor_goes_further(
  picks: [Bool],
  strains: [Strain],
  cutoff: Int,
  from: Strain,
  at: Int,
) {
  require are_fair(picks, strains, cutoff), picks.size == strains.size
  require 0 < at < strains.size, not is_marked(picks, at - 2)
  require from <= strains[at - 1] < strains[at] or from >= strains[at - 1] > strains[at]
  decreases strains.size - at

  spec kept = selected(strains, spared_by(picks), strains.size)
  spec index = rank(spared_by(picks), at)

  claim index < kept.size and passes_through(from, strains[at], kept[index])

  if is_marked(picks, at - 1) {
    survivor_goes_further(picks, strains, cutoff, from, at + 2)
  } else {
    marks.place_of_mark(spared_by(picks), at)
  }
}
