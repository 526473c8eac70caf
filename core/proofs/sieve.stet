// What the sieve leaves is a thinning of a run's reversals, up to any survivor.

part of sieve

spec fn is_picked(strains: [Strain], cutoff: Int, at: Int) -> Bool {
  decreases at

  is_small_cycle(strains, at, cutoff)
    and (at == 0 or not is_picked(strains, cutoff, at - 1))
    and (at % 2 == 0
      or at % block_size == block_size - 1
      or not is_small_cycle(strains, at + 1, cutoff))
}

pub spec fn picks_in(strains: [Strain], cutoff: Int) -> [Bool] {
  opaque

  claim result.size == strains.size

  range_list(0, strains.size).map(at => is_picked(strains, cutoff, at))
}

pub proof fn picks_are_fair(strains: [Strain], cutoff: Int) {
  claim are_fair(picks_in(strains, cutoff), strains, cutoff)
}

proof fn block_is_picked(strains: [Strain], cutoff: Int, start: Size, closed: u32, previous: u32) {
  spec picks = picks_in(strains, cutoff)

  require start % block_size == 0, has_bit(previous, 31) == is_marked(picks, start - 1)
  require every k in 0..32 {
    has_bit(closed, k) == is_small_cycle(strains, start + k, cutoff)
  }

  claim is_mask_of(without_overlaps(closed, previous), picks, start, start + block_size)

  unfold picks_in(strains, cutoff)
  prove every k in 0..32 {
    has_bit(without_overlaps(closed, previous), k) == is_picked(strains, cutoff, start + k)
  }
}

// Whether the offsets of the picked cycles have been added to a list, from `start` up to `end`.
spec fn has_noted(
  before: [u16],
  after: [u16],
  start: Int,
  end: Int,
  offsets: [u16],
  picks: [Bool],
) -> Bool {
  0 <= start <= end <= after.size and before.size == after.size and every i in 0..end {
    if i < start {
      after[i] == before[i]
    } else {
      offsets.get(place(picks, i - start) + 1) == after[i]
    }
  }
}

// The reversals that are left, their offsets, and the offsets of the cycles that were taken out.
pub spec data Sifting { strains: List<Strain>, offsets: List<u16>, cycles: List<u16> }

pub spec fn Sifting.is_of(self, window: [Strain], was_rising: Bool, cutoff: Int) -> Bool {
  opaque

  window.size > 0
    and @offsets.size == @strains.size
    and @strains.size + 2 * @cycles.size == rank(turns_in(window, was_rising), window.size - 1)
    and thins_to(reversals_in(window, was_rising, window.size - 1), @strains, cutoff)
    and count_below(@cycles, @cycles.size, window.size - 1) == @cycles.size
    and (every j in 0..@offsets.size { @offsets[j] < window.size - 1 })
    and is_increasing(@offsets)
    and every j in 0..@offsets.size { @is_right_at(j, window, was_rising, cutoff) }
}

pub spec fn is_increasing(offsets: [u16]) -> Bool {
  every j in 0..offsets.size {
    every i in 0..j { offsets[i] < offsets[j] }
  }
}

pub spec fn Sifting.is_right_at(
  self,
  index: Int,
  window: [Strain],
  was_rising: Bool,
  cutoff: Int,
) -> Bool {
  opaque

  if not (0 <= index < min(@offsets.size, @strains.size)) { return false }
  offset = Int(@offsets[index])
  is_marked(turns_in(window, was_rising), offset)
    and window[offset] == @strains[index]
    and passes_through(
      window[offset],
      window[offset + 1],
      @strains.get(index + 1) else window[window.size - 1],
    )
    and thins_to(reversals_in(window, was_rising, offset + 1), @strains[..index + 1], cutoff)
    and rank(turns_in(window, was_rising), offset)
      == index + 2 * count_below(@cycles, @cycles.size, offset)
}

// Returns how many of the first `size` offsets are below a limit.
pub spec fn count_below(offsets: [u16], size: Int, limit: Int) -> Int {
  decreases size

  claim 0 <= result <= max(size, 0)

  if size <= 0 or size > offsets.size { return 0 }
  count_below(offsets, size - 1, limit) + Int(offsets[size - 1] < limit)
}

spec fn Sifting.is_pass_over(self, before: Sifting, cutoff: Int) -> Bool {
  picks = picks_in(before.strains, cutoff)
  @strains == selected(before.strains, spared_by(picks), before.strains.size)
    and @offsets == selected(before.offsets, spared_by(picks), before.offsets.size)
    and @cycles.size == before.cycles.size + rank(picks, picks.size)
    and every i in 0..@cycles.size {
      if i < before.cycles.size {
        @cycles[i] == before.cycles[i]
      } else {
        before.offsets.get(place(picks, i - before.cycles.size) + 1) == @cycles[i]
      }
    }
}

pub proof fn sifting_thins(sifting: Sifting, window: [Strain], was_rising: Bool, cutoff: Int) {
  require sifting.is_of(window, was_rising, cutoff), window.size > 0

  spec all = reversals_in(window, was_rising, window.size - 1)

  claim thins_to(all, sifting.strains, cutoff) and zigzags(sifting.strains)
  claim all.size == sifting.strains.size + 2 * sifting.cycles.size
  claim count_below(sifting.cycles, sifting.cycles.size, window.size - 1) == sifting.cycles.size
  claim sifting.offsets.size == sifting.strains.size and is_increasing(sifting.offsets)
  claim every j in 0..sifting.offsets.size { sifting.offsets[j] < window.size - 1 }

  turns.turns_zigzag(window, was_rising, window.size - 1)
  thinning.thinning_keeps_shape(all, sifting.strains, cutoff)
}

pub proof fn sifting_is_right_at(
  sifting: Sifting,
  index: Int,
  window: [Strain],
  was_rising: Bool,
  cutoff: Int,
) {
  require sifting.is_of(window, was_rising, cutoff), 0 <= index < sifting.offsets.size

  claim sifting.is_right_at(index, window, was_rising, cutoff)
}

proof fn turns_are_a_sifting(sifting: Sifting, window: [Strain], was_rising: Bool, cutoff: Int) {
  spec found = turns_in(window, was_rising)
  spec size = rank(found, window.size - 1)

  require window.size > 0,
    sifting.cycles.size == 0,
    sifting.strains.size == size,
    sifting.offsets.size == size
  require every i in 0..size {
    sifting.offsets[i] == place(found, i) and window.get(sifting.offsets[i]) == sifting.strains[i]
  }

  claim sifting.is_of(window, was_rising, cutoff)

  prove sifting.strains == reversals_in(window, was_rising, window.size - 1)
  prove every j in 0..size {
    every i in 0..j { sifting.offsets[i] < sifting.offsets[j] }
  }

  prove every j in 0..size {
    sifting.is_right_at(j, window, was_rising, cutoff) and sifting.offsets[j] < window.size - 1
  } by {
    turns.trend_goes_on(
      window,
      was_rising,
      place(found, j) + 1,
      if j + 1 < size { place(found, j + 1) } else { window.size - 1 },
    )
  }
}

// `limit` comes after the first `early` cycles of a pass, and before the others.
proof fn count_after_pass(before: [u16], after: [u16], size: Int, limit: Int, early: Int) {
  require 0 <= size <= after.size, before.size <= after.size, early >= 0
  require every i in 0..before.size { after[i] == before[i] }
  require every i in before.size..after.size { (after[i] < limit) == (i < before.size + early) }
  decreases size

  claim count_below(after, size, limit)
    == count_below(before, min(size, before.size), limit) + min(max(size - before.size, 0), early)

  if size > 0 { count_after_pass(before, after, size - 1, limit, early) }
}

// This passes here with fewer steps, but then reaches the search's limit in a caller's release. The
// steps' comments keep `stet prove --prune` from removing them.
proof fn pass_keeps_survivor_right(
  before: Sifting,
  after: Sifting,
  index: Int,
  window: [Strain],
  was_rising: Bool,
  cutoff: Int,
) {
  require before.is_of(window, was_rising, cutoff), after.is_pass_over(before, cutoff)
  require 0 <= index < after.strains.size, window.size > 0

  claim after.is_right_at(index, window, was_rising, cutoff)

  (picks, size) = (picks_in(before.strains, cutoff), before.strains.size)
  at = place(spared_by(picks), index)

  // The survivor was at `at` before the pass.
  marks.place_is_marked(spared_by(picks), index, size)

  // The pass only takes out small cycles.
  picks_are_fair(before.strains, cutoff)

  // The reversals that it starts from zigzag, and their offsets rise.
  sifting_thins(before, window, was_rising, cutoff)

  // The survivor was right then.
  sifting_is_right_at(before, at, window, was_rising, cutoff)

  // Each part of the claim follows from the same part before the pass.
  unfold before.is_right_at(at, window, was_rising, cutoff)
  passes.pass_thins_up_to(picks, before.strains, cutoff, at)
  offset = Int(before.offsets[at])

  // The survivor is the same turn as before.
  prove after.offsets.size == after.strains.size
    and after.offsets[index] == offset
    and after.strains[index] == before.strains[at]

  // The reversals up to it have been thinned twice.
  original = reversals_in(window, was_rising, offset + 1)
  prove thins_to(original, after.strains[..index + 1], cutoff) by {
    // These are what the pass leaves of them.
    prove after.strains[..index + 1] == selected(before.strains, spared_by(picks), at + 1)
    thinning.thins_twice(
      original,
      before.strains[..at + 1],
      after.strains[..index + 1],
      cutoff,
      cutoff,
    )
  }

  // The swing from it goes at least as far as it did.
  next = after.strains.get(index + 1) else window[window.size - 1]
  prove passes_through(window[offset], window[offset + 1], next) by {
    if at + 1 < size {
      passes.survivor_goes_further(picks, before.strains, cutoff, before.strains[at], at + 1)
    }
  }

  // The cycles that this pass took out before it are the first that it noted.
  early = rank(picks, at - 1)
  prove every i in before.cycles.size..after.cycles.size {
    (after.cycles[i] < offset) == (i < before.cycles.size + early)
  } by {
    marks.place_is_before(picks, i - before.cycles.size, size, at - 1)
  }

  // So each turn before it is still a survivor, or in a noted cycle.
  prove rank(turns_in(window, was_rising), offset)
      == index + 2 * count_below(after.cycles, after.cycles.size, offset) by {
    // The pass noted all of those.
    marks.rank_grows(picks, at - 1, size)
    count_after_pass(before.cycles, after.cycles, after.cycles.size, offset, early)
  }

  // Those are all the parts of the claim.
  unfold after.is_right_at(index, window, was_rising, cutoff)
}

proof fn pass_keeps_sifting(
  before: Sifting,
  after: Sifting,
  window: [Strain],
  was_rising: Bool,
  cutoff: Int,
) {
  require before.is_of(window, was_rising, cutoff),
    after.is_pass_over(before, cutoff),
    window.size > 0

  claim after.is_of(window, was_rising, cutoff)

  picks = picks_in(before.strains, cutoff)
  passes.pass_thins(picks, before.strains, cutoff)
  thinning.thins_twice(
    reversals_in(window, was_rising, window.size - 1),
    before.strains,
    after.strains,
    cutoff,
    cutoff,
  )
  count_after_pass(
    before.cycles,
    after.cycles,
    after.cycles.size,
    window.size - 1,
    after.cycles.size,
  )
  prove every j in 0..after.offsets.size {
    every i in 0..j { after.offsets[i] < after.offsets[j] }
  } by {
    marks.places_grow(spared_by(picks), i, j, picks.size)
  }

  prove every j in 0..after.offsets.size { after.is_right_at(j, window, was_rising, cutoff) } by {
    pass_keeps_survivor_right(before, after, j, window, was_rising, cutoff)
  }
}

proof fn others_are_spared(removed: u64, lanes: u32) {
  claim every k in 0..64 {
    has_bit(~u32.wrap(removed) & lanes, k) == (has_bit(lanes, k) and not has_bit(removed, k))
  } by bits
}

pub proof fn count_grows(offsets: [u16], few: Int, many: Int, limit: Int) {
  require 0 <= few <= many <= offsets.size
  decreases many

  claim count_below(offsets, few, limit) <= count_below(offsets, many, limit)

  if few < many { count_grows(offsets, few, many - 1, limit) }
}
