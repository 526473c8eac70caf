// Takes the small cycles out of a run of readings, before they can reach the history.
//
// In a noisy signal most readings are reversals, and on a stack each costs a branch that can't be
// predicted. But a swing that's no larger than either neighbor is a closed cycle whatever came
// before, so a vector compare finds 32 at once. Each pass leaves about a third of the reversals.

part proofs/sieve

import masks
import ./marks { has_moved_up, is_marked, is_mask_of, place, rank, selected }
import ./passes { are_fair, passes_through, spared_by }
import ./rainflow { Strain, StrainRange, distance, is_closed }
import ./thinning { is_small_cycle, thins_to, zigzags }
import ./turns { block_size, each_set_bit, reversals_in, turns_in }

// The most readings that are sieved together.
pub const max_run_size = 512

// The last compare of a pass reads past the last reversal, and its extra lanes are ignored.
const padded_size = max_run_size + block_size + 3

const max_passes = 4

// The first `size` strains are the reversals that are left, and the first `cycle_count` ranges are
// the cycles that were taken out. Each has an offset, which is its place among the readings.
pub type Sieve {
  pub readonly size: Size = 0,
  strains: [Strain; padded_size] = [0; padded_size],
  pub readonly offsets: [u16; padded_size] = [0; padded_size],
  pub readonly cycle_count: Size = 0,
  pub readonly cycle_ranges: [u16; max_run_size / 2] = [0; max_run_size / 2],
  pub readonly cycle_offsets: [u16; max_run_size / 2] = [0; max_run_size / 2],
}

pub fn Sieve.new() -> Sieve { Sieve {} }

pub spec fn Sieve.has_sifted(self, window: [Strain], was_rising: Bool, cutoff: Int) -> Bool {
  @size + 2 * @cycle_count <= max_run_size
    and (every i in 0..@cycle_count { 0 < @cycle_ranges[i] <= cutoff })
    and @sifting().is_of(window, was_rising, cutoff)
}

pub spec fn Sieve.sifting(self) -> Sifting {
  require @size + 2 * @cycle_count <= max_run_size

  Sifting {
    strains: @strains[..@size],
    offsets: @offsets[..@size],
    cycles: @cycle_offsets[..@cycle_count],
  }
}

// Finds a run's reversals, and takes out most of its closed cycles up to a range of `cutoff`.
// `window` is some whole blocks of readings, with the one before them in front.
pub simd fn Sieve.sift(edit self, window: [Strain], was_rising: Bool, cutoff: StrainRange) {
  require window.size % block_size == 1, window.size <= max_run_size + 1

  claim never panics
  claim @has_sifted(window, was_rising, cutoff)

  @collect_reversals(window, was_rising)
  @cycle_count = 0
  proof turns_are_a_sifting(@sifting(), window, was_rising, cutoff)
  for _ in 0..max_passes {
    size_before = @size
    spec before = @sifting()
    proof sifting_thins(before, window, was_rising, cutoff)
    @remove_innermost_cycles(u16(cutoff))
    proof pass_keeps_sifting(before, @sifting(), window, was_rising, cutoff)
    if @size == size_before { break }
  }
}

inline fn Sieve.collect_reversals(edit self, window: [Strain], was_rising: Bool) {
  spec found = turns_in(window, was_rising)

  proved require window.size % block_size == 1, window.size <= max_run_size + 1

  claim @size == rank(found, window.size - 1)
  claim every i in 0..@size {
    @offsets[i] == place(found, i) and window.get(@offsets[i]) == @strains[i]
  }

  var size = 0
  for block in 0..window.size / block_size {
    invariant size == rank(found, block * block_size)

    start = block * block_size
    readings = window[start..start + block_size + 1]
    turning = turns.find(readings, was_rising == (size % 2 == 0))
    proof {
      turns.turns_zigzag(window, was_rising, start)
      turns.turns_in_part(window, was_rising, start, start + block_size, turning)
      marks.places_in_mask(turning, found, start, start + block_size)
    }

    each_set_bit(turning, (done, k) => {
      invariant size == rank(found, start) + done

      @strains[size] = readings[k]
      @offsets[size] = u16(start + k)
      size += 1
    })
  }

  @size = size
}

inline fn Sieve.remove_innermost_cycles(edit self, cutoff: u16) {
  proved require @size + 2 * @cycle_count <= max_run_size, zigzags(@strains[..@size])
  proved require every i in 0..@cycle_count { 0 < @cycle_ranges[i] <= cutoff }

  claim @size + 2 * @cycle_count <= max_run_size
    and @sifting().is_pass_over((old self).sifting(), cutoff)
  claim every i in 0..@cycle_count { 0 < @cycle_ranges[i] <= cutoff }

  all: ProofOnly<List<Strain>> = proof_only(@strains[..@size])
  spec picks = picks_in(all, cutoff)
  spec spared = spared_by(picks)
  proof picks_are_fair(all, cutoff)
  proof passes.pass_thins(picks, all, cutoff)
  var kept = 0, cycle_count = @cycle_count, picked = Picked {}
  for block in 0..(@size + block_size - 1) / block_size {
    spec end = min(block * block_size, @size)

    invariant picked.is_at(picks, (block - 1) * block_size)
    invariant kept == rank(spared, end) and cycle_count == @cycle_count + rank(picks, end)
    invariant has_moved_up(old @strains, @strains, spared, kept)
      and has_moved_up(old @offsets, @offsets, spared, kept)
    invariant has_noted(
      old @cycle_offsets,
      @cycle_offsets,
      @cycle_count,
      cycle_count,
      old @offsets,
      picks,
    )
    invariant every i in 0..cycle_count { 0 < @cycle_ranges[i] <= cutoff }

    start = block * block_size
    picked.go_on(@strains, @size, start, cutoff, all)
    survivors = ~u32.wrap(picked.removed) & first_lanes(@size - start)
    spec next = min(start + block_size, @size)
    proof {
      others_are_spared(picked.removed, first_lanes(@size - start))
      marks.places_in_mask(picked.cycles, picks, start, next)
      marks.places_in_mask(survivors, spared, start, next)
      marks.rank_grows(picks, next, @size)
    }

    each_set_bit(picked.cycles, (done, k) => {
      invariant cycle_count == @cycle_count + rank(picks, start) + done
      invariant has_noted(
        old @cycle_offsets,
        @cycle_offsets,
        @cycle_count,
        cycle_count,
        old @offsets,
        picks,
      )
      invariant every i in 0..cycle_count { 0 < @cycle_ranges[i] <= cutoff }

      prove start + k == place(picks, cycle_count - @cycle_count) and is_marked(picks, start + k)
      proof passes.pick_is_fair(picks, all, cutoff, start + k)
      @cycle_ranges[cycle_count] = narrow_distance(@strains[start + k + 1], @strains[start + k + 2])
      @cycle_offsets[cycle_count] = @offsets[start + k + 1]
      cycle_count += 1
    })

    each_set_bit(survivors, (done, k) => {
      invariant kept == rank(spared, start) + done
      invariant has_moved_up(old @strains, @strains, spared, kept)
        and has_moved_up(old @offsets, @offsets, spared, kept)

      prove start + k == place(spared, kept) and kept <= start + k < @size
      @strains[kept] = @strains[start + k]
      @offsets[kept] = @offsets[start + k]
      kept += 1
    })
  }

  @size = kept
  @cycle_count = cycle_count
}

// What a pass takes out of one block of reversals. A cycle can straddle two blocks, so the top bits
// of `removed` carry over.
pub data Picked { cycles: u32 = 0, removed: u64 = 0 }

pub spec fn Picked.is_at(self, picks: [Bool], start: Int) -> Bool {
  is_mask_of(@cycles, picks, start, start + block_size) and every k in 0..64 {
    has_bit(@removed, k)
      == ((k <= 32 and is_marked(picks, start + k - 1))
        or (k <= 33 and is_marked(picks, start + k - 2)))
  }
}

// Moves on to the block at `start`. Only the first `size` strains are reversals.
pub inline fn Picked.go_on(
  edit self,
  strains: [Strain],
  size: Size,
  start: Size,
  cutoff: u16,
  all: ProofOnly<List<Strain>>,
) {
  require start + block_size + 3 <= strains.size
  proved require zigzags(all), all.size == size, start % block_size == 0, size <= strains.size
  proved require every i in start..size { strains[i] == all[i] }
  proved require @is_at(picks_in(all, cutoff), start - block_size)

  claim @is_at(picks_in(all, cutoff), start)

  closed = find_cycles(strains[start..start + block_size + 3], cutoff)
  in_range = first_lanes(size - 3 - start)

  proof block_is_picked(all, cutoff, start, closed & in_range, @cycles)
  @cycles = without_overlaps(closed & in_range, previous: @cycles)
  @removed = (@removed >> block_size) | (u64(@cycles) << 1) | (u64(@cycles) << 2)
}

// Bit k of the result is set if strains k + 1 and k + 2 can be taken out.
pub inline fn find_cycles(strains: [Strain], cutoff: u16) -> u32 {
  require strains.size == block_size + 3

  claim every k in 0..32 {
    has_bit(result, k)
      == can_remove(strains[k], strains[k + 1], strains[k + 2], strains[k + 3], cutoff)
  }

  masks.bitmask_x32(
    k => can_remove(strains[k], strains[k + 1], strains[k + 2], strains[k + 3], cutoff)
  )
}

// Equal swings in a row are all closed, but neighbors share a reversal, so only one of each two can
// go. The previous block's choice comes first, and then the even lanes.
pub inline fn without_overlaps(closed: u32, previous: u32) -> u32 {
  claim result & ~closed == 0 by bits
  claim result & ((result <<% 1) | (previous >> 31)) == 0 by bits
  claim every k in 0..32 {
    has_bit(result, k)
      == (has_bit(closed, k)
        and not (if k == 0 { has_bit(previous, 31) } else { has_bit(result, k - 1) })
        and (k % 2 == 0 or k == 31 or not has_bit(closed, k + 1)))
  } by bits

  free = closed & ~(previous >> 31)
  even = free & 0x5555_5555
  free & ~(even << 1) & ~(even >> 1)
}

inline fn can_remove(a: Strain, b: Strain, c: Strain, d: Strain, cutoff: u16) -> Bool {
  claim result == (is_closed(a, b, c, d) and distance(b, c) <= cutoff)

  narrow_distance(b, c) <= min(min(narrow_distance(a, b), narrow_distance(c, d)), cutoff)
}

// This stays in 16 bits, so that a vector holds as many as possible.
pub inline fn narrow_distance(a: Strain, b: Strain) -> u16 {
  claim result == distance(a, b)

  u16.wrap(max(a, b) -% min(a, b))
}

// Returns a mask of the lanes whose index is below `count`.
pub fn first_lanes(count: Int) -> u32 {
  claim every k in 0..64 { has_bit(result, k) == (k < min(count, block_size)) }

  u32((1 << count.clamp(0, block_size)) - 1)
}
