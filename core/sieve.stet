// Takes the small cycles out of a run of readings, before they can reach the history.
//
// In a noisy signal most readings are reversals, and on a stack each costs a branch that can't be
// predicted. But a swing that's no larger than either neighbor is a closed cycle whatever came
// before, so a vector compare finds 32 at once. Each pass leaves about a third of the reversals.

import masks
import ./rainflow { Strain, StrainRange, distance, is_closed }
import ./turns { block_size, each_set_bit }

pub const max_readings = 512

// The last compare of a pass reads past the last reversal, and its extra lanes are ignored.
const padded_size = max_readings + block_size + 3

const max_passes = 4

// The first `size` strains are the reversals that are left, and the first `cycle_count` ranges are
// the cycles that were taken out. Each has an offset, which is its place among the readings.
pub type Sieve {
  pub readonly size: Size = 0,
  strains: [Strain; padded_size] = [0; padded_size],
  pub readonly offsets: [u16; padded_size] = [0; padded_size],
  pub readonly cycle_count: Size = 0,
  pub readonly cycle_ranges: [u16; max_readings / 2] = [0; max_readings / 2],
  pub readonly cycle_offsets: [u16; max_readings / 2] = [0; max_readings / 2],
}

pub fn Sieve.new() -> Sieve { Sieve {} }

// Finds a run's reversals, and takes out most of its closed cycles up to a range of `cutoff`.
// `window` is some whole blocks of readings, with the one before them in front.
pub simd fn Sieve.sift(edit self, window: [Strain], was_rising: Bool, cutoff: StrainRange) {
  require window.size % block_size == 1, window.size <= max_readings + 1

  @collect_reversals(window, was_rising)
  @cycle_count = 0
  for _ in 0..max_passes {
    size_before = @size
    @remove_innermost_cycles(u16(cutoff))
    if @size == size_before { break }
  }
}

inline fn Sieve.collect_reversals(edit self, window: [Strain], was_rising: Bool) {
  var size = 0
  for start in 0..window.size - 1 by block_size {
    block = window[start..start + block_size + 1]
    each_set_bit(turns.find(block, was_rising == (size % 2 == 0)), (_, k) => {
      @strains[size] = block[k]
      @offsets[size] = u16(start + k)
      size += 1
    })
  }

  @size = size
}

inline fn Sieve.remove_innermost_cycles(edit self, cutoff: u16) {
  // A cycle can straddle two blocks, so the top bits of `removed` carry over.
  var kept = 0, cycle_count = @cycle_count, found = u32(0), removed = u64(0)
  for start in 0..@size by block_size {
    closed = find_cycles(@strains[start..start + block_size + 3], cutoff)
    found = without_overlaps(closed & first_lanes(@size - 3 - start), previous: found)
    each_set_bit(found, (_, k) => {
      @cycle_ranges[cycle_count] = narrow_distance(@strains[start + k + 1], @strains[start + k + 2])
      @cycle_offsets[cycle_count] = @offsets[start + k + 1]
      cycle_count += 1
    })

    removed = (removed >> block_size) | (u64(found) << 1) | (u64(found) << 2)
    each_set_bit(~u32.wrap(removed) & first_lanes(@size - start), (_, k) => {
      @strains[kept] = @strains[start + k]
      @offsets[kept] = @offsets[start + k]
      kept += 1
    })
  }

  @size = kept
  @cycle_count = cycle_count
}

// Bit k of the result is set if strains k + 1 and k + 2 can be taken out.
pub inline fn find_cycles(strains: [Strain], cutoff: u16) -> u32 {
  require strains.size == block_size + 3

  masks.bitmask_x32(
    k => can_remove(strains[k], strains[k + 1], strains[k + 2], strains[k + 3], cutoff)
  )
}

// Equal swings in a row are all closed, but neighbors share a reversal, so only one of each two can
// go. The previous block's choice comes first, and then the even lanes.
pub inline fn without_overlaps(closed: u32, previous: u32) -> u32 {
  claim result & ~closed == 0 by bits
  claim result & ((result <<% 1) | (previous >> 31)) == 0 by bits

  free = closed & ~(previous >> 31)
  even = free & 0x5555_5555
  free & ~(even << 1) & ~(even >> 1)
}

inline fn can_remove(a: Strain, b: Strain, c: Strain, d: Strain, cutoff: u16) -> Bool {
  claim result == (is_closed(a, b, c, d) and distance(b, c) <= cutoff)

  narrow_distance(b, c) <= min(min(narrow_distance(a, b), narrow_distance(c, d)), cutoff)
}

// This stays in 16 bits, so that a vector holds as many as possible.
pub inline fn narrow_distance(a: Strain, b: Strain) -> u16 {
  claim result == distance(a, b)

  u16.wrap(max(a, b) -% min(a, b))
}

// Returns a mask of the lanes whose index is below `count`.
pub fn first_lanes(count: Int) -> u32 { u32((1 << count.clamp(0, block_size)) - 1) }
