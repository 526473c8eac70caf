// Boils thousands of readings down to a few reversals, and tallies the small cycles between them.
//
// It makes passes as the sieve does, but it keeps no times and doesn't care which of two equal
// strains is left, so nearly all of its work is done on vectors.
//
// Each pass chooses its survivors in one loop and moves them in another. In a single loop, each
// load can end up waiting to learn where the last store went, which took nearly twice as long.

import masks
import ./histogram { Histogram }
import ./lanes { group_size }
import ./rainflow { Strain }
import ./sieve { find_cycles, first_lanes, narrow_distance, without_overlaps }
import ./turns { block_size, each_set_bit, row_size }

pub const max_readings = 4096

pub type Count = Int where 0 <= it <= max_readings

// Vectors are read past the last reversal.
const padded_size = max_readings + 2 * row_size

// Fewer reversals than these are quicker to handle by the next method: first a pass over bytes,
// then one over whole ranges, and then the caller's stack.
const min_byte_pass = 64
const min_full_pass = 24

// A swing's byte has this value if its range is this or more.
const long_swing = 255

// Gauge noise makes most of the cycles, so the ranges up to this are counted by vector compares.
const noise_range = 8

// The first `size` strains are the reversals that are left.
pub type Funnel {
  pub readonly strains: [Strain; padded_size] = [0; padded_size],
  ranges: [u8; padded_size] = [0; padded_size],

  // A bit for each strain, which is set if the strain survives this pass.
  survivors: [u8; padded_size / 8] = [0; padded_size / 8],

  pub readonly size: Count = 0,

  // How many passes took something out, which bounds how deeply those cycles were nested.
  pub readonly depth: Size = 0,
}

pub inline fn Funnel.new() -> Funnel { Funnel {} }

// Finds the reversals in a window, and moves most closed cycles up to `tally.largest` to `tally`.
// The window has one old reading and `count` new ones, and then anything up to the end of a row.
pub simd fn Funnel.pour(
  edit self,
  window: [Strain],
  count: Count,
  was_rising: Bool,
  edit tally: Histogram,
) {
  require rows_in(count) * row_size < window.size

  @collect_reversals(window, count, was_rising)
  var by_bytes = true
  while @size >= min_full_pass {
    size_before = @size
    by_bytes = by_bytes and @size >= min_byte_pass
    if by_bytes { @choose_by_bytes(edit tally) } else { @choose_by_ranges(edit tally) }
    @keep_survivors()
    @depth += Int(@size < size_before)

    // A method is dropped once it takes out less than an eighth.
    if 8 * @size <= 7 * size_before { continue }
    if not by_bytes { break }
    by_bytes = false
  }
}

inline fn rows_in(count: Count) -> Int { (count + row_size - 1) / row_size }

inline fn Funnel.collect_reversals(edit self, window: [Strain], count: Count, was_rising: Bool) {
  var is_rising = was_rising
  for row in 0..rows_in(count) {
    start = row * row_size
    @survivors.store_le64(
      8 * row,
      turns.find_in_row(window[start..start + row_size + 1], edit is_rising),
    )
  }

  @survivors.store_le64(count / 8, u64(@survivors[count / 8]) & ((u64(1) << (count % 8)) - 1))
  @size = pack(edit @strains, @survivors, count, (_, at, mask) => lanes.chosen(window, at, mask))
  @depth = 0
}

inline fn Funnel.keep_survivors(edit self) {
  // The lanes past the last reversal all survive.
  filler = rows_in(@size) * row_size - @size
  @size = pack(
    edit @strains,
    @survivors,
    @size,
    (strains, at, mask) => lanes.chosen(strains, at, mask),
  ) - filler
}

// Fills `strains` with what `choose` picks for each group's mask, and returns how many that is.
inline fn pack(
  edit strains: [Strain; padded_size],
  survivors: [u8; padded_size / 8],
  count: Count,
  choose: fn([Strain], Size, u8) -> [Strain; group_size],
) -> Int {
  var size = 0
  for row in 0..rows_in(count) {
    // Writing never gets ahead of reading, so a pass can work in place.
    invariant 0 <= size <= row * row_size

    for group in 0..row_size / group_size {
      // This also spares each store a bounds check.
      invariant 0 <= size <= row * row_size + group * group_size

      mask = survivors[8 * row + group]
      lanes.store(edit strains, size, choose(strains, row * row_size + group * group_size, mask))
      size += mask.count_ones()
    }
  }

  size
}

// Tallies the innermost cycles whose ranges fit in a byte, 64 at a time.
inline fn Funnel.choose_by_bytes(edit self, edit tally: Histogram) {
  rows = rows_in(@size)
  for block in 0..2 * rows {
    start = block * block_size

    // Without this row, the compiler makes no AVX-512 version of `pour`.
    var wide = [u16(0); block_size]
    for k in 0..block_size {
      wide[k] = narrow_distance(@strains[start + k], @strains[start + k + 1])
    }

    for k in 0..block_size { @ranges[start + k] = range_byte(wide[k]) }
  }

  // Swings of 0 close nothing.
  for k in 0..2 * row_size + 1 { @ranges[@size - 1 + k] = 0 }

  cutoff = cutoff_byte(u16(tally.largest))
  var previous = u64(0)
  for row in 0..rows {
    start = row * row_size
    var taken = [u8(0); row_size]
    for k in 0..row_size {
      at = start + k
      taken[k] = taken_range(@ranges[at], @ranges[at + 1], @ranges[at + 2], cutoff, parities[k])
    }

    for k in 0..row_size { @ranges[start + k] = taken[k] }

    // Lane k's cycle is strains k + 1 and k + 2, which may be in the next row.
    found = masks.bitmask_x64(k => taken[k] != 0)
    removed = (found <<% 1) | (found <<% 2) | (previous >> 63) | (previous >> 62)
    @survivors.store_le64(8 * row, ~removed)
    previous = found
  }

  tally_bytes(@ranges, (rows + 1) / 2, edit tally)
}

inline fn range_byte(range: u16) -> u8 { u8(min(range, long_swing)) }

inline fn cutoff_byte(cutoff: u16) -> u8 { u8(min(cutoff, long_swing - 1)) }

const parities = lane_parities()

fn lane_parities() -> [u8; row_size] {
  var row = [u8(0); row_size]
  for k in 1..row_size by 2 { row[k] = 1 }
  row
}

// Returns the middle one of three ranges if it's a cycle to take out, and otherwise 0. Equal swings
// in a row are all closed, but they share reversals, so an odd lane loses a tie.
inline fn taken_range(before: u8, range: u8, after: u8, cutoff: u8, parity: u8) -> u8 {
  if range <= min(min(before, after).saturating_sub(parity), cutoff) { range } else { 0 }
}

// Though long swings are cut down to a byte, what's taken is a small closed cycle, at its true
// range.
pub proof fn bytes_take_only_small_cycles(
  before: u16,
  range: u16,
  after: u16,
  cutoff: u16,
  parity: u8,
) {
  spec taken = taken_range(
    range_byte(before),
    range_byte(range),
    range_byte(after),
    cutoff_byte(cutoff),
    parity,
  )

  claim taken == 0
    or (u16(taken) == range and range <= before and range <= after and range <= cutoff)
}

// No reversal is tallied twice, by two cycles that share it.
pub proof fn neighbors_are_never_both_taken(ranges: [u8; 4], cutoff: u8, parity: u8) {
  require parity <= 1

  claim taken_range(ranges[0], ranges[1], ranges[2], cutoff, parity) == 0
    or taken_range(ranges[1], ranges[2], ranges[3], cutoff, 1 - parity) == 0
}

inline fn tally_bytes(taken: [u8; padded_size], row_pairs: Size, edit tally: Histogram) {
  require 2 * row_pairs * row_size <= max_readings

  var counts = [0; noise_range]
  for pair in 0..row_pairs {
    // At least one of two neighbors is 0, so two rows fit in one.
    start = 2 * pair * row_size
    var ranges = [u8(0); row_size]
    for k in 0..row_size { ranges[k] = taken[start + 2 * k] | taken[start + 2 * k + 1] }
    for i in 0..noise_range {
      counts[i] += masks.bitmask_x64(k => ranges[k] == u8(i + 1)).count_ones()
    }

    each_set_bit(masks.bitmask_x64(k => ranges[k] > noise_range), (_, k) => {
      tally.add_within(taken[start + 2 * k] | taken[start + 2 * k + 1], 1)
    })
  }

  for i, count in counts { tally.add_within(i + 1, count) }
}

// Tallies the innermost cycles of any range, 32 at a time.
inline fn Funnel.choose_by_ranges(edit self, edit tally: Histogram) {
  cutoff = u16(tally.largest)
  var found = u32(0), removed = u64(0)
  for block in 0..2 * rows_in(@size) {
    start = block * block_size
    closed = find_cycles(@strains[start..start + block_size + 3], cutoff)
    found = without_overlaps(closed & first_lanes(@size - 3 - start), previous: found)
    removed = (removed >> block_size) | (u64(found) << 1) | (u64(found) << 2)
    @survivors.store_le32(4 * block, ~u32.wrap(removed))
    each_set_bit(found, (_, k) => {
      tally.add_within(narrow_distance(@strains[start + k + 1], @strains[start + k + 2]), 1)
    })
  }
}
