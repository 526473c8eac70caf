// Boils thousands of readings down to a few reversals, and tallies the small cycles between them.
//
// It makes passes as the sieve does, but it keeps no times and doesn't care which of two equal
// strains is left, so nearly all of its work is done on vectors.
//
// Each pass chooses its survivors in one loop and moves them in another. In a single loop, each
// load can end up waiting to learn where the last store went, which took nearly twice as long.

part proofs/funnel

import masks
import ./fields { is_set }
import ./histogram { Histogram }
import ./lanes { group_size }
import ./marks { bits_of, is_marked, is_mask_of, place, rank, selected }
import ./passes { are_fair, spared_by }
import ./rainflow { Strain, StrainRange, max_time }
import ./sieve { Picked, narrow_distance, picks_in }
import ./thinning { range_at, thins_to, zigzags }
import ./turns { block_size, reversals_in, rises_at, row_size, turns_in }

pub const max_readings = 4096

pub type Count = Int where 0 <= it <= max_readings

// Vectors are read past the last reversal.
const padded_size = max_readings + 2 * row_size

// Fewer reversals than these are quicker to handle by the next method: first a pass over bytes,
// then one over whole ranges, and then the caller's stack.
const min_byte_pass = 64
const min_full_pass = 24

// A swing's byte has this value if its range is this or more.
const long_swing = 255

// Gauge noise makes most of the cycles, so the ranges up to this are counted by vector compares.
const noise_range = 8

// The first `size` strains are the reversals that are left.
pub type Funnel {
  pub readonly strains: [Strain; padded_size] = [0; padded_size],
  ranges: [u8; padded_size] = [0; padded_size],

  // A bit for each strain, which is set if the strain survives this pass.
  survivors: [u8; padded_size / 8] = [0; padded_size / 8],

  pub readonly size: Count = 0,

  // How many passes took something out, which bounds how deeply those cycles were nested.
  pub readonly depth: Size = 0,
}

pub inline fn Funnel.new() -> Funnel { Funnel {} }

// Finds the reversals in a window, and moves most closed cycles up to `tally.largest` to `tally`.
// The window has one old reading and `count` new ones, and then anything up to the end of a row.
pub simd fn Funnel.pour(
  edit self,
  window: [Strain],
  count: Count,
  was_rising: Bool,
  edit tally: Histogram,
) {
  require rows_in(count) * row_size < window.size
  proved require 2 * tally.cycles() + count <= max_time

  spec original = reversals_in(window, was_rising, count)
  spec cutoff = old tally.largest

  claim never panics
  claim thins_to(original, @strains[..@size], cutoff) and tally.largest == cutoff
  claim @size + 2 * tally.cycles() == original.size + 2 * (old tally).cycles()
  claim @size + @depth <= original.size

  @collect_reversals(window, count, was_rising)
  proof turns.turns_zigzag(window, was_rising, count)
  var by_bytes = true
  while @size >= min_full_pass {
    // Each pass takes out only small cycles, and tallies one for every two reversals that go.
    invariant thins_to(original, @strains[..@size], cutoff)
      and tally.largest == cutoff
      and @size + 2 * tally.cycles() == original.size + 2 * (old tally).cycles()
    decreases @size + Int(by_bytes)

    size_before = @size
    by_bytes = by_bytes and @size >= min_byte_pass
    spec all = @strains[..@size]
    spec picks = if by_bytes { byte_picks(all, cutoff) } else { picks_in(all, cutoff) }
    proof {
      thinning.thinning_keeps_shape(original, all, cutoff)
      byte_picks_are_fair(all, cutoff)
      sieve.picks_are_fair(all, cutoff)
      passes.pass_thins(picks, all, cutoff)
    }

    if by_bytes { @choose_by_bytes(edit tally) } else { @choose_by_ranges(edit tally) }
    @keep_survivors(proof_only(picks))
    proof thinning.thins_twice(original, all, @strains[..@size], cutoff, cutoff)
    @depth += Int(@size < size_before)

    // A method is dropped once it takes out less than an eighth.
    if 8 * @size <= 7 * size_before { continue }
    if not by_bytes { break }
    by_bytes = false
  }
}

inline fn rows_in(count: Count) -> Int { (count + row_size - 1) / row_size }

inline fn Funnel.collect_reversals(edit self, window: [Strain], count: Count, was_rising: Bool) {
  proved require rows_in(count) * row_size < window.size

  claim @strains[..@size] == reversals_in(window, was_rising, count) and @depth == 0

  found: ProofOnly<List<Bool>> = proof_only(turns_in(window, was_rising))
  var is_rising = was_rising
  for row in 0..rows_in(count) {
    invariant is_rising == rises_at(window, was_rising, row * row_size)
    invariant has_marks(@survivors, row * row_size, found, row * row_size)

    start = row * row_size
    turning = turns.find_in_row(window[start..start + row_size + 1], edit is_rising)
    proof turns.turns_in_part(window, was_rising, start, start + row_size, turning)
    fields.write_word(edit @survivors, 8 * row, turning)
  }

  fields.write_word(edit @survivors, count / 8, low_bits(@survivors[count / 8], count % 8))
  @size = pack(edit @strains, @survivors, count, window, found, proof_only(count))
  @depth = 0
}

inline fn low_bits(byte: u8, count: Size) -> u64 {
  require count < 8

  claim every k in 0..64 { has_bit(result, k) == (k < count and has_bit(byte, k)) } by bits

  u64(byte) & ((u64(1) << count) - 1)
}

inline fn Funnel.keep_survivors(edit self, picks: ProofOnly<List<Bool>>) {
  proved require @has_chosen(picks),
    not is_marked(picks, @size - 1),
    not is_marked(picks, @size - 2)

  claim @strains[..@size] == selected((old @strains)[..old @size], spared_by(picks), old @size)
  claim @depth == old @depth

  // The lanes past the last reversal all survive.
  end = rows_in(@size) * row_size
  proof marks.rank_grows(spared_by(picks), @size, end)
  packed =
    pack(edit @strains, @survivors, @size, none, proof_only(spared_by(picks)), proof_only(end))
  @size = packed - (end - @size)
}

// Fills `strains` with the survivors among the readings, or else among its own strains. Returns how
// many there are.
inline fn pack(
  edit strains: [Strain; padded_size],
  survivors: [u8; padded_size / 8],
  count: Count,
  readings: [Strain]?,
  kept: ProofOnly<List<Bool>>,
  end: ProofOnly<Int>,
) -> Int {
  spec source = readings else (old strains)[..]

  proved require 0 <= end <= rows_in(count) * row_size <= source.size
  proved require has_marks(survivors, rows_in(count) * row_size, kept, end)

  claim result == rank(kept, end) and strains[..result] == selected(source, kept, end)

  var size = 0
  for row in 0..rows_in(count) {
    // Writing never gets ahead of reading, so a pass can work in place.
    invariant 0 <= size <= row * row_size
    invariant size == rank(kept, min(row * row_size, end))
    invariant every i in 0..size { source.get(place(kept, i)) == strains[i] }
    invariant every i in row * row_size..padded_size { strains[i] == (old strains)[i] }

    for group in 0..row_size / group_size {
      // This also spares each store a bounds check.
      invariant 0 <= size <= row * row_size + group * group_size
      invariant size == rank(kept, min(row * row_size + group * group_size, end))
      invariant every i in row * row_size + group * group_size..padded_size {
        strains[i] == (old strains)[i]
      }

      (mask, at) = (survivors[8 * row + group], row * row_size + group * group_size)
      proof places_in_byte(survivors, rows_in(count) * row_size, kept, end, 8 * row + group)
      chosen = if readings is some(window) {
        lanes.chosen(window, at, mask)
      } else {
        lanes.chosen(strains, at, mask)
      }

      lanes.store(edit strains, size, chosen)
      size += mask.count_ones()
    }
  }

  size
}

// Tallies the innermost cycles whose ranges fit in a byte, 64 at a time.
inline fn Funnel.choose_by_bytes(edit self, edit tally: Histogram) {
  spec all = (old @strains)[..old @size]
  spec picks = byte_picks(all, old tally.largest)

  proved require zigzags(all), @size > 0, 2 * tally.cycles() + @size <= max_time

  claim @has_chosen(picks) and has_tallied(old tally, tally, rank(picks, @size))
  claim @strains == old @strains and @size == old @size and @depth == old @depth

  proof byte_picks_are_fair(all, tally.largest)
  @measure_swings()
  rows = rows_in(@size)
  cutoff = cutoff_byte(u16(tally.largest))
  var previous = u64(0)
  for row in 0..rows {
    invariant every i in 0..(rows + 1) * row_size {
      @ranges[i]
        == if i < row * row_size { taken_at(all, tally.largest, i) } else { byte_at(all, i) }
    }

    invariant has_marks(@survivors, row * row_size, spared_by(picks), row * row_size)
    invariant is_mask_of(previous, picks, (row - 1) * row_size, row * row_size)

    start = row * row_size
    found = take_row(edit @ranges, start, cutoff)
    prove every i in start..start + row_size { @ranges[i] == taken_at(all, tally.largest, i) }

    fields.write_word(edit @survivors, 8 * row, spared_in_row(found, previous))
    previous = found
  }

  tally_bytes(@ranges, (rows + 1) / 2, edit tally, proof_only(picks))
}

inline fn Funnel.measure_swings(edit self) {
  require @size > 0

  claim every i in 0..@size + 2 * row_size { @ranges[i] == byte_at(@strains[..@size], i) }
  claim identical(self, Funnel { ..old self, ranges: @ranges })

  for block in 0..2 * rows_in(@size) {
    invariant every i in 0..block * block_size { @ranges[i] == byte_at(@strains, i) }

    measure_block(@strains, block * block_size, edit @ranges)
  }

  // Swings of 0 close nothing.
  for k in 0..2 * row_size + 1 { @ranges[@size - 1 + k] = 0 }
}

inline fn measure_block(
  strains: [Strain; padded_size],
  start: Size,
  edit ranges: [u8; padded_size],
) {
  require start + block_size <= max_readings

  claim every i in 0..start + block_size {
    ranges[i] == if i < start { (old ranges)[i] } else { byte_at(strains, i) }
  }

  // Without this row, the compiler makes no AVX-512 version of `pour`.
  var wide = [u16(0); block_size]
  for k in 0..block_size {
    wide[k] = narrow_distance(strains[start + k], strains[start + k + 1])
  }

  for k in 0..block_size { ranges[start + k] = range_byte(wide[k]) }
}

// Replaces a row of ranges with those of the cycles to take out, and returns a mask of them.
inline fn take_row(edit ranges: [u8; padded_size], start: Size, cutoff: u8) -> u64 {
  require start + row_size <= max_readings

  spec before = old ranges

  claim every i in 0..padded_size {
    ranges[i]
      == if start <= i < start + row_size {
        taken_range(before[i], before[i + 1], before[i + 2], cutoff, u8((i - start) % 2))
      } else {
        before[i]
      }
  }

  claim every k in 0..row_size { has_bit(result, k) == (ranges[start + k] != 0) }

  var taken = [u8(0); row_size]
  for k in 0..row_size {
    invariant every i in 0..k {
      taken[i] == taken_range(
        before[start + i],
        before[start + i + 1],
        before[start + i + 2],
        cutoff,
        u8(i % 2),
      )
    }

    at = start + k
    prove parities[k] == k % 2
    taken[k] = taken_range(ranges[at], ranges[at + 1], ranges[at + 2], cutoff, parities[k])
  }

  for k in 0..row_size { ranges[start + k] = taken[k] }
  masks.bitmask_x64(k => taken[k] != 0)
}

// Lane k's cycle is strains k + 1 and k + 2, which may be in the next row.
inline fn spared_in_row(found: u64, previous: u64) -> u64 {
  claim every k in 0..64 {
    has_bit(result, k)
      == not (has_bit(found, k - 1)
        or has_bit(found, k - 2)
        or has_bit(previous, k + 63)
        or has_bit(previous, k + 62))
  } by bits

  ~((found <<% 1) | (found <<% 2) | (previous >> 63) | (previous >> 62))
}

inline fn range_byte(range: u16) -> u8 { u8(min(range, long_swing)) }

inline fn cutoff_byte(cutoff: u16) -> u8 { u8(min(cutoff, long_swing - 1)) }

const parities = lane_parities()

fn lane_parities() -> [u8; row_size] {
  var row = [u8(0); row_size]
  for k in 1..row_size by 2 { row[k] = 1 }
  row
}

// Returns the middle one of three ranges if it's a cycle to take out, and otherwise 0. Equal swings
// in a row are all closed, but they share reversals, so an odd lane loses a tie.
inline fn taken_range(before: u8, range: u8, after: u8, cutoff: u8, parity: u8) -> u8 {
  if range <= min(min(before, after).saturating_sub(parity), cutoff) { range } else { 0 }
}

inline fn tally_bytes(
  taken: [u8; padded_size],
  row_pairs: Size,
  edit tally: Histogram,
  picks: ProofOnly<List<Bool>>,
) {
  spec end = 2 * row_pairs * row_size

  require 2 * row_pairs * row_size <= max_readings
  proved require tally.cycles() + rank(picks, end) <= max_time
  proved require every i in 0..end { (taken[i] != 0) == is_marked(picks, i) }
  proved require are_apart(picks), every i in 0..end { taken[i] <= tally.largest }

  claim has_tallied(old tally, tally, rank(picks, end))

  var counts = [0; noise_range]
  for pair in 0..row_pairs {
    invariant has_tallied(old tally, tally, rank(picks, 2 * pair * row_size) - counts.sum())
    invariant every i in 0..noise_range { 0 <= counts[i] <= pair * row_size }
    invariant every i in tally.largest..noise_range { counts[i] == 0 }

    // At least one of two neighbors is 0, so two rows fit in one.
    start = 2 * pair * row_size
    var ranges = [u8(0); row_size]
    for k in 0..row_size { ranges[k] = taken[start + 2 * k] | taken[start + 2 * k + 1] }
    prove every k in 0..row_size {
      (ranges[k] > 0) == (is_marked(picks, start + 2 * k) or is_marked(picks, start + 2 * k + 1))
    }

    proof two_rows_fit_in_one(ranges, picks, start, row_size)
    proof marks.rank_grows(picks, start + 2 * row_size, end)
    prove every k in 0..row_size {
      ranges[k] == taken[start + 2 * k] | taken[start + 2 * k + 1] and ranges[k] <= tally.largest
    } by {
      unfold are_apart(picks)
    }

    count_noise(ranges, edit counts, proof_only(tally.largest))
    var larger = masks.bitmask_x64(k => ranges[k] > noise_range)
    spec before = tally
    spec large = above(ranges, noise_range)
    spec var from = 0
    while larger != 0 {
      invariant 0 <= from <= row_size and has_tallied(before, tally, rank(large, from))
      invariant every k in 0..64 { has_bit(larger, k) == (from <= k and is_marked(large, k)) }

      lane = masks.first_set_bit(larger)
      proof {
        marks.no_bits_no_marks(larger, large, 0, from, lane)
        marks.rank_goes_on(large, lane)
        marks.rank_grows(large, lane + 1, row_size)
      }

      prove ranges[lane] > noise_range
      tally.add_within(taken[start + 2 * lane] | taken[start + 2 * lane + 1], 1)
      larger = masks.clear_first_set_bit(larger)
      spec from = lane + 1
    }

    proof marks.no_bits_no_marks(larger, large, 0, from, row_size)
  }

  spec before = tally
  for i, count in counts {
    invariant has_tallied(before, tally, counts[..i].sum())

    prove counts[..i].sum() + count <= counts.sum()
    tally.add_within(i + 1, count)
  }
}

inline fn count_noise(
  ranges: [u8; row_size],
  edit counts: [Int; noise_range],
  largest: ProofOnly<Size>,
) {
  proved require every k in 0..row_size { ranges[k] <= largest }
  proved require every i in 0..noise_range { 0 <= counts[i] <= max_readings }

  claim counts.sum() + rank(above(ranges, noise_range), 64)
    == (old counts).sum() + rank(above(ranges, 0), 64)
  claim every i in 0..noise_range { 0 <= counts[i] - (old counts)[i] <= row_size }
  claim every i in largest..noise_range { counts[i] == (old counts)[i] }

  for i in 0..noise_range {
    invariant counts.sum() + rank(above(ranges, i), 64)
      == (old counts).sum() + rank(above(ranges, 0), 64)

    invariant every j in largest..noise_range { counts[j] == (old counts)[j] }

    equal = masks.bitmask_x64(k => ranges[k] == u8(i + 1))
    proof marks.ones_are_marks(equal)
    proof marks.rank_splits(above(ranges, i), bits_of(equal), above(ranges, i + 1), 64)
    counts[i] += equal.count_ones()
  }
}

// Tallies the innermost cycles of any range, 32 at a time.
inline fn Funnel.choose_by_ranges(edit self, edit tally: Histogram) {
  spec picks = picks_in((old @strains)[..old @size], old tally.largest)

  proved require zigzags(@strains[..@size]), 2 * tally.cycles() + @size <= max_time

  claim @has_chosen(picks) and has_tallied(old tally, tally, rank(picks, @size))
  claim @strains == old @strains and @size == old @size and @depth == old @depth

  all: ProofOnly<List<Strain>> = proof_only(@strains[..@size])
  cutoff = u16(tally.largest)
  proof sieve.picks_are_fair(all, cutoff)
  var picked = Picked {}
  for block in 0..2 * rows_in(@size) {
    invariant has_marks(@survivors, block * block_size, spared_by(picks), block * block_size)
    invariant has_tallied(old tally, tally, rank(picks, block * block_size))

    start = block * block_size
    picked.go_on(@strains, @size, start, cutoff, all)

    fields.write_half_word(edit @survivors, 4 * block, ~u32.wrap(picked.removed))
    var remaining = u64(picked.cycles)
    spec var from = 0
    while remaining != 0 {
      invariant 0 <= from <= block_size and has_tallied(old tally, tally, rank(picks, start + from))
      invariant every k in 0..64 {
        has_bit(remaining, k) == (from <= k < block_size and is_marked(picks, start + k))
      }

      lane = masks.first_set_bit(remaining)
      proof {
        marks.no_bits_no_marks(remaining, picks, start, from, lane)
        passes.pick_is_fair(picks, all, cutoff, start + lane)
      }

      tally.add_within(narrow_distance(@strains[start + lane + 1], @strains[start + lane + 2]), 1)
      remaining = masks.clear_first_set_bit(remaining)
      spec from = lane + 1
    }

    proof marks.no_bits_no_marks(remaining, picks, start, from, block_size)
  }

  proof marks.rank_grows(picks, @size, rows_in(@size) * row_size)
}
