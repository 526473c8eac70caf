// What the funnel's bytes and bits stand for.

part of funnel

// Whether the first `size` bits have just the marks before `end`.
spec fn has_marks(bytes: [u8], size: Int, kept: [Bool], end: Int) -> Bool {
  every i in 0..size { is_set(bytes, i) == (i < end and is_marked(kept, i)) }
}

spec fn Funnel.has_chosen(self, picks: [Bool]) -> Bool {
  end = rows_in(@size) * row_size
  picks.size == @size and has_marks(@survivors, end, spared_by(picks), end)
}

spec fn has_tallied(before: Histogram, after: Histogram, count: Int) -> Bool {
  after.cycles() == before.cycles() + count and after.largest == before.largest
}

spec fn byte_at(strains: [Strain], at: Int) -> u8 { u8(min(range_at(strains, at), long_swing)) }

spec fn taken_at(strains: [Strain], cutoff: StrainRange, at: Int) -> u8 {
  opaque

  claim result == 0 or 0 <= at < strains.size - 3

  taken_range(
    byte_at(strains, at),
    byte_at(strains, at + 1),
    byte_at(strains, at + 2),
    cutoff_byte(u16(cutoff)),
    u8(max(at, 0) % 2),
  )
}

spec fn byte_picks(strains: [Strain], cutoff: StrainRange) -> [Bool] {
  opaque

  claim result.size == strains.size
  claim every i in 0..result.size { result[i] == (taken_at(strains, cutoff, i) != 0) }

  range_list(0, strains.size).map(i => taken_at(strains, cutoff, i) != 0)
}

spec fn are_apart(picks: [Bool]) -> Bool {
  opaque

  every i in 0..picks.size { not (picks[i] and is_marked(picks, i - 1)) }
}

proof fn byte_picks_are_fair(strains: [Strain], cutoff: StrainRange) {
  require zigzags(strains)

  spec picks = byte_picks(strains, cutoff)

  claim are_fair(picks, strains, cutoff) and are_apart(picks)
}

// Though long swings are cut down to a byte, what's taken is a small closed cycle, at its true
// range. No proof needs this, but nothing else says that the range which is tallied is right.
pub proof fn bytes_take_only_small_cycles(
  before: u16,
  range: u16,
  after: u16,
  cutoff: u16,
  parity: u8,
) {
  spec taken = taken_range(
    range_byte(before),
    range_byte(range),
    range_byte(after),
    cutoff_byte(cutoff),
    parity,
  )

  claim taken == 0
    or (u16(taken) == range and range <= before and range <= after and range <= cutoff)
}

proof fn places_in_byte(bytes: [u8], size: Int, kept: [Bool], end: Int, at: Int) {
  require has_marks(bytes, size, kept, end), 0 <= at < bytes.size, 8 * at + 8 <= size

  spec bits = bits_of(bytes[at])
  spec first = rank(kept, min(8 * at, end))

  claim bytes[at].count_ones() == rank(bits, 64)
  claim rank(kept, min(8 * at + 8, end)) == first + rank(bits, 64)
  claim every i in first..first + rank(bits, 64) {
    place(kept, i) == 8 * at + place(bits, i - first)
  }

  if end <= 8 * at {} else {
    marks.places_in_mask(bytes[at], kept, 8 * at, min(8 * at + 8, end))
  }
}

spec fn above(ranges: [u8], limit: Int) -> [Bool] {
  opaque

  claim result.size == ranges.size
    and every k in 0..ranges.size { result[k] == (ranges[k] > limit) }

  ranges.map(range => range > limit)
}

proof fn two_rows_fit_in_one(ranges: [u8], picks: [Bool], start: Int, count: Int) {
  require are_apart(picks), 0 <= count <= ranges.size
  require every k in 0..count {
    (ranges[k] > 0) == (is_marked(picks, start + 2 * k) or is_marked(picks, start + 2 * k + 1))
  }

  decreases count

  claim rank(picks, start + 2 * count) == rank(picks, start) + rank(above(ranges, 0), count)

  if count == 0 { return }
  two_rows_fit_in_one(ranges, picks, start, count - 1)
}
