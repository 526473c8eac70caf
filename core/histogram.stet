// Counts cycles by their range.
//
// The bins are spaced like floating-point numbers. Each range below 16 has its own, and after that
// there are eight for each doubling.

must not panic

import cursor { Cursor }
import ./rainflow { StrainRange, max_time }
import ./varints { has_read }

const bins_per_doubling = 8
const bin_count = 112

type BinIndex = Int where 0 <= it < bin_count

// `count` cycles had a range from `low` to `high`, inclusive.
pub data Bin { low: StrainRange, high: StrainRange, count: Int }

pub type Histogram {
  counts: [Size; bin_count] = [0; bin_count],

  // The end of the last bin. No range that has been added is larger.
  pub readonly largest: StrainRange = 0,
}
  claim every i in 0..bin_count { @counts[i] == 0 or 1 <= i <= bin_of(@largest) }

pub fn Histogram.new(largest: StrainRange = 0) -> Histogram {
  claim result.cycles() == 0 and result.largest == largest

  Histogram { largest }
}

pub spec fn Histogram.cycles(self) -> Int {
  claim result >= 0

  @counts.sum()
}

pub fn Histogram.add(edit self, range: StrainRange) {
  proved require @cycles() < max_time, range > 0

  claim @cycles() == (old self).cycles() + 1 and @largest == max(old @largest, range)

  proof bins_are_in_order(min(range, @largest), max(range, @largest))
  @counts[bin_of(range)] += 1
  @largest = max(@largest, range)
}

// Adds cycles whose range is known to be no more than `largest`.
pub inline fn Histogram.add_within(edit self, range: StrainRange, count: Size) {
  proved require @cycles() + count <= max_time, count == 0 or 0 < range <= @largest

  claim @cycles() == (old self).cycles() + count and @largest == old @largest

  proof bins_are_in_order(min(range, @largest), @largest)
  @counts[bin_of(range)] += count
}

// Moves the end of the last bin up to this range, if it's lower, without counting a cycle.
pub fn Histogram.raise_to(edit self, range: StrainRange) {
  claim @cycles() == (old self).cycles() and @largest == max(old @largest, range)

  @largest = max(@largest, range)
}

pub fn Histogram.total(self) -> Int {
  claim result == @cycles()

  @counts.sum()
}

// Returns the bins that aren't empty, smallest first.
pub fn Histogram.bins(self) -> List<Bin> {
  claim result.sum(bin => bin.count) == @cycles()

  // This takes just the room that it needs, where `reserve` would take at least two bins.
  var bins = List.filled(@counts.count(count => count > 0), Bin { low: 0, high: 0, count: 0 })
  bins.clear()
  for index, count in @counts {
    invariant bins.sum(bin => bin.count) == @counts[..index].sum()

    if count == 0 { continue }
    bins.push(Bin { low: low_edge(index), high: min(high_edge(index), @largest), count })
  }

  bins
}

pub fn Histogram.max_encoded_size(self) -> Int { 2 + varints.max_size * bin_of(@largest) }

pub spec fn Histogram.encoded(self) -> [u8] {
  opaque

  varints.encoded_pair(u16(@largest)) + @encoded_from(1)
}

spec fn Histogram.encoded_from(self, index: Int) -> [u8] {
  decreases bin_count - index

  if index < 0 or index > bin_of(@largest) { return [] }
  varints.encoded(@counts[index]) + @encoded_from(index + 1)
}

// Writes the counts from range 1 up to the largest, since all the others are zero.
pub fn Histogram.encode(self, edit output: List<u8>) {
  claim output == old output + @encoded()

  output.put_le16(u16(@largest))
  for index in 1..bin_of(@largest) + 1 { varints.put(edit output, @counts[index]) }
}

pub fn Histogram.decode(edit input: Cursor) -> Histogram {
  claim every original: Histogram {
    if original.encoded().is_prefix_of(old input.rest) {
      succeeds and result == original and has_read(old input, original.encoded(), input)
    }
  }

  prove every original: Histogram {
    if original.encoded().is_prefix_of(input.rest) {
      varints.encoded_pair(u16(original.largest)).is_prefix_of(input.rest)
        and original.encoded_from(1).is_prefix_of(input.rest[2..])
        and original.encoded().size == 2 + original.encoded_from(1).size
    }
  } by {
    unfold original.encoded()
  }

  largest = varints.read_pair(edit input)
  var counts: [Size; bin_count] = [0; bin_count]
  for index in 1..bin_of(largest) + 1 {
    invariant input.rest.size <= old input.rest.size
      and input.rest == (old input.rest)[old input.rest.size - input.rest.size..]
    invariant every original: Histogram {
      if original.encoded().is_prefix_of(old input.rest) {
        largest == original.largest
          and (every i in 0..index { counts[i] == original.counts[i] })
          and original.encoded_from(index).is_prefix_of(input.rest)
          and old input.rest.size - input.rest.size
            == original.encoded().size - original.encoded_from(index).size
      }
    }

    counts[index] = varints.read(edit input)
  }

  Histogram { counts, largest }
}

proof fn bins_are_in_order(small: StrainRange, large: StrainRange) {
  require small <= large

  claim bin_of(small) <= bin_of(large)
    and (small == 0 or bin_of(small) > 0)
    and (large == 0 or bin_of(large) > 0)
}

fn bin_of(range: StrainRange) -> BinIndex {
  claim low_edge(result) <= range <= high_edge(result)

  // Damage grows with a high power of the range, so a wide bin would spoil an estimate of it.
  claim 8 * (high_edge(result) - low_edge(result)) <= range

  shift = (range | bins_per_doubling).bit_width() - 4
  shift * bins_per_doubling + (range >> shift)
}

fn low_edge(index: BinIndex) -> StrainRange {
  shift = dropped_bits(index)
  (index - shift * bins_per_doubling) << shift
}

fn high_edge(index: BinIndex) -> StrainRange { low_edge(index) + (1 << dropped_bits(index)) - 1 }

// Returns how many of a range's low bits this bin ignores.
fn dropped_bits(index: BinIndex) -> Int { max(index / bins_per_doubling - 1, 0) }
