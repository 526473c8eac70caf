// Counts cycles by their range.
//
// The bins are spaced like floating-point numbers. Each range below 16 has its own, and after that
// there are eight for each doubling.

must not panic

import cursor { Cursor }
import leb128
import ./rainflow { StrainRange, max_time }

const bins_per_doubling = 8
const bin_count = 112

type BinIndex = Int where 0 <= it < bin_count

// `count` cycles had a range from `low` to `high`, inclusive.
pub data Bin { low: StrainRange, high: StrainRange, count: Int }

pub data Histogram {
  counts: [Size; bin_count] = [0; bin_count],

  // The largest range that has been added, which ends the last bin.
  largest: StrainRange = 0,
}

pub spec fn Histogram.cycles(self) -> Int {
  claim result >= 0

  @counts.sum()
}

pub fn Histogram.add(edit self, range: StrainRange) {
  proved require @cycles() < max_time

  claim @cycles() == (old self).cycles() + 1 and @largest == max(old @largest, range)

  @counts[bin_of(range)] += 1
  @largest = max(@largest, range)
}

// Adds cycles whose range is known to be no more than `largest`.
pub inline fn Histogram.add_within(edit self, range: StrainRange, count: Size) {
  proved require @cycles() + count <= max_time

  claim @cycles() == (old self).cycles() + count and @largest == old @largest

  @counts[bin_of(range)] += count
}

pub fn Histogram.total(self) -> Int {
  claim result == @cycles()

  @counts.sum()
}

// Returns the bins that aren't empty, smallest first.
pub fn Histogram.bins(self) -> List<Bin> {
  claim result.sum(bin => bin.count) == @cycles()

  var bins = List<Bin>()
  for index, count in @counts {
    invariant bins.sum(bin => bin.count) == @counts[..index].sum()

    if count == 0 { continue }
    bins.push(Bin { low: low_edge(index), high: min(high_edge(index), @largest), count })
  }

  bins
}

// Writes the counts from range 1 up to the largest, since all the others are zero.
pub fn Histogram.encode(self, edit output: List<u8>) {
  output.put_le16(u16(@largest))
  for index in 1..=bin_of(@largest) { leb128.put(edit output, u64(@counts[index])) }
}

pub fn Histogram.decode(edit input: Cursor) -> Histogram {
  var histogram = Histogram { largest: input.le16() }
  for index in 1..=bin_of(histogram.largest) { histogram.counts[index] = input.varint_size() }
  histogram
}

fn bin_of(range: StrainRange) -> BinIndex {
  claim low_edge(result) <= range <= high_edge(result)

  // Damage grows with a high power of the range, so a wide bin would spoil an estimate of it.
  claim 8 * (high_edge(result) - low_edge(result)) <= range

  shift = (range | bins_per_doubling).bit_width() - 4
  shift * bins_per_doubling + (range >> shift)
}

fn low_edge(index: BinIndex) -> StrainRange {
  shift = dropped_bits(index)
  (index - shift * bins_per_doubling) << shift
}

fn high_edge(index: BinIndex) -> StrainRange { low_edge(index) + (1 << dropped_bits(index)) - 1 }

// Returns how many of a range's low bits this bin ignores.
fn dropped_bits(index: BinIndex) -> Int { max(index / bins_per_doubling - 1, 0) }
