// Chooses how far a thinning reaches.

part proofs/reach

import ./archive { Archive }
import ./pile { strains_of }
import ./rainflow { Strain, StrainRange, distance, max_range }
import ./thinning { range_at }

// Each thinning reaches the smallest eighth of the swings that could go.
const thinning_divisor = 8

const radix = 256

type Shift = Int where 0 <= it <= 8

// Returns the range that's an eighth of the way up the swings that are at least `smallest`, in an
// archive and the `newer` reversals that follow it. Going by rank frees a similar share of the
// memory whether the ranges are bunched or spread out.
//
// It's a radix selection of two bytes. The high one is usually 0, which takes only one pass.
pub fn thinning_limit(older: Archive, newer: [Strain], smallest: StrainRange) -> StrainRange {
  proved require older.size > 0

  claim result >= smallest

  var counts = [0; radix + 1]
  count_swings(older, newer, smallest, 0, edit counts)
  var rank = counts.sum().ceil_div(thinning_divisor), low = smallest
  if counts[..radix].sum() < rank {
    count_swings(older, newer, smallest, 8, edit counts)
    low += radix * bucket_of(edit rank, counts)
    count_swings(older, newer, low, 0, edit counts)
  }

  low + bucket_of(edit rank, counts)
}

// Counts the ranges from `low` up, in buckets of 2^`shift`. The last bucket takes all the rest.
fn count_swings(
  older: Archive,
  newer: [Strain],
  low: StrainRange,
  shift: Shift,
  edit counts: [Int; radix + 1],
) {
  spec strains = strains_of(older.points()) + newer

  proved require older.size > 0

  claim has_counted(counts, strains, strains.size - 1, low, shift)

  counts.fill(0)
  each_range(older, newer, (done, range) => {
    invariant has_counted(counts, strains, done, low, shift)

    prove range == range_at(strains, done) and done < strains.size
    proof bucket_starts_below(range, low, shift)
    if range >= low { counts[min((range - low) >> shift, radix)] += 1 }
  })
}

// Returns the bucket that has the item of this rank, and leaves its rank within the bucket.
fn bucket_of(edit rank: Int, counts: [Int]) -> Size {
  proved require counts.size > 0, 0 <= rank <= counts.sum(), every count in counts { count >= 0 }

  claim result < counts.size and 0 <= rank <= counts[result] and (rank > 0 or result == 0)

  var bucket = 0
  while counts[bucket] < rank {
    rank -= counts[bucket]
    bucket += 1
  }

  bucket
}

inline fn each_range(older: Archive, newer: [Strain], visit: fn(Int, StrainRange)) {
  proved require older.size > 0

  older.each_range(visit)
  var previous = older.last_strain()
  for index, strain in newer {
    invariant previous == (strains_of(older.points()) + newer)[older.size - 1 + index]

    visit(older.size - 1 + index, distance(previous, strain))
    previous = strain
  }
}
