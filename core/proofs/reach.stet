// What the buckets of a radix selection hold.

part of reach

// Returns how many of the first swings have a range of at least `low`.
spec fn count_from(low: Int, strains: [Strain], swings: Int) -> Int {
  decreases swings

  claim 0 <= result <= max(swings, 0) and (low <= max_range or result == 0)

  if swings <= 0 {
    0
  } else {
    count_from(low, strains, swings - 1) + Int(range_at(strains, swings - 1) >= low)
  }
}

spec fn has_counted(counts: [Int], strains: [Strain], swings: Int, low: Int, shift: Shift) -> Bool {
  counts.sum() == count_from(low, strains, swings) and every bucket in 0..counts.size {
    0 <= counts[bucket] <= count_from(low + (bucket << shift), strains, swings)
  }
}

proof fn bucket_starts_below(range: StrainRange, low: StrainRange, shift: Shift) {
  claim range < low or low + (min((range - low) >> shift, radix) << shift) <= range
}
