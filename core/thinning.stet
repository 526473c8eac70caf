// What a log may do to a history, in words for claims. None of this is compiled.
//
// A log may only take out small closed cycles, one at a time and in any order, and *shed* small
// half cycles from its start. It has to tally each. core/promises.stet shows that this is enough to
// keep the promises of SPEC.md.

part proofs/thinning, proofs/shedding

import ./rainflow { Strain, distance }

// Whether peaks and valleys come in turn.
pub spec fn zigzags(strains: [Strain]) -> Bool {
  opaque

  every i in 1..strains.size {
    strains[i - 1] != strains[i]
      and (strains[i - 1] < strains[i]) == ((i % 2 == 1) == (strains[0] < strains[1]))
  }
}

// Whether the last of some reversals is still one if this strain comes next.
pub spec fn turns_to(reversals: [Strain], next: Strain) -> Bool {
  size = reversals.size
  if size == 0 { return true }
  last = reversals[size - 1]
  last != next and (size == 1 or (reversals[size - 2] < last) != (last < next))
}

// Returns the reversals of a history after one more reading. Both ends count as reversals.
pub spec fn extended(reversals: [Strain], reading: Strain) -> [Strain] {
  if turns_to(reversals, reading) {
    reversals + [reading]
  } else {
    reversals[..reversals.size - 1] + [reading]
  }
}

pub spec fn followed_by(reversals: [Strain], readings: [Strain]) -> [Strain] {
  claim result.size <= reversals.size + readings.size

  if readings.size == 0 { return reversals }
  extended(followed_by(reversals, readings[..readings.size - 1]), readings[readings.size - 1])
}

pub spec fn range_at(strains: [Strain], at: Int) -> Int {
  if 0 <= at < strains.size - 1 { distance(strains[at], strains[at + 1]) } else { 0 }
}

// Whether `b` and `c` are a peak and a valley that lie within the swing from `a` to `d`.
pub spec fn encloses(a: Strain, b: Strain, c: Strain, d: Strain) -> Bool {
  a <= c < b <= d or d <= b < c <= a
}

// Whether the two reversals after `at` are a closed cycle, up to a range of `cutoff`.
pub spec fn is_small_cycle(strains: [Strain], at: Int, cutoff: Int) -> Bool {
  0 <= at < strains.size - 3
    and encloses(strains[at], strains[at + 1], strains[at + 2], strains[at + 3])
    and -cutoff <= Int(strains[at + 1]) - Int(strains[at + 2]) <= cutoff
}

pub spec fn without_cycle(strains: [Strain], at: Int) -> [Strain] {
  require 0 <= at < strains.size - 3

  claim result.size == strains.size - 2
  claim every i in 0..result.size {
    result[i] == strains[if i <= at { i } else { i + 2 }]
  }

  strains[..at + 1] + strains[at + 3..]
}

// Whether taking small cycles out of `original`, one after another, can leave `kept`.
pub spec fn thins_to(original: [Strain], kept: [Strain], cutoff: Int) -> Bool {
  opaque

  decreases original.size

  original == kept or any at in 0..original.size {
    is_small_cycle(original, at, cutoff) and thins_to(without_cycle(original, at), kept, cutoff)
  }
}

// Whether the swing from `at` is smaller than the next. If it's the oldest, it can never close.
pub spec fn is_outgrown(strains: [Strain], at: Int) -> Bool {
  0 <= at < strains.size - 2
    and (strains[at + 1] < strains[at] < strains[at + 2]
      or strains[at + 2] < strains[at] < strains[at + 1])
}

// Returns how many of the oldest swings are each smaller than the next.
pub spec fn growing_swings(strains: [Strain]) -> Int {
  opaque

  claim 0 <= result <= max(strains.size - 2, 0) and not is_outgrown(strains, result)
  claim every i in 0..result { is_outgrown(strains, i) }

  for at in 0..strains.size {
    invariant every i in 0..at { is_outgrown(strains, i) }

    if not is_outgrown(strains, at) { return at }
  }

  0
}

// Whether the oldest swing can never close, and has a range of up to `cutoff`.
pub spec fn is_small_half(strains: [Strain], cutoff: Int) -> Bool {
  is_outgrown(strains, 0) and range_at(strains, 0) <= cutoff
}

// Whether thinning `original`, and then taking this many small half cycles from its start, can
// leave `kept`.
pub spec fn sheds_to(original: [Strain], kept: [Strain], halves: Int, cutoff: Int) -> Bool {
  opaque

  decreases halves

  claim halves > 0 or result == (halves == 0 and thins_to(original, kept, cutoff))

  if halves <= 0 { return halves == 0 and thins_to(original, kept, cutoff) }
  any first: Strain {
    is_small_half([first] + kept, cutoff) and sheds_to(original, [first] + kept, halves - 1, cutoff)
  }
}

// All that the promises say of a log.
pub spec data Summary { strains: List<Strain>, tallied: Int, halves: Int, cutoff: Int }

pub spec fn Summary.followed_by(self, readings: [Strain]) -> Summary {
  Summary { ..self, strains: followed_by(@strains, readings) }
}

// Whether a log may get from this summary to `next` by accepting these readings.
pub spec fn Summary.leads_to(self, readings: [Strain], next: Summary) -> Bool {
  opaque

  original = followed_by(@strains, readings)
  sheds_to(original, next.strains, next.halves - @halves, next.cutoff)
    and original.size + 2 * @tallied + @halves == next.strains.size + 2 * next.tallied + next.halves
    and @cutoff <= next.cutoff
}
