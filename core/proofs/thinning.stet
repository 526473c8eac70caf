// Lemmas that put small steps of thinning together.

part of thinning

// Returns where a thinning can begin.
pub spec fn first_cycle(original: [Strain], kept: [Strain], cutoff: Int) -> Int {
  opaque

  require thins_to(original, kept, cutoff), original != kept

  claim is_small_cycle(original, result, cutoff)
    and thins_to(without_cycle(original, result), kept, cutoff)

  unfold thins_to(original, kept, cutoff)
  for at in 0..original.size {
    invariant every i in 0..at {
      not (is_small_cycle(original, i, cutoff)
        and thins_to(without_cycle(original, i), kept, cutoff))
    }

    if is_small_cycle(original, at, cutoff)
        and thins_to(without_cycle(original, at), kept, cutoff) {
      return at
    }
  }

  0
}

pub proof fn thins_to_itself(strains: [Strain], cutoff: Int) {
  about thins_to(strains, strains, cutoff)

  claim thins_to(strains, strains, cutoff)
}

pub proof fn thins_twice(
  original: [Strain],
  middle: [Strain],
  kept: [Strain],
  low: Int,
  high: Int,
) {
  require thins_to(original, middle, low), thins_to(middle, kept, high), low <= high
  decreases original.size

  claim thins_to(original, kept, high)

  if original == middle { return }
  at = first_cycle(original, middle, low)
  thins_twice(without_cycle(original, at), middle, kept, low, high)
}

pub proof fn thins_further(original: [Strain], kept: [Strain], at: Int, low: Int, high: Int) {
  require thins_to(original, kept, low), is_small_cycle(kept, at, high), low <= high

  claim thins_to(original, without_cycle(kept, at), high)

  thins_twice(original, kept, without_cycle(kept, at), low, high)
}

// A cycle is closed whatever comes before and after it.
pub proof fn thins_between(
  before: [Strain],
  original: [Strain],
  kept: [Strain],
  after: [Strain],
  cutoff: Int,
) {
  require thins_to(original, kept, cutoff)
  decreases original.size

  claim thins_to(before + original + after, before + kept + after, cutoff)

  if original == kept { return }
  at = first_cycle(original, kept, cutoff)
  thins_between(before, without_cycle(original, at), kept, after, cutoff)
}

pub proof fn thins_before(original: [Strain], kept: [Strain], after: [Strain], cutoff: Int) {
  require thins_to(original, kept, cutoff)

  claim thins_to(original + after, kept + after, cutoff)

  thins_between([], original, kept, after, cutoff)
}

// Whether two histories start and end at the same strains, and in the same directions.
pub spec fn has_same_ends(a: [Strain], b: [Strain]) -> Bool {
  has_same_end(a, b) and a[0] == b[0] and (a[0] < a[1]) == (b[0] < b[1])
}

pub spec fn has_same_end(a: [Strain], b: [Strain]) -> Bool {
  2 <= b.size <= a.size
    and a[a.size - 1] == b[b.size - 1]
    and (a[a.size - 2] < a[a.size - 1]) == (b[b.size - 2] < b[b.size - 1])
}

pub proof fn thinning_keeps_shape(original: [Strain], kept: [Strain], cutoff: Int) {
  require thins_to(original, kept, cutoff)
  decreases original.size

  claim original == kept or (has_same_ends(original, kept) and kept.size < original.size)
  claim if zigzags(original) { zigzags(kept) }

  if original == kept { return }
  at = first_cycle(original, kept, cutoff)
  thinning_keeps_shape(without_cycle(original, at), kept, cutoff)
}

pub proof fn zigzag_grows(strains: [Strain], next: Strain) {
  claim zigzags(strains + [next]) == (zigzags(strains) and turns_to(strains, next))
}

pub proof fn zigzag_turns(strains: [Strain], at: Int) {
  require zigzags(strains), 0 <= at < strains.size

  claim zigzags(strains[..at]) and turns_to(strains[..at], strains[at])
}

// In a zigzag, the ranges alone show whether a cycle is closed.
pub proof fn closed_by_ranges(strains: [Strain], at: Int) {
  require zigzags(strains), 0 <= at < strains.size - 3

  claim rainflow.is_closed(strains[at], strains[at + 1], strains[at + 2], strains[at + 3])
    == encloses(strains[at], strains[at + 1], strains[at + 2], strains[at + 3])
}

// A cycle that the newest reading closed stays closed, however the strain goes on.
proof fn thins_when_extended(original: [Strain], kept: [Strain], reading: Strain, cutoff: Int) {
  require thins_to(original, kept, cutoff)
  decreases original.size

  claim thins_to(extended(original, reading), extended(kept, reading), cutoff)
  claim turns_to(original, reading) == turns_to(kept, reading)

  if original == kept { return }
  at = first_cycle(original, kept, cutoff)
  shorter = without_cycle(original, at)
  thins_when_extended(shorter, kept, reading, cutoff)
}

pub proof fn followed_in_two_parts(strains: [Strain], first: [Strain], second: [Strain]) {
  decreases second.size

  claim followed_by(strains, first + second) == followed_by(followed_by(strains, first), second)

  if second.size == 0 { return }
  followed_in_two_parts(strains, first, second[..second.size - 1])
}

pub proof fn leads_to_itself(summary: Summary) { claim summary.leads_to([], summary) }

pub proof fn leads_on(a: Summary, first: [Strain], b: Summary, second: [Strain], c: Summary) {
  require a.leads_to(first, b), b.leads_to(second, c)

  claim a.leads_to(first + second, c)

  sheds_when_followed(
    followed_by(a.strains, first),
    b.strains,
    second,
    b.halves - a.halves,
    b.cutoff,
  )
  sheds_twice(
    followed_by(a.strains, first + second),
    followed_by(b.strains, second),
    c.strains,
    b.halves - a.halves,
    c.halves - b.halves,
    b.cutoff,
    c.cutoff,
  )
}

pub proof fn leads_by_one(before: Summary, reading: Strain, after: Summary) {
  spec all = extended(before.strains, reading)

  claim before.leads_to([reading], after)
    == (sheds_to(all, after.strains, after.halves - before.halves, after.cutoff)
      and all.size + 2 * before.tallied + before.halves
        == after.strains.size + 2 * after.tallied + after.halves
      and before.cutoff <= after.cutoff)
}
