// Lemmas that put the shedding of half cycles together with other steps.

part of thinning

// Returns the first strain of the last half cycle that was shed.
pub spec fn last_shed(original: [Strain], kept: [Strain], halves: Int, cutoff: Int) -> Strain {
  opaque

  require sheds_to(original, kept, halves, cutoff), halves > 0

  claim is_small_half([result] + kept, cutoff)
    and sheds_to(original, [result] + kept, halves - 1, cutoff)

  unfold sheds_to(original, kept, halves, cutoff)
  for strain in -32_768..32_768 {
    invariant every lower: Strain {
      lower >= strain
        or not (is_small_half([lower] + kept, cutoff)
          and sheds_to(original, [lower] + kept, halves - 1, cutoff))
    }

    longer = [i16(strain)] + kept
    if is_small_half(longer, cutoff) and sheds_to(original, longer, halves - 1, cutoff) {
      return i16(strain)
    }
  }

  0
}

pub proof fn growing_swings_can_go(strains: [Strain], count: Int, cutoff: Int) {
  require 0 <= count <= growing_swings(strains)
  require every i in 0..count { range_at(strains, i) <= cutoff }
  decreases count

  claim sheds_to(strains, strains[count..], count, cutoff)

  if count == 0 { return }
  growing_swings_can_go(strains, count - 1, cutoff)
  prove [strains[count - 1]] + strains[count..] == strains[count - 1..]
}

// Taking out a cycle can only make the swing after a half cycle larger.
proof fn thinning_keeps_half(
  first: Strain,
  original: [Strain],
  kept: [Strain],
  low: Int,
  high: Int,
) {
  require is_small_half([first] + original, low), thins_to(original, kept, high)
  decreases original.size

  claim is_small_half([first] + kept, low)

  if original == kept { return }
  at = first_cycle(original, kept, high)
  thinning_keeps_half(first, without_cycle(original, at), kept, low, high)
}

pub proof fn sheds_twice(
  original: [Strain],
  middle: [Strain],
  kept: [Strain],
  early: Int,
  late: Int,
  low: Int,
  high: Int,
) {
  require sheds_to(original, middle, early, low), sheds_to(middle, kept, late, high), low <= high
  decreases early + late

  claim sheds_to(original, kept, early + late, high)

  if late > 0 {
    first = last_shed(middle, kept, late, high)
    sheds_twice(original, middle, [first] + kept, early, late - 1, low, high)
  } else if early > 0 {
    first = last_shed(original, middle, early, low)
    thinning_keeps_half(first, middle, kept, low, high)
    thins_between([first], middle, kept, [], high)
    sheds_twice(original, [first] + middle, [first] + kept, early - 1, 0, low, high)
  } else {
    thins_twice(original, middle, kept, low, high)
  }
}

pub proof fn sheds_before(
  original: [Strain],
  kept: [Strain],
  after: [Strain],
  halves: Int,
  cutoff: Int,
) {
  require sheds_to(original, kept, halves, cutoff)
  decreases halves

  claim sheds_to(original + after, kept + after, halves, cutoff)

  if halves == 0 {
    thins_before(original, kept, after, cutoff)
    return
  }

  first = last_shed(original, kept, halves, cutoff)
  sheds_before(original, [first] + kept, after, halves - 1, cutoff)
}

pub proof fn shedding_keeps_shape(original: [Strain], kept: [Strain], halves: Int, cutoff: Int) {
  require sheds_to(original, kept, halves, cutoff)
  decreases halves

  claim original == kept or has_same_end(original, kept)
  claim if zigzags(original) { zigzags(kept) }

  if halves == 0 {
    thinning_keeps_shape(original, kept, cutoff)
    return
  }

  longer = [last_shed(original, kept, halves, cutoff)] + kept
  shedding_keeps_shape(original, longer, halves - 1, cutoff)
}

// A half cycle stays smaller than the next swing, however the strain goes on.
proof fn sheds_when_extended(
  original: [Strain],
  kept: [Strain],
  reading: Strain,
  halves: Int,
  cutoff: Int,
) {
  require sheds_to(original, kept, halves, cutoff)
  decreases halves

  claim sheds_to(extended(original, reading), extended(kept, reading), halves, cutoff)
  claim turns_to(original, reading) == turns_to(kept, reading)

  if halves == 0 {
    thins_when_extended(original, kept, reading, cutoff)
    return
  }

  first = last_shed(original, kept, halves, cutoff)
  sheds_when_extended(original, [first] + kept, reading, halves - 1, cutoff)
  prove extended([first] + kept, reading) == [first] + extended(kept, reading)
}

proof fn sheds_when_followed(
  original: [Strain],
  kept: [Strain],
  readings: [Strain],
  halves: Int,
  cutoff: Int,
) {
  require sheds_to(original, kept, halves, cutoff)
  decreases readings.size

  claim sheds_to(followed_by(original, readings), followed_by(kept, readings), halves, cutoff)
  claim followed_by(original, readings).size - followed_by(kept, readings).size
    == original.size - kept.size

  if readings.size == 0 { return }
  earlier = readings[..readings.size - 1]
  sheds_when_followed(original, kept, earlier, halves, cutoff)
  sheds_when_extended(
    followed_by(original, earlier),
    followed_by(kept, earlier),
    readings[readings.size - 1],
    halves,
    cutoff,
  )
}
