// Why taking out one half cycle changes nothing else that the promises speak of.

part of promises

// A stack never pops down to a reversal that the swing after it has outgrown.
proof fn half_stays_below(first: Strain, stack: [Strain], strain: Strain) {
  require is_outgrown([first] + stack, 0)
  decreases stack.size

  claim popped([first] + stack, strain) == [first] + popped(stack, strain)
  claim closed_by([first] + stack, strain) == closed_by(stack, strain)
  claim is_outgrown([first] + popped(stack, strain) + [strain], 0)

  if not closes(stack, strain) { return }
  lower = stack[..stack.size - 2]
  if stack.size > 3 { half_stays_below(first, lower, strain) }
}

proof fn removal_takes_one_half(first: Strain, kept: [Strain]) {
  require is_outgrown([first] + kept, 0)
  decreases kept.size

  spec all = [first] + kept

  claim left_open(all) == [first] + left_open(kept) and closed_cycles(all) == closed_cycles(kept)
  claim is_outgrown([first] + left_open(kept), 0) and left_open(kept)[0] == kept[0]

  earlier = kept[..kept.size - 1]
  if kept.size == 2 {
    few_are_all_open(kept)
    return
  }

  removal_takes_one_half(first, earlier)
  half_stays_below(first, left_open(earlier), kept[kept.size - 1])
}

proof fn few_are_all_open(strains: [Strain]) {
  require strains.size <= 3
  decreases strains.size

  claim left_open(strains) == strains and closed_cycles(strains).size == 0

  if strains.size > 0 { few_are_all_open(strains[..strains.size - 1]) }
}

proof fn shedding_keeps_large_cycles(original: [Strain], kept: [Strain], halves: Int, cutoff: Int) {
  require sheds_to(original, kept, halves, cutoff)
  decreases halves

  claim has_large_cycles(original, kept, cutoff)
  claim keeps_large_halves(original, kept, halves, cutoff)

  if halves == 0 {
    thinning_keeps_large_cycles(original, kept, cutoff)
    return
  }

  first = last_shed(original, kept, halves, cutoff)
  shedding_keeps_large_cycles(original, [first] + kept, halves - 1, cutoff)
  removal_takes_one_half(first, kept)
}

proof fn shedding_keeps_span(
  strain: Strain,
  original: [Strain],
  kept: [Strain],
  halves: Int,
  cutoff: Int,
) {
  require sheds_to(original, kept, halves, cutoff), is_spanned(strain, original)
  decreases halves

  claim is_spanned(strain, kept)

  if halves == 0 {
    thinning_keeps_span(strain, original, kept, cutoff)
    return
  }

  first = last_shed(original, kept, halves, cutoff)
  shedding_keeps_span(strain, original, [first] + kept, halves - 1, cutoff)
}

proof fn order_survives_a_half(first: Strain, kept: [Strain], original: [Strain]) {
  require is_in_order([first] + kept, original)
  decreases original.size

  claim is_in_order(kept, original)

  if kept.size == 0 or original.size == 0 { return }
  earlier = original[..original.size - 1]
  if is_in_order([first] + kept, earlier) {
    order_survives_a_half(first, kept, earlier)
  } else {
    order_survives_a_half(first, kept[..kept.size - 1], earlier)
  }
}

proof fn shedding_keeps_order(original: [Strain], kept: [Strain], halves: Int, cutoff: Int) {
  require sheds_to(original, kept, halves, cutoff)
  decreases halves

  claim is_in_order(kept, original)

  if halves == 0 {
    thinning_keeps_order(original, kept, cutoff)
    return
  }

  first = last_shed(original, kept, halves, cutoff)
  shedding_keeps_order(original, [first] + kept, halves - 1, cutoff)
  order_survives_a_half(first, kept, original)
}
