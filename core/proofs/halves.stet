// Why taking out one half cycle changes nothing else that the promises speak of.

part of promises

// A stack never pops down to a reversal that the swing after it has outgrown.
proof fn half_stays_below(first: Strain, stack: [Strain], strain: Strain) {
  require is_outgrown([first] + stack, 0)
  decreases stack.size

  claim popped([first] + stack, strain) == [first] + popped(stack, strain)
  claim closed_by([first] + stack, strain) == closed_by(stack, strain)
  claim is_outgrown([first] + popped(stack, strain) + [strain], 0)

  prove closes([first] + stack, strain) == closes(stack, strain)

  if not closes(stack, strain) { return }
  lower = stack[..stack.size - 2]
  prove ([first] + stack)[..stack.size - 1] == [first] + lower
  if stack.size > 3 {
    half_stays_below(first, lower, strain)
  } else {
    prove popped(lower, strain) == lower and popped([first] + lower, strain) == [first] + lower
    prove closed_by(lower, strain).size == 0 and closed_by([first] + lower, strain).size == 0
  }
}

proof fn removal_takes_one_half(first: Strain, kept: [Strain]) {
  require is_outgrown([first] + kept, 0)
  decreases kept.size

  spec all = [first] + kept

  claim left_open(all) == [first] + left_open(kept) and closed_cycles(all) == closed_cycles(kept)
  claim is_outgrown([first] + left_open(kept), 0) and left_open(kept)[0] == kept[0]

  earlier = kept[..kept.size - 1]
  prove all[..all.size - 1] == [first] + earlier
  if kept.size == 2 {
    few_are_all_open(kept)
    few_are_all_open(all)
    return
  }

  removal_takes_one_half(first, earlier)
  half_stays_below(first, left_open(earlier), kept[kept.size - 1])
  popping_leaves_one(left_open(earlier), kept[kept.size - 1])
}

proof fn few_are_all_open(strains: [Strain]) {
  require strains.size <= 3
  decreases strains.size

  claim left_open(strains) == strains and closed_cycles(strains).size == 0

  if strains.size > 0 { few_are_all_open(strains[..strains.size - 1]) }
}

proof fn popping_leaves_one(stack: [Strain], strain: Strain) {
  require stack.size > 0
  decreases stack.size

  claim popped(stack, strain).size > 0

  if closes(stack, strain) { popping_leaves_one(stack[..stack.size - 2], strain) }
}

proof fn shedding_keeps_large_cycles(original: [Strain], kept: [Strain], halves: Int, cutoff: Int) {
  require sheds_to(original, kept, halves, cutoff)
  decreases halves

  claim has_large_cycles(original, kept, cutoff)
  claim keeps_large_halves(original, kept, halves, cutoff)

  if halves == 0 {
    thinning_keeps_large_cycles(original, kept, cutoff)
    return
  }

  first = last_shed(original, kept, halves, cutoff)
  shedding_keeps_large_cycles(original, [first] + kept, halves - 1, cutoff)
  removal_takes_one_half(first, kept)
  open = left_open(original)
  prove open[halves - 1..] == [first] + left_open(kept)
  prove open[halves..] == open[halves - 1..][1..]
  prove open[halves - 1] == first and open[halves] == kept[0]
}

proof fn shedding_keeps_span(
  strain: Strain,
  original: [Strain],
  kept: [Strain],
  halves: Int,
  cutoff: Int,
) {
  require sheds_to(original, kept, halves, cutoff), is_spanned(strain, original)
  decreases halves

  claim is_spanned(strain, kept)

  if halves == 0 {
    thinning_keeps_span(strain, original, kept, cutoff)
    return
  }

  first = last_shed(original, kept, halves, cutoff)
  shedding_keeps_span(strain, original, [first] + kept, halves - 1, cutoff)
  prove min(kept[0], kept[1]) < first < max(kept[0], kept[1])
}

proof fn order_survives_a_half(first: Strain, kept: [Strain], original: [Strain]) {
  require is_in_order([first] + kept, original)
  decreases original.size

  claim is_in_order(kept, original)

  if kept.size == 0 or original.size == 0 { return }
  earlier = original[..original.size - 1]
  if is_in_order([first] + kept, earlier) {
    order_survives_a_half(first, kept, earlier)
  } else {
    prove ([first] + kept)[..kept.size] == [first] + kept[..kept.size - 1]
    order_survives_a_half(first, kept[..kept.size - 1], earlier)
  }
}

proof fn shedding_keeps_order(original: [Strain], kept: [Strain], halves: Int, cutoff: Int) {
  require sheds_to(original, kept, halves, cutoff)
  decreases halves

  claim is_in_order(kept, original)

  if halves == 0 {
    thinning_keeps_order(original, kept, cutoff)
    return
  }

  first = last_shed(original, kept, halves, cutoff)
  shedding_keeps_order(original, [first] + kept, halves - 1, cutoff)
  order_survives_a_half(first, kept, original)
}
