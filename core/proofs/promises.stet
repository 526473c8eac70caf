// Why taking out one closed cycle changes nothing else that the promises speak of.

part of promises

pub spec fn has_no_cycle(strains: [Strain]) -> Bool {
  opaque

  every i in 3..strains.size {
    not encloses(strains[i - 3], strains[i - 2], strains[i - 1], strains[i])
  }
}

pub proof fn popping_ends(stack: [Strain], strain: Strain) {
  decreases stack.size

  claim not closes(popped(stack, strain), strain)
  claim stack.size == popped(stack, strain).size + 2 * closed_by(stack, strain).size

  if closes(stack, strain) { popping_ends(stack[..stack.size - 2], strain) }
}

pub proof fn all_are_closed_or_open(reversals: [Strain]) {
  decreases reversals.size

  claim reversals.size == left_open(reversals).size + 2 * closed_cycles(reversals).size

  if reversals.size == 0 { return }
  all_are_closed_or_open(reversals[..reversals.size - 1])
  popping_ends(left_open(reversals[..reversals.size - 1]), reversals[reversals.size - 1])
}

pub proof fn start_has_no_cycle(stack: [Strain], size: Int) {
  require has_no_cycle(stack), 0 <= size <= stack.size

  claim has_no_cycle(stack[..size])
  claim size == stack.size or not closes(stack[..size], stack[size])
}

pub proof fn open_swings_have_no_cycle(reversals: [Strain]) {
  decreases reversals.size

  claim has_no_cycle(left_open(reversals))

  if reversals.size == 0 { return }
  earlier = reversals[..reversals.size - 1]
  open_swings_have_no_cycle(earlier)
  popping_ends(left_open(earlier), reversals[reversals.size - 1])
}

// `d` goes further than `b`, so it first closes all that `b` does.
pub proof fn further_closes_more(stack: [Strain], b: Strain, c: Strain, d: Strain) {
  require stack.size > 0, encloses(stack[stack.size - 1], b, c, d)
  decreases stack.size

  spec rest = popped(stack, b)

  claim rest.size > 0 and encloses(rest[rest.size - 1], b, c, d)
  claim popped(stack, d) == popped(rest, d)
  claim closed_by(stack, d) == closed_by(stack, b) + closed_by(rest, d)

  if closes(stack, b) { further_closes_more(stack[..stack.size - 2], b, c, d) }
}

// The cycle is closed by `d`, unless `c` ties with the top of the stack and closes an equal one.
pub proof fn cycle_closes_once(stack: [Strain], b: Strain, c: Strain, d: Strain) {
  require stack.size > 0, encloses(stack[stack.size - 1], b, c, d), has_no_cycle(stack)

  spec after_c = popped(stack + [b], c) + [c]

  claim popped(after_c, d) == popped(stack, d)
  claim closed_by(stack + [b], c) + closed_by(after_c, d)
    == [Cycle { valley: min(b, c), peak: max(b, c) }] + closed_by(stack, d)
}

pub proof fn count_goes_on(reversals: [Strain], at: Int) {
  require 0 <= at < reversals.size

  spec stack = left_open(reversals[..at])

  claim left_open(reversals[..at + 1]) == popped(stack, reversals[at]) + [reversals[at]]
  claim closed_cycles(reversals[..at + 1])
    == closed_cycles(reversals[..at]) + closed_by(stack, reversals[at])
}

pub proof fn removal_takes_one_cycle(strains: [Strain], at: Int, cutoff: Int, cycle: Cycle) {
  require is_small_cycle(strains, at, cutoff)
  decreases strains.size

  spec kept = without_cycle(strains, at)
  spec b = strains[at + 1]
  spec c = strains[at + 2]

  claim left_open(kept) == left_open(strains)
  claim closed_cycles(strains).count_of(cycle)
    == closed_cycles(kept).count_of(cycle)
      + Int(cycle == Cycle { valley: min(b, c), peak: max(b, c) })

  if strains.size > at + 4 {
    earlier = strains[..strains.size - 1]
    removal_takes_one_cycle(earlier, at, cutoff, cycle)
    prove without_cycle(earlier, at) == kept[..kept.size - 1]
    prove kept[kept.size - 1] == strains[strains.size - 1]
    return
  }

  (stack, d) = (left_open(strains[..at + 1]), strains[at + 3])
  count_goes_on(strains, at)
  count_goes_on(strains, at + 1)
  count_goes_on(strains, at + 2)
  count_goes_on(strains, at + 3)
  count_goes_on(kept, at + 1)
  prove strains[..at + 4] == strains and kept[..at + 2] == kept
  prove kept[..at + 1] == strains[..at + 1] and kept[at + 1] == d
  open_swings_have_no_cycle(strains[..at + 1])
  further_closes_more(stack, b, c, d)
  start_has_no_cycle(stack, popped(stack, b).size)
  cycle_closes_once(popped(stack, b), b, c, d)
}

pub proof fn thinning_keeps_large_cycles(original: [Strain], kept: [Strain], cutoff: Int) {
  require thins_to(original, kept, cutoff)
  decreases original.size

  claim keeps_large_cycles(original, kept, cutoff)

  if original == kept { return }
  at = first_cycle(original, kept, cutoff)
  shorter = without_cycle(original, at)
  thinning_keeps_large_cycles(shorter, kept, cutoff)
  prove every cycle: Cycle {
    if cycle.peak - cycle.valley > cutoff {
      closed_cycles(shorter).count_of(cycle) == closed_cycles(original).count_of(cycle)
    }
  } by {
    removal_takes_one_cycle(original, at, cutoff, cycle)
  }
}

proof fn thinning_keeps_span(strain: Strain, original: [Strain], kept: [Strain], cutoff: Int) {
  require thins_to(original, kept, cutoff), is_spanned(strain, original)
  decreases original.size

  claim is_spanned(strain, kept)

  if original == kept { return }
  at = first_cycle(original, kept, cutoff)
  shorter = without_cycle(original, at)
  thinning_keeps_span(strain, shorter, kept, cutoff)
}

pub proof fn reversals_zigzag(start: [Strain], readings: [Strain]) {
  require zigzags(start)
  decreases readings.size

  claim zigzags(followed_by(start, readings))

  if readings.size == 0 { return }
  reversals_zigzag(start, readings[..readings.size - 1])
}

proof fn reversals_span_readings(readings: [Strain], at: Int) {
  require 0 <= at < readings.size
  decreases readings.size

  claim is_spanned(readings[at], reversals_of(readings))

  if at == readings.size - 1 { return }
  reversals_span_readings(readings[..readings.size - 1], at)
}

proof fn order_survives_a_cycle(kept: [Strain], strains: [Strain], at: Int) {
  require 0 <= at <= strains.size - 2, is_in_order(kept, strains[..at] + strains[at + 2..])
  decreases strains.size

  claim is_in_order(kept, strains)

  (shorter, earlier) = (strains[..at] + strains[at + 2..], strains[..strains.size - 1])
  if kept.size == 0 { return }
  if at == strains.size - 2 { return }

  if is_in_order(kept, shorter[..shorter.size - 1]) {
    order_survives_a_cycle(kept, earlier, at)
  } else {
    order_survives_a_cycle(kept[..kept.size - 1], earlier, at)
  }
}

proof fn thinning_keeps_order(original: [Strain], kept: [Strain], cutoff: Int) {
  require thins_to(original, kept, cutoff)
  decreases original.size

  claim is_in_order(kept, original)

  if original == kept { return }

  at = first_cycle(original, kept, cutoff)
  thinning_keeps_order(without_cycle(original, at), kept, cutoff)
  order_survives_a_cycle(kept, original, at + 1)
}

pub proof fn closed_cycles_stay(strains: [Strain], size: Int) {
  require 0 <= size <= strains.size
  decreases strains.size - size

  claim closed_cycles(strains[..size]).size <= closed_cycles(strains).size

  if size == strains.size { return }
  closed_cycles_stay(strains, size + 1)
}

pub proof fn stack_zigzags(strains: [Strain], at: Int) {
  require zigzags(strains), 0 <= at < strains.size

  claim zigzags(left_open(strains[..at]) + [strains[at]])

  counting_thins(strains, at)
  thinning.thins_before(strains[..at], left_open(strains[..at]), [strains[at]], max_range)
  thinning.thinning_keeps_shape(
    strains[..at] + [strains[at]],
    left_open(strains[..at]) + [strains[at]],
    max_range,
  )
}

proof fn counting_thins(strains: [Strain], size: Int) {
  require 0 <= size <= strains.size
  decreases size

  claim thins_to(strains[..size], left_open(strains[..size]), max_range)

  if size == 0 { return }
  (stack, last) = (left_open(strains[..size - 1]), strains[size - 1])
  counting_thins(strains, size - 1)
  thinning.thins_before(strains[..size - 1], stack, [last], max_range)
  popping_thins(stack, last)
  thinning.thins_twice(
    strains[..size],
    stack + [last],
    popped(stack, last) + [last],
    max_range,
    max_range,
  )
}

proof fn popping_thins(stack: [Strain], strain: Strain) {
  decreases stack.size

  claim thins_to(stack + [strain], popped(stack, strain) + [strain], max_range)

  if not closes(stack, strain) { return }
  popping_thins(stack[..stack.size - 2], strain)
}
