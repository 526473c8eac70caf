// A closed cycle makes no difference to the count, and where there's none, every swing counts from
// one end or the other.

part of extremes

pub spec data Walk {
  count: Int = 0,
  ahead: Int = 0,
  behind: Int = 0,
  is_newest_ahead: Bool = false,
}

spec fn Walk.after(self, range: Int) -> Walk {
  Walk {
    count: @count + Int(range > @ahead and not @is_newest_ahead),
    ahead: @behind + range,
    behind: max(@ahead - range, 0),
    is_newest_ahead: range <= @ahead and not @is_newest_ahead,
  }
}

pub spec fn walk(strains: [Strain], swings: Int) -> Walk {
  decreases swings

  claim 0 <= result.count <= max(swings, 0) and result.ahead >= 0 and result.behind >= 0

  if swings <= 0 {
    Walk {}
  } else {
    walk(strains, swings - 1).after(range_at(strains, swings - 1))
  }
}

proof fn extremes_are_strains(strains: [Strain], at: Int) {
  require zigzags(strains), 0 <= at < strains.size - 1
  decreases at

  spec now = walk(strains, at)
  spec rises = strains[at] < strains[at + 1]

  claim Int(strains[at]) + (if rises { now.ahead } else { now.behind }) <= i16.max_value()
  claim Int(strains[at]) - (if rises { now.behind } else { now.ahead }) >= i16.min_value()

  if at == 0 { return }
  extremes_are_strains(strains, at - 1)
}

proof fn cycle_changes_no_walk(strains: [Strain], at: Int, swings: Int) {
  require is_small_cycle(strains, at, no_cycle), 0 <= swings < strains.size - 2
  decreases swings

  claim walk(without_cycle(strains, at), swings)
    == walk(strains, if swings <= at { swings } else { swings + 2 })

  if swings == 0 { return }
  cycle_changes_no_walk(strains, at, swings - 1)
}

proof fn growing_swings_count(strains: [Strain], growing: Int, swings: Int) {
  require 0 <= growing <= swings
  require every i in 0..growing { range_at(strains, i - 1) < range_at(strains, i) }
  decreases swings

  claim walk(strains, swings).count >= growing
  claim walk(strains, growing) == Walk { count: growing, ahead: range_at(strains, growing - 1) }

  if swings > 0 {
    growing_swings_count(strains, min(growing, swings - 1), swings - 1)
  }
}

// Returns how many of the first swings grow. With no cycle among them, the others all shrink.
spec fn growing_part(strains: [Strain], swings: Int) -> Int {
  opaque

  require zigzags(strains), smallest_cycle(strains) == no_cycle, 0 <= swings < strains.size
  decreases swings

  claim min(1, swings) <= result <= swings
  claim every i in 0..result { range_at(strains, i - 1) < range_at(strains, i) }
  claim every i in result..swings - 1 { range_at(strains, i + 1) < range_at(strains, i) }
  claim result == swings or range_at(strains, swings - 1) <= range_at(strains, swings - 2)

  if swings == 0 { return 0 }
  thinning.zigzag_turns(strains, swings)
  if swings >= 3 {
    thinning.closed_by_ranges(strains, swings - 3)
    if is_small_cycle(strains, swings - 3, no_cycle) {
      pile.none_is_smaller(strains, swings - 3, no_cycle)
    }
  }

  growing = growing_part(strains, swings - 1)
  if growing == swings - 1 and range_at(strains, swings - 2) < range_at(strains, swings - 1) {
    swings
  } else {
    growing
  }
}

proof fn reversal_zigzags(strains: [Strain]) {
  require zigzags(strains)

  claim zigzags(strains.reversed())
}

pub proof fn open_reversals_are_extremes(strains: [Strain]) {
  require zigzags(strains), strains.size > 0
  decreases strains.size

  spec swings = strains.size - 1

  claim strains.size - 2 * promises.closed_cycles(strains).size
    <= 1 + walk(strains, swings).count + walk(strains.reversed(), swings).count
  claim zigzags(strains.reversed())

  reversal_zigzags(strains)
  if smallest_cycle(strains) == no_cycle {
    growing = growing_part(strains, swings)
    growing_swings_count(strains, growing, swings)
    prove every i in -1..swings {
      range_at(strains.reversed(), i) == range_at(strains, swings - 1 - i)
    }

    growing_swings_count(strains.reversed(), swings - growing, swings)
    return
  }

  at = pile.smallest_at(strains)
  shorter = without_cycle(strains, at)
  open_reversals_are_extremes(shorter)
  promises.removal_takes_one_cycle(strains, at, no_cycle, Cycle { valley: 0, peak: 0 })
  promises.all_are_closed_or_open(shorter)
  cycle_changes_no_walk(strains.reversed(), swings - 3 - at, swings - 2)
  prove without_cycle(strains.reversed(), swings - 3 - at) == shorter.reversed()
}
