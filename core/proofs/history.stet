// The steps of a push, put together.

part of history

spec fn points_in(older: Archive, recent: [Reversal; recent_size], size: Size) -> [Point] {
  opaque

  claim result.size == size
  claim every i in 0..size {
    result[i]
      == if i < older.size {
        older.points()[i]
      } else {
        in_ticks(recent[i % recent_size], older.tick)
      }
  }

  range_list(0, size).map(i => if i < older.size {
    older.points()[i]
  } else {
    in_ticks(recent[i % recent_size], older.tick)
  })
}

spec fn History.thins_to(self, after: History) -> Bool {
  thins_to(@strains(), after.strains(), after.tally.largest)
    and after.reversals_seen() == @reversals_seen()
    and after.halves == @halves
    and after.tally.largest >= @tally.largest
    and after.has_memory_of(self)
    and (@size == 0 or (after.size > 0 and after.points()[after.size - 1] == @points()[@size - 1]))
    and every since: Time { burden(after.points(), since) <= burden(@points(), since) }
}

spec fn History.sheds_to(self, after: History) -> Bool {
  count = after.halves.cycles() - @halves.cycles()
  sheds_to(@strains(), after.strains(), count, after.tally.largest)
    and 0 <= count <= @size - 2
    and after.points() == @points()[count..]
    and after.reversals_seen() == @reversals_seen()
    and after.tally.largest >= @tally.largest
    and after.has_memory_of(self)
}

pub proof fn next_point(points: [Point], at: Int) {
  require is_course(points), 0 <= at < points.size

  claim can_follow(points[..at], points[at]) and points[..at] + [points[at]] == points[..at + 1]
}

pub proof fn full_is_never_sure(history: History, guarantee: Guarantee, reversal: Reversal) {
  require history.is_sound(), not history.has_free_slot()
  require can_follow(history.points(), in_ticks(reversal, history.older.tick))

  claim not history.is_sure(guarantee, reversal.time) or reversal.time >= guarantee.until

  if reversal.time < guarantee.since { return }
  archive.ticks_keep_pace(
    Reversal { time: guarantee.since, strain: 0 },
    reversal,
    history.older.tick,
  )
  burdens.burden_holds_open_swings(history.points(), history.tick_at(guarantee.since))
  packed.bytes_grow(history.points(), history.older.size + 1, history.size)
}

proof fn placing_is_taking(before: History, point: Point, next: Strain, after: History) {
  spec cutoff = before.tally.largest

  require before.is_sound(),
    before.can_take(point, next),
    after.pile() == before.pile().stacked(point, cutoff)
  require after.halves == before.halves
  require after.smallest() == min(
    before.smallest(),
    top_cycle(strains_of(before.points()[..after.size - 1]), point.strain),
  )

  claim before.takes(point, next, after) and after.knows_smallest(after.tally.largest)
  claim closed_cycles(before.strains()).size <= closed_cycles(after.strains()).size

  pile.stacking_thins(before.pile(), point, cutoff)
  pile.smallest_after_stacking(before.pile(), point, cutoff)
  thinning.thins_before(before.strains() + [point.strain], after.strains(), [next], cutoff)
  burdens.large_cycles_stay_closed(before.strains(), [point.strain], after.strains(), cutoff)
}

proof fn taking_then_thinning(
  before: History,
  point: Point,
  next: Strain,
  placed: History,
  after: History,
) {
  require before.takes(point, next, placed), placed.thins_to(after)

  claim before.takes(point, next, after)

  thinning.thins_before(placed.strains(), after.strains(), [next], after.tally.largest)
  thinning.sheds_twice(
    before.strains() + [point.strain] + [next],
    placed.strains() + [next],
    after.strains() + [next],
    placed.halves.cycles() - before.halves.cycles(),
    0,
    placed.tally.largest,
    after.tally.largest,
  )
}

proof fn shedding_then_taking(
  before: History,
  shed: History,
  point: Point,
  next: Strain,
  after: History,
) {
  require before.sheds_to(shed), shed.takes(point, next, after)

  claim before.takes(point, next, after)

  (count, cutoff) = (shed.halves.cycles() - before.halves.cycles(), shed.tally.largest)
  thinning.sheds_before(before.strains(), shed.strains(), [point.strain], count, cutoff)
  thinning.sheds_twice(
    before.strains() + [point.strain] + [next],
    shed.strains() + [point.strain] + [next],
    after.strains() + [next],
    count,
    after.halves.cycles() - shed.halves.cycles(),
    cutoff,
    after.tally.largest,
  )
}

// If `next` went further and still closed nothing, every swing would be growing, and could go.
proof fn refusal_is_no_extreme(history: History, point: Point, next: Strain) {
  spec strains = history.strains()
  spec size = history.size

  require history.is_sound(), not history.has_free_slot(), history.can_take(point, next)
  require top_cycle(strains, point.strain) == no_cycle
  require not is_closed(strains[size - 2], strains[size - 1], point.strain, next)
  require not can_shed(history.points(), history.older.size + 1, history.older.capacity())

  claim history.refuses(point.strain, next)

  thinning.zigzag_turns(strains, size - 1)
  if thinning.is_outgrown(strains, size - 3) { pile.growth_goes_back(strains, size - 3) }
}

proof fn placing_keeps_guarantee(
  before: History,
  reversal: Reversal,
  after: History,
  guarantee: Guarantee,
) {
  spec point = in_ticks(reversal, before.older.tick)

  require before.is_sound(),
    can_follow(before.points(), point),
    before.is_sure(guarantee, reversal.time)
  require after.pile() == before.pile().stacked(point, before.tally.largest),
    after.has_memory_of(before)

  claim after.is_sure(guarantee, reversal.time + 1)

  since = before.tick_at(guarantee.since)
  pile.course_grows(before.points(), point)
  burdens.burden_of_new_point(before.points(), point, since)
  burdens.stacking_adds_no_burden(before.pile(), point, [], before.tally.largest, since)
}

proof fn own_cycle_can_go(points: [Point], point: Point, next: Strain, cutoff: Int) {
  spec strains = strains_of(points)
  spec kept = points[..points.size - 1]

  require points.size >= 2, is_course(points), smallest_cycle(strains) == no_cycle
  require can_follow(points, point), turns_to(strains + [point.strain], next)
  require is_closed(strains[points.size - 2], strains[points.size - 1], point.strain, next)
  require distance(strains[points.size - 1], point.strain) <= cutoff

  claim is_course(kept) and smallest_cycle(strains_of(kept)) == no_cycle
  claim thins_to(strains + [point.strain] + [next], strains_of(kept) + [next], cutoff)
  claim kept[kept.size - 1].ticks <= point.ticks
}

pub proof fn restacking_thins(before: Pile, limit: StrainRange) {
  spec all = before.points
  spec after = Pile { ..before, points: [] }.stacked_all(all, limit)
  spec kept = after.points

  require is_course(all), all.size > 0

  claim thins_to(strains_of(all), strains_of(kept), after.cutoff)
  claim kept.size > 0 and kept[kept.size - 1] == all[all.size - 1]
  claim kept.size < all.size or strains_of(kept) == strains_of(all)
  claim kept.size - 2 * closed_cycles(strains_of(kept)).size
    == all.size - 2 * closed_cycles(strains_of(all)).size
  claim every since: Time { burden(kept, since) <= burden(all, since) }

  empty = Pile { ..before, points: [] }
  pile.stacking_all_thins(empty, all, all.size, limit)
  thinning.thinning_keeps_shape(strains_of(all), strains_of(kept), after.cutoff)
  promises.thinning_keeps_large_cycles(strains_of(all), strains_of(kept), after.cutoff)
  promises.all_are_closed_or_open(strains_of(all))
  prove every since: Time { burden(kept, since) <= burden(all, since) } by {
    burdens.stacking_all_adds_no_burden(empty, all, all.size, limit, since)
  }
}
