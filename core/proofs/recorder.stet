// Taking the survivors of a sieve, and then its cycles, comes to the same as taking the readings.

part of recorder

// Whether `after` has had the first `count` survivors, and none of the sieved cycles.
spec fn Recorder.has_skimmed(self, after: Recorder, sifting: Sifting, count: Int) -> Bool {
  0 <= count <= sifting.strains.size
    and after.is_sound()
    and after.has_moved()
    and after.history.has_memory_of(@history)
    and after.reversals_seen() <= @reversals_seen() + count
    and @skimmed(sifting, count, after.latest.strain).leads_to([], after.summary())
}

spec fn Recorder.skimmed(self, sifting: Sifting, count: Int, latest: Strain) -> Summary {
  require 0 <= count <= sifting.strains.size

  Summary { ..@summary(), strains: @history.strains() + sifting.strains[..count] + [latest] }
}

// Whether `after` stopped at the end of the window, or at a survivor that was refused.
spec fn Recorder.skims_to(
  self,
  after: Recorder,
  sifting: Sifting,
  window: [Strain],
  taken: Int,
) -> Bool {
  0 <= taken < window.size
    and after.latest.time == @latest.time + taken
    and after.latest.strain == window[taken]
    and if taken == window.size - 1 {
      @has_skimmed(after, sifting, sifting.strains.size)
    } else {
      sifting.offsets.find_where(offset => offset == taken) is some(index)
        and @has_skimmed(after, sifting, index)
    }
}

proof fn skimming_starts(start: Recorder, sifting: Sifting, window: [Strain]) {
  spec was_rising = start.trend is :rising
  spec cutoff = start.history.tally.largest

  require start.can_go_through(window), sifting.is_of(window, was_rising, cutoff)

  claim start.has_skimmed(start, sifting, 0)
    and start.is_short_of(sifting.strains.get(0) else window[window.size - 1])
  claim sieve.is_increasing(sifting.offsets) and sifting.strains.size < window.size
  claim every j in 0..sifting.offsets.size { sifting.offsets[j] < window.size - 1 }

  (all, found) = (reversals_in(window, was_rising, window.size - 1), turns_in(window, was_rising))
  thinning.thinning_keeps_shape(all, sifting.strains, cutoff)
  turns.trend_goes_on(
    window,
    was_rising,
    0,
    if all.size > 0 { marks.place(found, 0) } else { window.size - 1 },
  )
}

proof fn skimming_moves(
  start: Recorder,
  before: Recorder,
  after: Recorder,
  sifting: Sifting,
  count: Int,
) {
  spec strain = after.latest.strain

  require start.has_skimmed(before, sifting, count), before.is_short_of(strain)
  require before.leads_to([strain], after), after.reversals_seen() == before.reversals_seen()

  claim start.has_skimmed(after, sifting, count)

  earlier = start.skimmed(sifting, count, before.latest.strain)
  skimming_goes_on(earlier, before, after)
}

proof fn skimming_turns(
  start: Recorder,
  before: Recorder,
  after: Recorder,
  sifting: Sifting,
  count: Int,
) {
  spec strain = after.latest.strain

  require start.has_skimmed(before, sifting, count),
    sifting.strains.get(count) == before.latest.strain
  require before.leads_to([strain], after), not before.is_short_of(strain)

  claim start.has_skimmed(after, sifting, count + 1)

  earlier = start.skimmed(sifting, count, before.latest.strain)
  skimming_goes_on(earlier, before, after)
}

proof fn skimming_goes_on(skimmed: Summary, before: Recorder, after: Recorder) {
  spec strain = after.latest.strain

  require skimmed.leads_to([], before.summary()), before.leads_to([strain], after)
  require before.is_sound(), before.has_moved()

  claim Summary { ..skimmed, strains: thinning.extended(skimmed.strains, strain) }.leads_to(
    [],
    after.summary(),
  )
  claim thinning.turns_to(skimmed.strains, strain) != before.is_short_of(strain)

  thinning.leads_on(skimmed, [], before.summary(), [strain], after.summary())
}

proof fn sieved_cycles_add_up(
  start: Recorder,
  sifting: Sifting,
  window: [Strain],
  taken: Int,
  after: Recorder,
) {
  spec was_rising = start.trend is :rising
  spec cutoff = start.history.tally.largest
  spec cycles = count_below(sifting.cycles, sifting.cycles.size, taken)
  spec whole = Summary { ..after.summary(), tallied: after.summary().tallied + cycles }

  require start.can_go_through(window), sifting.is_of(window, was_rising, cutoff)
  require start.skims_to(after, sifting, window, taken)

  claim start.summary().leads_to(window[1..taken + 1], whole)
  claim after.reversals_seen() + 2 * cycles <= start.reversals_seen() + taken
    and cutoff <= whole.cutoff

  sieve.sifting_thins(sifting, window, was_rising, cutoff)
  turns.turns_are_reversals(start.history.strains(), window, was_rising, taken)
  count = sifting.offsets.find_where(offset => offset == taken) else sifting.strains.size
  all = reversals_in(window, was_rising, taken) + [window[taken]]
  kept = sifting.strains[..count] + [window[taken]]
  prove thins_to(all, kept, cutoff) and all.size == kept.size + 2 * cycles by {
    if taken == window.size - 1 {
      thinning.thins_before(
        reversals_in(window, was_rising, taken),
        sifting.strains,
        [window[taken]],
        cutoff,
      )
    } else {
      sieve.sifting_is_right_at(sifting, count, window, was_rising, cutoff)
      marks.selection_goes_on(window, turns_in(window, was_rising), taken)
      prove kept == sifting.strains[..count + 1]
    }
  }

  skimmed = start.skimmed(sifting, count, window[taken])
  thinning.thins_between(start.history.strains(), all, kept, [], cutoff)
  unfold skimmed.leads_to([], after.summary())
  thinning.sheds_twice(
    start.history.strains() + all,
    skimmed.strains,
    whole.strains,
    0,
    whole.halves - skimmed.halves,
    cutoff,
    whole.cutoff,
  )
}

pub proof fn points_are_summary(recorder: Recorder) {
  require recorder.is_sound()

  claim pile.is_course(recorder.points())
    and pile.strains_of(recorder.points()) == recorder.summary().strains
}
