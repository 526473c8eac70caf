// Finds the reversals in a run of readings, and puts them in the history.

part proofs/recorder

import ./archive { Archive, in_ticks }
import ./history { History, Guarantee }
import ./marks
import ./packed
import ./pile { can_follow }
import ./promises { is_count_of }
import ./rainflow { CycleCounter, Cycles, Point, Reversal, Strain, max_time }
import ./sieve { Sieve, Sifting, count_below }
import ./thinning { Summary, sheds_to, thins_to }
import ./turns { heads_for, reversals_in, turns_in }

// Which way the strain last moved. It's `level` until two readings have differed.
pub type Trend = no_readings | level | rising | falling

pub data Recorder {
  trend: Trend = :no_readings,

  // The newest reading, which joins the history if the strain turns there.
  latest: Reversal = Reversal { time: 0, strain: 0 },

  history: History,
}

pub fn Recorder.has_moved(self) -> Bool { @trend is :rising | :falling }

// The reversals, and then the newest reading.
pub spec fn Recorder.points(self) -> [Point] {
  if @trend is :no_readings {
    []
  } else {
    @history.points() + [in_ticks(@latest, @history.older.tick)]
  }
}

pub spec fn Recorder.summary(self) -> Summary {
  Summary {
    strains: if @trend is :no_readings { [] } else { @history.strains() + [@latest.strain] },
    tallied: @history.tally.cycles(),
    halves: @history.halves.cycles(),
    cutoff: @history.tally.largest,
  }
}

pub spec fn Recorder.is_sound(self) -> Bool {
  @history.is_sound()
    and can_follow(@history.points(), in_ticks(@latest, @history.older.tick))
    and if @has_moved() {
      heads_for(@history.strains(), @latest.strain, @trend is :rising)
    } else {
      @history.size == 0
    }
}

pub spec fn Recorder.reversals_seen(self) -> Int {
  @history.reversals_seen() + Int(@trend is not :no_readings)
}

pub spec fn Recorder.is_sure(self, guarantee: Guarantee) -> Bool {
  @history.is_sure(guarantee, @latest.time)
}

pub spec fn Recorder.refuses(self, strain: Strain) -> Bool {
  @history.refuses(@latest.strain, strain)
}

// Whether `after` is what this recorder may become by accepting these readings.
pub spec fn Recorder.leads_to(self, readings: [Strain], after: Recorder) -> Bool {
  after.is_sound()
    and after.history.has_memory_of(@history)
    and @summary().leads_to(readings, after.summary())
    and after.reversals_seen() <= @reversals_seen() + readings.size
    and (after.has_moved() or not @has_moved())
}

// The same, for the first `taken` readings in a window that starts with the latest.
pub spec fn Recorder.advances_to(self, after: Recorder, window: [Strain], taken: Int) -> Bool {
  0 <= taken < window.size
    and @leads_to(window[1..taken + 1], after)
    and after.latest.time == @latest.time + taken
    and after.latest.strain == window[taken]
}

// Whether it kept any guarantee that covered the readings up to this time.
pub spec fn Recorder.keeps_guarantees(self, after: Recorder, time: Int) -> Bool {
  every guarantee: Guarantee {
    if @is_sure(guarantee) and time <= guarantee.until {
      after.latest.time == time and after.is_sure(guarantee)
    }
  }
}

// Whether a window starts with the latest reading, and the counts and the clock can take the rest.
pub spec fn Recorder.can_go_through(self, window: [Strain]) -> Bool {
  @is_sound()
    and @has_moved()
    and window.first() == @latest.strain
    and max(@reversals_seen(), @latest.time) + window.size - 1 <= max_time
}

// Returns false, and changes nothing, if the history is full.
pub inline fn Recorder.add(edit self, reading: Reversal) -> Bool {
  proved require @is_sound(),
    @reversals_seen() < max_time,
    @trend is :no_readings or @latest.time <= reading.time

  claim never panics
  claim result or (identical(self, old self) and @refuses(reading.strain))
  claim not result or ((old self).leads_to([reading.strain], self) and @latest == reading)
  claim if result and old @trend is not :no_readings and reading.strain != old @latest.strain {
    @has_moved() and (@trend is :rising) == (reading.strain > old @latest.strain)
  }

  claim reading.time <= old @latest.time or (old self).keeps_guarantees(self, reading.time)

  proof if @latest.time <= reading.time {
    archive.ticks_keep_pace(@latest, reading, @history.older.tick)
  }

  if @trend is :no_readings {
    @trend = :level
  } else if reading.strain != @latest.strain {
    trend = if reading.strain > @latest.strain { Trend.rising } else { :falling }
    if trend != @trend and not @history.push(@latest, reading.strain) { return false }
    proof if trend != @trend {
      thinning.shedding_keeps_shape(
        (old self).summary().strains + [reading.strain],
        @history.strains() + [reading.strain],
        @summary().halves - (old self).summary().halves,
        @history.tally.largest,
      )
      thinning.zigzag_grows((old @history).strains(), @latest.strain)
      thinning.zigzag_grows((old self).summary().strains, reading.strain)
      thinning.zigzag_grows(@history.strains(), reading.strain)
    }

    @trend = trend
  }

  @latest = reading
  prove sheds_to(
    thinning.extended((old self).summary().strains, reading.strain),
    @summary().strains,
    @summary().halves - (old self).summary().halves,
    @history.tally.largest,
  ) by {
    if not thinning.turns_to((old self).summary().strains, reading.strain) {
      prove thinning.extended((old self).summary().strains, reading.strain) == @summary().strains
    }
  }

  proof thinning.leads_by_one((old self).summary(), reading.strain, @summary())
  true
}

// `window` is the latest reading, followed by some whole blocks of new ones. Returns how many of
// those it took before the history was full.
pub fn Recorder.add_run(edit self, window: [Strain]) -> Size {
  proved require @can_go_through(window),
    window.size % turns.block_size == 1,
    window.size <= sieve.max_run_size + 1

  claim never panics
  claim (old self).advances_to(self, window, result)
  claim result == window.size - 1 or @refuses(window[result + 1])
  claim (old self).keeps_guarantees(self, old @latest.time + window.size - 1)

  var scratch = Sieve.new()
  scratch.sift(window, @trend is :rising, @history.cutoff())
  taken = @add_survivors(scratch, window)

  // The cycles are tallied last, so that those after a refusal can be left out.
  spec stacked = self
  spec cycles = scratch.sifting().cycles
  proof sieved_cycles_add_up(old self, scratch.sifting(), window, taken, stacked)
  for i in 0..scratch.cycle_count {
    invariant @history.is_sound() and @history.points() == stacked.history.points()
    invariant @history.has_memory_of(stacked.history)
      and @history.tally.largest == stacked.history.tally.largest
    invariant @history.tally.cycles()
      == stacked.history.tally.cycles() + count_below(cycles, i, taken)

    if scratch.cycle_offsets[i] < taken { @history.count_removed(scratch.cycle_ranges[i]) }
  }

  taken
}

inline fn Recorder.add_survivors(edit self, scratch: Sieve, window: [Strain]) -> Size {
  spec was_rising = old @trend is :rising
  spec cutoff = old @history.tally.largest

  proved require @can_go_through(window), scratch.has_sifted(window, was_rising, cutoff)

  claim result == window.size - 1 or @refuses(window[result + 1])
  claim (old self).skims_to(self, scratch.sifting(), window, result)
  claim (old self).keeps_guarantees(self, old @latest.time + window.size - 1)

  start = @latest.time
  spec sifting = scratch.sifting()
  proof skimming_starts(self, sifting, window)
  for index, offset in scratch.offsets[..scratch.size] {
    invariant (old self).has_skimmed(self, sifting, index)
      and (old self).keeps_guarantees(self, @latest.time)
    invariant @latest.time
      == start + if index == 0 { 0 } else { Int(sifting.offsets[index - 1]) + 1 }
    invariant @is_short_of(sifting.strains.get(index) else window[window.size - 1])
    invariant (@trend is :rising) == (was_rising == (index % 2 == 0))

    proof {
      turns.turns_zigzag(window, was_rising, offset)
      sieve.sifting_is_right_at(sifting, index, window, was_rising, cutoff)
    }

    spec earlier = self
    @move_to(Reversal { time: start + offset, strain: window[offset] })
    proof skimming_moves(old self, earlier, self, sifting, index)
    spec at_turn = self
    if not @add(Reversal { time: start + offset + 1, strain: window[Int(offset) + 1] }) {
      return offset
    }

    proof skimming_turns(old self, at_turn, self, sifting, index)
  }

  spec earlier = self
  @move_to(Reversal { time: start + window.size - 1, strain: window[window.size - 1] })
  proof skimming_moves(old self, earlier, self, sifting, scratch.size)
  window.size - 1
}

// Whether the strain could go on to this one without turning.
pub spec fn Recorder.is_short_of(self, strain: Strain) -> Bool {
  if @trend is :rising {
    @latest.strain <= strain
  } else {
    @trend is :falling and @latest.strain >= strain
  }
}

// Makes a reading the latest, when the strain hasn't turned on its way there.
pub fn Recorder.move_to(edit self, reading: Reversal) {
  proved require @is_sound(), @is_short_of(reading.strain), @latest.time <= reading.time

  claim (old self).leads_to([reading.strain], self)
    and identical(self, Recorder { ..old self, latest: reading })

  @latest = reading
}

pub fn Recorder.size(self) -> Int { @history.size + Int(@trend is not :no_readings) }

// Returns how many reversals follow those that are packed. The last is the latest reading.
pub fn Recorder.unpacked_size(self) -> Int { @size() - @history.older.size }

pub fn Recorder.unpacked(self, index: Size) -> Reversal {
  proved require @is_sound(), index < @unpacked_size()

  claim in_ticks(result, @history.older.tick) == @points()[@history.older.size + index]

  if index < @history.unpacked_size() { @history.unpacked(index) } else { @latest }
}

// Returns the rainflow count of the reversals.
pub inline fn Recorder.cycles(self) -> Cycles {
  spec all = @summary().strains

  proved require @is_sound()

  claim never panics
  claim is_count_of(result, all)

  proof points_are_summary(self)
  older = @history.older
  var counter = CycleCounter.new(@size())
  older.each_strain((index, strain) => {
    invariant 0 <= index <= older.size and counter.has_counted(all[..index])

    prove strain == all[index]
    proof promises.count_goes_on(all, index)
    proof promises.stack_zigzags(all, index)
    counter.push(strain)
  })

  for index in older.size..@size() {
    invariant counter.has_counted(all[..index])

    strain = @unpacked(index - older.size).strain
    prove strain == all[index]
    proof promises.count_goes_on(all, index)
    proof promises.stack_zigzags(all, index)
    counter.push(strain)
  }

  prove all[..@size()] == all
  counter.finish()
}

// Packs the history and the latest reading into a new archive.
pub fn Recorder.archived(self) -> Archive {
  proved require @is_sound()

  claim result.points() == @points() and result.tick == @history.older.tick and result.is_tight()

  var reversals = @history.archived(extra: 1)
  proof if @trend is not :no_readings {
    packed.bytes_grow(@points(), @history.older.size, @history.size + 1)
  }

  if @trend is not :no_readings { reversals.push_into_room(@latest) }
  reversals
}
