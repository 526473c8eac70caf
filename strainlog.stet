// Shrinks a strain history to its significant reversals, in a fixed amount of memory.
//
// The public calls are all here, apart from `save` in saved.stet and `restore` in restore.stet.
// terms.stet defines the words that their claims use.

pub module

part saved, restore, replay, logging, terms, proofs/strainlog

import crc
import cursor
import ./core/archive { Archive, Bookmark, stands_for }
import ./core/backlog { Backlog }
import ./core/burden
import ./core/fitting { overflows_below, thinned }
import ./core/format as formats { Format, magic_size }
import ./core/gauge as gauges { Gauge }
import ./core/histogram { Histogram }
import ./core/history { History, recent_size }
import ./core/intake as intakes { Intake }
import ./core/outages as outage_lists
import ./core/packed { Survey, bytes_for }
import ./core/pile { Pile, smallest_cycle, strains_of }
import ./core/promises
import ./core/rainflow { Point, max_range, max_time, no_cycle }
import ./core/recorder { Recorder, Trend }
import ./core/shortcut
import ./core/sieve { max_run_size }
import ./core/thinning { Summary }
import ./core/turns { block_size }
import ./core/varints

pub type Wait = intakes.Wait

pub type Strain = rainflow.Strain
pub type StrainRange = rainflow.StrainRange
pub type Time = rainflow.Time
pub type Tick = archive.Tick
pub type Reversal = rainflow.Reversal
pub type Cycle = rainflow.Cycle
pub type Cycles = rainflow.Cycles
pub type Bin = histogram.Bin
pub type Screen = intakes.Screen
pub type Outage = outage_lists.Outage
pub type Loss = outage_lists.Loss

pub type Refusal = full | out_of_time

Refusal is Shown {
  fn text(self) -> Text {
    match self {
      :full => "the log is full of swings that haven't closed"
      :out_of_time => "the log's clock has reached its limit"
    }
  }
}

pub type ScreenError = lowest_above_highest

ScreenError is Shown {
  fn text(self) -> Text { "the screen's lowest strain is above its highest" }
}

pub type StrainLog {
  // The time that the next reading will have.
  pub readonly now: Time = 0,

  backlog: Backlog,
  recorder: Recorder,
  intake: Intake = Intake.new(),
}
  // The readings that wait are sure to be accepted.
  claim @backlog.waits_for(@recorder, @now - @backlog.start)
    and @now - @backlog.start <= @backlog.limit

  // The backlog is closed during a wait.
  claim @intake.is_possible_at(@now)
    and (@backlog.limit == 0 or @intake.gauge(@now).wait_end <= @now)

// Makes an empty log with `bytes` of room for packed reversals. Times are rounded down to a
// multiple of `tick` sample periods, and a longer tick leaves room for more reversals.
pub fn StrainLog.new(bytes: Size, tick: Tick = 1) -> StrainLog {
  claim never panics
  claim terminates
  claim result.has_logged([]) and result.now == 0 and result.bytes() == bytes
  claim result.tick() == tick and result.gauge() == Gauge.new()

  StrainLog {
    backlog: Backlog.new(bytes, start: 0),
    recorder: Recorder { history: History.new(bytes, tick) },
  }
}

// Returns the number of sample periods that the replay's times are rounded down to a multiple of.
pub fn StrainLog.tick(self) -> Tick {
  claim never allocates
  claim never panics
  claim terminates

  @recorder.history.tick()
}

// Records the next reading, or screens it out. A refusal changes nothing.
pub inline fn StrainLog.add(edit self, strain: Strain) fails Refusal {
  claim never allocates
  claim never panics
  claim terminates
  claim if succeeds {
    (old self).takes([strain], self) and (@gauge().is_in_outage or @has_just_logged(strain))
  }

  claim if fails { identical(self, old self) }
  claim if fails :full { @refuses(strain) }
  claim if fails :out_of_time { @now == max_time }

  // As it's unsigned, one compare shows that it's a place in the backlog.
  waiting = u64.wrap(@waiting())

  // If these two shared a branch, a log with no screen would have to jump over the screen's code.
  if waiting < u64(@backlog.limit) and @intake.has_no_screen() {
    @backlog.put(Int(waiting), strain)
    @now += 1
    return
  }

  if waiting < u64(@backlog.limit) and @intake.admit(strain) {
    @backlog.put(Int(waiting), strain)
    @now += 1
    return
  }

  @add_now(strain)
}

// Records many readings, faster than `add` would. It stops at one that's refused, and keeps those
// before it, so the change in `now` says how many it took. It carries on past those that are
// screened out.
pub inline fn StrainLog.add_all(edit self, readings: [Strain]) fails Refusal {
  claim never allocates
  claim never panics
  claim terminates
  claim 0 <= @now - old @now <= readings.size
    and (old self).takes(readings[..@now - old @now], self)
  claim succeeds == (@now == old @now + readings.size)
  claim if fails :full { @refuses(readings[@now - old @now]) }
  claim if fails :out_of_time { @now == max_time }

  if @can_wait(readings.size) and @intake.has_no_screen() {
    @let_wait(readings)
  } else if @can_wait(readings.size) and @intake.admit_few(readings) {
    @let_wait(readings)
  } else {
    @add_many(readings)
    return
  }

  proof admitting_is_taking(old self, readings, self)
}

// Records the next reading as `add` does. If the log has no room for it, it's counted in `loss()`
// instead, and the clock moves on. So this only fails at the clock's limit.
pub inline fn StrainLog.add_lossy(edit self, strain: Strain) fails Refusal {
  claim never allocates
  claim never panics
  claim terminates
  claim if old @now == max_time {
    fails :out_of_time and identical(self, old self)
  } else {
    succeeds and ((old self).takes([strain], self) or (old self).loses(strain, self))
  }

  @add(strain) catch :full { @lose(strain) }
}

// Records many readings as `add_all` does, but carries on past those that the log has no room for,
// and counts them in `loss()`. It only stops at the clock's limit.
pub inline fn StrainLog.add_all_lossy(edit self, readings: [Strain]) fails Refusal {
  claim never allocates
  claim never panics
  claim terminates
  claim @now == min(old @now + readings.size, max_time)
  claim (old self).takes_or_loses(readings[..@now - old @now], self)
  claim if old @now + readings.size > max_time { fails :out_of_time } else { succeeds }

  start = @now
  while @now - start < readings.size {
    invariant (old self).takes_or_loses(readings[..@now - start], self)
    invariant @now - start == readings.size or can_go_on(old self, self, readings, @now - start)
    decreases readings.size - (@now - start)

    @add_all(readings[@now - start..]) catch :full {
      spec full = self
      @lose(readings[@now - start])
      proof losing_goes_on(old self, full, self, readings, full.now - start)
    }
  }
}

// Lets sample periods pass with no readings, as when the logger sleeps in a siding.
pub fn StrainLog.skip(edit self, periods: Size) fails Refusal {
  claim never allocates
  claim never panics
  claim terminates
  claim if old @now + periods > max_time {
    fails :out_of_time and identical(self, old self)
  } else {
    succeeds and (old self).accepts([], self) and @now == old @now + periods
  }

  claim @gauge() == (old self).gauge().after_skip(periods)

  @pass_time(periods)
  @intake.note_skip(@now - periods, @now)
}

// Sets or replaces the screen. That ends any wait, and the next reading's step isn't tested.
pub fn StrainLog.set_screen(edit self, screen: Screen) fails ScreenError {
  claim never allocates
  claim never panics
  claim terminates
  claim if screen.lowest > screen.highest {
    fails and identical(self, old self)
  } else {
    succeeds and (old self).accepts([], self) and @gauge() == (old self).gauge().with_screen(screen)
  }

  if screen.lowest > screen.highest { fail :lowest_above_highest }
  @intake.set_screen(@now, screen)
}

// Removes any screen, and keeps the outages.
pub fn StrainLog.remove_screen(edit self) {
  claim never allocates
  claim never panics
  claim terminates
  claim (old self).accepts([], self) and @gauge() == (old self).gauge().with_screen(none)

  @intake.set_screen(@now, none)
}

pub fn StrainLog.screen(self) -> Screen? {
  claim never allocates
  claim never panics
  claim terminates
  claim result == @gauge().screen

  @intake.screen()
}

// Returns how many readings have been screened out.
pub fn StrainLog.screened_count(self) -> Int {
  claim never allocates
  claim never panics
  claim terminates
  claim result == @gauge().outages.sum(outage => outage.count)

  @intake.outages.listed().sum(outage => outage.count)
}

// Returns the outages, oldest first, with any that's still going on. There are 16 at most, since
// the two closest become one when a 17th begins.
pub fn StrainLog.outages(self) -> List<Outage> {
  claim never panics
  claim terminates
  claim result == @gauge().outages and result.size <= 16

  copy @intake.outages.listed()
}

// Describes all the readings that `add_lossy` and `add_all_lossy` have had no room for, if any.
pub fn StrainLog.loss(self) -> Loss? {
  claim never allocates
  claim never panics
  claim terminates
  claim result == @gauge().loss

  @intake.loss
}

// Lends `read` an iterator over the surviving reversals, and returns what `read` does. They come
// oldest first, and end with the newest reading.
//
// The iterator borrows the log's memory, which a call that changes the log can't return.
pub inline fn StrainLog.replay<R: Owned, E>(edit self, read: fn(Replay) -> R fails E) -> R fails E {
  claim never panics
  claim terminates
  claim (old self).catches_up_to(self)

  @catch_up()
  read(Replay.of(@recorder))
}

// Returns the rainflow count of the replay.
pub simd fn StrainLog.kept_cycles(edit self) -> Cycles {
  claim never panics
  claim terminates
  claim (old self).catches_up_to(self) and promises.is_count_of(result, @summary().strains)

  @catch_up()
  @recorder.cycles()
}

// Returns the range of the largest cycle or half cycle that has been removed, or 0 if none has.
// Every larger one is in the replay.
pub fn StrainLog.cutoff(edit self) -> StrainRange {
  claim never allocates
  claim never panics
  claim terminates
  claim (old self).catches_up_to(self) and result == @summary().cutoff

  @catch_up()
  @recorder.history.cutoff()
}

// Returns how many whole cycles have been removed.
pub fn StrainLog.tallied_count(edit self) -> Int {
  claim never allocates
  claim never panics
  claim terminates
  claim (old self).catches_up_to(self) and result == @summary().tallied

  @catch_up()
  @recorder.history.tally.total()
}

// Returns the removed whole cycles by range, smallest first, without the empty bins.
pub fn StrainLog.histogram(edit self) -> List<Bin> {
  claim never panics
  claim terminates
  claim (old self).catches_up_to(self) and result.sum(bin => bin.count) == @summary().tallied

  @catch_up()
  @recorder.history.tally.bins()
}

// Returns how many half cycles have been removed.
pub fn StrainLog.tallied_half_count(edit self) -> Int {
  claim never allocates
  claim never panics
  claim terminates
  claim (old self).catches_up_to(self) and result == @summary().halves

  @catch_up()
  @recorder.history.halves.total()
}

// Returns the removed half cycles by range. Its bins have the same edges as those of `histogram`.
pub fn StrainLog.half_histogram(edit self) -> List<Bin> {
  claim never panics
  claim terminates
  claim (old self).catches_up_to(self) and result.sum(bin => bin.count) == @summary().halves

  @catch_up()
  var halves = copy @recorder.history.halves
  halves.raise_to(@recorder.history.cutoff())
  halves.bins()
}
