// Shrinks a strain history to its significant reversals, in a fixed amount of memory.

pub module

part saved, restore, proofs/strainlog

import crc
import cursor
import ./core/archive { Archive, Bookmark, stands_for }
import ./core/backlog { Backlog }
import ./core/burden
import ./core/fitting { overflows_below, thinned }
import ./core/format as formats { Format, magic_size }
import ./core/gauge as gauges { Gauge }
import ./core/histogram { Histogram }
import ./core/history { History, recent_size }
import ./core/intake as intakes { Intake }
import ./core/outages as outage_lists
import ./core/packed { Survey, bytes_for }
import ./core/pile { Pile, smallest_cycle, strains_of }
import ./core/promises
import ./core/rainflow { Point, max_range, max_time, no_cycle }
import ./core/recorder { Recorder, Trend }
import ./core/shortcut
import ./core/sieve { max_run_size }
import ./core/thinning { Summary }
import ./core/turns { block_size }
import ./core/varints

pub type Wait = intakes.Wait

pub type Strain = rainflow.Strain
pub type StrainRange = rainflow.StrainRange
pub type Time = rainflow.Time
pub type Tick = archive.Tick
pub type Reversal = rainflow.Reversal
pub type Cycle = rainflow.Cycle
pub type Cycles = rainflow.Cycles
pub type Bin = histogram.Bin
pub type Screen = intakes.Screen
pub type Outage = outage_lists.Outage
pub type Loss = outage_lists.Loss

pub type Refusal = full | out_of_time

Refusal is Shown {
  fn text(self) -> Text {
    match self {
      :full => "the log is full of swings that haven't closed"
      :out_of_time => "the log's clock has reached its limit"
    }
  }
}

pub type ScreenError = lowest_above_highest

ScreenError is Shown {
  fn text(self) -> Text { "the screen's lowest strain is above its highest" }
}

// For fewer readings than this, setting up the shortcut takes longer than it saves.
const min_shortcut = 128

// The shortcut may have to sieve a run again, so runs only wait if there's room for this many.
const min_runs = 4

// While readings can't wait, the log asks again after this many.
const reopen_interval = 64

pub type StrainLog {
  // The time that the next reading will have.
  pub readonly now: Time = 0,

  backlog: Backlog,
  recorder: Recorder,
  intake: Intake = Intake.new(),
}
  // The readings that wait are sure to be accepted.
  claim @backlog.waits_for(@recorder, @now - @backlog.start)
    and @now - @backlog.start <= @backlog.limit

  // The backlog is closed during a wait.
  claim @intake.is_possible_at(@now)
    and (@backlog.limit == 0 or @intake.gauge(@now).wait_end <= @now)

// What the log would hold if it kept every reversal in its backlog.
internal spec fn StrainLog.summary(self) -> Summary { summary_of(@backlog, @recorder, @now) }

spec fn summary_of(waiting: Backlog, settled: Recorder, now: Int) -> Summary {
  require 0 <= now - waiting.start < waiting.window.size

  settled.summary().followed_by(waiting.window[1..now - waiting.start + 1])
}

// The clock, the screen, what it remembers, the outages and the loss.
internal spec fn StrainLog.gauge(self) -> Gauge { @intake.gauge(@now) }

// Whether the log has the reversals of these readings, apart from the small cycles and half cycles
// that it has tallied.
pub spec fn StrainLog.has_logged(self, readings: [Strain]) -> Bool {
  promises.empty_log().leads_to(readings, @summary())
}

// Whether `after` is what this log may become by accepting these readings.
pub spec fn StrainLog.accepts(self, readings: [Strain], after: StrainLog) -> Bool {
  @summary().leads_to(readings, after.summary())
    and after.recorder.history.has_memory_of(@recorder.history)
}

// Whether `after` is what this log may become by screening these readings, and accepting the rest.
pub spec fn StrainLog.takes(self, readings: [Strain], after: StrainLog) -> Bool {
  @accepts(@gauge().logged(readings), after)
    and after.gauge() == @gauge().after_all(readings)
    and after.now == @now + readings.size
}

// Whether the log has no room for this reading, which is neither screened out nor a new extreme.
pub spec fn StrainLog.refuses(self, strain: Strain) -> Bool {
  @is_full() and @surrounds(strain) and not @gauge().stops(strain)
}

// Whether `after` is what this log may become by losing a reading that it has no room for.
pub spec fn StrainLog.loses(self, strain: Strain, after: StrainLog) -> Bool {
  @refuses(strain)
    and @accepts([], after)
    and after.gauge() == @gauge().after_loss(strain)
    and after.now == @now + 1
}

// Whether `after` is what this log may become by taking or losing each of these readings.
pub spec fn StrainLog.takes_or_loses(self, readings: [Strain], after: StrainLog) -> Bool {
  opaque

  decreases readings.size

  @takes(readings, after) or any at in 0..readings.size {
    any full: StrainLog {
      any next: StrainLog {
        @takes_or_loses(readings[..at], full)
          and full.loses(readings[at], next)
          and next.takes(readings[at + 1..], after)
      }
    }
  }
}

// Whether `after` is this log with no readings left waiting. That's all that a question may change.
pub spec fn StrainLog.catches_up_to(self, after: StrainLog) -> Bool {
  @accepts([], after)
    and after.now == @now
    and after.intake == @intake
    and after.now == after.backlog.start
    and (@now > @backlog.start or identical(after, self))
}

// Whether the log holds both a lower strain and a higher one, so that this is no new extreme.
pub spec fn StrainLog.surrounds(self, strain: Strain) -> Bool {
  kept = @summary().strains
  (any low in kept { low < strain }) and (any high in kept { high > strain })
}

// Whether the log is out of memory, and has no closed cycle to remove, and too few growing swings.
pub spec fn StrainLog.is_full(self) -> Bool {
  kept = @recorder.history
  @now == @backlog.start
    and smallest_cycle(kept.strains()) == no_cycle
    and kept.older.size < kept.size
    and bytes_for(kept.points()[..kept.older.size + 1]) > @bytes()
    and not archive.can_shed(kept.points(), kept.older.size + 1, @bytes())
}

pub spec fn StrainLog.bytes(self) -> Size { @recorder.history.older.capacity() }

// Makes an empty log with `bytes` of room for packed reversals. Times are rounded down to a
// multiple of `tick` sample periods, and a longer tick leaves room for more reversals.
pub fn StrainLog.new(bytes: Size, tick: Tick = 1) -> StrainLog {
  claim never panics
  claim terminates
  claim result.has_logged([]) and result.now == 0 and result.bytes() == bytes
  claim result.tick() == tick and result.gauge() == Gauge.new()

  StrainLog {
    backlog: Backlog.new(bytes, start: 0),
    recorder: Recorder { history: History.new(bytes, tick) },
  }
}

// Returns the number of sample periods that the replay's times are rounded down to a multiple of.
pub fn StrainLog.tick(self) -> Tick {
  claim never allocates
  claim never panics
  claim terminates

  @recorder.history.tick()
}

// Records the next reading, or screens it out. A refusal changes nothing.
pub inline fn StrainLog.add(edit self, strain: Strain) fails Refusal {
  claim never allocates
  claim never panics
  claim terminates
  claim if succeeds {
    (old self).takes([strain], self) and (@gauge().is_in_outage or @has_just_logged(strain))
  }

  claim if fails { identical(self, old self) }
  claim if fails :full { @refuses(strain) }
  claim if fails :out_of_time { @now == max_time }

  // As it's unsigned, one compare shows that it's a place in the backlog.
  waiting = u64.wrap(@waiting())

  // If these two shared a branch, a log with no screen would have to jump over the screen's code.
  if waiting < u64(@backlog.limit) and @intake.has_no_screen() {
    @backlog.put(Int(waiting), strain)
    @now += 1
    return
  }

  if waiting < u64(@backlog.limit) and @intake.admit(strain) {
    @backlog.put(Int(waiting), strain)
    @now += 1
    return
  }

  @add_now(strain)
}

// Takes a reading that can't wait.
fn StrainLog.add_now(edit self, strain: Strain) fails Refusal {
  claim never panics
  claim if succeeds {
    (old self).takes([strain], self) and (@gauge().is_in_outage or @has_just_logged(strain))
  }

  claim if fails { identical(self, old self) }
  claim if fails :full { @refuses(strain) }
  claim if fails :out_of_time { @now == max_time }

  time = @now
  if @intake.stops(time, strain) {
    @pass_time(1)
    @intake.note_screened(Reversal { time, strain })
  } else {
    @log_now(strain)
    @intake.note_logged(strain)
  }
}

// Logs a reading that has passed the screen, and leaves none waiting.
inline fn StrainLog.log_now(edit self, strain: Strain) fails Refusal {
  proved require @gauge().wait_end <= @now

  claim never panics
  claim if succeeds {
    (old self).accepts([strain], self) and @now == old @now + 1 and @has_just_had(strain)
  }

  claim if fails { identical(self, old self) }
  claim if fails :full { @is_full() and @surrounds(strain) }
  claim if fails :out_of_time { @now == max_time }

  if @backlog.limit > 0 {
    waiting = @waiting()
    @backlog.put(waiting, strain)
    @now += 1
    settle(edit @backlog, edit @recorder, @now)
    return
  }

  if @now == max_time { fail :out_of_time }
  if not @recorder.add(Reversal { time: @now, strain }) { fail :full }

  @now += 1
  @backlog.close(@now)
  if @now % reopen_interval == 0 { @backlog.reopen(@now, edit @recorder) }
}

// Records many readings, faster than `add` would. It stops at one that's refused, and keeps those
// before it, so the change in `now` says how many it took. It carries on past those that are
// screened out.
pub inline fn StrainLog.add_all(edit self, readings: [Strain]) fails Refusal {
  claim never allocates
  claim never panics
  claim terminates
  claim 0 <= @now - old @now <= readings.size
    and (old self).takes(readings[..@now - old @now], self)
  claim succeeds == (@now == old @now + readings.size)
  claim if fails :full { @refuses(readings[@now - old @now]) }
  claim if fails :out_of_time { @now == max_time }

  if @can_wait(readings.size) and @intake.has_no_screen() {
    @let_wait(readings)
  } else if @can_wait(readings.size) and @intake.admit_few(readings) {
    @let_wait(readings)
  } else {
    @add_many(readings)
    return
  }

  proof admitting_is_taking(old self, readings, self)
}

// Takes a batch that needs vector code to screen it, or that can't all wait.
simd fn StrainLog.add_many(edit self, readings: [Strain]) fails Refusal {
  claim never panics
  claim 0 <= @now - old @now <= readings.size
    and (old self).takes(readings[..@now - old @now], self)
  claim succeeds == (@now == old @now + readings.size)
  claim if fails :full { @refuses(readings[@now - old @now]) }
  claim if fails :out_of_time { @now == max_time }

  if @can_wait(readings.size) and @intake.admit_many(readings) {
    @let_wait(readings)
    proof admitting_is_taking(old self, readings, self)
  } else {
    @add_in_runs(readings)
  }
}

// Whether the backlog has room for a batch of this size.
inline fn StrainLog.can_wait(self, count: Size) -> Bool {
  count <= max_run_size and count <= @backlog.limit - @waiting()
}

// This has the same effect as `add_in_runs`, which would find at most one run.
inline fn StrainLog.let_wait(edit self, readings: [Strain]) {
  proved require @can_wait(readings.size)

  claim (old self).accepts(readings, self) and @now == old @now + readings.size

  waiting = @waiting()
  @backlog.put_all(waiting, readings)
  if readings.size > block_size {
    @backlog.mark_run(waiting + 1, whole_blocks(readings.size - 1))
  }

  @now += readings.size
  proof waiting_is_accepting(old @backlog, @backlog, @recorder, waiting, readings)
}

simd fn StrainLog.add_in_runs(edit self, readings: [Strain]) fails Refusal {
  claim never panics
  claim 0 <= @now - old @now <= readings.size
    and (old self).takes(readings[..@now - old @now], self)
  claim succeeds == (@now == old @now + readings.size)
  claim if fails :full { @refuses(readings[@now - old @now]) }
  claim if fails :out_of_time { @now == max_time }

  var at = 0
  while at < readings.size {
    invariant 0 <= at <= readings.size and (old self).takes(readings[..at], self)
    invariant at == 0 or @gauge().is_in_outage or @has_just_logged(readings[at - 1])

    spec before = self
    run_size = if at > 0 { @next_run_size(readings[at - 1..]) } else { 0 }
    if run_size > 0 {
      accepted = @add_run(readings[at - 1..at + run_size])
      @intake.note_logged(readings[at - 1 + accepted])
      proof {
        gauges.good_readings_are_logged(before.gauge(), readings[at..at + accepted])
        takes_more(old self, before, self, readings, at, at + accepted)
      }

      if accepted < run_size { fail :full }
      at += run_size
    } else {
      @add(readings[at])
      proof takes_more(old self, before, self, readings, at, at + 1)
      at += 1
    }
  }
}

// `window` is the latest reading, followed by new ones. Returns how many of those can be logged as
// a run. Between two outages, the runs are those that a batch of just those readings would have.
inline fn StrainLog.next_run_size(self, window: [Strain]) -> Size {
  size = whole_blocks(min(min(window.size - 1, max_time - @now), max_run_size))
  if size == 0 or not @recorder.has_moved() or @intake.outages.is_ongoing(@now) { return 0 }
  @intake.good_run_size(window[..size + 1])
}

fn whole_blocks(size: Size) -> Size { size - size % block_size }

// `window` is the latest reading, followed by some whole blocks of new ones. Returns how many of
// those it took before the log was full.
fn StrainLog.add_run(edit self, window: [Strain]) -> Size {
  proved require window.size % block_size == 1, 1 < window.size <= max_run_size + 1
  proved require @now + window.size - 1 <= max_time, @recorder.has_moved(), @has_just_had(window[0])
  proved require @gauge().wait_end <= @now

  claim never panics
  claim result < window.size
    and (old self).accepts(window[1..result + 1], self)
    and @has_just_had(window[result])
  claim @now == old @now + result
  claim result == window.size - 1 or (@is_full() and @surrounds(window[result + 1]))

  (start, size) = (@now, window.size - 1)
  proof thinning.leads_to_itself(@summary())
  if max(@waiting() + size, min_runs * size) > @backlog.limit {
    settle(edit @backlog, edit @recorder, @now)
  }

  spec ready = self
  if min_runs * size <= @backlog.limit {
    waiting = @waiting()
    @backlog.put_all(waiting, window[1..])
    @backlog.mark_run(waiting, size)
    @now += size
    proof waiting_is_accepting(ready.backlog, @backlog, @recorder, waiting, window[1..])
  } else {
    @now += @recorder.add_run(window)
    @backlog.close(@now)
    proof if @now - start < size { refusal_is_surrounded(self, window[@now - start + 1]) }
  }

  proof thinning.leads_on(
    (old self).summary(),
    [],
    ready.summary(),
    window[1..@now - start + 1],
    @summary(),
  )
  @now - start
}

// Records the next reading as `add` does. If the log has no room for it, it's counted in `loss()`
// instead, and the clock moves on. So this only fails at the clock's limit.
pub inline fn StrainLog.add_lossy(edit self, strain: Strain) fails Refusal {
  claim never allocates
  claim never panics
  claim terminates
  claim if old @now == max_time {
    fails :out_of_time and identical(self, old self)
  } else {
    succeeds and ((old self).takes([strain], self) or (old self).loses(strain, self))
  }

  @add(strain) catch :full { @lose(strain) }
}

// Records many readings as `add_all` does, but carries on past those that the log has no room for,
// and counts them in `loss()`. It only stops at the clock's limit.
pub inline fn StrainLog.add_all_lossy(edit self, readings: [Strain]) fails Refusal {
  claim never allocates
  claim never panics
  claim terminates
  claim @now == min(old @now + readings.size, max_time)
  claim (old self).takes_or_loses(readings[..@now - old @now], self)
  claim if old @now + readings.size > max_time { fails :out_of_time } else { succeeds }

  start = @now
  while @now - start < readings.size {
    invariant (old self).takes_or_loses(readings[..@now - start], self)
    invariant @now - start == readings.size or can_go_on(old self, self, readings, @now - start)
    decreases readings.size - (@now - start)

    @add_all(readings[@now - start..]) catch :full {
      spec full = self
      @lose(readings[@now - start])
      proof losing_goes_on(old self, full, self, readings, full.now - start)
    }
  }
}

fn StrainLog.lose(edit self, strain: Strain) fails Refusal {
  proved require @refuses(strain)

  claim never panics
  claim if old @now == max_time {
    fails :out_of_time and identical(self, old self)
  } else {
    succeeds and (old self).loses(strain, self)
  }

  time = @now
  @pass_time(1)
  @intake.note_lost(Reversal { time, strain })
}

// Returns how many readings are in the backlog.
fn StrainLog.waiting(self) -> Int { @now - @backlog.start }

// Gives a backlog to its recorder, and opens it for more if that's safe.
simd fn settle(edit waiting: Backlog, edit target: Recorder, now: Time) {
  proved require waiting.waits_for(target, now - waiting.start)

  claim never panics
  claim waiting.waits_for(target, 0)
    and waiting.start == now
    and target.history.has_memory_of(old target.history)
  claim summary_of(old waiting, old target, now).leads_to([], summary_of(waiting, target, now))
  claim newest(waiting, target, now) == newest(old waiting, old target, now)
  claim target.has_moved() or not (old target).has_moved()

  count = now - waiting.start
  if count > 0
      and not (count >= min_shortcut and shortcut.take_if_safe(waiting, count, edit target)) {
    waiting.settle(count, edit target)
  }

  waiting.reopen(now, edit target)
}

// Gives the recorder any readings that are waiting, so that it can answer for the whole log.
fn StrainLog.catch_up(edit self) {
  claim never allocates
  claim never panics
  claim (old self).catches_up_to(self)

  if @waiting() > 0 { settle(edit @backlog, edit @recorder, @now) }
}

// Lets sample periods pass with no readings, as when the logger sleeps in a siding.
pub fn StrainLog.skip(edit self, periods: Size) fails Refusal {
  claim never allocates
  claim never panics
  claim terminates
  claim if old @now + periods > max_time {
    fails :out_of_time and identical(self, old self)
  } else {
    succeeds and (old self).accepts([], self) and @now == old @now + periods
  }

  claim @gauge() == (old self).gauge().after_skip(periods)

  @pass_time(periods)
  @intake.note_skip(@now - periods, @now)
}

fn StrainLog.pass_time(edit self, periods: Size) fails Refusal {
  claim if old @now + periods > max_time {
    fails :out_of_time and identical(self, old self)
  } else {
    succeeds and (old self).accepts([], self) and @now == old @now + periods and @backlog.limit == 0
  }

  if periods > max_time - @now { fail :out_of_time }
  @catch_up()
  @now += periods
  @backlog.close(@now)
}

// Sets or replaces the screen. That ends any wait, and the next reading's step isn't tested.
pub fn StrainLog.set_screen(edit self, screen: Screen) fails ScreenError {
  claim never allocates
  claim never panics
  claim terminates
  claim if screen.lowest > screen.highest {
    fails and identical(self, old self)
  } else {
    succeeds and (old self).accepts([], self) and @gauge() == (old self).gauge().with_screen(screen)
  }

  if screen.lowest > screen.highest { fail :lowest_above_highest }
  @intake.set_screen(@now, screen)
}

// Removes any screen, and keeps the outages.
pub fn StrainLog.remove_screen(edit self) {
  claim never allocates
  claim never panics
  claim terminates
  claim (old self).accepts([], self) and @gauge() == (old self).gauge().with_screen(none)

  @intake.set_screen(@now, none)
}

pub fn StrainLog.screen(self) -> Screen? {
  claim never allocates
  claim never panics
  claim terminates
  claim result == @gauge().screen

  @intake.screen()
}

// Returns how many readings have been screened out.
pub fn StrainLog.screened_count(self) -> Int {
  claim never allocates
  claim never panics
  claim terminates
  claim result == @gauge().outages.sum(outage => outage.count)

  @intake.outages.listed().sum(outage => outage.count)
}

// Returns the outages, oldest first, with any that's still going on. There are 16 at most, since
// the two closest become one when a 17th begins.
pub fn StrainLog.outages(self) -> List<Outage> {
  claim never panics
  claim terminates
  claim result == @gauge().outages and result.size <= 16

  copy @intake.outages.listed()
}

// Describes all the readings that `add_lossy` and `add_all_lossy` have had no room for, if any.
pub fn StrainLog.loss(self) -> Loss? {
  claim never allocates
  claim never panics
  claim terminates
  claim result == @gauge().loss

  @intake.loss
}

// Lends `read` an iterator over the surviving reversals, and returns what `read` does. They come
// oldest first, and end with the newest reading.
//
// The iterator borrows the log's memory, which a call that changes the log can't return.
pub inline fn StrainLog.replay<R: Owned, E>(edit self, read: fn(Replay) -> R fails E) -> R fails E {
  claim never panics
  claim terminates
  claim (old self).catches_up_to(self)

  @catch_up()
  read(Replay.of(@recorder))
}

pub type Replay { source: read Recorder, in_older: Bookmark = Bookmark.new(), in_rest: Size = 0 }
  claim @source.is_sound() and @source.history.older.has_bookmark(@in_older)
  claim @in_rest <= @source.unpacked_size()
    and (@in_older.index == @source.history.older.size or @in_rest == 0)

fn Replay.of(source: Recorder) -> Replay {
  proved require source.is_sound()

  claim never allocates
  claim never panics
  claim terminates
  claim result.points() == source.points() and result.tick() == source.history.older.tick
  claim strains_of(result.points()) == source.summary().strains

  Replay { source }
}

spec fn Replay.index(self) -> Int { @in_older.index + @in_rest }

// The reversals that are still to come, with their times in ticks.
internal spec fn Replay.points(self) -> [Point] { @source.points()[@index()..] }

internal spec fn Replay.tick(self) -> Tick { @source.history.older.tick }

pub Replay is Iterator {
  inline fn next(edit self) -> Reversal? {
    spec remaining = (old self).points()

    claim never allocates
    claim never panics
    claim terminates
    claim result is none or (old self).index() < @index() <= @source.size()
    claim @tick() == (old self).tick()
    claim if result is some(reversal) {
      remaining.size > 0
        and stands_for(reversal, remaining[0], @tick())
        and @points() == remaining[1..]
    } else {
      remaining.size == 0 and @points().size == 0
    }

    older = @source.history.older
    if @in_older.index < older.size { return older.read(edit @in_older) }
    if @in_rest == @source.unpacked_size() { return none }
    @in_rest += 1
    older.rounded(@source.unpacked(@in_rest - 1))
  }
}

// Returns the rainflow count of the replay.
pub simd fn StrainLog.kept_cycles(edit self) -> Cycles {
  claim never panics
  claim terminates
  claim (old self).catches_up_to(self) and promises.is_count_of(result, @summary().strains)

  @catch_up()
  @recorder.cycles()
}

// Returns the range of the largest cycle or half cycle that has been removed, or 0 if none has.
// Every larger one is in the replay.
pub fn StrainLog.cutoff(edit self) -> StrainRange {
  claim never allocates
  claim never panics
  claim terminates
  claim (old self).catches_up_to(self) and result == @summary().cutoff

  @catch_up()
  @recorder.history.cutoff()
}

// Returns how many whole cycles have been removed.
pub fn StrainLog.tallied_count(edit self) -> Int {
  claim never allocates
  claim never panics
  claim terminates
  claim (old self).catches_up_to(self) and result == @summary().tallied

  @catch_up()
  @recorder.history.tally.total()
}

// Returns the removed whole cycles by range, smallest first, without the empty bins.
pub fn StrainLog.histogram(edit self) -> List<Bin> {
  claim never panics
  claim terminates
  claim (old self).catches_up_to(self) and result.sum(bin => bin.count) == @summary().tallied

  @catch_up()
  @recorder.history.tally.bins()
}

// Returns how many half cycles have been removed.
pub fn StrainLog.tallied_half_count(edit self) -> Int {
  claim never allocates
  claim never panics
  claim terminates
  claim (old self).catches_up_to(self) and result == @summary().halves

  @catch_up()
  @recorder.history.halves.total()
}

// Returns the removed half cycles by range. Its bins have the same edges as those of `histogram`.
pub fn StrainLog.half_histogram(edit self) -> List<Bin> {
  claim never panics
  claim terminates
  claim (old self).catches_up_to(self) and result.sum(bin => bin.count) == @summary().halves

  @catch_up()
  var halves = copy @recorder.history.halves
  halves.raise_to(@recorder.history.cutoff())
  halves.bins()
}
