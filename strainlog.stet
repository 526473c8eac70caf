// Shrinks a strain history to its significant reversals, in a fixed amount of memory.

pub module

part saved

import crc
import cursor
import leb128
import ./core/archive { Archive, Bookmark }
import ./core/backlog { Backlog }
import ./core/histogram { Histogram }
import ./core/history { History, recent_size }
import ./core/packed { Survey }
import ./core/rainflow { CycleCounter, max_time }
import ./core/recorder { Recorder, Trend }
import ./core/shortcut
import ./core/sieve { max_readings }
import ./core/snapshot { Snapshot }
import ./core/turns { block_size }

pub type Strain = rainflow.Strain
pub type StrainRange = rainflow.StrainRange
pub type Time = rainflow.Time
pub type Tick = archive.Tick
pub type Reversal = rainflow.Reversal
pub type Cycle = rainflow.Cycle
pub type Cycles = rainflow.Cycles
pub type Bin = histogram.Bin

pub type Refusal = full | out_of_time

Refusal is Shown {
  fn text(self) -> Text {
    match self {
      :full => "the log is full of swings that haven't closed"
      :out_of_time => "the log's clock has reached its limit"
    }
  }
}

// For fewer readings than this, setting up the shortcut takes longer than it saves.
const min_shortcut = 128

// The shortcut may have to sieve a run again, so runs only wait if there's room for this many.
const min_runs = 4

// While readings can't wait, the log asks again after this many.
const reopen_interval = 64

pub type StrainLog {
  // The time that the next reading will have.
  pub readonly now: Time = 0,

  backlog: Backlog,
  recorder: Recorder,
}

// Makes an empty log with `bytes` of room for packed reversals. Times are rounded down to a
// multiple of `tick` sample periods, and a longer tick leaves room for more reversals.
pub fn StrainLog.new(bytes: Size, tick: Tick = 1) -> StrainLog {
  StrainLog {
    backlog: Backlog.new(bytes, start: 0),
    recorder: Recorder { history: History.new(bytes, tick) },
  }
}

// Records the next reading. A refusal changes nothing.
pub inline fn StrainLog.add(edit self, strain: Strain) fails Refusal {
  claim never allocates
  claim if fails { identical(self, old self) }

  waiting = @waiting()
  if not (0 <= waiting < @backlog.limit) {
    @add_now(strain)
    return
  }

  @backlog.put(waiting, strain)
  @now += 1
}

// Takes a reading that can't wait, because it fills the backlog or the backlog is closed.
fn StrainLog.add_now(edit self, strain: Strain) fails Refusal {
  claim if fails { identical(self, old self) }

  if @backlog.limit > 0 {
    @backlog.put(@waiting(), strain)
    @now += 1
    @settle()
    return
  }

  if @now == max_time { fail :out_of_time }
  if not @recorder.add(Reversal { time: @now, strain }) { fail :full }
  @now += 1
  @backlog.close(@now)
  if @now % reopen_interval == 0 { @settle() }
}

// Records many readings, faster than `add` would. It stops at one that's refused, and keeps those
// before it, so the change in `now` says how many it took.
pub inline fn StrainLog.add_all(edit self, readings: [Strain]) fails Refusal {
  claim never allocates

  waiting = @waiting()
  if readings.size > min(@backlog.limit - waiting, max_readings) {
    @add_in_runs(readings)
    return
  }

  // This has the same effect as `add_in_runs`, which would find at most one run.
  @backlog.put_all(waiting, readings)
  if readings.size > block_size {
    @backlog.mark_run(waiting + 1, whole_blocks(readings.size - 1))
  }

  @now += readings.size
}

simd fn StrainLog.add_in_runs(edit self, readings: [Strain]) fails Refusal {
  var at = 0
  while at < readings.size {
    run_size = whole_blocks(min(min(readings.size - at, max_time - @now), max_readings))
    if at > 0 and run_size > 0 and @recorder.has_moved() {
      @add_run(readings[at - 1..at + run_size])
      at += run_size
    } else {
      @add(readings[at])
      at += 1
    }
  }
}

fn whole_blocks(size: Size) -> Size { size - size % block_size }

// `window` is the latest reading, followed by some whole blocks of new ones.
fn StrainLog.add_run(edit self, window: [Strain]) fails Refusal {
  size = window.size - 1
  if max(@waiting() + size, min_runs * size) > @backlog.limit { @settle() }
  if min_runs * size <= @backlog.limit {
    @backlog.put_all(@waiting(), window[1..])
    @backlog.mark_run(@waiting(), size)
    @now += size
  } else {
    taken = @recorder.add_run(window)
    @now += taken
    @backlog.close(@now)
    if taken < size { fail :full }
  }
}

// Returns how many readings are in the backlog.
fn StrainLog.waiting(self) -> Int { @now - @backlog.start }

// Gives the backlog to the recorder, and opens it for more if that's safe.
simd fn StrainLog.settle(edit self) {
  count = @waiting()
  if count > 0
      and not (count >= min_shortcut and shortcut.take_if_safe(@backlog, count, edit @recorder)) {
    @backlog.settle(count, edit @recorder)
  }

  @backlog.reopen(@now, edit @recorder)
}

fn StrainLog.snapshot(self) -> Snapshot { Snapshot.of(@recorder, @backlog, @waiting()) }

fn StrainLog.tally(self) -> Histogram { snapshot.tally(@recorder, @backlog, @waiting()) }

// Lets sample periods pass with no readings, as when the logger sleeps in a siding.
pub fn StrainLog.skip(edit self, periods: Size) fails Refusal {
  claim never allocates

  if periods > max_time - @now { fail :out_of_time }
  if @waiting() > 0 { @settle() }
  @now += periods
  @backlog.close(@now)
}

// Iterates over the surviving reversals, oldest first, and ends with the newest reading.
pub fn StrainLog.replay(self) -> Replay { Replay { source: @snapshot() } }

pub type Replay {
  source: Snapshot,
  in_older: Bookmark = Bookmark.new(),
  in_rest: Bookmark = Bookmark.new(),
}
  claim @in_older.index <= @source.shared.index and @in_rest.index <= @source.rest.size

spec fn Replay.index(self) -> Int { @in_older.index + @in_rest.index }

pub Replay is Iterator {
  inline fn next(edit self) -> Reversal? {
    claim never allocates
    claim result is none or (old self).index() < @index() <= @source.size()

    if @in_older.index < @source.shared.index { return @source.older.read(edit @in_older) }
    if @in_rest.index < @source.rest.size { @source.rest.read(edit @in_rest) } else { none }
  }
}

// Returns the rainflow count of the replay.
pub simd fn StrainLog.kept_cycles(self) -> Cycles {
  source = @snapshot()
  var counter = CycleCounter.new(source.size())
  source.each_strain(strain => counter.push(strain))
  counter.finish()
}

// Returns the range of the largest cycle that has been removed, or 0 if none has. Every larger
// cycle is in the replay.
pub fn StrainLog.cutoff(self) -> StrainRange { @tally().largest }

// Returns how many cycles have been removed.
pub fn StrainLog.tallied_count(self) -> Int { @tally().total() }

// Returns the removed cycles by range, smallest first, without the empty bins.
pub fn StrainLog.histogram(self) -> List<Bin> { @tally().bins() }
