// Shrinks a strain history to its significant reversals, in a fixed amount of memory.

pub module

part saved

import crc
import cursor
import leb128
import ./core/archive { Archive, Bookmark }
import ./core/histogram { Histogram }
import ./core/history { History, recent_size }
import ./core/packed { Survey }
import ./core/rainflow { max_time }
import ./core/recorder { Recorder, Trend }
import ./core/sieve { max_readings }
import ./core/turns { block_size }

pub type Strain = rainflow.Strain
pub type StrainRange = rainflow.StrainRange
pub type Time = rainflow.Time
pub type Tick = archive.Tick
pub type Reversal = rainflow.Reversal
pub type Cycle = rainflow.Cycle
pub type Cycles = rainflow.Cycles
pub type Bin = histogram.Bin

pub type Refusal = full | out_of_time

Refusal is Shown {
  fn text(self) -> Text {
    match self {
      :full => "the log is full of swings that haven't closed"
      :out_of_time => "the log's clock has reached its limit"
    }
  }
}

pub type StrainLog {
  // The time that the next reading will have.
  pub readonly now: Time = 0,

  recorder: Recorder,
}

// Makes an empty log with `bytes` of room for packed reversals. Times are rounded down to a
// multiple of `tick` sample periods, and a longer tick leaves room for more reversals.
pub fn StrainLog.new(bytes: Size, tick: Tick = 1) -> StrainLog {
  StrainLog { recorder: Recorder { history: History.new(bytes, tick) } }
}

// Records the next reading. A refusal changes nothing.
pub fn StrainLog.add(edit self, strain: Strain) fails Refusal {
  claim never allocates
  claim if fails { identical(self, old self) }

  if @now == max_time { fail :out_of_time }
  if not @recorder.add(Reversal { time: @now, strain }) { fail :full }
  @now += 1
}

// Records many readings, faster than `add` would. It stops at one that's refused, and keeps those
// before it, so the change in `now` says how many it took.
pub fn StrainLog.add_all(edit self, readings: [Strain]) fails Refusal {
  claim never allocates

  var at = 0
  while at < readings.size {
    available = min(min(readings.size - at, max_time - @now), max_readings)
    run_size = available - available % block_size
    if at > 0 and run_size > 0 and @recorder.has_moved() {
      @add_run(readings[at - 1..at + run_size])
      at += run_size
    } else {
      @add(readings[at])
      at += 1
    }
  }
}

// `window` is the latest reading, followed by some whole blocks of new ones.
fn StrainLog.add_run(edit self, window: [Strain]) {
  taken = @recorder.add_run(window)
  @now += taken
  if taken < window.size - 1 { fail Refusal.full }
}

// Lets sample periods pass with no readings, as when the logger sleeps in a siding.
pub fn StrainLog.skip(edit self, periods: Size) fails Refusal {
  claim never allocates

  @now = Time.of(@now + periods) else fail :out_of_time
}

// Iterates over the surviving reversals, oldest first, and ends with the newest reading.
pub fn StrainLog.replay(self) -> Replay { Replay { log: self } }

pub type Replay { log: read StrainLog, index: Size = 0, bookmark: Bookmark = Bookmark.new() }

pub Replay is Iterator {
  fn next(edit self) -> Reversal? {
    claim never allocates
    claim result is none or old @index < @index <= @log.recorder.history.size + 1

    history = @log.recorder.history
    if @index > history.size or @log.recorder.trend is :no_readings { return none }
    reversal = if @index < history.size {
      history.read(@index, edit @bookmark)
    } else {
      @log.recorder.latest
    }

    @index += 1
    Reversal { ..reversal, time: reversal.time - reversal.time % history.tick() }
  }
}

// Returns the rainflow count of the replay.
pub fn StrainLog.kept_cycles(self) -> Cycles { rainflow.count_cycles(@replay().list()) }

// Returns the range of the largest cycle that has been removed, or 0 if none has. Every larger
// cycle is in the replay.
pub fn StrainLog.cutoff(self) -> StrainRange { @recorder.history.cutoff() }

// Returns how many cycles have been removed.
pub fn StrainLog.tallied_count(self) -> Int { @recorder.history.tally.total() }

// Returns the removed cycles by range, smallest first, without the empty bins.
pub fn StrainLog.histogram(self) -> List<Bin> { @recorder.history.tally.bins() }
