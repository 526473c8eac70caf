// Shrinks a strain history to its significant reversals, in a fixed amount of memory.

pub module

part saved

import crc
import cursor
import leb128
import ./core/archive { Archive, Bookmark }
import ./core/histogram { Histogram }
import ./core/history { History, recent_size }
import ./core/packed { Survey }
import ./core/rainflow { max_time }
import ./core/sieve { Sieve, max_readings }
import ./core/turns { block_size }

pub type Strain = rainflow.Strain
pub type StrainRange = rainflow.StrainRange
pub type Time = rainflow.Time
pub type Tick = archive.Tick
pub type Reversal = rainflow.Reversal
pub type Cycle = rainflow.Cycle
pub type Cycles = rainflow.Cycles
pub type Bin = histogram.Bin

pub type Refusal = full | out_of_time

Refusal is Shown {
  fn text(self) -> Text {
    match self {
      :full => "the log is full of swings that haven't closed"
      :out_of_time => "the log's clock has reached its limit"
    }
  }
}

// Which way the strain last moved. It's `level` until two readings have differed.
type Trend = no_readings | level | rising | falling

pub type StrainLog {
  // The time that the next reading will have.
  pub readonly now: Time = 0,

  trend: Trend = :no_readings,

  // The newest reading, which joins the history if the strain turns there.
  latest: Reversal = Reversal { time: 0, strain: 0 },

  history: History,
}

// Makes an empty log with `bytes` of room for packed reversals. Times are rounded down to a
// multiple of `tick` sample periods, and a longer tick leaves room for more reversals.
pub fn StrainLog.new(bytes: Size, tick: Tick = 1) -> StrainLog {
  StrainLog { history: History.new(bytes, tick) }
}

// Records the next reading. A refusal changes nothing.
pub fn StrainLog.add(edit self, strain: Strain) fails Refusal {
  claim never allocates
  claim if fails { identical(self, old self) }

  if @now == max_time { fail :out_of_time }

  if @trend is :no_readings {
    @trend = :level
  } else if strain != @latest.strain {
    trend = if strain > @latest.strain { Trend.rising } else { :falling }
    if trend != @trend and not @history.push(@latest, strain) { fail :full }
    @trend = trend
  }

  @latest = Reversal { time: @now, strain }
  @now += 1
}

// Records many readings, faster than `add` would. It stops at one that's refused, and keeps those
// before it, so the change in `now` says how many it took.
pub fn StrainLog.add_all(edit self, readings: [Strain]) fails Refusal {
  claim never allocates

  var at = 0, scratch = Sieve.new()
  while at < readings.size {
    available = min(min(readings.size - at, max_time - @now), max_readings)
    run_size = available - available % block_size
    if at > 0 and run_size > 0 and @trend is :rising | :falling {
      @add_run(readings[at - 1..at + run_size], edit scratch)
      at += run_size
    } else {
      @add(readings[at])
      at += 1
    }
  }
}

// `window` is the latest reading, followed by some whole blocks of new ones.
fn StrainLog.add_run(edit self, window: [Strain], edit scratch: Sieve) {
  var is_rising = @trend is :rising, taken = window.size - 1
  scratch.sift(window, is_rising, @cutoff())
  for offset in scratch.offsets[..scratch.size] {
    reversal = Reversal { time: @now - 1 + offset, strain: window[offset] }
    if not @history.push(reversal, window[offset + 1]) {
      taken = offset
      break
    }

    is_rising = not is_rising
  }

  // The cycles are tallied last, so that those after a refusal can be left out.
  for i in 0..scratch.cycle_count {
    if scratch.cycle_offsets[i] < taken { @history.count_removed(scratch.cycle_ranges[i]) }
  }

  @now += taken
  @latest = Reversal { time: @now - 1, strain: window[taken] }
  @trend = if is_rising { :rising } else { :falling }
  if taken < window.size - 1 { fail Refusal.full }
}

// Lets sample periods pass with no readings, as when the logger sleeps in a siding.
pub fn StrainLog.skip(edit self, periods: Size) fails Refusal {
  claim never allocates

  @now = Time.of(@now + periods) else fail :out_of_time
}

// Iterates over the surviving reversals, oldest first, and ends with the newest reading.
pub fn StrainLog.replay(self) -> Replay { Replay { log: self } }

pub type Replay { log: read StrainLog, index: Size = 0, bookmark: Bookmark = Bookmark.new() }

pub Replay is Iterator {
  fn next(edit self) -> Reversal? {
    claim never allocates
    claim result is none or old @index < @index <= @log.history.size + 1

    history = @log.history
    if @index > history.size or @log.trend is :no_readings { return none }
    reversal = if @index < history.size {
      history.read(@index, edit @bookmark)
    } else {
      @log.latest
    }

    @index += 1
    Reversal { ..reversal, time: reversal.time - reversal.time % history.tick() }
  }
}

// Returns the rainflow count of the replay.
pub fn StrainLog.kept_cycles(self) -> Cycles { rainflow.count_cycles(@replay().list()) }

// Returns the range of the largest cycle that has been removed, or 0 if none has. Every larger
// cycle is in the replay.
pub fn StrainLog.cutoff(self) -> StrainRange { @history.cutoff() }

// Returns how many cycles have been removed.
pub fn StrainLog.tallied_count(self) -> Int { @history.tally.total() }

// Returns the removed cycles by range, smallest first, without the empty bins.
pub fn StrainLog.histogram(self) -> List<Bin> { @history.tally.bins() }
