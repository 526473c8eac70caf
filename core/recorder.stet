// Finds the reversals in a run of readings, and puts them in the history.

import ./archive { Archive }
import ./history { History }
import ./rainflow { Reversal, Strain }
import ./sieve { Sieve }

// Which way the strain last moved. It's `level` until two readings have differed.
pub type Trend = no_readings | level | rising | falling

pub data Recorder {
  trend: Trend = :no_readings,

  // The newest reading, which joins the history if the strain turns there.
  latest: Reversal = Reversal { time: 0, strain: 0 },

  history: History,
}

pub fn Recorder.has_moved(self) -> Bool { @trend is :rising | :falling }

// Returns false, and changes nothing, if the history is full.
pub inline fn Recorder.add(edit self, reading: Reversal) -> Bool {
  claim result or identical(self, old self)

  if @trend is :no_readings {
    @trend = :level
  } else if reading.strain != @latest.strain {
    trend = if reading.strain > @latest.strain { Trend.rising } else { :falling }
    if trend != @trend and not @history.push(@latest, reading.strain) { return false }
    @trend = trend
  }

  @latest = reading
  true
}

// `window` is the latest reading, followed by some whole blocks of new ones. Returns how many of
// those it took before the history was full.
pub fn Recorder.add_run(edit self, window: [Strain]) -> Size {
  start = @latest.time
  var is_rising = @trend is :rising, taken = window.size - 1, scratch = Sieve.new()
  scratch.sift(window, is_rising, @history.cutoff())
  for offset in scratch.offsets[..scratch.size] {
    reversal = Reversal { time: start + offset, strain: window[offset] }
    if not @history.push(reversal, window[offset + 1]) {
      taken = offset
      break
    }

    is_rising = not is_rising
  }

  // The cycles are tallied last, so that those after a refusal can be left out.
  for i in 0..scratch.cycle_count {
    if scratch.cycle_offsets[i] < taken { @history.count_removed(scratch.cycle_ranges[i]) }
  }

  @move_to(Reversal { time: start + taken, strain: window[taken] }, is_rising)
  taken
}

// Makes a reading the latest, once the history has every reversal before it.
pub fn Recorder.move_to(edit self, latest: Reversal, is_rising: Bool) {
  @latest = latest
  @trend = if is_rising { :rising } else { :falling }
}

// Packs the history and the latest reading into a new archive.
pub fn Recorder.archived(self) -> Archive {
  var reversals = @history.archived(extra: 1)
  if @trend is not :no_readings { reversals.push_into_room(@latest) }
  reversals
}
