// Decides which readings to keep out of the log, and records them.
//
// Each reading is judged as it arrives, before it can wait in the backlog.

import ./outages as outage_lists { Outages }
import ./rainflow { Reversal, Strain, StrainRange, Time, distance }

// A number of sample periods. It can outlast the clock.
pub type Wait = Int where it >= 0

// A reading is bad if it's outside `lowest` to `highest`, or more than `step` from the reading one
// period earlier. It's screened out, and so are those in the `wait` periods after it.
pub data Screen { lowest: Strain, highest: Strain, step: StrainRange, wait: Wait }

inline fn Screen.is_bad(self, previous: Strain, strain: Strain) -> Bool {
  strain < @lowest or strain > @highest or distance(previous, strain) > @step
}

// A screen, and what it has seen since it was set.
data Watch {
  screen: Screen,

  // The reading one period ago, whether or not it was screened out.
  previous: Strain? = none,

  last_bad: Time? = none,
}

// With no previous reading, the step is measured from the reading itself.
inline fn Watch.is_bad(self, strain: Strain) -> Bool {
  @screen.is_bad(@previous else strain, strain)
}

inline fn Watch.is_waiting(self, now: Time) -> Bool {
  @last_bad is some(time) and now - time <= @screen.wait
}

pub type Screening { watch: Watch? = none, pub readonly outages: Outages = Outages.new() }

pub fn Screening.new() -> Screening { Screening {} }

pub fn Screening.screen(self) -> Screen? { @watch?.screen }

// Sets, replaces or removes the screen.
pub fn Screening.set(edit self, screen: Screen?) {
  @watch = screen.map(chosen => Watch { screen: chosen })
}

// Whether a reading at this time has to be screened out.
pub inline fn Screening.stops(self, now: Time, strain: Strain) -> Bool {
  @watch is some(watch) and (watch.is_bad(strain) or watch.is_waiting(now))
}

// Returns how many readings in a row can be logged, if the first comes at this time.
pub inline fn Screening.count_passing(self, now: Time, readings: [Strain]) -> Size {
  watch = @watch else return readings.size
  if readings.is_empty() or @stops(now, readings[0]) { return 0 }

  for i in 1..readings.size {
    if watch.screen.is_bad(readings[i - 1], readings[i]) { return i }
  }

  readings.size
}

pub fn Screening.note_screened(edit self, reading: Reversal) {
  if edit @watch is some(watch) {
    if watch.is_bad(reading.strain) { watch.last_bad = reading.time }
    watch.previous = reading.strain
  }

  @outages.record(reading)
}

// Notes that one or more readings were logged, of which this was the last.
pub inline fn Screening.note_logged(edit self, strain: Strain) {
  if edit @watch is some(watch) { watch.previous = strain }
  @outages.end()
}

// Notes that one or more periods had no reading.
pub fn Screening.note_gap(edit self) {
  if edit @watch is some(watch) { watch.previous = none }
}
