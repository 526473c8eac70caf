// The record of the readings that were screened out, in a fixed amount of memory.

import ./rainflow { Reversal, Strain, Time }

pub const max_outages = 16

// `count` readings were screened out from time `first` to time `last`, inclusive.
pub data Outage { first: Time, last: Time, count: Size, lowest: Strain, highest: Strain }

const unused = Outage { first: 0, last: 0, count: 0, lowest: 0, highest: 0 }

pub type Outages {
  // The last slot holds a new outage until two have been merged.
  slots: [Outage; max_outages + 1] = [unused; max_outages + 1],
  size: Size = 0,

  // The newest outage goes on if the reading at this time is screened out. A logged reading takes
  // the clock past it, and so ends the outage at no cost.
  next_time: Time = 0,
}

pub fn Outages.new() -> Outages { Outages {} }

// Returns the outages, oldest first.
pub fn Outages.listed(self) -> [Outage] { @slots[..@size] }

// Whether there's an outage, and no reading has been logged since it began.
pub fn Outages.is_ongoing(self, now: Time) -> Bool { @size > 0 and @next_time == now }

// Counts a reading that was screened out.
pub fn Outages.record(edit self, reading: Reversal) {
  (time, strain) = (reading.time, reading.strain)
  outage = Outage { first: time, last: time, count: 1, lowest: strain, highest: strain }
  if @is_ongoing(time) {
    @slots[@size - 1] = merged(@slots[@size - 1], outage)
  } else {
    @slots[@size] = outage
    if @size < max_outages { @size += 1 } else { merge_closest(edit @slots) }
  }

  @next_time = time + 1
}

// Notes that the clock has moved with no readings, which ends no outage.
pub fn Outages.note_skip(edit self, from: Time, to: Time) {
  if @is_ongoing(from) { @next_time = to }
}

// Makes the two closest neighbors one, or the oldest two on a tie, and so frees the last slot.
fn merge_closest(edit slots: [Outage; max_outages + 1]) {
  var closest = 0
  for i in 1..max_outages {
    if gap_after(slots, i) < gap_after(slots, closest) { closest = i }
  }

  slots[closest] = merged(slots[closest], slots[closest + 1])
  for i in closest + 1..max_outages { slots[i] = slots[i + 1] }
  slots[max_outages] = unused
}

fn gap_after(outages: [Outage], index: Size) -> Int {
  outages[index + 1].first - outages[index].last
}

fn merged(earlier: Outage, later: Outage) -> Outage {
  Outage {
    first: earlier.first,
    last: later.last,
    count: earlier.count + later.count,
    lowest: min(earlier.lowest, later.lowest),
    highest: max(earlier.highest, later.highest),
  }
}
