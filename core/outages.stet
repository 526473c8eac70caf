// The record of the readings that were screened out, in a fixed amount of memory.

import cursor { Cursor }
import ./rainflow { Reversal, Strain, Time }
import ./varints

pub const max_outages = 16

// `count` readings were screened out from time `first` to time `last`, inclusive.
pub data Outage { first: Time, last: Time, count: Size, lowest: Strain, highest: Strain }

const unused = Outage { first: 0, last: 0, count: 0, lowest: 0, highest: 0 }

pub type Outages {
  // The last slot holds a new outage until two have been merged.
  slots: [Outage; max_outages + 1] = [unused; max_outages + 1],
  size: Size = 0,

  // The newest outage goes on if the reading at this time is screened out. A logged reading takes
  // the clock past it, and so ends the outage at no cost.
  next_time: Time = 0,
}

pub fn Outages.new() -> Outages { Outages {} }

// Returns the outages, oldest first.
pub fn Outages.listed(self) -> [Outage] { @slots[..@size] }

// Whether there's an outage, and no reading has been logged since it began.
pub fn Outages.is_ongoing(self, now: Time) -> Bool { @size > 0 and @next_time == now }

// Counts a reading that was screened out.
pub fn Outages.record(edit self, reading: Reversal) {
  (time, strain) = (reading.time, reading.strain)
  outage = Outage { first: time, last: time, count: 1, lowest: strain, highest: strain }
  if @is_ongoing(time) {
    @slots[@size - 1] = merged(@slots[@size - 1], outage)
  } else {
    @slots[@size] = outage
    if @size < max_outages { @size += 1 } else { merge_closest(edit @slots) }
  }

  @next_time = time + 1
}

// Notes that the clock has moved with no readings, which ends no outage.
pub fn Outages.note_skip(edit self, from: Time, to: Time) {
  if @is_ongoing(from) { @next_time = to }
}

// Makes the two closest neighbors one, or the oldest two on a tie, and so frees the last slot.
fn merge_closest(edit slots: [Outage; max_outages + 1]) {
  var closest = 0
  for i in 1..max_outages {
    if gap_after(slots, i) < gap_after(slots, closest) { closest = i }
  }

  slots[closest] = merged(slots[closest], slots[closest + 1])
  for i in closest + 1..max_outages { slots[i] = slots[i + 1] }
  slots[max_outages] = unused
}

fn gap_after(outages: [Outage], index: Size) -> Int {
  outages[index + 1].first - outages[index].last
}

fn merged(earlier: Outage, later: Outage) -> Outage {
  Outage {
    first: earlier.first,
    last: later.last,
    count: earlier.count + later.count,
    lowest: min(earlier.lowest, later.lowest),
    highest: max(earlier.highest, later.highest),
  }
}

// Whether the outages were all over by this time.
pub fn Outages.are_before(self, now: Time) -> Bool { @next_time <= now }

pub fn Outages.max_encoded_size(self) -> Int {
  1 + varints.max_size + @size * (3 * varints.max_size + 4)
}

pub fn Outages.encode(self, edit output: List<u8>) {
  varints.put(edit output, @size)
  varints.put(edit output, @next_time)
  for outage in @listed() { outage.encode(edit output) }
}

// Returns none if the outages couldn't have happened.
pub fn Outages.decode(edit input: Cursor) -> Outages? {
  size = varints.read(edit input)
  next_time = try Time.of(varints.read(edit input))
  if size > max_outages or (size == 0 and next_time > 0) { return none }

  var slots = [unused; max_outages + 1]
  for i in 0..size {
    outage = try Outage.decode(edit input)
    if outage.last >= next_time or (i > 0 and outage.first <= slots[i - 1].last) { return none }
    slots[i] = outage
  }

  Outages { slots, size, next_time }
}

fn Outage.encode(self, edit output: List<u8>) {
  varints.put(edit output, @first)
  varints.put(edit output, @last)
  varints.put(edit output, @count)
  varints.put_strain(edit output, @lowest)
  varints.put_strain(edit output, @highest)
}

fn Outage.decode(edit input: Cursor) -> Outage? {
  first = try Time.of(varints.read(edit input))
  last = try Time.of(varints.read(edit input))
  count = varints.read(edit input)
  lowest = varints.read_strain(edit input)
  highest = varints.read_strain(edit input)
  outage = Outage { first, last, count, lowest, highest }
  if outage.is_possible() { outage } else { none }
}

fn Outage.is_possible(self) -> Bool { 0 < @count <= @last - @first + 1 and @lowest <= @highest }
