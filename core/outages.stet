// The record of the readings that were screened out or lost, in a fixed amount of memory.

import cursor { Cursor }
import ./gauge { are_apart, closest_pair, joined, outage_of, recorded }
import ./rainflow { Reversal, Strain, Time, max_time }
import ./varints { has_read }

pub const max_outages = 16

// The most bytes that an outage or a loss takes in a save.
pub const max_outage_size = 3 * varints.max_size + 4

// Describes `count` readings that weren't logged, from time `first` to time `last`, inclusive. In
// `outages()` they were screened out, and in `loss()` the log had no room for them.
pub data Outage { first: Time, last: Time, count: Size, lowest: Strain, highest: Strain }

// Describes all the readings that a log had no room for. It's the same record, since callers may
// pass one for the other, and see its name when they print it.
pub type Loss = Outage

const unused = Outage { first: 0, last: 0, count: 0, lowest: 0, highest: 0 }

pub type Outages {
  // The last slot holds a new outage until two have been merged.
  slots: [Outage; max_outages + 1] = [unused; max_outages + 1],
  size: Size = 0,

  // The newest outage goes on if the reading at this time is screened out. A logged reading takes
  // the clock past it, and so ends the outage at no cost.
  pub readonly next_time: Time = 0,
}
  claim @size <= max_outages
    and are_possible(@slots[..@size], @next_time)
    and (@size > 0 or @next_time == 0)
    and every i in @size..max_outages + 1 { @slots[i] == unused }

spec fn are_possible(listed: [Outage], end: Int) -> Bool {
  are_apart(listed) and every outage in listed { outage.is_possible() and outage.last < end }
}

pub fn Outages.new() -> Outages { Outages {} }

// Returns the outages, oldest first.
pub fn Outages.listed(self) -> [Outage] { @slots[..@size] }

// Whether there's an outage, and no reading has been logged since it began.
pub fn Outages.is_ongoing(self, now: Time) -> Bool { @size > 0 and @next_time == now }

// Counts a reading that was screened out.
pub fn Outages.record(edit self, reading: Reversal) {
  proved require @next_time <= reading.time < max_time

  claim @listed() == recorded((old self).listed(), (old self).is_ongoing(reading.time), reading)
  claim @is_ongoing(reading.time + 1)

  (time, outage) = (reading.time, single(reading))
  if @is_ongoing(time) {
    @slots[@size - 1] = merged(@slots[@size - 1], outage)
  } else {
    @slots[@size] = outage
    if @size < max_outages { @size += 1 } else { merge_closest(edit @slots, proof_only(time + 1)) }
  }

  @next_time = time + 1
}

// Keeps any outage going while the clock moves with no reading logged or screened out.
pub fn Outages.go_on_across(edit self, from: Time, to: Time) {
  proved require from <= to

  if @is_ongoing(from) { @next_time = to }
}

// Makes the two closest neighbors one, or the oldest two on a tie, and so frees the last slot.
fn merge_closest(edit slots: [Outage; max_outages + 1], end: ProofOnly<Int>) {
  proved require are_possible(slots, end)

  claim slots[..max_outages] == joined(old slots, closest_pair(old slots))
  claim are_possible(slots[..max_outages], end) and slots[max_outages] == unused

  var closest = 0
  for i in 1..max_outages {
    invariant gauge.is_closest_pair(slots[..i + 1], closest)

    if gap_after(slots, i) < gap_after(slots, closest) { closest = i }
  }

  slots[closest] = merged(slots[closest], slots[closest + 1])
  for i in closest + 1..max_outages { slots[i] = slots[i + 1] }
  slots[max_outages] = unused
}

fn gap_after(outages: [Outage], index: Size) -> Int {
  outages[index + 1].first - outages[index].last
}

// Returns the loss after one more reading.
pub fn widened(loss: Loss?, reading: Reversal) -> Loss {
  proved require loss is none or (loss is some(earlier) and earlier.is_possible_at(reading.time))

  if loss is some(earlier) { merged(earlier, single(reading)) } else { single(reading) }
}

fn single(reading: Reversal) -> Outage {
  (time, strain) = (reading.time, reading.strain)
  Outage { first: time, last: time, count: 1, lowest: strain, highest: strain }
}

fn merged(earlier: Outage, later: Outage) -> Outage {
  Outage {
    first: earlier.first,
    last: later.last,
    count: earlier.count + later.count,
    lowest: min(earlier.lowest, later.lowest),
    highest: max(earlier.highest, later.highest),
  }
}

// Whether the outages were all over by this time.
pub fn Outages.are_before(self, now: Time) -> Bool { @next_time <= now }

pub fn Outages.max_encoded_size(self) -> Int { 1 + varints.max_size + @size * max_outage_size }

pub spec fn Outages.encoded(self) -> [u8] {
  opaque

  varints.encoded(@size) + varints.encoded(@next_time) + @encoded_from(0)
}

spec fn Outages.encoded_from(self, index: Int) -> [u8] {
  decreases @size - index

  if index < 0 or index >= @size { return [] }
  @slots[index].encoded() + @encoded_from(index + 1)
}

pub fn Outages.encode(self, edit output: List<u8>) {
  claim output == old output + @encoded()

  varints.put(edit output, @size)
  varints.put(edit output, @next_time)
  for i in 0..@size { @slots[i].encode(edit output) }
}

// Returns none if the outages couldn't have happened.
pub fn Outages.decode(edit input: Cursor) -> Outages? {
  claim every original: Outages {
    if original.encoded().is_prefix_of(old input.rest) {
      succeeds and result == original and has_read(old input, original.encoded(), input)
    }
  }

  size = varints.read(edit input)
  next_time = try Time.of(varints.read(edit input))
  if size > max_outages or (size == 0 and next_time > 0) { return none }

  var slots = [unused; max_outages + 1]
  for i in 0..size {
    invariant are_possible(slots[..i], next_time)
      and every j in i..max_outages + 1 { slots[j] == unused }
    invariant input.rest.size <= old input.rest.size
      and input.rest == (old input.rest)[old input.rest.size - input.rest.size..]
    invariant every original: Outages {
      if original.encoded().is_prefix_of(old input.rest) {
        size == original.size
          and next_time == original.next_time
          and (every j in 0..i { slots[j] == original.slots[j] })
          and original.encoded_from(i).is_prefix_of(input.rest)
          and old input.rest.size - input.rest.size
            == original.encoded().size - original.encoded_from(i).size
      }
    }

    outage = try Outage.decode(edit input)
    if not outage.is_possible_at(next_time) { return none }
    if i > 0 and outage.first <= slots[i - 1].last { return none }
    slots[i] = outage
  }

  Outages { slots, size, next_time }
}

internal spec fn Outage.encoded(self) -> [u8] {
  opaque

  varints.encoded(@first)
    + varints.encoded(@last)
    + varints.encoded(@count)
    + varints.encoded_strain(@lowest)
    + varints.encoded_strain(@highest)
}

internal fn Outage.encode(self, edit output: List<u8>) {
  claim output == old output + @encoded()

  varints.put(edit output, @first)
  varints.put(edit output, @last)
  varints.put(edit output, @count)
  varints.put_strain(edit output, @lowest)
  varints.put_strain(edit output, @highest)
}

internal fn Outage.decode(edit input: Cursor) -> Outage? {
  claim every original: Outage {
    if original.encoded().is_prefix_of(old input.rest) {
      succeeds and result == original and has_read(old input, original.encoded(), input)
    }
  }

  first = try Time.of(varints.read(edit input))
  last = try Time.of(varints.read(edit input))
  count = varints.read(edit input)
  lowest = varints.read_strain(edit input)
  highest = varints.read_strain(edit input)
  Outage { first, last, count, lowest, highest }
}

internal fn Outage.is_possible_at(self, now: Time) -> Bool { @is_possible() and @last < now }

fn Outage.is_possible(self) -> Bool { 0 < @count <= @last - @first + 1 and @lowest <= @highest }
