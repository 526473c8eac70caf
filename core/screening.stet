// Decides which readings to keep out of the log, and records them, and any that were lost.
//
// Each reading is judged as it arrives, before it can wait in the backlog. The state is mostly
// times, which the clock passes by itself, so a logged reading only has to leave its strain here.

import cursor { Cursor }
import ./gauge { Gauge, are_rest_good, is_bad }
import ./outages as outage_lists { Loss, Outages }
import ./rainflow { Reversal, Strain, StrainRange, Time, distance, max_time }
import ./sieve { narrow_distance }
import ./turns { block_size }
import ./varints { has_read }

// More readings than this are worth a call of vector code.
const max_few = 8

// A number of sample periods. It can outlast the clock.
pub type Wait = Int where it >= 0

// A reading is bad if it's outside `lowest` to `highest`, or more than `step` from the reading one
// period earlier. It's screened out, and so are those in the `wait` periods after it.
pub data Screen { lowest: Strain, highest: Strain, step: StrainRange, wait: Wait }

inline fn Screen.excludes(self, strain: Strain) -> Bool { strain < @lowest or strain > @highest }

// Whether a reading is good, given the one before it.
inline fn Screen.passes(self, previous: Strain, strain: Strain) -> Bool {
  claim result == not is_bad(self, previous, strain)

  // One unsigned compare tests the step in both directions.
  not @excludes(strain) and u64.wrap(@step + strain - previous) <= u64(2 * @step)
}

// Whether every reading after the first is good. It tests a row at a time, with no branches, and
// the last row may overlap the one before it.
inline fn Screen.passes_rest<lanes>(self, window: [Strain]) -> Bool {
  require window.size > lanes

  claim result == are_rest_good(self, window)

  (lowest, highest, step) = (@lowest, @highest, u16(@step))
  last = window.size - 1 - lanes
  var faults = [u16(0); lanes], at = 0
  spec var done = 0
  loop {
    invariant 0 <= at <= last and at <= done <= at + lanes
    invariant (every k in 0..lanes { faults[k] == 0 }) == are_rest_good(self, window[..done + 1])
    decreases last - at

    row = window[at..at + lanes + 1]
    for k in 0..lanes {
      is_excluded = (row[k + 1] < lowest) | (row[k + 1] > highest)
      faults[k] |= u16(Int(is_excluded | (narrow_distance(row[k], row[k + 1]) > step)))
    }

    spec done = at + lanes
    if at == last { break }
    at = min(at + lanes, last)
  }

  var any_fault: u16 = 0
  for k in 0..lanes { any_fault |= faults[k] }
  any_fault == 0
}

// A screen, and what it has seen since it was set.
data Watch {
  screen: Screen,

  // When the screen was set, or the last skip ended. A reading at that time has no step.
  since: Time,

  // The last reading, even if it was screened out or lost.
  previous: Strain = 0,

  // Readings before this time are screened out.
  wait_end: Time = 0,
}

inline fn Watch.is_bad(self, now: Time, strain: Strain) -> Bool {
  @screen.excludes(strain) or (distance(@previous, strain) > @screen.step and now > @since)
}

pub type Screening {
  watch: Watch? = none,
  pub readonly outages: Outages = Outages.new(),
  pub readonly loss: Loss? = none,
}

// The state in the words of core/gauge.stet.
pub spec fn Screening.gauge(self, now: Time) -> Gauge {
  Gauge {
    now,
    screen: @screen(),
    previous: if @watch is some(watch) and now > watch.since { some(watch.previous) } else { none },
    wait_end: @watch?.wait_end else 0,
    is_in_outage: @outages.is_ongoing(now),
    outages: @outages.listed(),
    loss: @loss,
  }
}

// Whether `after` is this, with one or more readings logged, of which this was the last.
pub spec fn Screening.logs_to(self, strain: Strain, after: Screening) -> Bool {
  after == Screening {
    ..self,
    watch: if @watch is some(watch) { some(Watch { ..watch, previous: strain }) } else { none },
  }
}

// Whether an `admit` call kept its word.
pub spec fn Screening.admits(self, readings: [Strain], result: Bool, after: Screening) -> Bool {
  if result and readings.size > 0 {
    @logs_to(readings[readings.size - 1], after)
      and if @watch is some(watch) {
        not is_bad(watch.screen, watch.previous, readings[0])
          and are_rest_good(watch.screen, readings)
      } else {
        true
      }
  } else {
    after == self
  }
}

pub fn Screening.new() -> Screening { Screening {} }

pub fn Screening.screen(self) -> Screen? { @watch?.screen }

pub inline fn Screening.is_off(self) -> Bool { @watch is none }

// Sets, replaces or removes the screen.
pub fn Screening.set(edit self, now: Time, screen: Screen?) {
  @watch = screen.map(chosen => Watch { screen: chosen, since: now })
}

// Whether a reading at this time has to be screened out.
pub inline fn Screening.stops(self, now: Time, strain: Strain) -> Bool {
  claim result == @gauge(now).stops(strain)

  @watch is some(watch) and (watch.is_bad(now, strain) or now < watch.wait_end)
}

// The `admit` calls are for readings that can go in the backlog, which is closed during a wait. If
// one returns true, they can all be logged, and it has noted them. Otherwise it has changed
// nothing, and the caller asks `stops` about each, since these test a first step that may not
// exist.
pub inline fn Screening.admit(edit self, strain: Strain) -> Bool {
  claim (old self).admits([strain], result, self)

  edit watch = @watch else return true
  if not watch.screen.passes(watch.previous, strain) { return false }
  watch.previous = strain
  true
}

pub inline fn Screening.admit_few(edit self, readings: [Strain]) -> Bool {
  claim (old self).admits(readings, result, self)

  edit watch = @watch else return true
  if readings.size > max_few { return false }

  var previous = watch.previous
  for strain in readings {
    if not watch.screen.passes(previous, strain) { return false }
    previous = strain
  }

  watch.previous = previous
  true
}

pub inline fn Screening.admit_many(edit self, readings: [Strain]) -> Bool {
  claim (old self).admits(readings, result, self)

  edit watch = @watch else return true
  if readings.size <= max_few { return false }

  screen = watch.screen
  is_good = screen.passes(watch.previous, readings[0])
    and if readings.size > 16 {
      screen.passes_rest<16>(readings)
    } else {
      screen.passes_rest<8>(readings)
    }

  if is_good { watch.previous = readings[readings.size - 1] }
  is_good
}

// `window` is a reading that was just logged, followed by some whole blocks of new ones. Returns
// how many of those come before the first block that has a bad one.
pub inline fn Screening.good_run_size(self, window: [Strain]) -> Size {
  proved require window.size % block_size == 1

  claim result < window.size and result % block_size == 0
  claim if @screen() is some(screen) { are_rest_good(screen, window[..result + 1]) }

  watch = @watch else return window.size - 1
  var size = 0
  while size + block_size < window.size
      and watch.screen.passes_rest<16>(window[size..size + block_size + 1]) {
    size += block_size
  }

  size
}

pub fn Screening.note_screened(edit self, reading: Reversal) {
  proved require @is_possible_at(reading.time), reading.time < max_time
  proved require @gauge(reading.time).stops(reading.strain)

  claim @is_possible_at(reading.time + 1)
  claim @gauge(reading.time + 1) == (old self).gauge(reading.time).after(reading.strain)

  if edit @watch is some(watch) {
    // No reading comes as late as `max_time`, so a wait needn't go further.
    if watch.is_bad(reading.time, reading.strain) {
      watch.wait_end = reading.time + 1 + min(watch.screen.wait, max_time - reading.time - 1)
    }

    watch.previous = reading.strain
  }

  @outages.record(reading)
}

// Notes that one or more readings were logged, of which this was the last.
pub inline fn Screening.note_logged(edit self, strain: Strain) {
  if edit @watch is some(watch) { watch.previous = strain }
}

// Notes a reading that passed the screen, but that the log had no room for.
pub fn Screening.note_lost(edit self, reading: Reversal) {
  proved require @is_possible_at(reading.time), reading.time < max_time

  claim @is_possible_at(reading.time + 1)
  claim @gauge(reading.time + 1) == (old self).gauge(reading.time).after_loss(reading.strain)

  if edit @watch is some(watch) { watch.previous = reading.strain }
  @outages.note_skip(reading.time, reading.time + 1)
  @loss = outage_lists.widened(@loss, reading)
}

// Notes that the clock has moved with no readings.
pub fn Screening.note_skip(edit self, from: Time, to: Time) {
  proved require @is_possible_at(from), from <= to

  claim @is_possible_at(to) and @gauge(to) == (old self).gauge(from).after_skip(to - from)

  if edit @watch is some(watch) and to > from { watch.since = to }
  @outages.note_skip(from, to)
}

// Whether a log could be in this state at this time.
pub fn Screening.is_possible_at(self, now: Time) -> Bool {
  @outages.are_before(now)
    and (if @loss is some(loss) { loss.is_possible_at(now) } else { true })
    and if @watch is some(watch) {
      watch.screen.lowest <= watch.screen.highest
        and watch.since <= now
        and watch.wait_end - now <= watch.screen.wait
    } else {
      true
    }
}

pub fn Screening.max_encoded_size(self) -> Int {
  1 + 4 * 2 + 3 * varints.max_size + @outages.max_encoded_size() + outage_lists.max_outage_size
}

pub spec fn Screening.encoded(self) -> [u8] {
  opaque

  (if @watch is some(watch) { varints.encoded(1) + watch.encoded() } else { varints.encoded(0) })
    + @outages.encoded()
    + (if @loss is some(loss) { loss.encoded() } else { [] })
}

pub fn Screening.encode(self, edit output: List<u8>) {
  claim output == old output + @encoded()

  varints.put(edit output, Int(@watch is not none))
  if @watch is some(watch) { watch.encode(edit output) }
  @outages.encode(edit output)
  if @loss is some(loss) { loss.encode(edit output) }
}

// Returns none if a field is out of range, or the outages couldn't have happened.
pub fn Screening.decode(edit input: Cursor, has_loss: Bool) -> Screening? {
  claim every original: Screening {
    if original.encoded().is_prefix_of(old input.rest) and has_loss == (original.loss is not none) {
      succeeds and result == original and has_read(old input, original.encoded(), input)
    }
  }

  watch: Watch? = match varints.read(edit input) {
    0 => none
    1 => try Watch.decode(edit input)
    else => return none
  }

  outages = try Outages.decode(edit input)
  loss: Loss? = if has_loss { try Loss.decode(edit input) } else { none }
  Screening { watch, outages, loss }
}

spec fn Watch.encoded(self) -> [u8] {
  opaque

  varints.encoded_strain(@screen.lowest)
    + varints.encoded_strain(@screen.highest)
    + varints.encoded_pair(u16(@screen.step))
    + varints.encoded(@screen.wait)
    + varints.encoded(@since)
    + varints.encoded_strain(@previous)
    + varints.encoded(@wait_end)
}

fn Watch.encode(self, edit output: List<u8>) {
  claim output == old output + @encoded()

  varints.put_strain(edit output, @screen.lowest)
  varints.put_strain(edit output, @screen.highest)
  output.put_le16(u16(@screen.step))
  varints.put(edit output, @screen.wait)
  varints.put(edit output, @since)
  varints.put_strain(edit output, @previous)
  varints.put(edit output, @wait_end)
}

fn Watch.decode(edit input: Cursor) -> Watch? {
  claim every original: Watch {
    if original.encoded().is_prefix_of(old input.rest) {
      succeeds and result == original and has_read(old input, original.encoded(), input)
    }
  }

  lowest = varints.read_strain(edit input)
  highest = varints.read_strain(edit input)
  step = varints.read_pair(edit input)
  wait = try varints.read_wide(edit input)
  since = try Time.of(varints.read(edit input))
  previous = varints.read_strain(edit input)
  wait_end = try Time.of(varints.read(edit input))
  Watch { screen: Screen { lowest, highest, step, wait }, since, previous, wait_end }
}
