// Decides which readings to keep out of the log.
//
// Each reading is judged as it arrives, before it can wait in the backlog. The state is mostly
// times, which the clock passes by itself, so a logged reading only has to leave its strain here.

part of intake

// More readings than this are worth a call of vector code.
const max_few = 8

// A number of sample periods. It can outlast the clock.
pub type Wait = Int where it >= 0

// A reading is bad if it's outside `lowest` to `highest`, or more than `step` from the reading one
// period earlier. It's screened out, and so are those in the `wait` periods after it.
pub data Screen { lowest: Strain, highest: Strain, step: StrainRange, wait: Wait }

inline fn Screen.excludes(self, strain: Strain) -> Bool { strain < @lowest or strain > @highest }

// Whether a reading is good, given the one before it.
inline fn Screen.passes(self, previous: Strain, strain: Strain) -> Bool {
  claim result == not is_bad(self, previous, strain)

  // One unsigned compare tests the step in both directions.
  not @excludes(strain) and u64.wrap(@step + strain - previous) <= u64(2 * @step)
}

// Whether every reading after the first is good. It tests a row at a time, with no branches, and
// the last row may overlap the one before it.
inline fn Screen.passes_rest<lanes>(self, window: [Strain]) -> Bool {
  require window.size > lanes

  claim result == are_rest_good(self, window)

  (lowest, highest, step) = (@lowest, @highest, u16(@step))
  last = window.size - 1 - lanes
  var faults = [u16(0); lanes], at = 0
  spec var done = 0
  loop {
    invariant 0 <= at <= last and at <= done <= at + lanes
    invariant (every k in 0..lanes { faults[k] == 0 }) == are_rest_good(self, window[..done + 1])
    decreases last - at

    row = window[at..at + lanes + 1]
    for k in 0..lanes {
      is_excluded = (row[k + 1] < lowest) | (row[k + 1] > highest)
      faults[k] |= u16(Int(is_excluded | (narrow_distance(row[k], row[k + 1]) > step)))
    }

    spec done = at + lanes
    if at == last { break }
    at = min(at + lanes, last)
  }

  var any_fault: u16 = 0
  for k in 0..lanes { any_fault |= faults[k] }
  any_fault == 0
}

// A screen, and what it has seen since it was set.
data Watch {
  screen: Screen,

  // When the screen was set, or the last skip ended. A reading at that time has no step.
  since: Time,

  // The last reading, even if it was screened out or lost.
  previous: Strain = 0,

  // Readings before this time are screened out.
  wait_end: Time = 0,
}

inline fn Watch.is_bad(self, now: Time, strain: Strain) -> Bool {
  @screen.excludes(strain) or (distance(@previous, strain) > @screen.step and now > @since)
}

// A bad reading starts the wait, or starts it again.
inline fn Watch.start_wait_if_bad(edit self, reading: Reversal) {
  proved require reading.time < max_time

  // No reading comes as late as `max_time`, so a wait needn't go further.
  if @is_bad(reading.time, reading.strain) {
    @wait_end = reading.time + 1 + min(@screen.wait, max_time - reading.time - 1)
  }
}

// Whether `after` is this, with one or more readings logged, of which this was the last.
pub spec fn Intake.logs_to(self, strain: Strain, after: Intake) -> Bool {
  after == Intake {
    ..self,
    watch: if @watch is some(watch) { some(Watch { ..watch, previous: strain }) } else { none },
  }
}

// Whether an `admit` call kept its word.
pub spec fn Intake.admits(self, readings: [Strain], result: Bool, after: Intake) -> Bool {
  if result and readings.size > 0 {
    @logs_to(readings[readings.size - 1], after)
      and if @watch is some(watch) {
        not is_bad(watch.screen, watch.previous, readings[0])
          and are_rest_good(watch.screen, readings)
      } else {
        true
      }
  } else {
    after == self
  }
}

pub fn Intake.screen(self) -> Screen? { @watch?.screen }

pub inline fn Intake.has_no_screen(self) -> Bool { @watch is none }

// Sets, replaces or removes the screen.
pub fn Intake.set_screen(edit self, now: Time, screen: Screen?) {
  @watch = screen.map(chosen => Watch { screen: chosen, since: now })
}

// Whether a reading at this time has to be screened out.
pub inline fn Intake.stops(self, now: Time, strain: Strain) -> Bool {
  claim result == @gauge(now).stops(strain)

  @watch is some(watch) and (watch.is_bad(now, strain) or now < watch.wait_end)
}

// The `admit` calls are for readings that can go in the backlog, which is closed during a wait. If
// one returns true, they can all be logged, and it has done the job of `note_logged`. Otherwise it
// has changed nothing, and the caller asks `stops` about each, since these test a first step that
// may not exist.
pub inline fn Intake.admit(edit self, strain: Strain) -> Bool {
  claim (old self).admits([strain], result, self)

  edit watch = @watch else return true
  if not watch.screen.passes(watch.previous, strain) { return false }
  watch.previous = strain
  true
}

pub inline fn Intake.admit_few(edit self, readings: [Strain]) -> Bool {
  claim (old self).admits(readings, result, self)

  edit watch = @watch else return true
  if readings.size > max_few { return false }

  var previous = watch.previous
  for strain in readings {
    if not watch.screen.passes(previous, strain) { return false }
    previous = strain
  }

  watch.previous = previous
  true
}

pub inline fn Intake.admit_many(edit self, readings: [Strain]) -> Bool {
  claim (old self).admits(readings, result, self)

  edit watch = @watch else return true
  if readings.size <= max_few { return false }

  screen = watch.screen
  is_good = screen.passes(watch.previous, readings[0])
    and if readings.size > 16 {
      screen.passes_rest<16>(readings)
    } else {
      screen.passes_rest<8>(readings)
    }

  if is_good { watch.previous = readings[readings.size - 1] }
  is_good
}

// `window` is a reading that was just logged, followed by some whole blocks of new ones. Returns
// how many of those come before the first block that has a bad one.
pub inline fn Intake.good_run_size(self, window: [Strain]) -> Size {
  proved require window.size % block_size == 1

  claim result < window.size and result % block_size == 0
  claim if @screen() is some(screen) { are_rest_good(screen, window[..result + 1]) }

  watch = @watch else return window.size - 1
  var size = 0
  while size + block_size < window.size
      and watch.screen.passes_rest<16>(window[size..size + block_size + 1]) {
    size += block_size
  }

  size
}

spec fn Watch.encoded(self) -> [u8] {
  opaque

  varints.encoded_strain(@screen.lowest)
    + varints.encoded_strain(@screen.highest)
    + varints.encoded_pair(u16(@screen.step))
    + varints.encoded(@screen.wait)
    + varints.encoded(@since)
    + varints.encoded_strain(@previous)
    + varints.encoded(@wait_end)
}

fn Watch.encode(self, edit output: List<u8>) {
  claim output == old output + @encoded()

  varints.put_strain(edit output, @screen.lowest)
  varints.put_strain(edit output, @screen.highest)
  output.put_le16(u16(@screen.step))
  varints.put(edit output, @screen.wait)
  varints.put(edit output, @since)
  varints.put_strain(edit output, @previous)
  varints.put(edit output, @wait_end)
}

fn Watch.decode(edit input: Cursor) -> Watch? {
  claim every original: Watch {
    if original.encoded().is_prefix_of(old input.rest) {
      succeeds and result == original and has_read(old input, original.encoded(), input)
    }
  }

  lowest = varints.read_strain(edit input)
  highest = varints.read_strain(edit input)
  step = varints.read_pair(edit input)
  wait = try varints.read_wide(edit input)
  since = try Time.of(varints.read(edit input))
  previous = varints.read_strain(edit input)
  wait_end = try Time.of(varints.read(edit input))
  Watch { screen: Screen { lowest, highest, step, wait }, since, previous, wait_end }
}
