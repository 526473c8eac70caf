// What becomes of each reading that isn't refused. It has one of three fates:
//
//   logged         It passes the screen, and goes into the history. That ends any outage.
//   screened out   The screen stops it, and it's counted in an outage. A bad one starts a wait.
//   lost           It passes the screen, but the history has no room. It's counted in the loss.
//
// Whichever it is, the clock moves by one, and the screen measures the next step from it.
// core/gauge.stet states the same rules for claims.

part screening

import cursor { Cursor }
import ./format as formats { Format }
import ./gauge { Gauge, are_rest_good, is_bad }
import ./outages as outage_lists { Loss, Outages }
import ./rainflow { Reversal, Strain, StrainRange, Time, distance, max_time }
import ./sieve { narrow_distance }
import ./turns { block_size }
import ./varints { has_read }

// The screen, and the record of the readings that weren't logged.
pub type Intake {
  watch: Watch? = none,
  pub readonly outages: Outages = Outages.new(),
  pub readonly loss: Loss? = none,
}

pub fn Intake.new() -> Intake { Intake {} }

// Notes that one or more readings were logged, of which this was the last. They end any outage
// just by taking the clock past it.
pub inline fn Intake.note_logged(edit self, strain: Strain) { @step_from(strain) }

pub fn Intake.note_screened(edit self, reading: Reversal) {
  proved require @is_possible_at(reading.time), reading.time < max_time
  proved require @gauge(reading.time).stops(reading.strain)

  claim @is_possible_at(reading.time + 1)
  claim @gauge(reading.time + 1) == (old self).gauge(reading.time).after(reading.strain)

  if edit @watch is some(watch) { watch.start_wait_if_bad(reading) }
  @step_from(reading.strain)
  @outages.record(reading)
}

pub fn Intake.note_lost(edit self, reading: Reversal) {
  proved require @is_possible_at(reading.time), reading.time < max_time

  claim @is_possible_at(reading.time + 1)
  claim @gauge(reading.time + 1) == (old self).gauge(reading.time).after_loss(reading.strain)

  @step_from(reading.strain)

  // Only a logged reading ends an outage, so the clock mustn't be left to pass it.
  @outages.go_on_across(reading.time, reading.time + 1)
  @loss = outage_lists.widened(@loss, reading)
}

// Notes that the clock has moved with no readings. That leaves no step to test, and ends no outage.
pub fn Intake.note_skip(edit self, from: Time, to: Time) {
  proved require @is_possible_at(from), from <= to

  claim @is_possible_at(to) and @gauge(to) == (old self).gauge(from).after_skip(to - from)

  if edit @watch is some(watch) and to > from { watch.since = to }
  @outages.go_on_across(from, to)
}

// Has the screen measure the next step from this strain.
inline fn Intake.step_from(edit self, strain: Strain) {
  if edit @watch is some(watch) { watch.previous = strain }
}

// The state in the words of core/gauge.stet.
pub spec fn Intake.gauge(self, now: Time) -> Gauge {
  Gauge {
    now,
    screen: @screen(),
    previous: if @watch is some(watch) and now > watch.since { some(watch.previous) } else { none },
    wait_end: @watch?.wait_end else 0,
    is_in_outage: @outages.is_ongoing(now),
    outages: @outages.listed(),
    loss: @loss,
  }
}

// Whether a log could be in this state at this time.
pub fn Intake.is_possible_at(self, now: Time) -> Bool {
  @outages.are_before(now)
    and (if @loss is some(loss) { loss.is_possible_at(now) } else { true })
    and if @watch is some(watch) {
      watch.screen.lowest <= watch.screen.highest
        and watch.since <= now
        and watch.wait_end - now <= watch.screen.wait
    } else {
      true
    }
}

// Returns the oldest format that can hold this and is still written, so that as many programs as
// possible can read the save.
pub fn Intake.format(self) -> Format {
  if @loss is not none { return :slg4 }
  if @watch is none and @outages.listed().is_empty() { :slg2 } else { :slg3 }
}

pub fn Intake.max_encoded_size(self) -> Int {
  1 + 4 * 2 + 3 * varints.max_size + @outages.max_encoded_size() + outage_lists.max_outage_size
}

pub spec fn Intake.encoded(self) -> [u8] {
  opaque

  if not @format().has_screening { return [] }
  (if @watch is some(watch) { varints.encoded(1) + watch.encoded() } else { varints.encoded(0) })
    + @outages.encoded()
    + (if @loss is some(loss) { loss.encoded() } else { [] })
}

// Writes the fields that its format has.
pub fn Intake.encode(self, format: Format, edit output: List<u8>) {
  proved require format == @format()

  claim output == old output + @encoded()

  if not format.has_screening { return }
  varints.put(edit output, Int(@watch is not none))
  if @watch is some(watch) { watch.encode(edit output) }
  @outages.encode(edit output)
  if @loss is some(loss) { loss.encode(edit output) }
}

// Returns none if a field is out of range, or the outages couldn't have happened.
pub fn Intake.decode(edit input: Cursor, format: Format) -> Intake? {
  claim every original: Intake {
    if original.encoded().is_prefix_of(old input.rest) and format == original.format() {
      succeeds and result == original and has_read(old input, original.encoded(), input)
    }
  }

  if not format.has_screening { return Intake.new() }
  watch: Watch? = match varints.read(edit input) {
    0 => none
    1 => try Watch.decode(edit input)
    else => return none
  }

  outages = try Outages.decode(edit input)
  loss: Loss? = if format.has_loss { try Loss.decode(edit input) } else { none }
  Intake { watch, outages, loss }
}
