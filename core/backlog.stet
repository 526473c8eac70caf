// Readings that the log has accepted, but hasn't yet looked at.
//
// Whether a noisy reading is a reversal can't be predicted, so it's far quicker to handle thousands
// together. They only wait here if the history has promised to accept them all.

import ./archive { Tick }
import ./funnel { Count }
import ./rainflow { Reversal, Strain, Time, max_time }
import ./recorder { Recorder }
import ./turns { block_size }

const max_size = funnel.max_readings

// A small log could never promise many readings, so its backlog is smaller too.
const log_bytes_per_reading = 4

// It isn't worth holding back fewer than this.
const min_size = 128

// A part of the window that came from `add_all`, and has to be sieved as one. It has the readings
// after `start`, up to and including `end`.
pub data Run { start: u16, end: u16 }

pub type Backlog {
  // The time of the first reading. The log's clock says how many there are.
  pub readonly start: Time = 0,

  // How many readings can wait. Unless that's 0, there's room for one more as they're settled.
  pub readonly limit: Count = 0,

  // The recorder's latest reading, and then the new ones.
  pub readonly window: List<Strain>,

  runs: [Run; max_size / block_size] = [Run { start: 0, end: 0 }; max_size / block_size],
  run_count: Size = 0,
} where limit < window.size and start + limit <= max_time

pub fn Backlog.new(log_bytes: Size, start: Time) -> Backlog {
  size = min(log_bytes / log_bytes_per_reading, max_size) / min_size * min_size
  Backlog { start, window: List.filled(1 + size, i16(0)) }
}

// Empties the backlog, and lets as many readings wait as the recorder is sure to accept.
pub inline fn Backlog.reopen(edit self, now: Time, edit recorder: Recorder) {
  var limit = 0
  if @window.size > min_size and recorder.has_moved() and recorder.latest.time == now - 1 {
    promised = recorder.history.promise(min(@window.size - 1, max_time - now))
    if promised >= min_size { limit = promised - 1 }
  }

  (@start, @limit, @run_count) = (now, limit, 0)
  @window[0] = recorder.latest.strain
}

// Empties the backlog, and lets nothing wait.
pub inline fn Backlog.close(edit self, now: Time) { (@start, @limit, @run_count) = (now, 0, 0) }

// Stores a reading, after the `size` that are waiting.
pub inline fn Backlog.put(edit self, size: Count, strain: Strain) { @window[size + 1] = strain }

pub inline fn Backlog.put_all(edit self, size: Count, readings: [Strain]) {
  edit slots = @window[size + 1..size + 1 + readings.size]
  if readings.size < block_size {
    slots.copy_from(readings)
    return
  }

  // Whole blocks are copied without a call. The last may overlap the one before it.
  last = readings.size - block_size
  for start in 0..last by block_size { copy_block(readings, start, edit slots) }
  copy_block(readings, last, edit slots)
}

inline fn copy_block(source: [Strain], start: Size, edit target: [Strain]) {
  target[start..start + block_size].copy_from(source[start..start + block_size])
}

pub inline fn Backlog.mark_run(edit self, start: Count, size: Count) {
  @runs[@run_count] = Run { start: u16(start), end: u16(start + size) }
  @run_count += 1
}

pub fn Backlog.reading(self, offset: Size) -> Reversal {
  Reversal { time: @start - 1 + offset, strain: @window[offset] }
}

// Returns whether the strain last rose or fell up to an offset, or none if it has been level.
pub fn Backlog.is_rising_at(self, offset: Size) -> Bool? {
  earlier = try @window[..offset].last_where(strain => strain != @window[offset])
  earlier < @window[offset]
}

// Returns the run that has a reversal at this offset, if it has an equal strain in an earlier tick.
pub inline fn Backlog.run_with_tie(self, offset: Size, tick: Tick) -> Run? {
  run = try @runs[..@run_count].last_where(each => each.start <= offset)
  tick_start = offset - @reading(offset).time % tick
  if offset >= run.end or tick_start <= run.start { return none }
  if @window[run.start..tick_start].has(@window[offset]) { run } else { none }
}

// Gives the first `size` readings to the recorder, just as they were given to the log.
pub fn Backlog.settle(self, size: Count, edit recorder: Recorder) {
  var at = 0
  for run in @runs[..@run_count] {
    add_each(@window[at..run.start + 1], edit recorder)
    keep_promise(recorder.add_run(@window[run.start..run.end + 1]) == run.end - run.start)
    at = run.end
  }

  add_each(@window[at..size + 1], edit recorder)
}

// `window` is the recorder's latest reading, followed by new ones.
simd fn add_each(window: [Strain], edit recorder: Recorder) {
  start = recorder.latest.time
  var at = 0, is_rising = recorder.trend is :rising
  while at + block_size < window.size {
    turns.each_set_bit(turns.find(window[at..at + block_size + 1], is_rising), (_, k) => {
      reversal = Reversal { time: start + at + k, strain: window[at + k] }
      keep_promise(recorder.history.push(reversal, window[at + k + 1]))
      is_rising = not is_rising
    })

    at += block_size
  }

  recorder.move_to(Reversal { time: start + at, strain: window[at] }, is_rising)
  for offset in at + 1..window.size {
    keep_promise(recorder.add(Reversal { time: start + offset, strain: window[offset] }))
  }
}

fn keep_promise(is_accepted: Bool) {
  if not is_accepted {
    panic("the history refused a reading that it had promised to accept")
  }
}
