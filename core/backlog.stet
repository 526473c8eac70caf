// Readings that the log has accepted, but hasn't yet looked at.
//
// Whether a noisy reading is a reversal can't be predicted, so it's far quicker to handle thousands
// together. They only wait here if the history guarantees to accept them all.

part proofs/backlog

import masks
import ./archive { Tick }
import ./funnel { Count }
import ./history { Guarantee }
import ./marks { rank }
import ./rainflow { Reversal, Strain, Time, max_time }
import ./recorder { Recorder }
import ./sieve
import ./thinning
import ./turns { block_size, rises_at, turns_in }

const max_size = funnel.max_readings

// A small log could never guarantee many readings, so its backlog is smaller too.
const log_bytes_per_reading = 4

// It isn't worth holding back fewer than this.
const min_size = 128

// A part of the window that came from `add_all`, and has to be sieved as one. It has the readings
// after `start`, up to and including `end`.
pub data Run { start: u16, end: u16 }

pub type Backlog {
  // The time of the first reading. The log's clock says how many there are.
  pub readonly start: Time = 0,

  // How many readings can wait. Unless that's 0, there's room for one more as they're settled.
  pub readonly limit: Count = 0,

  // The recorder's latest reading, and then the new ones.
  pub readonly window: List<Strain>,

  runs: [Run; max_size / block_size] = [Run { start: 0, end: 0 }; max_size / block_size],
  run_count: Size = 0,
} where limit < window.size and start + limit <= max_time

// Whether this many readings are waiting for a recorder, which is sure to accept all that can.
pub spec fn Backlog.waits_for(self, recorder: Recorder, size: Int) -> Bool {
  recorder.is_sound()
    and recorder.reversals_seen() <= @start
    and (recorder.trend is :no_readings or recorder.latest.time < @start)
    and @has_runs_in(size)
    and @has_whole_rows()
    and if @limit == 0 {
      size == 0
    } else {
      0 <= size <= @limit + 1 < @window.size
        and @start + @limit < max_time
        and recorder.has_moved()
        and recorder.latest.time == @start - 1
        and recorder.latest.strain == @window[0]
        and recorder.is_sure(@guarantee())
    }
}

pub spec fn Backlog.has_whole_rows(self) -> Bool {
  @window.size % min_size == 1 and @window.size <= max_size + 1
}

spec fn Backlog.guarantee(self) -> Guarantee {
  Guarantee { since: max(@start - 1, 0), until: @start + @limit }
}

// Whether the runs are in order, and among the first `size` readings.
pub spec fn Backlog.has_runs_in(self, size: Int) -> Bool {
  @run_count * block_size <= min(size, max_size) and every i in 0..@run_count {
    @runs[i].can_be_sieved()
      and @runs[i].end <= size
      and (i == 0 or @runs[i - 1].end <= @runs[i].start)
  }
}

pub spec fn Run.can_be_sieved(self) -> Bool {
  0 < Int(@end) - @start <= sieve.max_run_size and (Int(@end) - @start) % block_size == 0
}

pub fn Backlog.new(log_bytes: Size, start: Time) -> Backlog {
  claim result.start == start
    and result.limit == 0
    and result.has_runs_in(0)
    and result.has_whole_rows()

  size = min(log_bytes / log_bytes_per_reading, max_size) / min_size * min_size
  Backlog { start, window: List.filled(1 + size, i16(0)) }
}

// Empties the backlog, and lets as many readings wait as the recorder is sure to accept.
pub inline fn Backlog.reopen(edit self, now: Time, edit recorder: Recorder) {
  proved require recorder.is_sound(), recorder.reversals_seen() <= now, @has_whole_rows()
  proved require recorder.trend is :no_readings or recorder.latest.time < now

  claim never panics
  claim @waits_for(recorder, 0) and @start == now and recorder.summary() == (old recorder).summary()
  claim recorder.history.has_memory_of(old recorder.history)

  var limit = 0
  if @window.size > min_size and recorder.has_moved() and recorder.latest.time == now - 1 {
    guaranteed = recorder.history.guarantee(min(@window.size - 1, max_time - now))
    if guaranteed >= min_size { limit = guaranteed - 1 }
  }

  (@start, @limit, @run_count) = (now, limit, 0)
  @window[0] = recorder.latest.strain
}

// Empties the backlog, and lets nothing wait.
pub inline fn Backlog.close(edit self, now: Time) { (@start, @limit, @run_count) = (now, 0, 0) }

// Stores a reading, after the `size` that are waiting.
pub inline fn Backlog.put(edit self, size: Count, strain: Strain) { @window[size + 1] = strain }

pub inline fn Backlog.put_all(edit self, size: Count, readings: [Strain]) {
  proved require size + readings.size < @window.size

  claim @window == (old @window)[..size + 1] + readings + (old @window)[size + 1 + readings.size..]

  edit slots = @window[size + 1..size + 1 + readings.size]
  if readings.size < block_size {
    slots.copy_from(readings)
    return
  }

  // Whole blocks are copied without a call. The last may overlap the one before it.
  last = readings.size - block_size
  for block in 0..(last + block_size - 1) / block_size {
    invariant every i in 0..block * block_size { slots[i] == readings[i] }

    copy_block(readings, block * block_size, edit slots)
  }

  copy_block(readings, last, edit slots)
}

inline fn copy_block(source: [Strain], start: Size, edit target: [Strain]) {
  target[start..start + block_size].copy_from(source[start..start + block_size])
}

pub inline fn Backlog.mark_run(edit self, start: Count, size: Count) {
  proved require @has_runs_in(start), start + size <= max_size
  proved require 0 < size <= sieve.max_run_size, size % block_size == 0

  claim @has_runs_in(start + size)

  @runs[@run_count] = Run { start: u16(start), end: u16(start + size) }
  @run_count += 1
}

pub spec fn Backlog.has_reading(self, offset: Int) -> Bool {
  0 <= offset < @window.size and 0 <= @start - 1 + offset <= max_time
}

pub fn Backlog.reading(self, offset: Size) -> Reversal {
  proved require @has_reading(offset)

  Reversal { time: @start - 1 + offset, strain: @window[offset] }
}

// Returns whether the strain last rose or fell up to an offset, or none if it has been level.
pub fn Backlog.is_rising_at(self, offset: Size) -> Bool? {
  proved require offset < @window.size

  earlier = try @window[..offset].last_where(strain => strain != @window[offset])
  earlier < @window[offset]
}

// Returns the run that has a reversal at this offset, if it has an equal strain in an earlier tick.
pub inline fn Backlog.run_with_tie(self, offset: Size, tick: Tick) -> Run? {
  proved require @has_reading(offset), @run_count <= @runs.size

  claim if result is some(run) {
    run.start < offset < run.end and @runs[..@run_count].has(run)
  }

  run = try @runs[..@run_count].last_where(each => each.start <= offset)
  tick_start = offset - @reading(offset).time % tick
  if offset >= run.end or tick_start <= run.start { return none }
  if @window[run.start..tick_start].has(@window[offset]) { run } else { none }
}

// Gives the first `size` readings to the recorder, just as they were given to the log.
pub fn Backlog.settle(self, size: Count, edit recorder: Recorder) {
  proved require @waits_for(recorder, size), size > 0

  claim never panics
  claim (old recorder).advances_to(recorder, @window, size)

  var at = 0
  for index, run in @runs[..@run_count] {
    invariant at == (if index == 0 { 0 } else { @runs[index - 1].end }) and at <= size
    invariant (old recorder).advances_to(recorder, @window, at) and recorder.is_sure(@guarantee())

    spec before = recorder
    add_each(@window[at..run.start + 1], edit recorder)
    proof advances_on(old recorder, before, recorder, @window, at, run.start)
    keep_guarantee(recorder.add_run(@window[run.start..run.end + 1]) == run.end - run.start)
    at = run.end
  }

  add_each(@window[at..size + 1], edit recorder)
}

// `window` is the recorder's latest reading, followed by new ones.
simd fn add_each(window: [Strain], edit recorder: Recorder) {
  spec end = old recorder.latest.time + window.size - 1

  proved require is_guaranteed(recorder, window)

  claim never panics
  claim (old recorder).advances_to(recorder, window, window.size - 1)
  claim (old recorder).keeps_guarantees(recorder, end)

  start = recorder.latest.time
  spec was_rising = old recorder.trend is :rising
  spec found = turns_in(window, was_rising)
  first: ProofOnly<Recorder> = proof_only(recorder)
  var at = 0
  while at + block_size < window.size {
    // The recorder has had every turn before `at`, though it may not have had the readings since.
    invariant 0 <= at < window.size
      and recorder.latest.time <= start + at
      and has_followed(old recorder, recorder, window, rank(found, at))

    proof following_keeps_trend(old recorder, recorder, window, at)
    var turning = u64(turns.find(window[at..at + block_size + 1], recorder.trend is :rising))
    proof turns.turns_in_part(window, was_rising, at, at + block_size, turning)
    spec var from = 0
    while turning != 0 {
      invariant 0 <= from <= block_size and recorder.latest.time <= start + at + from
      invariant has_followed(old recorder, recorder, window, rank(found, at + from))
      invariant every k in 0..64 {
        has_bit(turning, k) == (from <= k < block_size and marks.is_marked(found, at + k))
      }

      lane = masks.first_set_bit(turning)
      proof marks.no_bits_no_marks(turning, found, at, from, lane)
      add_turn(window, start, at + lane, edit recorder, first)
      turning = masks.clear_first_set_bit(turning)
      spec from = lane + 1
    }

    proof marks.no_bits_no_marks(turning, found, at, from, block_size)
    at += block_size
  }

  proof following_keeps_trend(old recorder, recorder, window, at)
  spec at_last_turn = recorder
  recorder.move_to(Reversal { time: start + at, strain: window[at] })
  proof following_moves(old recorder, at_last_turn, recorder, window, at)
  for offset in at + 1..window.size {
    invariant (old recorder).advances_to(recorder, window, offset - 1)
    invariant (old recorder).keeps_guarantees(recorder, recorder.latest.time)

    spec before = recorder
    keep_guarantee(recorder.add(Reversal { time: start + offset, strain: window[offset] }))
    proof advances_by_one(old recorder, before, recorder, window, offset - 1)
  }
}

// Takes the next reversal in a window, and the reading after it.
inline fn add_turn(
  window: [Strain],
  start: Time,
  offset: Int,
  edit recorder: Recorder,
  first: ProofOnly<Recorder>,
) {
  spec found = turns_in(window, first.trend is :rising)

  proved require is_guaranteed(first, window), start == first.latest.time
  proved require marks.is_marked(found, offset),
    has_followed(first, recorder, window, rank(found, offset))

  claim never panics
  claim has_followed(first, recorder, window, rank(found, offset) + 1)
  claim recorder.latest.time == start + offset + 1

  proof following_keeps_trend(first, recorder, window, offset)
  recorder.move_to(Reversal { time: start + offset, strain: window[offset] })
  proof following_moves(first, old recorder, recorder, window, offset)
  keep_guarantee(recorder.add(Reversal { time: start + offset + 1, strain: window[offset + 1] }))
}

spec fn is_guaranteed(recorder: Recorder, window: [Strain]) -> Bool {
  recorder.can_go_through(window) and any guarantee: Guarantee {
    recorder.is_sure(guarantee) and recorder.latest.time + window.size - 1 <= guarantee.until
  }
}

fn keep_guarantee(is_accepted: Bool) {
  proved require is_accepted

  if not is_accepted {
    panic("the history refused a reading that it had guaranteed to accept")
  }
}
