// Works out what a backlog would do to a history, without pushing each of its reversals.
//
// The order in which small cycles are removed makes no difference to the tally, or to the strains
// that are left. So those come from the funnel, and the few survivors are dated afterward. Of equal
// strains with only removed cycles between them, a stack keeps the last, which a search finds.
//
// The shortcut gives up wherever the order could matter, as it does when space is about to run out.

import masks
import ./backlog { Backlog, Run }
import ./funnel { Count, Funnel }
import ./histogram { Histogram }
import ./history { History, recent_size }
import ./rainflow { Reversal, Strain, distance, is_closed }
import ./recorder { Recorder }
import ./sieve { Sieve }
import ./turns { row_size }

// There are only more survivors than this if most cycles are being kept, and then little is gained.
const max_survivors = 256

const stack_size = recent_size + max_survivors

// Gives a backlog's first `count` readings to the recorder, or returns false and changes nothing.
pub fn take_if_safe(backlog: Backlog, count: Count, edit recorder: Recorder) -> Bool {
  var outcome = Outcome.new(recorder)
  if not outcome.follow(backlog, count, recorder) { return false }
  outcome.apply(backlog, count, edit recorder)
  true
}

// The top of the history, as it would be after the backlog.
pub type Outcome {
  pub readonly tally: Histogram,

  // The stack starts with the history's unpacked reversals, of which `kept` are left.
  strains: [Strain; stack_size] = [0; stack_size],
  kept: Size = 0,
  pub readonly size: Size = 0,

  // The places of the others in the backlog's window.
  offsets: [u16; stack_size] = [0; stack_size],
}

pub inline fn Outcome.new(recorder: Recorder) -> Outcome {
  Outcome { tally: recorder.history.tally }
}

// Follows the first `count` readings of a backlog. Returns false if the shortcut can't be taken.
pub simd fn Outcome.follow(edit self, backlog: Backlog, count: Count, recorder: Recorder) -> Bool {
  history = recorder.history
  if count == 0 { return @stack_up([], history) is not none }

  var funnel = Funnel.new()
  funnel.pour(backlog.window, count, recorder.trend is :rising, edit @tally)
  if funnel.size > max_survivors { return false }
  highest = @stack_up(funnel.strains[..funnel.size], history) else return false

  // On the way, the stack would also have held one cycle from each of the funnel's passes.
  if not history.has_room(highest + 2 * funnel.depth, @kept) or @has_growing_swing() {
    return false
  }

  @date(backlog, count, recorder)
  true
}

pub fn Outcome.reversal(self, index: Size, backlog: Backlog, recorder: Recorder) -> Reversal {
  if index < @kept { recorder.history.unpacked(index) } else { backlog.reading(@offsets[index]) }
}

// Leaves a recorder as it would be after the readings that were followed.
fn Outcome.apply(self, backlog: Backlog, count: Count, edit recorder: Recorder) {
  recorder.history.cut_back(@kept, @tally)
  latest = backlog.reading(count)
  for offset in @offsets[@kept..@size] {
    if not recorder.history.push(backlog.reading(offset), latest.strain) {
      panic("a history that had room is full")
    }
  }

  recorder.latest = latest
  recorder.trend = if latest.strain > @strains[@size - 1] { :rising } else { :falling }
}

// Puts the survivors on the stack, and returns the greatest size that it reached. Returns none if
// they might close a cycle that's packed.
inline fn Outcome.stack_up(edit self, survivors: [Strain], history: History) -> Size? {
  var size = history.unpacked_size()
  for index in 0..size { @strains[index] = history.unpacked(index).strain }

  var kept = size, highest = size
  for strain in survivors {
    while @strains[..size] is [.., a, b, c]
        and is_closed(a, b, c, strain) & (distance(b, c) <= @tally.largest) {
      @tally.add_within(distance(b, c), 1)
      size -= 2
    }

    kept = min(kept, size)
    @strains[size] = strain
    size += 1
    highest = max(highest, size)
  }

  (@kept, @size) = (kept, size)
  if kept < 3 and history.unpacked_size() < history.size { none } else { highest }
}

// A small swing only survives a larger one while a log's swings are still growing from its start.
// There a stack can keep the first of two equal strains.
inline fn Outcome.has_growing_swing(self) -> Bool {
  for i in @kept..@size - 1 {
    range = distance(@strains[i - 1], @strains[i])
    if (range <= @tally.largest) & (range < distance(@strains[i], @strains[i + 1])) { return true }
  }

  false
}

// Finds the new reversals in the window, newest first.
inline fn Outcome.date(edit self, backlog: Backlog, count: Count, recorder: Recorder) {
  var undated = @size, end = count
  while undated > @kept {
    offset = find_last(backlog.window, end, @strains[undated - 1])
    if backlog.run_with_tie(offset, recorder.history.tick()) is some(run) {
      undated = @date_in_run(backlog, run, offset, undated, recorder)
      end = run.start
    } else {
      undated -= 1
      @offsets[undated] = u16(offset)
      end = offset
    }
  }
}

// The sieve may keep an earlier one of two equal strains, so this asks it. It dates the reversals
// from the start of the run up to `last`, and returns how many are still undated.
fn Outcome.date_in_run(
  edit self,
  backlog: Backlog,
  run: Run,
  last: Size,
  undated: Size,
  recorder: Recorder,
) -> Size {
  var sieve = Sieve.new(), left = undated
  was_rising = backlog.is_rising_at(run.start) else (recorder.trend is :rising)
  sieve.sift(backlog.window[run.start..run.end + 1], was_rising, @tally.largest)
  for place in reverse sieve.offsets[..sieve.size] {
    offset = run.start + place
    if left > @kept and offset <= last and backlog.window[offset] == @strains[left - 1] {
      left -= 1
      @offsets[left] = offset
    }
  }

  left
}

// Returns the last place before `end` that has this strain.
inline fn find_last(window: [Strain], end: Size, strain: Strain) -> Size {
  var wanted = u64.max_value() >> (-end & (row_size - 1))
  for row in reverse 0..(end + row_size - 1) / row_size {
    readings = window[row * row_size..(row + 1) * row_size]
    found = masks.bitmask_x64(k => readings[k] == strain) & wanted
    if found != 0 { return row * row_size + found.bit_width() - 1 }
    wanted = u64.max_value()
  }

  panic("a survivor isn't among the readings")
}
