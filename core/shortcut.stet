// Works out what a backlog would do to a history, without pushing each of its reversals.
//
// The order in which small cycles are removed makes no difference to the tally, or to the strains
// that are left. So those come from the funnel, and the few survivors are dated afterward. Of equal
// strains with only removed cycles between them, a stack keeps the last, which a search finds.
//
// The shortcut gives up wherever the order could matter, as it does when space is about to run out.

part proofs/shortcut

import masks
import ./archive { in_ticks }
import ./backlog as backlogs { Backlog, Run }
import ./burden
import ./funnel { Count, Funnel }
import ./histogram { Histogram }
import ./history as histories { History, recent_size }
import ./packed { bytes_for }
import ./pile { Pile, is_course, smallest_cycle, strains_of }
import ./promises { closed_cycles }
import ./rainflow { Point, Reversal, Strain, distance, is_closed, max_time }
import ./recorder { Recorder }
import ./sieve as sieves { Sieve }
import ./thinning { Summary, thins_to }
import ./turns { heads_for, reversals_in, row_size }

// There are only more survivors than this if most cycles are being kept, and then little is gained.
const max_survivors = 256

const stack_size = recent_size + max_survivors

// Gives a backlog's first `count` readings to the recorder, or returns false and changes nothing.
pub fn take_if_safe(backlog: Backlog, count: Count, edit recorder: Recorder) -> Bool {
  proved require backlog.waits_for(recorder, count), count > 0

  claim never panics
  claim if result {
    (old recorder).advances_to(recorder, backlog.window, count)
  } else {
    identical(recorder, old recorder)
  }

  var outcome = Outcome { tally: recorder.history.tally }
  if not outcome.follow(backlog, count, recorder) { return false }
  outcome.apply(backlog, count, edit recorder)
  true
}

// The top of the history, as it would be after the backlog.
type Outcome {
  tally: Histogram,

  // The stack starts with the history's unpacked reversals, of which `kept` are left.
  strains: [Strain; stack_size] = [0; stack_size],
  kept: Size = 0,
  size: Size = 0,

  // The places of the others in the backlog's window.
  offsets: [u16; stack_size] = [0; stack_size],
}

simd fn Outcome.follow(edit self, backlog: Backlog, count: Count, recorder: Recorder) -> Bool {
  proved require backlog.waits_for(recorder, count), count > 0, @tally == recorder.history.tally

  claim not result or @is_of(backlog, count, recorder)

  if not (@find_strains(backlog, count, recorder) and @date(backlog, count, recorder)) {
    return false
  }

  proof dating_keeps_order(self, backlog, count, recorder)
  true
}

// Works out the tally and the strains. Returns false if the order of removal could matter.
inline fn Outcome.find_strains(
  edit self,
  backlog: Backlog,
  count: Count,
  recorder: Recorder,
) -> Bool {
  proved require backlog.waits_for(recorder, count), count > 0, @tally == recorder.history.tally

  claim never panics
  claim not result or @has_strains_of(backlog, count, recorder)

  history = recorder.history
  var funnel = Funnel.new()
  funnel.pour(backlog.window, count, recorder.trend is :rising, edit @tally)
  if funnel.size > max_survivors { return false }
  proof survivors_can_be_stacked(
    recorder,
    backlog.window,
    count,
    funnel.strains[..funnel.size],
    @tally.cycles(),
  )
  highest = @stack_up(funnel.strains[..funnel.size], history) else return false

  // On the way, the stack would also have held one cycle from each of the funnel's passes.
  if not history.has_room(highest + 2 * funnel.depth, @kept) { return false }
  proof less_needs_less_room(history, @size, highest + 2 * funnel.depth, @kept)
  not @has_growing_swing()
}

// Leaves a recorder as it would be after the readings that were followed.
fn Outcome.apply(self, backlog: Backlog, count: Count, edit recorder: Recorder) {
  proved require backlog.waits_for(recorder, count), count > 0, @is_of(backlog, count, recorder)

  claim never panics
  claim (old recorder).advances_to(recorder, backlog.window, count)

  spec before = recorder.history
  spec all = @points(backlog, before)
  spec base = before.older.size
  proof backlogs.guarantee_leaves_a_slot(backlog, recorder, count)
  recorder.history.cut_back(@kept, @tally)
  prove recorder.history.points() == all[..base + @kept]
  proof pile.start_has_no_smaller(before.points(), base + @kept)
  for index in @kept..@size {
    invariant recorder.history.is_stack()
      and recorder.history.has_free_slot()
      and recorder.history.has_memory_of(before)
    invariant recorder.history.pile()
      == Pile { points: all[..base + index], tallied: @tally.cycles(), cutoff: @tally.largest }
    invariant recorder.history.smallest()
      == min(before.smallest(), smallest_cycle(strains_of(all[..base + index])))

    proof {
      histories.next_point(all, base + index)
      pile.start_has_no_smaller(all, base + index + 1)
      pile.smallest_goes_on(all, base + index)
      room_is_enough(before, all, @kept, base + index + 1)
    }

    recorder.history.push_into_room(backlog.reading(@offsets[index]))
  }

  prove all[..base + @size] == all
  recorder.latest = backlog.reading(count)
  recorder.trend = if recorder.latest.strain > @strains[@size - 1] { :rising } else { :falling }
}

// Puts the survivors on the stack, and returns the greatest size that it reached. Returns none if
// they might close a cycle that's packed.
inline fn Outcome.stack_up(edit self, survivors: [Strain], history: History) -> Size? {
  spec cutoff = old @tally.largest
  spec start = Pile { points: history.points(), tallied: (old @tally).cycles(), cutoff }
  spec goal = start.stacked_all(at_the_end(survivors), cutoff)

  proved require history.is_sound(), history.size > 0, survivors.size <= max_survivors
  proved require is_course(history.points() + at_the_end(survivors))
  proved require history.size + survivors.size + 2 * @tally.cycles() <= max_time

  claim never panics
  claim if result is some(highest) {
    @fits(history)
      and @size <= highest <= stack_size
      and @summary(history) == goal.summary(history.halves.cycles())
  }

  var size = history.unpacked_size()
  for index in 0..size { @strains[index] = history.unpacked(index).strain }

  var kept = size, highest = size
  for index, strain in survivors {
    invariant is_top_of(
      start.stacked_all(at_the_end(survivors)[..index], cutoff),
      history,
      @strains,
      size,
      @tally,
    )
    invariant 0 < kept <= size <= highest <= recent_size + index
      and (kept >= 3 or history.older.size == 0)

    proof pile.stacking_all_thins(start, at_the_end(survivors), index, cutoff)
    size = try @stack_one(
      strain,
      size,
      history,
      proof_only(start.stacked_all(at_the_end(survivors)[..index], cutoff)),
    )
    kept = min(kept, size - 1)
    highest = max(highest, size)
  }

  (@kept, @size) = (kept, size)
  highest
}

// Puts a strain on a stack of this size, and returns its new size.
inline fn Outcome.stack_one(
  edit self,
  strain: Strain,
  size: Size,
  history: History,
  before: ProofOnly<Pile>,
) -> Size? {
  spec point = Point { ticks: max_time, strain }
  spec goal = before.stacked(point, old @tally.largest)

  proved require size < stack_size, is_top_of(before, history, @strains, size, @tally), size > 0
  proved require is_course(before.points), pile.can_follow(before.points, point)
  proved require before.points.size + 2 * before.tallied <= max_time

  claim if result is some(next) {
    1 < next <= size + 1
      and (next > 3 or history.older.size == 0)
      and is_top_of(goal, history, @strains, next, @tally)
      and every i in 0..next - 1 { @strains[i] == (old @strains)[i] }
  }

  var left = size
  while @strains[..left] is [.., a, b, c]
      and is_closed(a, b, c, strain) & (distance(b, c) <= @tally.largest) {
    spec now = Pile {
      ..before,
      points: before.points[..history.older.size + left],
      tallied: @tally.cycles(),
    }

    invariant 0 < left <= size and @tally.largest == before.cutoff
    invariant is_course(now.points)
      and pile.can_follow(now.points, point)
      and now.stacked(point, @tally.largest) == goal

    proof {
      stack = before.points[..history.older.size + left]
      pile.top_by_ranges(stack, point)
      pile.course_pops(stack, point)
      unfold Pile { ..before, points: stack, tallied: @tally.cycles() }.stacked(
        point, @tally.largest,
      )
      prove stack[..stack.size - 2] == before.points[..stack.size - 2]
    }

    @tally.add_within(distance(b, c), 1)
    left -= 2
  }

  if left < 3 and history.older.size > 0 { return none }
  proof {
    stack = before.points[..history.older.size + left]
    if left >= 3 { pile.top_by_ranges(stack, point) }
    unfold Pile { ..before, points: stack, tallied: @tally.cycles() }.stacked(point, @tally.largest)
  }

  @strains[left] = strain
  left + 1
}

// A small swing only survives a larger one while a log's swings are still growing from its start.
// There a stack can keep the first of two equal strains.
inline fn Outcome.has_growing_swing(self) -> Bool {
  proved require @kept > 0, @size <= stack_size

  for i in @kept..@size - 1 {
    range = distance(@strains[i - 1], @strains[i])
    if (range <= @tally.largest) & (range < distance(@strains[i], @strains[i + 1])) { return true }
  }

  false
}

// Finds the new reversals in the window, newest first. That it finds them all is only tested, so it
// returns false if it doesn't, and the caller takes the long way.
inline fn Outcome.date(edit self, backlog: Backlog, count: Count, recorder: Recorder) -> Bool {
  proved require backlog.waits_for(recorder, count), count > 0, @kept <= @size <= stack_size

  claim never panics
  claim identical(self, Outcome { ..old self, offsets: @offsets })
  claim not result or @is_dated(backlog.window, count, @kept, 0)

  var undated = @size, end = count
  while undated > @kept {
    invariant @kept <= undated and @is_dated(backlog.window, count, undated, end) and end <= count
    decreases end

    offset = find_last(backlog.window, end, @strains[undated - 1]) else return false
    if backlog.run_with_tie(offset, recorder.history.tick()) is some(run) {
      undated = @date_in_run(backlog, run, offset, undated, recorder, proof_only(count))
      end = run.start
    } else {
      undated -= 1
      @offsets[undated] = u16(offset)
      end = offset
    }
  }

  true
}

// The sieve may keep an earlier one of two equal strains, so this asks it. It dates the reversals
// from the start of the run up to `last`, and returns how many are still undated.
fn Outcome.date_in_run(
  edit self,
  backlog: Backlog,
  run: Run,
  last: Size,
  undated: Size,
  recorder: Recorder,
  count: ProofOnly<Count>,
) -> Size {
  proved require run.can_be_sieved(), run.start <= last < run.end <= count < backlog.window.size
  proved require @kept <= undated, @is_dated(backlog.window, count, undated, last + 1)

  claim never panics
  claim identical(self, Outcome { ..old self, offsets: @offsets })
  claim @kept <= result and @is_dated(backlog.window, count, result, run.start)

  var sieve = Sieve.new(), left = undated
  was_rising = backlog.is_rising_at(run.start) else (recorder.trend is :rising)
  sieve.sift(backlog.window[run.start..run.end + 1], was_rising, @tally.largest)
  for index, place in reverse sieve.offsets[..sieve.size] {
    invariant left == @size
      or @offsets[left] > last
      or (index < sieve.size and @offsets[left] >= run.start + sieve.sifting().offsets[index])

    offset = run.start + place
    if left > @kept and offset <= last and backlog.window[offset] == @strains[left - 1] {
      left -= 1
      @offsets[left] = offset
    }
  }

  left
}

// Returns the last place before `end` that has this strain.
inline fn find_last(window: [Strain], end: Size, strain: Strain) -> Size? {
  proved require (end + row_size - 1) / row_size * row_size <= window.size

  claim if result is some(at) { at < end and window[at] == strain }

  var wanted = u64.max_value() >> (-end & (row_size - 1))
  for row in reverse 0..(end + row_size - 1) / row_size {
    readings = window[row * row_size..(row + 1) * row_size]
    equal = masks.bitmask_x64(k => readings[k] == strain)
    found = equal & wanted
    proof top_bit_is_in_both(equal, wanted)
    if found != 0 { return row * row_size + found.bit_width() - 1 }
    wanted = u64.max_value()
  }

  none
}
