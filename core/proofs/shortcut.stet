// What an outcome stands for, and why a recorder may take it in place of a backlog.

part of shortcut

// Gives strains a time that's after every other, until they're dated.
spec fn at_the_end(strains: [Strain]) -> [Point] {
  opaque

  claim result.size == strains.size
  claim every i in 0..strains.size { result[i] == Point { ticks: max_time, strain: strains[i] } }

  strains.map(strain => Point { ticks: max_time, strain })
}

// Whether the first `kept` strains are those of a history's unpacked reversals.
spec fn starts_as(strains: [Strain], history: History, kept: Int) -> Bool {
  kept <= min(strains.size, history.size - history.older.size) and every i in 0..kept {
    strains[i] == history.points()[history.older.size + i].strain
  }
}

// Whether a pile is the packed part of a history, and then the first `size` strains.
spec fn is_top_of(
  whole: Pile,
  history: History,
  strains: [Strain],
  size: Int,
  tally: Histogram,
) -> Bool {
  base = history.older.size
  0 <= size <= strains.size
    and whole.points.size == base + size
    and whole.tallied == tally.cycles()
    and whole.cutoff == tally.largest
    and every i in 0..base + size {
      whole.points[i].strain
        == if i < base { history.older.points()[i].strain } else { strains[i - base] }
    }
}

spec fn Outcome.fits(self, history: History) -> Bool {
  0 < @kept <= @size <= stack_size
    and (@kept >= 3 or history.older.size == 0)
    and starts_as(@strains, history, @kept)
}

// This leaves out the newest reading.
spec fn Outcome.summary(self, history: History) -> Summary {
  require @size <= stack_size

  Summary {
    strains: strains_of(history.older.points()) + @strains[..@size],
    tallied: @tally.cycles(),
    halves: history.halves.cycles(),
    cutoff: @tally.largest,
  }
}

// Whether a recorder's history may become `next` through the first `count` readings in a window.
spec fn may_become(recorder: Recorder, window: [Strain], count: Int, next: Summary) -> Bool {
  history = recorder.history
  0 <= count < window.size
    and recorder.summary()
      .leads_to(window[1..count + 1], Summary { ..next, strains: next.strains + [window[count]] })
    and thinning.zigzags(next.strains)
    and thinning.turns_to(next.strains, window[count])
    and next.strains.size + 2 * next.tallied + next.halves <= history.reversals_seen() + count
    and next.cutoff < smallest_cycle(next.strains) <= smallest_cycle(history.strains())
    and closed_cycles(history.strains()).size <= closed_cycles(next.strains).size
}

spec fn Outcome.has_strains_of(self, backlog: Backlog, count: Int, recorder: Recorder) -> Bool {
  @fits(recorder.history)
    and recorder.history.has_room_for(@size, @kept)
    and may_become(recorder, backlog.window, count, @summary(recorder.history))
}

// Whether the strains from `first` on have been found in order, from `start` up to `end`.
spec fn Outcome.is_dated(self, window: [Strain], end: Int, first: Int, start: Int) -> Bool {
  0 <= first <= @size <= stack_size
    and (every i in first..@size {
      start <= @offsets[i] < end and window.get(@offsets[i]) == @strains[i]
    })
    and every j in first..@size {
      every i in first..j { @offsets[i] < @offsets[j] }
    }
}

spec fn Outcome.points(self, backlog: Backlog, history: History) -> [Point] {
  opaque

  claim result.size == history.older.size + @size
  claim every i in 0..result.size { result[i] == @point_at(i, backlog, history) }

  range_list(0, history.older.size + @size).map(i => @point_at(i, backlog, history))
}

spec fn Outcome.point_at(self, index: Int, backlog: Backlog, history: History) -> Point {
  if index < history.older.size + @kept { return history.points().get(index) else Point {} }
  offset = @offsets.get(index - history.older.size) else 0
  if backlog.has_reading(offset) {
    in_ticks(backlog.reading(offset), history.older.tick)
  } else {
    Point {}
  }
}

spec fn Outcome.is_of(self, backlog: Backlog, count: Count, recorder: Recorder) -> Bool {
  points = @points(backlog, recorder.history)
  @has_strains_of(backlog, count, recorder)
    and @is_dated(backlog.window, count, @kept, 0)
    and backlog.has_reading(count)
    and strains_of(points) == @summary(recorder.history).strains
    and is_course(points)
    and pile.can_follow(points, in_ticks(backlog.reading(count), recorder.history.older.tick))
}

proof fn survivors_can_be_stacked(
  recorder: Recorder,
  window: [Strain],
  count: Int,
  survivors: [Strain],
  tallied: Int,
) {
  spec history = recorder.history
  spec cutoff = history.tally.largest
  spec found = reversals_in(window, recorder.trend is :rising, count)
  spec start = Pile { points: history.points(), tallied, cutoff }
  spec more = at_the_end(survivors)
  spec next = start.stacked_all(more, cutoff).summary(history.halves.cycles())

  require recorder.is_sound(),
    recorder.has_moved(),
    0 <= count < window.size,
    window[0] == recorder.latest.strain
  require thins_to(found, survivors, cutoff),
    survivors.size + 2 * tallied == found.size + 2 * history.tally.cycles()

  claim is_course(history.points() + more) and may_become(recorder, window, count, next)

  (before, newest) = (history.strains(), window[count])
  turns.turns_are_reversals(before, window, recorder.trend is :rising, count)
  thinning.zigzag_grows(before, window[0])
  promises.reversals_zigzag(before + [window[0]], window[1..count + 1])
  thinning.zigzag_grows(before + found, newest)
  thinning.thins_between(before, found, survivors, [], cutoff)
  thinning.thinning_keeps_shape(before + found, before + survivors, cutoff)
  prove strains_of(more) == survivors and more[..more.size] == more

  pile.stacking_all_thins(start, more, more.size, cutoff)
  pile.smallest_after_stacking_all(start, more, cutoff)
  burden.large_cycles_stay_closed(before, survivors, next.strains, cutoff)
  thinning.thins_twice(before + found, before + survivors, next.strains, cutoff, cutoff)
  thinning.thins_before(before + found, next.strains, [newest], cutoff)
  thinning.thinning_keeps_shape(before + found + [newest], next.strains + [newest], cutoff)
}

proof fn dating_keeps_order(outcome: Outcome, backlog: Backlog, count: Count, recorder: Recorder) {
  require backlog.waits_for(recorder, count), count > 0
  require outcome.has_strains_of(backlog, count, recorder),
    outcome.is_dated(backlog.window, count, outcome.kept, 0)

  claim outcome.is_of(backlog, count, recorder)

  (points, tick) = (outcome.points(backlog, recorder.history), recorder.history.older.tick)
  prove strains_of(points) == outcome.summary(recorder.history).strains
  prove backlog.reading(0) == recorder.latest
  prove every late in 0..count + 1 {
    every early in 0..late + 1 {
      in_ticks(backlog.reading(early), tick).ticks <= in_ticks(backlog.reading(late), tick).ticks
    }
  }

  unfold pile.is_in_time_order(recorder.history.points())
  unfold pile.is_in_time_order(points)
}

proof fn less_needs_less_room(history: History, size: Size, larger: Int, kept: Int) {
  require history.has_room_for(larger, kept), size <= larger

  claim history.has_room_for(size, kept)
}

proof fn room_is_enough(history: History, all: [Point], kept: Size, size: Size) {
  spec base = history.older.size
  spec to_pack = max(size - (recent_size - 1), 0)

  require history.is_sound(), history.has_room_for(all.size - base, kept), size <= all.size
  require base + kept <= min(all.size, history.size),
    all[..base + kept] == history.points()[..base + kept]

  claim bytes_for(all[..size][..to_pack]) <= history.older.capacity()

  end = max(all.size - (recent_size - 1), base)
  prove all[..size][..to_pack] == all[..to_pack] and all[..base] == history.older.points()
  archive.tight_size(history.older)
  packed.bytes_grow(all, to_pack, end)
  packed.bytes_grow(all, base, end)
}

proof fn top_bit_is_in_both(a: u64, b: u64) {
  spec top = (a & b).bit_width() - 1

  claim a & b == 0 or (has_bit(a, top) and has_bit(b, top)) by bits
}
