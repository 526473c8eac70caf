// Turns a save back into a log, and fits it to the memory and the tick that it's given. saved.stet
// has the format.

part of strainlog

// A save could be forged, so it only gets more memory than this if it's that long itself.
const max_trusted_bytes = 16 * 1024 * 1024

// Reads a saved log, and carries on in the memory that it had, up to 16 MiB or the length of
// `input`. Pass `bytes` for any other size. If that's too few, it raises the cutoff just until
// the log fits. If no closed cycle is left, it then removes the oldest half cycles.
//
// Pass `tick` to round the times down to another tick first. A multiple of the saved tick always
// works. Any other fails if the save doesn't tell which new tick some reversal was in.
pub fn StrainLog.restore(input: [u8], bytes: Size? = none, tick: Tick? = none) -> StrainLog
    fails RestoreError {
  claim never panics
  claim terminates
  claim if succeeds {
    Saved.decode(input) returns saved
      and saved.summary().leads_to([], result.summary())
      and result.now == saved.now
      and result.intake == saved.intake
      and result.bytes() == (bytes else saved.default_bytes(input.size))
      and result.tick() == (tick else saved.reversals.tick)
  }

  // The cutoff never comes down, and rises no higher than it has to.
  claim if succeeds {
    Saved.decode(input) returns saved
      and saved.needs_cutoff(result.summary().cutoff, result.bytes(), tick)
  }

  // Whatever the bytes say, they only get more than 16 MiB by being that long.
  claim if succeeds and bytes is none { result.bytes() <= max(16 * 1024 * 1024, input.size) }

  // So a log's own save is never refused as damaged.
  claim if Saved.decode(input) returns saved and saved.is_in_the_past() {
    succeeds or fails :no_room or fails :uncertain_times
  }

  // A multiple of the saved tick is never refused, and nor is any tick for an empty log.
  claim if fails :uncertain_times {
    Saved.decode(input) returns saved
      and tick is some(new_tick)
      and new_tick % saved.reversals.tick != 0
      and saved.reversals.size > 0
  }

  // Only shrinking swings can leave it short of room, and none of those takes more than ten bytes.
  claim if fails :no_room {
    Saved.decode(input) returns saved
      and saved.shrinking_swings() > recent_size + (bytes else saved.default_bytes(input.size)) / 10
  }

  var saved = Saved.decode(input)
  if tick is some(new_tick) { saved.round_to(new_tick) }
  size = bytes else saved.default_bytes(input.size)
  saved.shrink_to(size)
  recorder = saved.resumed(size)
  StrainLog {
    now: saved.now,
    backlog: Backlog.new(size, start: saved.now),
    recorder,
    intake: saved.intake,
  }
}

// An older save doesn't say how much memory its log had, so it gets enough for what it holds.
fn Saved.default_bytes(self, length: Size) -> Size {
  min(@bytes else length, max(max_trusted_bytes, length))
}

simd fn Saved.round_to(edit self, tick: Tick) fails RestoreError {
  proved require identical(@reversals, @as_read)

  claim never panics
  claim terminates

  // Only the times change, and each is what a log that had always had this tick would have kept.
  claim identical(self, Saved { ..old self, reversals: @reversals, survey: @survey })
    and @summary() == (old self).summary()
  claim if succeeds {
    (old @reversals).rounds_to(@reversals, @now) and @reversals.tick == tick and @is_in_the_past()
  }

  claim if succeeds {
    @reversals.points() == (old self).points_with(tick) and @can_reload(@reversals.points())
  }

  claim if fails {
    if (old self).is_in_the_past() {
      fails :uncertain_times and tick % old @reversals.tick != 0 and old @reversals.size > 0
    } else {
      fails :damaged
    }
  }

  // Rounding could move a forged time out of the future, where `resumed` would have found it.
  if not @reversals.ends_before(@now) { fail :damaged }
  proof if tick % @reversals.tick == 0 { archive.multiple_is_certain(@reversals, tick, @now) }
  if not @reversals.can_round_to(tick, @now) { fail :uncertain_times }

  // So even a shorter tick needs no more room, and the times can be changed in place.
  proof archive.shorter_tick_has_equal_times(@reversals, tick, @now)
  @reversals.round_to(tick)
  proof archive.certain_times_are_right(old @reversals, @reversals, @now)
  if @reversals.size > 0 { @survey = @reversals.survey() }
}

// Removes the closed cycles up to the lowest cutoff at which a log of this size can hold the rest.
// It thins the whole save at once, so a long ring-down that has since closed needs no room.
//
// It closes in on that cutoff from both sides. There's no memory for a second copy of the
// reversals, so after a guess that may be too high, it reads them again from the save.
fn Saved.shrink_to(edit self, bytes: Size) fails RestoreError {
  proved require @can_reload(@reversals.points())

  claim never panics
  claim terminates
  claim if succeeds {
    (old self).shrinks_to(self) and @is_tidy() and history.can_hold(@history(), bytes)
  } else {
    fails :no_room and (old self).shrinking_swings() > recent_size + bytes / 10
  }

  claim if succeeds { (old self).needs_cutoff(@tally.largest, bytes, none) }

  if @reversals.size == 0 { return }
  has_small_cycle = @survey.smallest_closed is some(range) and range <= @tally.largest
  if not has_small_cycle and not @survey.is_padded and @fits(bytes) { return }

  // The first pass tidies a forged save, and takes in the cycles that the newest reading closed.
  var low = @tally.largest, high: StrainRange = max_range, guess = low
  saved_tally = copy @tally
  all: ProofOnly<List<Point>> = proof_only(@reversals.points())
  spec var tried = guess
  loop {
    invariant (old self).thins_to(self) and @reversals.size > 0
    invariant @reversals.points() == all
      or (tried <= low and @reversals.points() == thinned(all, tried))
    invariant @tally.largest <= low <= guess <= high and (guess < high or guess == low)

    // The cycles can always be put back.
    invariant @can_reload(all) and @halves == old @halves

    // The cutoff that it's looking for is from `low` to `high`, if there's any.
    invariant overflows_below(all, bytes, old @tally.largest, low)
    invariant high == max_range or fitting.fits(thinned(all, high), bytes)
    decreases high - low

    spec before = self
    spec gap = high - low
    proof if tried <= guess { fitting.thinning_twice(all, tried, guess) }
    smallest = @thin(guess)
    proof {
      thinning.leads_on((old self).summary(), [], before.summary(), [], @summary())
      prove @reversals.points() == thinned(all, guess) and old @tally.largest <= @tally.largest
      if tried <= @tally.largest { fitting.thinning_twice(all, tried, @tally.largest) }
    }

    spec tried = guess
    if @fits(bytes) {
      high = @tally.largest
      if high <= low { return }
      @reload(saved_tally, all)
    } else {
      proof fitting.lower_cutoffs_overflow(all, bytes, old @tally.largest, guess)
      low = smallest else break

      // No cutoff below `low` fits, and `high` does.
      prove low <= high by {
        prove overflows_below(all, bytes, old @tally.largest, low)
        unfold overflows_below(all, bytes, old @tally.largest, low)
      }
    }

    prove 0 <= high - low < gap

    // A high guess costs far more than a low one, so this makes at most eight.
    guess = low + (high - low) / 4
  }

  spec open = self
  @shed(bytes)
  proof thinning.leads_on((old self).summary(), [], open.summary(), [], @summary())
}

// Puts back the cycles that have been removed, given the tally from before that. It reads the
// reversals into the memory that they have now.
fn Saved.reload(edit self, tally: Histogram, all: ProofOnly<List<Point>>) {
  proved require @can_reload(all), all.size > 0
  proved require all.size + 2 * tally.cycles() + @halves.cycles() <= @now,
    @halves.largest <= tally.largest

  claim never panics
  claim terminates
  claim @reversals.points() == all and @reversals.tick == old @reversals.tick
  claim identical(self, Saved { ..old self, tally, reversals: @reversals, survey: @survey })

  tick = @reversals.tick
  memory = replace(edit @reversals, Archive.new(0, tick)).into_memory()
  decoded = Archive.decode(@encoded_reversals, memory) catch cursor.Error(_) { none }
  (@reversals, @survey) = take decoded else panic("reversals that were read before are damaged")
  @tally = tally

  // Without this step, the proof takes a long search, which a caller's release has to repeat.
  prove identical(@reversals, @as_read)
  if @reversals.tick != tick {
    @reversals.round_to(tick)
    @survey = @reversals.survey()
  }
}

// Removes every closed cycle up to a range of `limit`, and returns the smallest that's left.
fn Saved.thin(edit self, limit: StrainRange) -> StrainRange? {
  proved require @reversals.size > 0, limit >= @tally.largest

  claim (old self).thins_to(self) and @is_tidy() and @reversals.size > 0
  claim (result else no_cycle) == smallest_cycle(@summary().strains)
    and (result else no_cycle) > @tally.largest
  claim @tally.largest <= limit
    and @reversals.points() == thinned((old @reversals).points(), limit)
    and @reversals.points() == thinned((old @reversals).points(), @tally.largest)

  proof history.restacking_thins(
    Pile { points: @reversals.points(), tallied: @tally.cycles(), cutoff: @tally.largest },
    limit,
  )
  smallest = @reversals.remove_cycles(limit, edit @tally)
  @survey = @reversals.survey()
  proof {
    empty = Pile { points: [], tallied: (old @tally).cycles(), cutoff: old @tally.largest }
    fitting.stacking_is_thinning(empty, (old @reversals).points(), limit, limit)
    fitting.stacking_is_thinning(empty, (old @reversals).points(), limit, @tally.largest)
    pile.start_has_no_smaller(@reversals.points(), @reversals.size - 1)
    promises.thinning_keeps_large_cycles(
      (old self).summary().strains,
      @summary().strains,
      @tally.largest,
    )
  }

  smallest
}

// Tallies the oldest swings as half cycles until the rest fit, when no closed cycle is left.
fn Saved.shed(edit self, bytes: Size) fails RestoreError {
  spec all = (old @reversals).points()

  proved require @reversals.is_tight(),
    smallest_cycle(strains_of(all)) == no_cycle,
    @reversals.size > recent_size + 1

  claim if succeeds {
    (old self).shrinks_to(self) and @is_tidy() and history.can_hold(@history(), bytes)
  } else {
    fails :no_room and identical(self, old self) and @shrinking_swings() > recent_size + bytes / 10
  }

  packed_end = @reversals.before_newest(recent_size + 1)
  if not @reversals.shed_to_fit(packed_end, bytes, edit @halves) {
    proof only_shrinking_swings_overflow(self, bytes)
    fail :no_room
  }

  @tally.raise_to(@halves.largest)
  @survey = @reversals.survey()
  proof {
    count = all.size - @reversals.size
    pile.end_has_no_cycle(all, count)
    pile.start_has_no_smaller(all[count..], @reversals.size - 1)
    thinning.growing_swings_can_go(strains_of(all), count, @tally.largest)
  }
}

// The newest reading and all but one slot of a history's ring take none of a log's bytes. The last
// slot is only used if there's no cycle to remove.
fn Saved.fits(self, bytes: Size) -> Bool {
  proved require @reversals.is_tight()

  claim result == history.can_hold(@history(), bytes)

  packed_end = @reversals.before_newest(recent_size + Int(@survey.smallest_closed is none))
  proof archive.tight_start(@reversals, packed_end)
  packed_end.bytes_needed() <= bytes
}

// Returns a recorder that has just these reversals.
fn Saved.resumed(self, bytes: Size) -> Recorder fails RestoreError {
  proved require @is_tidy(), history.can_hold(@history(), bytes)

  claim fails == not @is_in_the_past()
  claim if fails { fails :damaged }
  claim if succeeds {
    result.is_sound()
      and result.summary() == @summary()
      and result.history.older.capacity() == bytes
      and result.history.older.tick == @reversals.tick
      and (result.trend is :no_readings or result.latest.time < @now)
  }

  var end = @reversals.before_newest(1)
  kept = History.resume(@reversals, end, bytes, @tally, @halves, @survey.smallest_closed)
  if @reversals.size == 0 { return Recorder { history: kept } }

  proof history.next_point(@reversals.points(), end.index)
  latest = @reversals.read(edit end)
  if latest.time >= @now { fail :damaged }
  if kept.size == 0 { return Recorder { trend: :level, latest, history: kept } }

  previous = kept.unpacked(kept.unpacked_size() - 1)
  trend = if latest.strain > previous.strain { Trend.rising } else { :falling }
  Recorder { trend, latest, history: kept }
}

spec fn Saved.summary(self) -> Summary {
  Summary {
    strains: strains_of(@reversals.points()),
    tallied: @tally.cycles(),
    halves: @halves.cycles(),
    cutoff: @tally.largest,
  }
}

// Whether `after` is the same log, with only small cycles and half cycles tallied.
spec fn Saved.shrinks_to(self, after: Saved) -> Bool {
  @summary().leads_to([], after.summary())
    and after.now == @now
    and after.intake == @intake
    and after.reversals.tick == @reversals.tick
    and after.is_in_the_past() == @is_in_the_past()
}

// The same, with only whole cycles.
spec fn Saved.thins_to(self, after: Saved) -> Bool {
  @shrinks_to(after) and after.open() == @open()
}

// The reversals before the newest reading.
spec fn Saved.history(self) -> [Point] { @reversals.points()[..max(@reversals.size - 1, 0)] }

// Whether it's packed and thinned as a log's own save is.
spec fn Saved.is_tidy(self) -> Bool {
  @reversals.is_tight() and smallest_cycle(strains_of(@history())) > @tally.largest
}

spec fn Saved.open(self) -> [Strain] { promises.left_open(strains_of(@reversals.points())) }

// The open swings from the largest on, which can't be tallied as half cycles.
spec fn Saved.shrinking_swings(self) -> Int { @open().size - 1 - thinning.growing_swings(@open()) }

// Whether a cutoff is at least this save's, and no lower such cutoff lets it fit.
spec fn Saved.needs_cutoff(self, cutoff: Int, bytes: Size, tick: Tick?) -> Bool {
  cutoff >= @tally.largest and overflows_below(@points_with(tick), bytes, @tally.largest, cutoff)
}

spec fn Saved.points_with(self, tick: Tick?) -> [Point] {
  new_tick = tick else return @reversals.points()
  archive.recounted_path(@reversals.points(), @reversals.tick, new_tick)
}

// Whether the save's own bytes have these reversals, once they're rounded to the tick it has now.
spec fn Saved.can_reload(self, all: [Point]) -> Bool {
  tick = @reversals.tick
  if @as_read.tick == tick { return all == @as_read.points() }
  @as_read.has_room_for_tick(tick)
    and all == archive.recounted_path(@as_read.points(), @as_read.tick, tick)
}
