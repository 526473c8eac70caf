// Gives an archive another tick.
//
// An archive only knows which of its ticks a reversal was in. If a new tick begins partway through
// that one, the reversal could be on either side, and rounding it could be more than a tick out.

part of archive

// Returns the new tick that an old one begins in.
pub fn recounted(ticks: Time, from: Tick, to: Tick) -> Time {
  proved require ticks <= max_time / from

  claim result == new_ticks(ticks, from, to)

  ticks * from / to
}

pub fn Archive.ends_before(self, now: Time) -> Bool {
  claim result == (@size == 0 or @points()[@size - 1].ticks * @tick < now)

  @size == 0 or @reversal_at(@last).time < now
}

// Whether it's known which new tick each reversal is in, given that they all came before `now`.
pub fn Archive.can_round_to(self, tick: Tick, now: Time) -> Bool {
  proved require @ends_before(now)

  claim result == @is_certain(tick, now)

  var bookmark = Bookmark.new()
  for index in 0..@size {
    earliest = @read(edit bookmark).time
    latest = min(earliest + @tick, now) - 1
    prove is_in_one_tick(@points()[index].ticks, @tick, tick, now)
      == (earliest / tick == latest / tick)
    if earliest / tick != latest / tick { return false }
  }

  true
}

// A new tick needs no more room if it's longer, or if the times are all equal.
pub spec fn Archive.has_room_for_tick(self, tick: Tick) -> Bool {
  tick >= @tick or @size == 0 or @points()[0].ticks == @points()[@size - 1].ticks
}

// Rounds the times down to a new tick, in place.
pub inline fn Archive.round_to(edit self, tick: Tick) {
  spec before = (old self).points()
  spec after = recounted_path(before, old @tick, tick)

  proved require @has_room_for_tick(tick)

  claim @points() == after and strains_of(after) == strains_of(before) and @tick == tick

  proof recounting_takes_no_room(before, @tick, tick)
  if @size > 0 {
    @swings.recount(@first.ticks, @tick, tick, proof_only(before))
    @first.ticks = recounted(@first.ticks, @tick, tick)
    @last.ticks = recounted(@last.ticks, @tick, tick)
    proof {
      if @size > 1 {
        packed.path_goes_on(old @first, @starts_rising, (old @swings).items(), 0)
      }

      packed.path_is_unique(after, @starts_rising, @swings.items())
    }
  }

  @tick = tick
}
