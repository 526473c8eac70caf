// Gives an archive another tick.
//
// An archive only knows which of its ticks a reversal was in. If a new tick begins partway through
// that one, the reversal could be on either side, and rounding it could be more than a tick out.

part of archive

// Returns the new tick that an old one begins in.
pub fn recounted(ticks: Time, from: Tick, to: Tick) -> Time { ticks * from / to }

pub fn Archive.ends_before(self, now: Time) -> Bool { @size == 0 or @reversal_at(@last).time < now }

// Whether it's known which new tick each reversal is in, given that they all came before `now`.
pub fn Archive.can_round_to(self, tick: Tick, now: Time) -> Bool {
  var bookmark = Bookmark.new()
  for _ in 0..@size {
    earliest = @read(edit bookmark).time
    latest = min(earliest + @tick, now) - 1
    if earliest / tick != latest / tick { return false }
  }

  true
}

// Rounds the times down to a new tick, in place. That needs no more room if the tick is longer, or
// if the times are all equal.
pub fn Archive.round_to(edit self, tick: Tick) {
  if @size > 0 {
    @swings.recount(@first.ticks, @tick, tick)
    @first.ticks = recounted(@first.ticks, @tick, tick)
    @last.ticks = recounted(@last.ticks, @tick, tick)
  }

  @tick = tick
}
