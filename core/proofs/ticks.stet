// A new tick keeps the points in order, needs no more room, and gives each its right time.

part of archive

pub spec fn new_ticks(ticks: Time, from: Tick, to: Tick) -> Time {
  opaque

  min(ticks * from, max_time) / to
}

pub spec fn recounted_path(points: [Point], from: Tick, to: Tick) -> [Point] {
  opaque

  claim result.size == points.size
  claim every i in 0..points.size {
    result[i].strain == points[i].strain and result[i].ticks == new_ticks(points[i].ticks, from, to)
  }

  points.map(point => Point { ..point, ticks: new_ticks(point.ticks, from, to) })
}

// Whether the part of an old tick that's before `now` lies within one new tick.
pub spec fn is_in_one_tick(ticks: Time, from: Tick, to: Tick, now: Time) -> Bool {
  opaque

  ticks * from / to == (min(ticks * from + from, now) - 1) / to
}

pub spec fn Archive.is_certain(self, tick: Tick, now: Time) -> Bool {
  every i in 0..@size { is_in_one_tick(@points()[i].ticks, @tick, tick, now) }
}

// Whether each time fits the clock, and no swing would take more ticks than it did.
pub spec fn can_recount(points: [Point], from: Tick, to: Tick) -> Bool {
  after = recounted_path(points, from, to)
  (every i in 0..points.size { points[i].ticks <= max_time / from })
    and every i in 0..points.size - 1 {
      0 <= after[i + 1].ticks - after[i].ticks <= points[i + 1].ticks - points[i].ticks
    }
}

proof fn recounting_takes_no_room(points: [Point], from: Tick, to: Tick) {
  require is_course(points), points.size == 0 or points[points.size - 1].ticks <= max_time / from
  require to >= from or points.size == 0 or points[0].ticks == points[points.size - 1].ticks

  spec after = recounted_path(points, from, to)

  claim can_recount(points, from, to) and is_course(after)
  claim strains_of(after) == strains_of(points)
  claim points.size == 0 or after[points.size - 1].ticks <= max_time / to

  prove every j in 0..points.size {
    every i in 0..j {
      0 <= after[j].ticks - after[i].ticks <= points[j].ticks - points[i].ticks
    }
  } by {
    new_ticks_keep_pace(points[i].ticks, points[j].ticks, from, to)
  }
}

proof fn new_ticks_keep_pace(early: Time, late: Time, from: Tick, to: Tick) {
  require early <= late <= max_time / from, to >= from or early == late

  claim 0 <= new_ticks(late, from, to) - new_ticks(early, from, to) <= late - early
}

// Whether these are the same reversals, each in the new tick that its real time was in, whichever
// time before `now` that was.
pub spec fn Archive.rounds_to(self, after: Archive, now: Time) -> Bool {
  after.size == @size and every i in 0..@size {
    every time in 0..now {
      real = Reversal { time, strain: @points()[i].strain }
      if in_ticks(real, @tick) == @points()[i] { in_ticks(real, after.tick) == after.points()[i] }
    }
  }
}

pub proof fn certain_times_are_right(before: Archive, after: Archive, now: Time) {
  require before.ends_before(now), before.is_certain(after.tick, now)
  require after.points() == recounted_path(before.points(), before.tick, after.tick)

  claim before.rounds_to(after, now) and after.ends_before(now)

  prove every i in 0..before.size {
    every time in 0..now {
      if time / before.tick == before.points()[i].ticks {
        time / after.tick == after.points()[i].ticks
      }
    }
  } by {
    one_tick_has_all(time, before.tick, after.tick, now)
  }
}

proof fn one_tick_has_all(time: Time, from: Tick, to: Tick, now: Time) {
  require time < now

  claim if is_in_one_tick(time / from, from, to, now) {
    time / to == new_ticks(time / from, from, to)
  }
}

// An old tick that has ended can't lie within a shorter one.
pub proof fn shorter_tick_has_equal_times(archive: Archive, tick: Tick, now: Time) {
  require archive.ends_before(now), archive.is_certain(tick, now)

  spec points = archive.points()

  claim tick >= archive.tick or points.size == 0 or points[0].ticks == points[points.size - 1].ticks
}

pub proof fn multiple_is_certain(archive: Archive, tick: Tick, now: Time) {
  require archive.ends_before(now), tick % archive.tick == 0

  claim archive.is_certain(tick, now)

  prove every i in 0..archive.size {
    is_in_one_tick(archive.points()[i].ticks, archive.tick, tick, now)
  } by {
    multiple_has_whole_ticks(archive.points()[i].ticks, archive.tick, tick, now)
  }
}

proof fn multiple_has_whole_ticks(ticks: Time, from: Tick, to: Tick, now: Time) {
  require ticks * from < now, to % from == 0

  claim is_in_one_tick(ticks, from, to, now)
}
