// A reading that waits counts as accepted, and the queries answer for it.

part of strainlog

spec fn newest(waiting: Backlog, settled: Recorder, now: Time) -> Reversal {
  require 0 <= now - waiting.start < waiting.window.size

  if now == waiting.start { return settled.latest }
  Reversal { time: now - 1, strain: waiting.window[now - waiting.start] }
}

spec fn StrainLog.has_just_had(self, strain: Strain) -> Bool {
  reading = newest(@backlog, @recorder, @now)
  reading.time == @now - 1 and reading.strain == strain
}

// The same, and the screen has let it through.
spec fn StrainLog.has_just_logged(self, strain: Strain) -> Bool {
  @has_just_had(strain)
    and @gauge().wait_end <= @now
    and (@gauge().screen is none or @gauge().previous == strain)
}

proof fn admitting_is_taking(before: StrainLog, readings: [Strain], after: StrainLog) {
  require before.can_wait(readings.size), before.intake.admits(readings, true, after.intake)
  require before.accepts(readings, after), after.now == before.now + readings.size

  claim before.takes(readings, after)

  gauges.good_readings_are_logged(before.gauge(), readings)
}

proof fn waiting_is_accepting(
  before: Backlog,
  after: Backlog,
  settled: Recorder,
  count: Int,
  readings: [Strain],
) {
  spec total = count + readings.size

  require 0 <= count,
    total < after.window.size,
    after.window.size == before.window.size,
    after.start == before.start
  require after.window[1..total + 1] == before.window[1..count + 1] + readings

  spec earlier = summary_of(before, settled, before.start + count)
  spec later = summary_of(after, settled, after.start + total)

  claim earlier.leads_to(readings, later)
}

proof fn takes_more(
  first: StrainLog,
  middle: StrainLog,
  last: StrainLog,
  readings: [Strain],
  from: Int,
  to: Int,
) {
  require 0 <= from <= to <= readings.size
  require first.takes(readings[..from], middle), middle.takes(readings[from..to], last)

  claim first.takes(readings[..to], last)

  gauges.batches_join(first.gauge(), readings, from, to)
  thinning.leads_on(
    first.summary(),
    first.gauge().logged(readings[..from]),
    middle.summary(),
    middle.gauge().logged(readings[from..to]),
    last.summary(),
  )
}

// Whether a log that has got this far through a lossy batch can take any more of it.
spec fn can_go_on(first: StrainLog, middle: StrainLog, readings: [Strain], at: Int) -> Bool {
  0 <= at <= readings.size and every last: StrainLog {
    if 0 <= last.now - middle.now <= readings.size - at
        and middle.takes(readings[at..][..last.now - middle.now], last) {
      first.takes_or_loses(readings[..at + last.now - middle.now], last)
    }
  }
}

proof fn losing_goes_on(
  first: StrainLog,
  full: StrainLog,
  next: StrainLog,
  readings: [Strain],
  at: Int,
) {
  require 0 <= at < readings.size
  require first.takes_or_loses(readings[..at], full), full.loses(readings[at], next)

  claim first.takes_or_loses(readings[..at + 1], next) and can_go_on(first, next, readings, at + 1)

  losing_then_taking(first, full, next, next, readings[..at + 1], at)
}

proof fn losing_then_taking(
  first: StrainLog,
  full: StrainLog,
  next: StrainLog,
  last: StrainLog,
  readings: [Strain],
  at: Int,
) {
  require 0 <= at < readings.size, first.takes_or_loses(readings[..at], full)
  require full.loses(readings[at], next), next.takes(readings[at + 1..], last)

  claim first.takes_or_loses(readings, last)
}

proof fn refusal_is_surrounded(log: StrainLog, strain: Strain) {
  require log.now == log.backlog.start, log.recorder.refuses(strain)

  claim log.surrounds(strain)
}

proof fn only_shrinking_swings_overflow(saved: Saved, bytes: Size) {
  spec points = saved.reversals.points()

  require smallest_cycle(strains_of(points)) == no_cycle, points.size > recent_size + 1
  require not archive.can_shed(points, points.size - recent_size - 1, bytes)

  claim saved.shrinking_swings() > recent_size + bytes / 10

  burden.all_are_open(strains_of(points), points.size)
}

// Carries what a log has had through one call.
pub proof fn logging_goes_on(
  before: StrainLog,
  earlier: [Strain],
  readings: [Strain],
  after: StrainLog,
) {
  require before.has_logged(earlier), before.accepts(readings, after)

  claim after.has_logged(earlier + readings)

  thinning.leads_on(promises.empty_log(), earlier, before.summary(), readings, after.summary())
}

// A log's own save is only refused if it doesn't fit, or for a tick that's no multiple of its own.
// Otherwise it has had the same readings.
pub proof fn restoring_loses_nothing(
  log: StrainLog,
  readings: [Strain],
  saved: [u8],
  bytes: Size?,
  tick: Tick?,
) {
  require log.has_logged(readings), log.is_saved_as(saved)

  claim if StrainLog.restore(saved, bytes, tick) fails problem {
    problem is :no_room
      or (problem is :uncertain_times and (tick else log.tick()) % log.tick() != 0)
  }

  claim if StrainLog.restore(saved, bytes, tick) returns restored {
    restored.has_logged(readings)
      and restored.now == log.now
      and restored.gauge() == log.gauge()
      and restored.tick() == (tick else log.tick())
  }

  // Unless it's given other bytes, a log of up to 16 MiB carries on in the memory that it had.
  claim if StrainLog.restore(saved, none, tick) returns restored {
    log.bytes() > 16 * 1024 * 1024 or restored.bytes() == log.bytes()
  }

  recorder.points_are_summary(log.recorder)
  if StrainLog.restore(saved, bytes, tick) returns restored {
    thinning.leads_on(promises.empty_log(), readings, log.summary(), [], restored.summary())
  }
}
