// Going from turn to turn comes to the same as taking every reading.

part of backlog

proof fn advances_on(
  start: Recorder,
  middle: Recorder,
  end: Recorder,
  window: [Strain],
  from: Int,
  to: Int,
) {
  require 0 <= from <= to < window.size
  require start.advances_to(middle, window, from),
    middle.advances_to(end, window[from..to + 1], to - from)

  claim start.advances_to(end, window, to)

  rest = window[from..to + 1][1..to - from + 1]
  thinning.leads_on(start.summary(), window[1..from + 1], middle.summary(), rest, end.summary())
}

proof fn advances_by_one(
  start: Recorder,
  middle: Recorder,
  end: Recorder,
  window: [Strain],
  at: Int,
) {
  require 0 <= at < window.size - 1,
    start.advances_to(middle, window, at),
    middle.leads_to([window[at + 1]], end)

  claim start.leads_to(window[1..at + 2], end)

  thinning.leads_on(
    start.summary(),
    window[1..at + 1],
    middle.summary(),
    [window[at + 1]],
    end.summary(),
  )
}

// Whether `after` has had the readings up to somewhere past the first `count` turns.
spec fn has_followed(start: Recorder, after: Recorder, window: [Strain], count: Int) -> Bool {
  taken = after.latest.time - start.latest.time
  start.has_moved()
    and start.advances_to(after, window, taken)
    and start.keeps_guarantees(after, after.latest.time)
    and rank(turns_in(window, start.trend is :rising), taken) == count
    and (after.trend is :rising) == rises_at(window, start.trend is :rising, taken)
}

proof fn following_keeps_trend(start: Recorder, now: Recorder, window: [Strain], at: Int) {
  spec found = turns_in(window, start.trend is :rising)
  spec taken = now.latest.time - start.latest.time

  require has_followed(start, now, window, rank(found, at)), 0 <= at < window.size
  require taken <= at or marks.is_marked(found, at)

  claim taken <= at and now.is_short_of(window[at])
  claim (now.trend is :rising) == rises_at(window, start.trend is :rising, at)

  marks.rank_goes_on(found, at)
  turns.trend_goes_on(window, start.trend is :rising, taken, at)
}

proof fn following_moves(
  start: Recorder,
  before: Recorder,
  after: Recorder,
  window: [Strain],
  at: Int,
) {
  spec count = rank(turns_in(window, start.trend is :rising), at)
  spec taken = before.latest.time - start.latest.time

  require has_followed(start, before, window, count), taken <= at < window.size, after.is_sound()
  require identical(after, Recorder { ..before, latest: after.latest })
  require after.latest.time == start.latest.time + at, after.latest.strain == window[at]

  claim has_followed(start, after, window, count)

  readings = window[taken + 1..at + 1]
  turns.no_turn_adds_nothing(before.history.strains(), window, start.trend is :rising, taken, at)
  thinning.leads_on(
    start.summary(),
    window[1..taken + 1],
    before.summary(),
    readings,
    after.summary(),
  )
  prove window[1..taken + 1] + readings == window[1..at + 1]
  turns.trend_goes_on(window, start.trend is :rising, taken, at)
}

pub proof fn guarantee_leaves_a_slot(backlog: Backlog, recorder: Recorder, size: Int) {
  require backlog.waits_for(recorder, size), size > 0

  claim recorder.history.has_free_slot()

  if not recorder.history.has_free_slot() {
    history.full_is_never_sure(recorder.history, backlog.guarantee(), recorder.latest)
  }
}
