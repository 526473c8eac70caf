// The promises of SPEC.md and those of the screen, proved for any sequence of the public calls.

import ./core/gauge as gauges { Gauge, accounts_for }
import ./core/pile { strains_of }
import ./core/promises { closed_cycles, is_count_of, is_in_order, left_open, reversals_of }
import ./core/rainflow { max_time }
import ./core/thinning { range_at }
import ./strainlog { Cycle, Cycles, Outage, Replay, Reversal, Screen, Strain, StrainLog, Tick }

pub type Call =
  | add(Strain)
  | add_all(List<Strain>)
  | skip(Size)
  | set_screen(Screen)
  | remove_screen
  | ask
  | save_and_restore(Size?, Tick?)

// Something that a log didn't refuse. Batches, questions and saves leave no mark on these.
pub type Event = reading(Strain) | skip(Size) | screen(Screen?)

// What the rules of core/gauge.stet make of some events. Each reading is logged or screened out.
pub spec data Story { gauge: Gauge, logged: List<Strain>, screened: List<Reversal> }

pub spec fn story_of(events: [Event]) -> Story {
  last = events.last() else return Story { gauge: Gauge.new(), logged: [], screened: [] }
  story = story_of(events[..events.size - 1])
  gauge = story.gauge
  match last {
    :reading(strain) if gauge.stops(strain) => Story {
      ..story,
      gauge: gauge.after(strain),
      screened: story.screened + [Reversal { time: gauge.now, strain }],
    }
    :reading(strain) => Story {
      ..story,
      gauge: gauge.after(strain),
      logged: story.logged + [strain],
    }
    :skip(periods) => Story { ..story, gauge: gauge.after_skip(periods) }
    :screen(screen) => Story { ..story, gauge: gauge.with_screen(screen) }
  }
}

// What a log was given, and what it says of that.
pub data Report {
  events: List<Event>,
  replay: List<Strain>,
  kept: Cycles,
  tallied: Int,
  tallied_halves: Int,
  cutoff: Int,
  outages: List<Outage>,
  screened_count: Int,
}

pub fn report_after(calls: [Call], bytes: Size, tick: Tick) -> Report {
  spec logged = story_of(result.events).logged
  spec screened = story_of(result.events).screened

  // No reading vanishes unreported. If it isn't logged, it's counted in exactly one listed outage,
  // whose times and strains enclose it.
  claim accounts_for(result.outages, screened) and result.screened_count == screened.size

  // The outages depend on the events alone, as `logged` and `screened` do.
  claim result.outages == story_of(result.events).gauge.outages

  // Every cycle larger than the reported cutoff keeps its exact peak and valley.
  claim every cycle: Cycle {
    if cycle.peak - cycle.valley > result.cutoff {
      result.kept.closed.count_of(cycle) == closed_cycles(reversals_of(logged)).count_of(cycle)
    }
  }

  // The swings that haven't closed are kept exactly too, apart from the oldest few. Those are the
  // tallied half cycles, and none is larger than the cutoff.
  claim 0 <= result.tallied_halves <= left_open(reversals_of(logged)).size
    and left_open(result.replay) == left_open(reversals_of(logged))[result.tallied_halves..]
  claim every i in 0..result.tallied_halves {
    range_at(left_open(reversals_of(logged)), i) <= result.cutoff
  }

  // Kept and tallied cycles add up to the original count, for whole and half cycles separately.
  claim result.kept.closed.size + result.tallied == closed_cycles(reversals_of(logged)).size
  claim result.kept.open.size + result.tallied_halves
    == max(left_open(reversals_of(logged)).size - 1, 0)

  // The highest and lowest strains are never removed.
  claim every strain in logged {
    (any low in result.replay { low <= strain }) and (any high in result.replay { high >= strain })
  }

  // Surviving reversals are real ones, and stay in their original order.
  claim is_in_order(result.replay, reversals_of(logged))

  // The kept cycles are those of the replay.
  claim is_count_of(result.kept, result.replay)

  var log = StrainLog.new(bytes, tick), events = List<Event>()
  for call in calls {
    // Each call's claims carry this on, and the promises follow from it.
    invariant has_had(log, events)

    make(call, edit log, edit events)
  }

  report = report_of(edit log, events)
  proof promises.thinning_keeps_promises(story_of(events).logged, log.summary())
  report
}

spec fn has_had(log: StrainLog, events: [Event]) -> Bool {
  story = story_of(events)
  log.has_logged(story.logged) and log.gauge() == story.gauge and is_reported(story)
}

spec fn is_reported(story: Story) -> Bool {
  accounts_for(story.gauge.outages, story.screened)
    and story.screened.size <= story.gauge.now
    and every outage in story.gauge.outages { outage.last < story.gauge.now }
}

// Asks a log every question.
fn report_of(edit log: StrainLog, events: [Event]) -> Report {
  proved require has_had(log, events)

  claim has_had(log, events) and result.events == events
  claim result.replay == log.summary().strains and is_count_of(result.kept, result.replay)
  claim result.tallied == log.summary().tallied and result.cutoff == log.summary().cutoff
  claim result.tallied_halves == log.summary().halves
  claim result.outages == log.gauge().outages
    and result.screened_count == story_of(events).screened.size

  _ = log.histogram()
  _ = log.half_histogram()
  proof strainlog.logging_goes_on(old log, story_of(events).logged, [], log)
  Report {
    events,
    replay: log.replay(strains_in),
    kept: log.kept_cycles(),
    tallied: log.tallied_count(),
    tallied_halves: log.tallied_half_count(),
    cutoff: log.cutoff(),
    outages: log.outages(),
    screened_count: log.screened_count(),
  }
}

// Makes a call, and notes what wasn't refused.
fn make(call: Call, edit log: StrainLog, edit events: List<Event>) {
  proved require has_had(log, events)

  claim has_had(log, events)

  start = log.now
  spec logged = story_of(events).logged
  match call {
    :add(strain) => {
      log.add(strain) catch _ { return }
      note_readings(edit events, [strain])
    }
    :add_all(readings) => {
      log.add_all(readings) catch _ {}
      taken = readings[..log.now - start]
      note_readings(edit events, taken)
    }
    :skip(periods) => {
      log.skip(periods) catch _ { return }
      events.push(:skip(periods))
    }
    :set_screen(screen) => {
      log.set_screen(screen) catch _ { return }
      events.push(:screen(screen))
    }
    :remove_screen => {
      log.remove_screen()
      events.push(:screen(none))
    }
    :ask => _ = report_of(edit log, events)
    :save_and_restore(bytes, tick) => {
      saved = log.save()
      proof strainlog.restoring_loses_nothing(log, logged, saved, bytes, tick)
      log = StrainLog.restore(saved, bytes, tick) catch _ { return }
    }
  }
}

fn note_readings(edit events: List<Event>, readings: [Strain]) {
  spec before = story_of(old events)

  proved require is_reported(story_of(events)),
    story_of(events).gauge.now + readings.size <= max_time

  claim is_reported(story_of(events))
  claim story_of(events).gauge == before.gauge.after_all(readings)
  claim story_of(events).logged == before.logged + before.gauge.logged(readings)

  for i, strain in readings {
    invariant is_reported(story_of(events)) and story_of(events).gauge.now == before.gauge.now + i

    spec story = story_of(events)
    proof gauges.recording_loses_nothing(
      story.gauge.outages,
      story.screened,
      story.gauge.is_in_outage,
      Reversal { time: story.gauge.now, strain },
    )
    events.push(:reading(strain))
  }
}

fn strains_in(reversals: Replay) -> List<Strain> {
  spec points = reversals.points()

  claim result == strains_of(points)

  var replay = reversals, strains = List<Strain>()
  while replay.next() is some(reversal) {
    invariant strains.size <= points.size and replay.points() == points[strains.size..]

    strains.push(reversal.strain)
  }

  strains
}
