// The promises of SPEC.md, the screen and the loss, proved for any sequence of the public calls.

part proofs/proved

import ./core/gauge as gauges { Gauge, accounts_for, sums_up }
import ./core/pile { strains_of }
import ./core/promises { closed_cycles, is_count_of, is_in_order, left_open, reversals_of }
import ./core/rainflow { max_time }
import ./core/thinning { range_at }
import ./strainlog {
  Cycle, Cycles, Loss, Outage, Replay, Reversal, Screen, Strain, StrainLog, Tick,
}

pub type Call =
  | add(Strain)
  | add_all(List<Strain>)
  | add_lossy(Strain)
  | add_all_lossy(List<Strain>)
  | skip(Size)
  | set_screen(Screen)
  | remove_screen
  | ask
  | save_and_restore(Size?, Tick?)

// Something that a log didn't refuse. Batches, questions and saves leave no mark on these.
pub type Event = reading(Strain) | lossy_reading(Strain) | skip(Size) | screen(Screen?)

// What the rules of core/gauge.stet make of some events. Each reading is logged, screened out or
// lost.
pub spec data Story {
  gauge: Gauge,
  logged: List<Strain>,
  screened: List<Reversal>,
  lost: List<Reversal>,
}

// `no_room` says, for each lossy reading in turn, whether the log had no room for it.
pub spec fn story_of(events: [Event], no_room: [Bool]) -> Story {
  decreases events.size

  last = events.last() else return Story { gauge: Gauge.new(), logged: [], screened: [], lost: [] }
  earlier = if last is :lossy_reading(_) { no_room[..max(no_room.size - 1, 0)] } else { no_room }
  story = story_of(events[..events.size - 1], earlier)
  match last {
    :reading(strain) => story.after(strain, false)
    :lossy_reading(strain) => story.after(strain, no_room.last() == true)
    :skip(periods) => Story { ..story, gauge: story.gauge.after_skip(periods) }
    :screen(screen) => Story { ..story, gauge: story.gauge.with_screen(screen) }
  }
}

// A new highest or lowest strain that passes the screen is logged, whatever `has_no_room` says.
spec fn Story.after(self, strain: Strain, has_no_room: Bool) -> Story {
  reading = Reversal { time: @gauge.now, strain }
  if @gauge.stops(strain) {
    Story { ..self, gauge: @gauge.after(strain), screened: @screened + [reading] }
  } else if has_no_room and is_surrounded(strain, @logged) {
    Story { ..self, gauge: @gauge.after_loss(strain), lost: @lost + [reading] }
  } else {
    Story { ..self, gauge: @gauge.after(strain), logged: @logged + [strain] }
  }
}

spec fn is_surrounded(strain: Strain, others: [Strain]) -> Bool {
  (any low in others { low < strain }) and (any high in others { high > strain })
}

// What a log was given, and what it says of that.
pub data Report {
  events: List<Event>,
  no_room: ProofOnly<List<Bool>>,
  replay: List<Strain>,
  kept: Cycles,
  tallied: Int,
  tallied_halves: Int,
  cutoff: Int,
  outages: List<Outage>,
  screened_count: Int,
  loss: Loss?,
}

pub fn report_after(calls: [Call], bytes: Size, tick: Tick) -> Report {
  spec story = story_of(result.events, result.no_room)
  spec logged = story.logged
  spec screened = story.screened

  // No reading vanishes unreported. If it isn't logged, it's counted in exactly one listed outage,
  // whose times and strains enclose it, or else in the loss.
  claim accounts_for(result.outages, screened) and result.screened_count == screened.size
  claim sums_up(result.loss, story.lost)
  claim logged.size + result.screened_count + (result.loss?.count else 0)
    == result.events.count(event => event is :reading(_) | :lossy_reading(_))

  // No lost reading is as high or as low as the replay goes.
  claim every reading in story.lost { is_surrounded(reading.strain, result.replay) }

  // The outages depend only on the events, and on which readings were lost.
  claim result.outages == story.gauge.outages

  // Every cycle larger than the reported cutoff keeps its exact peak and valley.
  claim every cycle: Cycle {
    if cycle.peak - cycle.valley > result.cutoff {
      result.kept.closed.count_of(cycle) == closed_cycles(reversals_of(logged)).count_of(cycle)
    }
  }

  // The swings that haven't closed are kept exactly too, apart from the oldest few. Those are the
  // tallied half cycles, and none is larger than the cutoff.
  claim 0 <= result.tallied_halves <= left_open(reversals_of(logged)).size
    and left_open(result.replay) == left_open(reversals_of(logged))[result.tallied_halves..]
  claim every i in 0..result.tallied_halves {
    range_at(left_open(reversals_of(logged)), i) <= result.cutoff
  }

  // Kept and tallied cycles add up to the original count, for whole and half cycles separately.
  claim result.kept.closed.size + result.tallied == closed_cycles(reversals_of(logged)).size
  claim result.kept.open.size + result.tallied_halves
    == max(left_open(reversals_of(logged)).size - 1, 0)

  // The highest and lowest strains are never removed.
  claim every strain in logged {
    (any low in result.replay { low <= strain }) and (any high in result.replay { high >= strain })
  }

  // Surviving reversals are real ones, and stay in their original order.
  claim is_in_order(result.replay, reversals_of(logged))

  // The kept cycles are those of the replay.
  claim is_count_of(result.kept, result.replay)

  var log = StrainLog.new(bytes, tick), events = List<Event>()
  var no_room: ProofOnly<List<Bool>> = proof_only([])
  for call in calls {
    // Each call's claims carry this on, and the promises follow from it.
    invariant story_of(events, no_room).is_true_of(log)

    make(call, edit log, edit events, edit no_room)
  }

  report = report_of(edit log, events, no_room)
  proof promises.thinning_keeps_promises(story_of(events, no_room).logged, log.summary())
  proof each_reading_has_one_fate(events, no_room)
  report
}

spec fn Story.is_true_of(self, log: StrainLog) -> Bool {
  log.has_logged(@logged) and log.gauge() == @gauge and is_reported(self)
}

spec fn is_reported(story: Story) -> Bool {
  accounts_for(story.gauge.outages, story.screened)
    and sums_up(story.gauge.loss, story.lost)
    and story.screened.size + story.lost.size <= story.gauge.now
    and every outage in story.gauge.outages { outage.last < story.gauge.now }
}

// Asks a log every question.
fn report_of(edit log: StrainLog, events: [Event], no_room: ProofOnly<List<Bool>>) -> Report {
  proved require story_of(events, no_room).is_true_of(log)

  claim story_of(events, no_room).is_true_of(log)
    and result.events == events
    and result.no_room == no_room
  claim result.replay == log.summary().strains and is_count_of(result.kept, result.replay)
  claim result.tallied == log.summary().tallied and result.cutoff == log.summary().cutoff
  claim result.tallied_halves == log.summary().halves
  claim result.outages == log.gauge().outages
    and result.loss == log.gauge().loss
    and result.screened_count == story_of(events, no_room).screened.size

  _ = log.histogram()
  _ = log.half_histogram()
  proof strainlog.logging_goes_on(old log, story_of(events, no_room).logged, [], log)
  Report {
    events,
    no_room,
    replay: log.replay(strains_in),
    kept: log.kept_cycles(),
    tallied: log.tallied_count(),
    tallied_halves: log.tallied_half_count(),
    cutoff: log.cutoff(),
    outages: log.outages(),
    screened_count: log.screened_count(),
    loss: log.loss(),
  }
}

// Makes a call, and notes what wasn't refused.
fn make(
  call: Call,
  edit log: StrainLog,
  edit events: List<Event>,
  edit no_room: ProofOnly<List<Bool>>,
) {
  proved require story_of(events, no_room).is_true_of(log)

  claim story_of(events, no_room).is_true_of(log)

  start = log.now
  spec logged = story_of(events, no_room).logged
  match call {
    :add(strain) => {
      log.add(strain) catch _ { return }
      note_readings(edit events, no_room, [strain])
    }
    :add_all(readings) => {
      log.add_all(readings) catch _ {}
      taken = readings[..log.now - start]
      note_readings(edit events, no_room, taken)
    }
    :add_lossy(strain) => {
      log.add_lossy(strain) catch _ { return }
      proof one_is_explained(story_of(events, no_room), old log, strain, log)
      note_lossy_readings(edit events, edit no_room, [strain], log)
    }
    :add_all_lossy(readings) => {
      log.add_all_lossy(readings) catch _ {}
      taken = readings[..log.now - start]
      proof batch_is_explained(story_of(events, no_room), old log, taken, log)
      note_lossy_readings(edit events, edit no_room, taken, log)
    }
    :skip(periods) => {
      log.skip(periods) catch _ { return }
      events.push(:skip(periods))
    }
    :set_screen(screen) => {
      log.set_screen(screen) catch _ { return }
      events.push(:screen(screen))
    }
    :remove_screen => {
      log.remove_screen()
      events.push(:screen(none))
    }
    :ask => _ = report_of(edit log, events, no_room)
    :save_and_restore(bytes, tick) => {
      saved = log.save()
      proof strainlog.restoring_loses_nothing(log, logged, saved, bytes, tick)
      log = StrainLog.restore(saved, bytes, tick) catch _ { return }
    }
  }
}

fn note_readings(edit events: List<Event>, no_room: ProofOnly<List<Bool>>, readings: [Strain]) {
  spec before = story_of(old events, no_room)

  proved require is_reported(story_of(events, no_room)),
    story_of(events, no_room).gauge.now + readings.size <= max_time

  claim is_reported(story_of(events, no_room))
  claim story_of(events, no_room).gauge == before.gauge.after_all(readings)
  claim story_of(events, no_room).logged == before.logged + before.gauge.logged(readings)

  for strain in readings {
    proof reporting_goes_on(story_of(events, no_room), strain, false)
    events.push(:reading(strain))
  }
}

// Notes some readings that `log` has just taken or lost.
fn note_lossy_readings(
  edit events: List<Event>,
  edit no_room: ProofOnly<List<Bool>>,
  readings: [Strain],
  log: StrainLog,
) {
  spec before = story_of(old events, old no_room)

  proved require is_explained(story_of(events, no_room), readings, log)

  claim story_of(events, no_room).is_true_of(log)

  spec found = explanation(before, readings, [], log)
  for i, strain in readings {
    invariant story_of(events, no_room) == before.after_first(i, readings, found)

    events.push(:lossy_reading(strain))
    no_room = proof_only(no_room + [found[i]])
  }
}

fn strains_in(reversals: Replay) -> List<Strain> {
  spec points = reversals.points()

  claim result == strains_of(points)

  var replay = reversals, strains = List<Strain>()
  while replay.next() is some(reversal) {
    invariant strains.size <= points.size and replay.points() == points[strains.size..]

    strains.push(reversal.strain)
  }

  strains
}
