// A log doesn't say which readings of a batch it lost. These show that some choice of them explains
// all that it does say.

part of proved

spec fn Story.after_first(self, count: Int, readings: [Strain], no_room: [Bool]) -> Story {
  decreases count

  if not (0 < count <= min(readings.size, no_room.size)) { return self }
  @after_first(count - 1, readings, no_room).after(readings[count - 1], no_room[count - 1])
}

spec fn explains(story: Story, readings: [Strain], no_room: [Bool], log: StrainLog) -> Bool {
  no_room.size == readings.size
    and story.after_first(readings.size, readings, no_room).is_true_of(log)
}

spec fn is_explained(story: Story, readings: [Strain], log: StrainLog) -> Bool {
  any no_room: List<Bool> { explains(story, readings, no_room, log) }
}

// Returns an explanation that starts with `known`, if there's any, by trying them all.
spec fn explanation(story: Story, readings: [Strain], known: [Bool], log: StrainLog) -> [Bool] {
  opaque

  decreases readings.size - known.size

  claim every no_room: List<Bool> {
    if explains(story, readings, no_room, log) and known.is_prefix_of(no_room) {
      explains(story, readings, result, log)
    }
  }

  if known.size >= readings.size { return known }
  guess = explanation(story, readings, known + [true], log)
  if explains(story, readings, guess, log) { return guess }
  explanation(story, readings, known + [false], log)
}

proof fn reporting_goes_on(story: Story, strain: Strain, has_no_room: Bool) {
  require is_reported(story), story.gauge.now < max_time

  claim is_reported(story.after(strain, has_no_room))

  gauges.recording_loses_nothing(
    story.gauge.outages,
    story.screened,
    story.gauge.is_in_outage,
    Reversal { time: story.gauge.now, strain },
  )
}

proof fn room_loses_nothing(story: Story, readings: [Strain], no_room: [Bool], from: Int, to: Int) {
  spec before = story.after_first(from, readings, no_room)
  spec after = story.after_first(to, readings, no_room)

  require 0 <= from <= to <= min(readings.size, no_room.size),
    every i in from..to { not no_room[i] }
  require is_reported(before), before.gauge.now + to - from <= max_time
  decreases to

  claim is_reported(after) and after.gauge.now == before.gauge.now + to - from
  claim after.gauge == before.gauge.after_all(readings[from..to])
  claim after.logged == before.logged + before.gauge.logged(readings[from..to])

  if from == to { return }
  room_loses_nothing(story, readings, no_room, from, to - 1)
  reporting_goes_on(story.after_first(to - 1, readings, no_room), readings[to - 1], false)
}

proof fn taking_is_explained(
  story: Story,
  readings: [Strain],
  at: Int,
  middle: StrainLog,
  after: StrainLog,
) {
  require 0 <= at <= readings.size <= 1 << 48
  require is_explained(story, readings[..at], middle), middle.takes(readings[at..], after)

  claim is_explained(story, readings, after)

  prove every known: List<Bool> {
    if explains(story, readings[..at], known, middle) { is_explained(story, readings, after) }
  } by {
    no_room = known + readings[at..].map(_ => false)
    room_loses_nothing(story, readings, no_room, at, readings.size)
    logged = story.after_first(at, readings, no_room).logged
    strainlog.logging_goes_on(middle, logged, middle.gauge().logged(readings[at..]), after)
  }
}

proof fn losing_is_explained(story: Story, readings: [Strain], full: StrainLog, after: StrainLog) {
  spec at = readings.size - 1

  require 0 <= at < 1 << 48
  require is_explained(story, readings[..at], full), full.loses(readings[at], after)

  claim is_explained(story, readings, after)

  prove every known: List<Bool> {
    if explains(story, readings[..at], known, full) { is_explained(story, readings, after) }
  } by {
    no_room = known + [true]
    loss_is_told(story.after_first(at, readings, no_room), full, readings[at], after)
    prove explains(story, readings, no_room, after)
  }
}

proof fn loss_is_told(story: Story, full: StrainLog, strain: Strain, after: StrainLog) {
  require story.is_true_of(full), full.loses(strain, after)

  claim story.after(strain, true).is_true_of(after)

  promises.thinning_keeps_promises(story.logged, full.summary())
  kept_are_real(full.summary().strains, reversals_of(story.logged))
  reversals_are_real(story.logged)
  prove is_surrounded(strain, story.logged)
  strainlog.logging_goes_on(full, story.logged, [], after)
}

proof fn kept_are_real(kept: [Strain], original: [Strain]) {
  require is_in_order(kept, original)
  decreases original.size

  claim every strain in kept { original.has(strain) }

  if kept.size == 0 { return }
  earlier = original[..original.size - 1]
  kept_are_real(if is_in_order(kept, earlier) { kept } else { kept[..kept.size - 1] }, earlier)
}

proof fn reversals_are_real(readings: [Strain]) {
  decreases readings.size

  claim every strain in reversals_of(readings) { readings.has(strain) }

  if readings.size > 0 { reversals_are_real(readings[..readings.size - 1]) }
}

proof fn one_is_explained(story: Story, before: StrainLog, strain: Strain, after: StrainLog) {
  require story.is_true_of(before), before.takes([strain], after) or before.loses(strain, after)

  claim is_explained(story, [strain], after)

  prove explains(story, [], [], before)

  if before.takes([strain], after) {
    taking_is_explained(story, [strain], 0, before, after)
  } else {
    losing_is_explained(story, [strain], before, after)
  }
}

proof fn batch_is_explained(story: Story, before: StrainLog, readings: [Strain], after: StrainLog) {
  require story.is_true_of(before), before.takes_or_loses(readings, after), readings.size <= 1 << 48
  decreases readings.size

  claim is_explained(story, readings, after)

  if before.takes(readings, after) {
    prove explains(story, readings[..0], [], before)
    taking_is_explained(story, readings, 0, before, after)
    return
  }

  prove every at in 0..readings.size {
    every full: StrainLog {
      every next: StrainLog {
        if before.takes_or_loses(readings[..at], full)
            and full.loses(readings[at], next)
            and next.takes(readings[at + 1..], after) {
          is_explained(story, readings, after)
        }
      }
    }
  } by {
    batch_is_explained(story, before, readings[..at], full)
    losing_is_explained(story, readings[..at + 1], full, next)
  }
}

proof fn each_reading_has_one_fate(events: [Event], no_room: [Bool]) {
  spec story = story_of(events, no_room)

  decreases events.size

  claim story.logged.size + story.screened.size + story.lost.size
    == events.count(event => event is :reading(_) | :lossy_reading(_))
  claim every reading in story.lost { is_surrounded(reading.strain, story.logged) }

  last = events.last() else return
  earlier = if last is :lossy_reading(_) { no_room[..max(no_room.size - 1, 0)] } else { no_room }
  each_reading_has_one_fate(events[..events.size - 1], earlier)
}
