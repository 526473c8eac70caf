// Lemmas about batches of readings, and that merging outages loses none.

part of gauge

pub proof fn good_readings_are_logged(before: Gauge, readings: [Strain]) {
  require before.passes(readings), before.now + readings.size <= max_time

  claim before.logged(readings) == readings
  claim readings.size == 0
    or before.after_all(readings) == Gauge {
      ..before,
      now: before.now + readings.size,
      previous: if before.screen is none { none } else { some(readings[readings.size - 1]) },
      is_in_outage: false,
    }

  if readings.size > 0 {
    good_readings_are_logged(before, readings[..readings.size - 1])
  }
}

pub proof fn batches_join(before: Gauge, readings: [Strain], from: Int, to: Int) {
  require 0 <= from <= to <= readings.size

  spec middle = before.after_all(readings[..from])

  decreases to

  claim before.after_all(readings[..to]) == middle.after_all(readings[from..to])
  claim before.logged(readings[..to])
    == before.logged(readings[..from]) + middle.logged(readings[from..to])

  if from < to { batches_join(before, readings, from, to - 1) }
}

pub proof fn recording_loses_nothing(
  listed: [Outage],
  screened: [Reversal],
  is_in_outage: Bool,
  reading: Reversal,
) {
  require accounts_for(listed, screened), screened.size < max_time
  require every outage in listed { outage.last < reading.time }

  spec next = recorded(listed, is_in_outage, reading)

  claim accounts_for(next, screened + [reading])
  claim every outage in next { outage.last <= reading.time }

  all = listed + [outage_of(reading)]
  joining_loses_nothing(all, screened + [reading], all.size - 2)
  joining_loses_nothing(all, screened + [reading], closest_pair(all))
}

proof fn joining_loses_nothing(listed: [Outage], screened: [Reversal], at: Int) {
  require accounts_for(listed, screened), screened.size <= max_time

  claim accounts_for(joined(listed, at), screened)
  claim every outage in joined(listed, at) {
    any source in listed { outage.last == source.last }
  }

  if 0 <= at < listed.size - 1 { counts_join(screened, listed[at], listed[at + 1]) }
}

proof fn counts_join(screened: [Reversal], earlier: Outage, later: Outage) {
  require earlier.first <= earlier.last < later.first <= later.last
  require every reading in screened { not (earlier.last < reading.time < later.first) }

  claim count_between(screened, earlier.first, later.last)
    == count_between(screened, earlier.first, earlier.last)
      + count_between(screened, later.first, later.last)

  if screened.size > 0 { counts_join(screened[..screened.size - 1], earlier, later) }
}
