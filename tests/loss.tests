// Worked cases of carrying on when a log is full, each fed singly and as a batch.

import strainlog { Outage, Screen, StrainLog }

type Feed = singly | batched

// Carries on as README.md advises.
fn Feed.add(self, edit log: StrainLog, readings: [i16]) {
  match self {
    :singly => for strain in readings {
      log.add(strain) catch :full { log.skip(1) }
    }
    :batched => log.add_all(readings) catch :full { log.skip(1) }
  }
}

fn ring_down(from: Int, size: Size) -> List<i16> {
  List.filled_by(size, i => i16((from - i) * (1 - 2 * (i % 2))))
}

// Returns each reversal's strain and time.
fn replay(take log: StrainLog) -> List<(Int, Int)> {
  log.replay(all => all.list()).map(reversal => (Int(reversal.strain), Int(reversal.time)))
}

// A log of 64 bytes, which 53 readings of a ring-down from 1100 will fill.
fn screened() -> StrainLog {
  var log = StrainLog.new(64)
  log.set_screen(Screen { lowest: -30_000, highest: 30_000, step: 2500, wait: 0 })
  log
}

test "a log that a ring-down has filled says what's missing" {
  var log = StrainLog.new(16_384, tick: 100), asleep = copy log
  wave = List.filled_by(100_000, i => i16(300 - 600 * (i % 2)))
  each(Feed.all).add(edit log, ring_down(8000, 7000) + wave)
  expect log.now == 107_000 and replay(log).size == 6397
  expect log.cutoff() == 0 and log.outages() == []

  asleep.add_all(ring_down(8000, 6397))
  asleep.skip(100_603)
  expect replay(log) == replay(asleep) and log.save() != asleep.save()
}

test "a batch carries on past the readings that there's no room for" {
  var log = StrainLog.new(64)
  each(Feed.all).add(edit log, ring_down(1100, 60) + [5000])
  expect log.now == 61
  expect replay(log).size == 53 and replay(log).last_items(2) == [(-1049, 51), (5000, 60)]
}

test "a step is measured from a reading that there was no room for" {
  var log = screened()
  last = each(i16(20_000), 2000, -3000)
  each(Feed.all).add(edit log, ring_down(1100, 54) + [last])
  expect log.now == 55 and replay(log).map(point => point.0).max() == 1100
  if last == -3000 {
    expect log.outages() == [] and replay(log).last() == (-3000, 54)
  } else {
    expect log.outages() == [Outage { first: 54, last: 54, count: 1, lowest: last, highest: last }]
  }
}
