// Worked cases of carrying on when a log is full, each fed singly and as a batch.

import codec
import strainlog { Loss, Outage, Screen, StrainLog }
import ./signals { ring_down, swinging }

type Feed = singly | batched

fn Feed.add(self, edit log: StrainLog, readings: [i16]) {
  match self {
    :singly => for strain in readings { log.add_lossy(strain) }
    :batched => log.add_all_lossy(readings)
  }
}

fn loss(first: Int, last: Int, count: Size, lowest: i16, highest: i16) -> Loss {
  Loss { first, last, count, lowest, highest }
}

// Returns each reversal's strain and time.
fn replay(take log: StrainLog) -> List<(Int, Int)> {
  log.replay(all => all.list()).map(reversal => (Int(reversal.strain), Int(reversal.time)))
}

// A log of 64 bytes, which 53 readings of a ring-down from 1100 will fill.
fn screened() -> StrainLog {
  var log = StrainLog.new(64)
  log.set_screen(Screen { lowest: -30_000, highest: 30_000, step: 2500, wait: 0 })
  log
}

test "a log that a ring-down has filled says what's missing" {
  var log = StrainLog.new(16_384, tick: 100), asleep = copy log
  wave = swinging(100_000, _ => 300)
  each(Feed.all).add(edit log, ring_down(8000, 7000) + wave)
  expect log.now == 107_000 and replay(log).size == 6397
  expect log.cutoff() == 0 and log.outages() == []
  expect log.loss() == loss(6397, 106_999, 100_603, -1603, 1602)

  asleep.add_all(ring_down(8000, 6397))
  asleep.skip(100_603)
  expect replay(log) == replay(asleep) and log.save() != asleep.save()
}

test "a batch carries on past the readings that there's no room for" {
  var log = StrainLog.new(64)
  each(Feed.all).add(edit log, ring_down(1100, 60) + [5000])
  expect log.now == 61 and log.loss() == loss(53, 59, 7, -1047, 1046)
  expect replay(log).size == 53 and replay(log).last_items(2) == [(-1049, 51), (5000, 60)]
}

test "a step is measured from a reading that there was no room for" {
  var log = screened()
  last = each(i16(20_000), 2000, -3000)
  each(Feed.all).add(edit log, ring_down(1100, 54) + [last])
  expect log.now == 55 and replay(log).map(point => point.0).max() == 1100
  expect log.loss() == loss(53, 53, 1, -1047, -1047)
  if last == -3000 {
    expect log.outages() == [] and replay(log).last() == (-3000, 54)
  } else {
    expect log.outages() == [Outage { first: 54, last: 54, count: 1, lowest: last, highest: last }]
  }
}

test "a refusal is no loss" {
  var log = StrainLog.new(64)
  expect log.loss() is none
  expect log.add_all(ring_down(1100, 60) + [5000]) fails :full
  expect log.now == 53 and log.loss() is none
}

test "a lost reading neither joins nor ends an outage" {
  var log = StrainLog.new(64)
  log.set_screen(Screen { lowest: -2000, highest: 2000, step: 65_535, wait: 0 })
  each(Feed.all).add(edit log, ring_down(1100, 53) + [9000, 7, 9001, -8, 1500, 9002])
  expect log.loss() == loss(54, 56, 2, -8, 7)
  expect log.outages() == [
    Outage { first: 53, last: 55, count: 2, lowest: 9000, highest: 9001 },
    Outage { first: 58, last: 58, count: 1, lowest: 9002, highest: 9002 },
  ]
}

test "only the clock's limit stops a full log, and a reading past it isn't counted" {
  (feed, last) = (each(Feed.all), (1 << 56) - 2)
  var log = StrainLog.new(64)
  feed.add(edit log, ring_down(1100, 53))
  log.skip(last - 53)
  expect feed.add(edit log, [5, 6]) fails :out_of_time
  expect log.now == last + 1 and log.loss() == loss(last, last, 1, 5, 5)

  feed.add(edit log, [])
  expect StrainLog.restore(log.save()).loss() == log.loss()
}

test "a save keeps the loss, whatever size or tick it's restored with" {
  var log = StrainLog.new(64)
  log.add_all_lossy(ring_down(1100, 60) + [5000])
  log = StrainLog.restore(log.save(), each(0, 64, 1000), each(1, 10))
  expect log.loss() == loss(53, 59, 7, -1047, 1046)
}

test "a save from before there were losses opens with none, and is saved as it was" {
  saved = try codec.from_hex("534c4732e80700000300000101000000021818f4411f46bfd0d6")
  var log = StrainLog.restore(saved)
  expect log.loss() is none and log.save() == saved
}
