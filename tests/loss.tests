// Worked cases of carrying on when a log is full, each fed singly and as a batch.

import strainlog { StrainLog }
import ./logs { Feed, loss, outage, replay, restored, screen, screened }
import ./old_saves
import ./signals { ring_down, swinging }

test "a log that a ring-down has filled says what's missing" {
  var log = StrainLog.new(16_384, tick: 100), asleep = copy log
  wave = swinging(100_000, _ => 300)
  each(Feed.all).add_lossy(edit log, ring_down(8000, 7000) + wave)
  expect log.now == 107_000 and replay(log).size == 6397
  expect log.cutoff() == 0 and log.outages() == []
  expect log.loss() == loss(6397, 106_999, 100_603, -1603, 1602)

  asleep.add_all(ring_down(8000, 6397))
  asleep.skip(100_603)
  expect replay(log) == replay(asleep) and log.save() != asleep.save()
}

test "a batch carries on past the readings that there's no room for" {
  var log = StrainLog.new(64)
  each(Feed.all).add_lossy(edit log, ring_down(1100, 60) + [5000])
  expect log.now == 61 and log.loss() == loss(53, 59, 7, -1047, 1046)
  expect replay(log).size == 53 and replay(log).last_items(2) == [(-1049, 51), (5000, 60)]
}

test "a step is measured from a reading that there was no room for" {
  // 53 readings of the ring-down fill this log.
  var log = screened(screen(-30_000, 30_000, 2500, 0), bytes: 64)
  last = each(i16(20_000), 2000, -3000)
  each(Feed.all).add_lossy(edit log, ring_down(1100, 54) + [last])
  expect log.now == 55 and replay(log).map(point => point.0).max() == 1100
  expect log.loss() == loss(53, 53, 1, -1047, -1047)
  if last == -3000 {
    expect log.outages() == [] and replay(log).last() == (-3000, 54)
  } else {
    expect log.outages() == [outage(54, 54, 1, last, last)]
  }
}

test "no step is tested after a skip, even one that follows a lost reading" {
  feed = each(Feed.all)
  var log = screened(screen(-30_000, 30_000, 2500, 0), bytes: 64)
  feed.add_lossy(edit log, ring_down(1100, 54))
  log.skip(1)
  feed.add_lossy(edit log, [20_000])
  expect log.now == 56 and replay(log).last() == (20_000, 55)
  expect log.outages() == [] and log.loss() == loss(53, 53, 1, -1047, -1047)
}

test "the one loss spans the readings that were logged after a restore into more memory" {
  feed = each(Feed.all)
  var log = StrainLog.new(64)
  feed.add_lossy(edit log, ring_down(1100, 55))
  log = restored(log, 128)
  feed.add_lossy(edit log, ring_down(1047, 30))
  expect log.now == 85 and log.cutoff() == 0
  expect replay(log).size == 75 and replay(log).last() == (1025, 77)
  expect log.loss() == loss(53, 84, 9, -1047, 1046)
}

test "a refusal is no loss" {
  var log = StrainLog.new(64)
  expect log.loss() is none
  expect log.add_all(ring_down(1100, 60) + [5000]) fails :full
  expect log.now == 53 and log.loss() is none
}

test "a lost reading neither joins nor ends an outage" {
  var log = screened(screen(-2000, 2000, 65_535, 0), bytes: 64)
  each(Feed.all).add_lossy(edit log, ring_down(1100, 53) + [9000, 7, 9001, -8, 1500, 9002])
  expect log.loss() == loss(54, 56, 2, -8, 7)
  expect log.outages() == [outage(53, 55, 2, 9000, 9001), outage(58, 58, 1, 9002, 9002)]
}

test "only the clock's limit stops a full log, and a reading past it isn't counted" {
  (feed, last) = (each(Feed.all), (1 << 56) - 2)
  var log = StrainLog.new(64)
  feed.add_lossy(edit log, ring_down(1100, 53))
  log.skip(last - 53)
  expect feed.add_lossy(edit log, [5, 6]) fails :out_of_time
  expect log.now == last + 1 and log.loss() == loss(last, last, 1, 5, 5)

  feed.add_lossy(edit log, [])
  expect StrainLog.restore(log.save()).loss() == log.loss()
}

test "a save keeps the loss, whatever size or tick it's restored with" {
  var log = StrainLog.new(64)
  log.add_all_lossy(ring_down(1100, 60) + [5000])
  log = StrainLog.restore(log.save(), each(0, 64, 1000), each(1, 10))
  expect log.loss() == loss(53, 59, 7, -1047, 1046)
}

test "a save from before there were losses opens with none, and is saved as it was" {
  saved = old_saves.slg2()
  var log = StrainLog.restore(saved)
  expect log.loss() is none and log.save() == saved
}
