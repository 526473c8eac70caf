// Worked cases of the screen, each fed singly and in batches.

import strainlog { Screen, StrainLog }
import ./logs { Feed, outage, replay, screen, screened }
import ./old_saves
import ./signals { ring_down }

test "a spike, the step back from it and the wait after that are one outage" {
  tick = each(1, 100)
  var log = screened(screen(-1000, 1000, 300, 2), tick: tick)
  each(Feed.all).add(edit log, [0, 200, 100, 5000, 100, 120, 140, 160, 50])
  expect log.now == 9 and log.screened_count() == 4
  expect log.outages() == [outage(3, 6, 4, 100, 5000)]
  if tick == 1 {
    expect replay(log) == [(0, 0), (200, 1), (100, 2), (160, 7), (50, 8)]
  }
}

test "a spike's outage is the same if the log is restored into no memory after every reading" {
  feed = each(Feed.all)
  var log = screened(screen(-1000, 1000, 300, 2))
  for strain in [i16(0), 200, 100, 5000, 100, 120, 140, 160, 50] {
    feed.add(edit log, [strain])
    log = StrainLog.restore(log.save(), bytes: 0)
  }

  expect log.now == 9 and log.outages() == [outage(3, 6, 4, 100, 5000)]
  expect replay(log) == [(0, 0), (200, 1), (100, 2), (160, 7), (50, 8)]
}

test "a reading at a limit is logged, and one beyond it isn't" {
  var log = screened(screen(-1000, 1000, 300, 0))
  each(Feed.all).add(edit log, [700, 1000, 1001, 1000, 700, 399, 400])
  expect replay(log) == [(700, 0), (1000, 3), (400, 6)]
  expect log.outages() == [outage(2, 2, 1, 1001, 1001), outage(5, 5, 1, 399, 399)]
}

test "only the largest step lets the widest swing through" {
  step = each(u16(65_534), 65_535)
  var log = screened(screen(-32_768, 32_767, step, 0))
  each(Feed.all).add(edit log, [-32_768, 32_767])
  expect log.outages() == if step == 65_534 { [outage(1, 1, 1, 32_767, 32_767)] } else { [] }
}

test "a skip counts toward the wait, and leaves no reading to step from" {
  (feed, periods) = (each(Feed.all), each(0, 1))
  var log = screened(screen(-1000, 1000, 300, 2))
  feed.add(edit log, [0, 5000])
  log.skip(periods)
  feed.add(edit log, [900, 900])
  if periods == 1 {
    expect replay(log) == [(0, 0), (900, 4)] and log.outages() == [outage(1, 3, 2, 900, 5000)]
  } else {
    expect replay(log) == [(0, 0)] and log.outages() == [outage(1, 3, 3, 900, 5000)]
  }
}

test "18 outages are listed as 16" {
  var log = screened(screen(-1000, 1000, 65_535, 0))
  readings = List.filled_by(200, t => {
    i16(if (t % 10 == 0 and 10 <= t <= 160) or t is 165 | 190 { 2000 + t } else { 0 })
  })

  each(Feed.all).add(edit log, readings)
  singles = List.filled_by(13, i => 30 + 10 * i)
  expect log.screened_count() == 18
  expect log.outages()
    == [outage(10, 20, 2, 2010, 2020)]
      + singles.map(t => outage(t, t, 1, i16(2000 + t), i16(2000 + t)))
      + [outage(160, 165, 2, 2160, 2165), outage(190, 190, 1, 2190, 2190)]
}

test "a full log screens a reading out, and still refuses the next" {
  feed = each(Feed.all)
  var log = screened(screen(-2000, 2000, 65_535, 0), bytes: 64)
  feed.add(edit log, ring_down(1100, 53) + [-9000])
  expect log.outages() == [outage(53, 53, 1, -9000, -9000)]
  expect log.cutoff() == 0 and replay(log).size == 53

  before = log
  expect feed.add(edit log, [-1047]) fails :full
  expect log.now == 54 and log == before
}

test "a step isn't measured from a refused reading" {
  feed = each(Feed.all)
  var log = screened(screen(-2000, 2000, 2200, 0), bytes: 64)
  expect feed.add(edit log, ring_down(1100, 100)) fails :full
  expect log.now == 53

  // This is 2,248 from the last reading that was logged, and 153 from the refused one.
  feed.add(edit log, [-1200])
  expect log.outages() == [outage(53, 53, 1, -1200, -1200)]
}

test "only the clock's limit refuses a screened reading" {
  var log = screened(screen(0, 0, 0, 0))
  last = (1 << 56) - 2
  log.skip(last)
  expect each(Feed.all).add(edit log, [5, 6]) fails :out_of_time
  expect log.now == last + 1 and log.outages() == [outage(last, last, 1, 5, 5)]
}

test "a wait can outlast the clock, and a power cut" {
  var log = screened(Screen { lowest: 0, highest: 9, step: 9, wait: Int.max_value() })
  log.add_all([1, 10])
  log = StrainLog.restore(log.save())
  log.skip(1 << 55)
  log.add(1)
  expect log.screened_count() == 2 and log.screen()?.wait == Int.max_value()
}

test "a change of screen ends the wait and the step, but not the outage" {
  (feed, chosen) = (each(Feed.all), screen(-1000, 1000, 300, 50))
  var log = screened(chosen)
  feed.add(edit log, [0, 5000])
  if each(false, true) { log.remove_screen() }
  log.set_screen(chosen)
  feed.add(edit log, [6000])
  log.set_screen(chosen)
  feed.add(edit log, [900])
  expect replay(log) == [(0, 0), (900, 3)] and log.outages() == [outage(1, 2, 2, 5000, 6000)]
}

test "a reading that's logged with no screen ends an outage" {
  (feed, chosen) = (each(Feed.all), screen(-1000, 1000, 300, 50))
  var log = screened(chosen)
  feed.add(edit log, [5000])
  log.remove_screen()
  feed.add(edit log, [5000])
  log.set_screen(chosen)
  feed.add(edit log, [5000])
  expect log.outages() == [outage(0, 0, 1, 5000, 5000), outage(2, 2, 1, 5000, 5000)]
}

test "a screen that's refused changes nothing" {
  expect StrainLog.new(64).screen() is none

  var log = screened(screen(7, 7, 0, 2))
  log.add(8)
  before = log
  expect log.set_screen(screen(10, 9, 300, 2)) fails :lowest_above_highest
  expect log == before and log.screen() == screen(7, 7, 0, 2)
}

test "a save from before there were screens opens with none, and can be given one" {
  feed = each(Feed.all)
  saved = old_saves.slg2()
  var log = StrainLog.restore(saved)
  expect log.now == 3 and replay(log) == [(0, 0), (500, 1), (0, 2)]
  expect log.screen() is none and log.outages() == [] and log.screened_count() == 0
  expect log.set_screen(screen(10, -10, 300, 2)) fails :lowest_above_highest
  expect log.screen() is none and log.save() == saved

  log.set_screen(screen(-1000, 1000, 300, 2))
  feed.add(edit log, [900, 5000])
  log.remove_screen()
  feed.add(edit log, [5000])
  expect replay(log) == [(0, 0), (500, 1), (0, 2), (5000, 5)]
  expect log.outages() == [outage(4, 4, 1, 5000, 5000)]
}

test "two minutes of a loose lead leave the cutoff alone" {
  var log = screened(screen(-3000, 3000, 400, 100), bytes: 16_384, tick: 100)
  service = List.filled_by(1000, i => i16(100 + 200 * (i % 2)))
  loose = List.filled_by(12_000, i => i16(7919 * i % 40_001 - 20_000))
  each(Feed.all).add(edit log, service + loose + service)
  expect log.now == 14_000 and log.cutoff() == 0
  expect log.kept_cycles().closed.size == 948 and log.tallied_count() == 0
  expect replay(log).size == 1898 and replay(log).all(point => point.0 is 100 | 300)
  expect log.outages() == [outage(1000, 13_100, 12_101, -20_000, 20_000)]
}

test "one bad reading is found wherever it is, in a batch of any size" {
  size = each(1, 2, 8, 9, 15, 16, 17, 18, 32, 33, 64, 65, 100, 600)

  // These break the lowest, the highest, and the step in each direction, by one.
  (level, bad) = each((i16(-990), i16(-1001)), (990, 1001), (0, 301), (0, -301))
  var ready = screened(screen(-1000, 1000, 300, 0), bytes: 16_384)
  ready.add_all(List.filled_by(200, i => level + i16(i % 2)) + [level])
  for place in 0..size {
    var log = copy ready, batch = List.filled(size, level)
    batch[place] = bad
    log.add_all(batch)

    // After a step that's too large, so is the step back.
    count = if level == 0 and place < size - 1 { 2 } else { 1 }
    expect log.screened_count() == count and log.outages()[0].first == 201 + place
  }
}
