// Worked cases of reading a log's tick, and of changing it in a restore.

import strainlog { Bin, Outage, Screen, StrainLog, Tick }
import ./logs { replay, restored }
import ./old_saves
import ./signals { ring_down }

const longest_tick = (1 << 56) - 1

test "a log's tick can be read, and a save keeps it" (tick: Tick) {
  var log = StrainLog.new(64, tick)
  expect log.tick() == tick and StrainLog.restore(log.save()).tick() == tick
}

test "a new tick rounds the saved times and later ones, and is kept until another is given" {
  var log = StrainLog.new(1000, tick: 1)
  log.add(0)
  log.skip(149)
  log.add(500)
  log.skip(108)
  log.add_all([-200, 300])
  expect log.tick() == 1

  log = restored(log, tick: 100)
  expect log.tick() == 100 and log.now == 261
  expect replay(log) == [(0, 0), (500, 100), (-200, 200), (300, 200)]

  log.skip(138)
  log.add_all([-400, 100])
  expect replay(log) == [(0, 0), (500, 100), (-200, 200), (300, 200), (-400, 300), (100, 400)]

  for same in [restored(log), restored(log, tick: 100)] {
    expect same.tick() == 100 and replay(same) == replay(log)
  }

  log = restored(log, tick: 300)
  expect log.tick() == 300 and log.now == 401
  expect replay(log) == [(0, 0), (500, 0), (-200, 0), (300, 0), (-400, 300), (100, 300)]
}

test "a new tick leaves the clock, the cutoff and the histogram alone" {
  var log = StrainLog.new(64, tick: 10)
  log.add_all([0, 250, 500])
  for _ in 0..1000 { log.add_all([395, 405]) }
  log.add_all([-40, 0])

  log = restored(log, tick: 30)
  expect replay(log) == [(0, 0), (500, 0), (-40, 1980), (0, 1980)]
  expect log.now == 2005 and log.cutoff() == 10 and log.tallied_count() == 1000
  expect log.histogram() == [Bin { low: 10, high: 10, count: 1000 }]
}

fn far_apart(readings: [i16]) -> StrainLog {
  var log = StrainLog.new(4096, tick: 1)
  for strain in readings {
    log.add(strain)
    log.skip(99_999)
  }

  log
}

// Returns the number of reversals, the cutoff and the number of tallied cycles.
fn counts(take log: StrainLog) -> (Int, Int, Int) {
  (replay(log).size, log.cutoff(), log.tallied_count())
}

test "the room that rougher times save goes to cycles" {
  log = far_apart(List.filled_by(100, i => [0, i16(100 + 37 * i % 100)]).flat_map(pair => pair))
  expect counts(restored(log, 400)) == (122, 138, 39)
  expect counts(restored(log, 400, tick: 1_000_000)) == (200, 0, 0)
  expect replay(restored(log, 400, tick: 1_000_000)).last() == (163, 19_000_000)
  expect counts(restored(log, 200, tick: 1_000_000)) == (130, 134, 35)
}

test "rougher times make room for shrinking swings too" {
  log = far_apart(ring_down(1100, 60))
  expect restored(log, 100) fails :no_room
  expect counts(restored(log, 100, tick: 1_000_000)) == (60, 0, 0)
}

test "a wait and an outage still count sample periods" {
  var log = StrainLog.new(1000, tick: 2)
  log.set_screen(Screen { lowest: -1000, highest: 1000, step: 300, wait: 2 })
  log.add_all([0, 200, 100, 5000])
  log = restored(log, tick: 8)
  log.add_all([100, 120, 140, 160, 50])
  expect replay(log) == [(0, 0), (200, 0), (100, 0), (160, 0), (50, 8)]
  expect log.outages() == [Outage { first: 3, last: 6, count: 4, lowest: 100, highest: 5000 }]
}

test "an earlier program's save can be given a tick, up to the longest" {
  saved = old_saves.slg2()
  expect replay(StrainLog.restore(saved, tick: 2)) == [(0, 0), (500, 0), (0, 2)]
  expect replay(StrainLog.restore(saved, tick: longest_tick)) == [(0, 0), (500, 0), (0, 0)]
}

test "a save in the oldest format can be given a tick" {
  saved = old_saves.slg1()
  log = StrainLog.restore(saved, tick: 200)
  expect log.tick() == 200 and replay(log) == [(0, 0), (500, 0), (0, 0)]
}

test "an empty log takes any tick" {
  tick = each(1, 60, longest_tick)
  log = restored(StrainLog.new(64, tick: each(1, 100)), tick: tick)
  expect log.tick() == tick and replay(log) == []
}

// A log with a tick of 10, whose one reading came at `time`, and whose clock is at 100.
fn with_reading_at(time: Size) -> StrainLog {
  var log = StrainLog.new(64, tick: 10)
  log.skip(time)
  log.add(7)
  log.skip(99 - time)
  log
}

test "a tick is refused if a time could come out more than a tick wrong" {
  expect restored(with_reading_at(19), tick: each(1, 5, 9, 11, 15, 19)) fails :uncertain_times
}

test "a tick needn't be a multiple if every time comes out right" {
  expect replay(restored(with_reading_at(29), tick: 15)) == [(7, 15)]
  expect replay(restored(with_reading_at(99), tick: longest_tick)) == [(7, 0)]

  // The clock shows that these came before 25.
  var log = StrainLog.new(64, tick: 10)
  log.skip(22)
  log.add_all([7, 9, 8])
  expect replay(restored(log, tick: 5)) == [(7, 20), (9, 20), (8, 20)]
  log.add(9)
  expect restored(log, tick: 5) fails :uncertain_times
}

test "a new tick works at the clock's limit" {
  var log = StrainLog.new(64, tick: each(1, 1 << 20))
  log.add(0)
  log.skip(longest_tick - 2)
  log.add(7)
  expect replay(restored(log, tick: 1 << 55)) == [(0, 0), (7, 1 << 55)]
  expect replay(restored(log, tick: longest_tick)) == [(0, 0), (7, 0)]
}
