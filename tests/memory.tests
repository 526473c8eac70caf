// Checks the limits on the heap that README.md gives. These count all that a call asks for, even if
// it frees some on the way, so they limit its peak too.

import sim { bytes_allocated }
import strainlog { Screen, StrainLog }
import ./signals { Shape, ring_down }

// What a save may take on top of its result and one copy of the reversals.
const working_room = 4096

// Three numbers.
const bin_size = 24

// Three numbers and two strains, with padding.
const outage_size = 32

test "a new log takes its bytes and a backlog" {
  bytes = each(0, 64, 511, 512, 2000, 16_384, 262_144)
  expect bytes <= bytes_allocated(() => { _ = StrainLog.new(bytes) }) <= heap_of_log(bytes)
}

fn heap_of_log(bytes: Size) -> Int { bytes + min(bytes / 2, 8192) + 2 }

// Each question gets its own copy of the log, so that no earlier one has done its work for it.
fn heap_of(take log: StrainLog, ask: fn(edit StrainLog)) -> Int {
  bytes_allocated(() => ask(edit log))
}

fn expect_questions_within_limits(log: StrainLog) {
  var asked = copy log
  (bins, saved, reversals) = (asked.histogram(), asked.save(), asked.replay(all => all.count()))
  expect heap_of(log, (edit it) => { _ = it.cutoff() }) == 0
  expect heap_of(log, (edit it) => { _ = it.tallied_count() }) == 0
  expect heap_of(log, (edit it) => { _ = it.histogram() }) <= bin_size * bins.size
  expect heap_of(log, (edit it) => { _ = it.tallied_half_count() }) == 0
  expect heap_of(log, (edit it) => { _ = it.half_histogram() })
    <= bin_size * asked.half_histogram().size
  expect heap_of(log, (edit it) => { _ = it.replay(all => all.count()) }) == 0
  expect heap_of(log, (edit it) => { _ = it.save() }) <= 2 * saved.size + working_room
  expect heap_of(log, (edit it) => { _ = it.kept_cycles() }) <= working_room + 32 * reversals
}

fn expect_restore_within_limit(take log: StrainLog, bytes: Size) {
  saved = log.save()
  one_copy = saved.size + 1024
  for room in [bytes, bytes / 4] {
    for tick in [none, some(10 * log.tick())] {
      expect bytes_allocated(() => {
        _ = StrainLog.restore(saved, room, tick) catch :no_room { return }
      }) <= heap_of_log(room) + one_copy
    }
  }
}

test "every call keeps within its limit, as a log fills up and goes on" {
  set_time_limit(120s)
  bytes = each(0, 100, 2000, 16_384, 262_144)
  var log = StrainLog.new(bytes, tick: 7)
  for piece in signals.readings(each(Shape.all), 1, 30_000).chunks(1777) {
    expect bytes_allocated(() => log.add_all(piece) catch :full {}) == 0
    expect_questions_within_limits(log)
    expect_restore_within_limit(log, bytes)
  }
}

test "every call keeps within its limit, however many reversals are waiting" {
  var log = StrainLog.new(16_384)
  for strain in signals.readings(:noise, 1, 600) {
    log.add(strain)
    expect_questions_within_limits(log)
    expect_restore_within_limit(log, 16_384)
  }
}

test "a question doesn't copy a large log" {
  var log = StrainLog.new(262_144, tick: 100)
  for _ in 0..500 {
    log.add(100)
    log.add(300)
  }

  expect heap_of(log, (edit it) => { _ = it.cutoff() }) == 0
  expect heap_of(log, (edit it) => { _ = it.replay(all => all.count()) }) == 0
  expect log.cutoff() == 0 and log.replay(all => all.count()) == 1000
}

test "screening takes no heap, and the outages take only their list" {
  bytes = each(0, 16_384)
  var log = StrainLog.new(bytes)

  // Late times make the save as long as it can be.
  log.skip(1 << 55)
  screen = Screen { lowest: -990, highest: 990, step: 1900, wait: 3 }
  expect bytes_allocated(() => log.set_screen(screen)) == 0
  for piece in signals.readings(:noise, 1, 3000).chunks(50) {
    expect bytes_allocated(() => log.add_all(piece)) == 0
    expect bytes_allocated(() => { _ = (log.screen(), log.screened_count()) }) == 0
    expect bytes_allocated(() => { _ = log.outages() }) <= outage_size * log.outages().size
    expect_questions_within_limits(log)
    expect_restore_within_limit(log, bytes)
  }

  expect log.outages().size == 16
}

test "a loss takes no heap" {
  var log = StrainLog.new(64)
  log.skip(1 << 55)
  readings = ring_down(1100, 100)
  expect bytes_allocated(() => log.add_all_lossy(readings)) == 0 and log.loss() is not none
  expect_questions_within_limits(log)
  expect_restore_within_limit(log, 64)
}
