// Checks the limits on the heap that README.md gives. These count all that a call asks for, even if
// it frees some on the way, so they limit its peak too.

import sim { bytes_allocated }
import strainlog { StrainLog }
import ./signals { Shape }

// What README.md calls a few hundred bytes.
const newest_reversals = 400

test "a new log takes its bytes and a backlog" {
  bytes = each(0, 64, 511, 512, 2000, 16_384, 262_144)
  expect bytes <= bytes_allocated(() => { _ = StrainLog.new(bytes) }) <= heap_of_log(bytes)
}

fn heap_of_log(bytes: Size) -> Int { bytes + min(bytes / 2, 8192) + 2 }

fn heap_of_replay(log: StrainLog) -> Int {
  bytes_allocated(() => { _ = log.replay().count() })
}

fn heap_of_queries(log: StrainLog) -> Int {
  max(
    bytes_allocated(() => { _ = log.cutoff() }),
    bytes_allocated(() => { _ = log.tallied_count() }),
  )
}

// This leaves out the saved bytes themselves.
fn heap_of_save(log: StrainLog) -> Int {
  bytes_allocated(() => { _ = log.save() }) - log.save().size
}

fn expect_within_limits(log: StrainLog, bytes: Size) {
  saved = log.save()
  one_copy = saved.size + 1024
  for room in [bytes, bytes / 4] {
    expect bytes_allocated(() => {
      _ = StrainLog.restore(saved, room) catch :no_room { return }
    }) <= heap_of_log(room) + one_copy
  }

  // A query only allocates when it has to work on a copy of the log.
  for_backlog = if heap_of_queries(log) == 0 { 3000 } else { 2 * bytes + newest_reversals }
  expect heap_of_queries(log) <= bytes + newest_reversals
  expect heap_of_replay(log) <= for_backlog
  expect heap_of_save(log) <= one_copy + 2 * for_backlog

  var settled = copy log
  settled.skip(0)
  expect heap_of_queries(settled) == 0
  expect heap_of_replay(settled) <= newest_reversals
  expect heap_of_save(settled) <= one_copy
}

test "every call keeps within its limit, as a log fills up and goes on" {
  set_time_limit(120s)
  bytes = each(0, 100, 2000, 16_384)
  var log = StrainLog.new(bytes, tick: 7)
  for piece in signals.readings(each(Shape.all), 1, 30_000).chunks(1777) {
    expect bytes_allocated(() => log.add_all(piece) catch :full {}) == 0
    expect_within_limits(log, bytes)
  }
}

test "a replay keeps within its limit, however many reversals are waiting" {
  var log = StrainLog.new(16_384), largest_without_copy = 0
  for strain in signals.readings(:noise, 1, 600) {
    log.add(strain)
    expect_within_limits(log, 16_384)
    if heap_of_queries(log) == 0 { largest_without_copy = heap_of_replay(log) }
  }

  // Both sides of the change to a copy were tried.
  expect largest_without_copy > 2500 and heap_of_queries(log) > 0
}

fn log_with_readings_waiting() -> StrainLog {
  var log = StrainLog.new(262_144, tick: 100)
  for _ in 0..500 {
    log.add(100)
    log.add(300)
  }

  log
}

test "a question doesn't copy a large log" {
  var log = log_with_readings_waiting()
  expect bytes_allocated(() => { expect log.cutoff() == 0 }) == 0

  log = log_with_readings_waiting()
  expect bytes_allocated(() => { expect log.replay().count() == 1000 }) <= 4096
}
