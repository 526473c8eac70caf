import crc
import strainlog { Bin, Loss, Screen, StrainLog, Tick }
import ./logs { Feed, loss, outage, replay, restored, screen, screened }
import ./model
import ./old_saves
import ./signals { Shape, ring_down, swinging }

fn sample(bytes: Size) -> StrainLog {
  var log = StrainLog.new(bytes, tick: 3)
  log.add_all(signals.readings(:drift, 1, 2000))
  log
}

fn with_checksum(take contents: List<u8>) -> List<u8> {
  contents.put_le32(crc.crc32(0, contents))
  contents
}

fn expect_same(take a: StrainLog, take b: StrainLog) {
  expect a.replay(all => all.list()) == b.replay(all => all.list())
  expect a.now == b.now and a.cutoff() == b.cutoff() and a.histogram() == b.histogram()
  expect a.half_histogram() == b.half_histogram()
  expect a.screen() == b.screen() and a.outages() == b.outages() and a.loss() == b.loss()
}

test "the format, worked by hand" {
  var log = StrainLog.new(64)
  expect log.save() == with_checksum(concat(["SLG2", [64, 0, 0, 0, 0, 0, 1, 0]]))

  // The swings are 0b1_01 and 0b1_1, and each takes one tick.
  log.add_all([-1, 4, 1])
  fields: List<u8> = [64, 0, 0, 3, 0, 0, 1, 1, 0, 0xff, 0xff, 2, 0x11, 0x12, 0b1_1_0001_01, 0]
  expect log.save() == with_checksum(concat(["SLG2", fields]))
}

test "an older save still opens" {
  var log = StrainLog.restore(old_saves.slg1())
  expect log.now == 3 and log.cutoff() == 0
  expect log.tallied_count() == 0 and log.tallied_half_count() == 0
  expect replay(log) == [(0, 0), (500, 0), (0, 0)]
}

test "a restored log carries on as if it had never stopped" (
  shape: Shape,
  seed: u32,
  bytes: u8,
  cut: u16,
) {
  readings = signals.readings(shape, seed, 1000)
  var log = StrainLog.new(bytes, tick: 5)
  Feed.singly.add_lossy(edit log, readings[..cut % 1000])
  var restored = StrainLog.restore(log.save(), each(none, some(Size(bytes))))
  expect_same(restored, log)
  Feed.singly.add_lossy(edit log, readings[cut % 1000..])
  Feed.singly.add_lossy(edit restored, readings[cut % 1000..])
  expect_same(restored, log)
}

test "a log carries on in its own memory after a power cut" {
  var log = StrainLog.new(16_384, tick: 100)
  log.add_all([0, 500, 0])
  log = StrainLog.restore(log.save())
  for _ in 0..1000 { log.add_all([100, 300]) }
  expect log.cutoff() == 0 and log.tallied_count() == 0
  expect log.kept_cycles().closed.size == 999
}

test "restoring into less memory removes more cycles" {
  var log = sample(1000)
  var smaller = StrainLog.restore(log.save(), bytes: 100)
  expect smaller.cutoff() > log.cutoff()
  expect smaller.tallied_count() + smaller.kept_cycles().closed.size
    == log.tallied_count() + log.kept_cycles().closed.size
  expect model.without_cycles(smaller.replay(all => all.list()), smaller.cutoff())
    == model.without_cycles(log.replay(all => all.list()), smaller.cutoff())
}

test "one byte too few costs just the smallest cycle" {
  var log = StrainLog.new(16_384)
  log.add_all_lossy(ring_down(8000, 3000))
  for range in reverse 1..=200 { log.add_all_lossy([1000, i16(1000 - range)]) }
  log.add_lossy(1001)

  (bytes, kept, cutoff) = each((10_214, 200, 0), (10_213, 199, 1), (10_000, 149, 51))
  log = StrainLog.restore(log.save(), bytes)
  expect log.kept_cycles().closed.size == kept and log.cutoff() == cutoff
}

// Six closed cycles, with ranges of 10 to 30, and then 40 shrinking swings.
fn cycles_and_a_ring_down(feed: Feed) -> StrainLog {
  var log = StrainLog.new(4096)
  cycles = [i16(10), 10, 10, 20, 20, 30].flat_map(range => [1000 - range, 1000])
  feed.add_lossy(edit log, [i16(0), 1000] + cycles + ring_down(900, 40))
  log
}

test "ever less memory costs equal cycles all at once, and then a half cycle" {
  (bytes, kept, cutoff, halves) = each(
    (54, 6, 0, 0),
    (53, 3, 10, 0),
    (41, 1, 20, 0),
    (33, 0, 30, 0),
    (27, 0, 1000, 1),
    (25, 0, 1000, 1),
  )
  var log = restored(cycles_and_a_ring_down(each(Feed.all)), bytes)
  expect log.kept_cycles().closed.size == kept and log.cutoff() == cutoff
  expect log.tallied_half_count() == halves
}

test "a restore fails if tallying every cycle and half cycle would leave too much" {
  expect restored(cycles_and_a_ring_down(each(Feed.all)), 24) fails :no_room
}

test "a save can be longer than the log's bytes" {
  var log = StrainLog.new(64)
  each(Feed.all).add_lossy(edit log, ring_down(1100, 53))
  saved = log.save()
  expect log.loss() is none and saved.size == 170 and saved.starts_with("SLG2")
}

// Twenty loads, and a shunt that rings down over 400 swings. The end closes all but the first load.
fn loads_and_a_shunt() -> StrainLog {
  var log = StrainLog.new(16_384)
  for load in 3000..3020 { log.add_all([i16(-load), 3000]) }
  for pair in swinging(400, i => i / 2 - 499).chunks(2) { log.add_all(pair) }
  log.add_all([-4000, 0])
  log
}

test "a ring-down that has closed doesn't push larger cycles out of a smaller log" {
  var log = loads_and_a_shunt()
  var smaller = StrainLog.restore(log.save(), bytes: 1000)
  for kept in [log.kept_cycles(), smaller.kept_cycles()] {
    expect kept.closed.count(cycle => cycle.range() >= 6000) == 19
  }

  expect 0 < smaller.cutoff() < 1000
}

test "a ring-down that has closed doesn't count as open swings" {
  var log = loads_and_a_shunt()
  expect log.kept_cycles().open.size == 3
  expect StrainLog.restore(log.save(), bytes: 500).kept_cycles().open == log.kept_cycles().open
}

test "shrinking swings are never dropped to fit" {
  var log = StrainLog.new(1000)
  for pair in swinging(198, i => 99 - i / 2).chunks(2) { log.add_all(pair) }
  expect StrainLog.restore(log.save(), bytes: 100) fails :no_room
}

test "a full log is restored as it was, even if its newest reading has closed a cycle" {
  var log = StrainLog.new(64)
  for strain in ring_down(1000, 54) { log.add(strain) }
  expect log.add(0) fails :full
  log.add(-2000)
  expect_same(StrainLog.restore(log.save(), bytes: 64), log)
  expect StrainLog.restore(log.save(), bytes: 60).tallied_count() > 0
}

test "a log that's cut short or has a flipped bit is refused" {
  saved = sample(40).save()
  for at in 0..saved.size {
    var flipped = copy saved
    flipped[at] ^= u8(1) << (at % 8)
    for input in [saved[..at], flipped[..]] {
      if at < 4 {
        expect StrainLog.restore(input) fails :not_a_log
      } else {
        expect StrainLog.restore(input) fails :damaged
      }
    }
  }
}

test "impossible fields are refused, even with a good checksum" {
  cases: List<List<u8>> = [
    [0, 0, 0, 0, 0],  // A tick of zero.
    [0, 0, 0, 1, 3],  // An unknown start.
    [0, 0, 0, 1, 0, 0],  // A byte too many.
    [9, 1, 0, 5, 1, 0],  // Five cycles in nine readings.
    [8, 1, 0, 4, 1, 1, 0, 0, 0, 0],  // Four cycles and a reversal in eight readings.
    [2, 0, 0, 9, 1, 0, 0, 0, 2, 0x00, 0x00],  // Three reversals in two readings.
    [9, 0, 0, 1, 1, 9, 0, 0, 0],  // A reversal in the future.
    [9, 0, 0, 1, 1, 0, 0xff, 0x7f, 1, 0x00],  // A rise from the highest strain.
    [9, 0, 0, 1, 1, 0, 0, 0, 1, 0xf0, 0, 0, 0, 0, 0, 0, 0, 0],  // Ticks of 60 bits.
    [9, 0, 0, 1, 1, 0, 0, 0, 0xff, 0xff, 0xff, 0xff, 0xff, 0x7f],  // Trillions of swings.
  ]

  start = each(concat(["SLG1"]), concat(["SLG2", [64, 0, 0]]))
  for fields in cases {
    expect StrainLog.restore(with_checksum(start + fields)) fails :damaged
    expect StrainLog.restore(with_checksum(start + fields), tick: 100) fails :damaged
  }
}

// An empty log of 64 bytes, with two half cycles of range 16 and a whole cycle at its cutoff.
fn with_halves(now: u8, cutoff: u8) -> List<u8> {
  halves = concat([[16, 0], [0; 15], [2]])
  whole = concat([[cutoff, 0], List.filled(min(cutoff, 16) - 1, u8(0)), [1]])
  with_checksum(concat(["SLG2", [64], halves, [now], whole, [1, 0]]))
}

test "a save keeps its half cycles apart from the whole ones, in bins with the same edges" {
  var log = StrainLog.restore(with_halves(now: 4, cutoff: 17))
  expect log.tallied_half_count() == 2 and log.tallied_count() == 1
  expect log.half_histogram() == [Bin { low: 16, high: 17, count: 2 }]
  expect log.histogram() == [Bin { low: 16, high: 17, count: 1 }]
  expect log.save() == with_halves(now: 4, cutoff: 17)
}

test "half cycles are refused if they had no readings, or are above the cutoff" {
  expect StrainLog.restore(with_halves(now: each(u8(1), 3), cutoff: 17)) fails :damaged
  expect StrainLog.restore(with_halves(now: 4, cutoff: 15)) fails :damaged
}

// An empty log of 64 bytes, whose clock is at 9.
fn with_screening(screen: [u8], outages: [u8]) -> List<u8> {
  with_checksum(concat(["SLG3", screen, outages, [64, 0, 0, 9, 0, 0, 1, 0]]))
}

test "the format with a screen, worked by hand" {
  var log = StrainLog.new(64)
  log.set_screen(Screen { lowest: -1, highest: 2, step: 3, wait: 4 })
  log.skip(7)
  log.add_all([-2, 1])
  outages: List<u8> = [1, 9, 7, 8, 2, 0xfe, 0xff, 1, 0]
  expect log.save() == with_screening([1, 0xff, 0xff, 2, 0, 3, 0, 4, 7, 1, 0, 12], outages)
  expect_same(StrainLog.restore(log.save()), log)

  log.remove_screen()
  expect log.save() == with_screening([0], outages)
  expect_same(StrainLog.restore(log.save()), log)
}

test "an impossible screen is refused, even with a good checksum" {
  cases: List<List<u8>> = [
    [2],  // Neither a screen nor none.
    [1, 3, 0, 2, 0, 3, 0, 4, 7, 1, 0, 12],  // Its lowest is above its highest.
    [1, 0, 0, 2, 0, 3, 0, 4, 10, 1, 0, 12],  // It's set in the future.
    [1, 0, 0, 2, 0, 3, 0, 4, 7, 1, 0, 14],  // Its wait begins in the future.
    concat([[1, 0, 0, 2, 0, 3, 0], [0x80; 9], [1, 7, 1, 0, 12]]),  // A wait of 2^63.
  ]

  for screen in cases {
    expect StrainLog.restore(with_screening(screen, [0, 0])) fails :damaged
  }
}

test "impossible outages are refused, even with a good checksum" {
  cases: List<List<u8>> = [
    [17, 9],                                           // Too many.
    [0, 9],                                            // None, but it goes on.
    [1, 10, 7, 8, 2, 0, 0, 0, 0],                      // It goes on in the future.
    [1, 9, 7, 9, 2, 0, 0, 0, 0],                       // It ends in the future.
    [1, 9, 8, 7, 1, 0, 0, 0, 0],                       // It ends before it begins.
    [1, 9, 7, 8, 0, 0, 0, 0, 0],                       // No readings.
    [1, 9, 7, 8, 3, 0, 0, 0, 0],                       // Three readings in two periods.
    [1, 9, 7, 8, 2, 1, 0, 0, 0],                       // Its lowest is above its highest.
    [2, 9, 1, 7, 2, 0, 0, 0, 0, 7, 8, 2, 0, 0, 0, 0],  // Two overlap.
  ]

  for outages in cases {
    expect StrainLog.restore(with_screening([0], outages)) fails :damaged
  }
}

// An empty log of 64 bytes with no screen and no outage, whose clock is at 9.
fn with_loss(loss: [u8]) -> List<u8> {
  with_checksum(concat(["SLG4", [0, 0, 0], loss, [64, 0, 0, 9, 0, 0, 1, 0]]))
}

test "the format with a loss, worked by hand" {
  saved = with_loss([5, 8, 3, 0xfe, 0xff, 1, 0])
  var log = StrainLog.restore(saved)
  expect log.loss() == Loss { first: 5, last: 8, count: 3, lowest: -2, highest: 1 }
  expect log.save() == saved
}

test "a log with a screen, an outage and a loss is saved as it always was, and opens the same" {
  var log = screened(screen(-2000, 2000, 2500, 1), bytes: 0, tick: 10)
  each(Feed.all).add_lossy(edit log, ring_down(1100, 36) + [9000, 0, 1500])
  expect log.now == 39 and replay(log).size == 34
  expect log.loss() == loss(34, 35, 2, -1065, 1066)
  expect log.outages() == [outage(36, 38, 3, 0, 9000)]
  expect log.save() == old_saves.slg4()

  var opened = StrainLog.restore(old_saves.slg4())
  expect_same(opened, log)
  expect opened.save() == old_saves.slg4()
}

// The fields of a save that has a loss, after another start and with a good checksum.
fn relabeled(start: Str) -> List<u8> {
  saved = old_saves.slg4()
  with_checksum(concat([start, saved[4..saved.size - 4]]))
}

test "a save that's labeled as another format is damaged, and one with an unknown label is no log" {
  expect StrainLog.restore(relabeled(each("SLG1", "SLG2", "SLG3"))) fails :damaged
  expect StrainLog.restore(relabeled(each("SLG0", "SLG5"))) fails :not_a_log
}

test "an impossible loss is refused, even with a good checksum" {
  cases: List<List<u8>> = [
    [],                     // It's missing.
    [7, 9, 2, 0, 0, 0, 0],  // It ends in the future.
    [8, 7, 1, 0, 0, 0, 0],  // It ends before it begins.
    [7, 8, 0, 0, 0, 0, 0],  // No readings.
    [7, 8, 3, 0, 0, 0, 0],  // Three readings in two periods.
    [7, 8, 2, 1, 0, 0, 0],  // Its lowest is above its highest.
  ]

  for loss in cases { expect StrainLog.restore(with_loss(loss)) fails :damaged }
}

test "a forged loss is either refused or can grow" (changes: List<(u8, u8)>, more: List<i16>) {
  var original = StrainLog.new(0)
  Feed.singly.add_lossy(edit original, ring_down(1100, 100))
  var contents = original.save()
  contents.truncate(contents.size - 4)
  for (at, byte) in changes {
    // The loss takes seven bytes, and seven come before it.
    contents[7 + at % 7] = byte
    var log = StrainLog.restore(with_checksum(contents), bytes: 0) catch :damaged { continue }
    Feed.singly.add_lossy(edit log, more)
    expect_same(StrainLog.restore(log.save()), log)
  }
}

fn screened_sample() -> StrainLog {
  var log = sample(40)
  log.set_screen(Screen { lowest: -900, highest: 900, step: 1500, wait: 1 })
  Feed.singly.add_lossy(edit log, signals.readings(:noise, 1, 200))
  log
}

test "a forged log is either refused or usable" (changes: List<(u16, u8)>, more: List<i16>) {
  var original = if each(false, true) { screened_sample() } else { sample(40) }
  var contents = original.save()
  contents.truncate(contents.size - 4)
  for (at, byte) in changes {
    contents[4 + at % (contents.size - 4)] = byte
    var log = StrainLog.restore(with_checksum(contents)) catch :damaged { continue }
    Feed.singly.add_lossy(edit log, more)
    expect_same(StrainLog.restore(log.save()), log)
  }
}

test "a forged log that's given a tick is either refused or usable" (
  changes: List<(u16, u8)>,
  tick: Tick,
  more: List<i16>,
) {
  var contents = sample(40).save()
  contents.truncate(contents.size - 4)
  for (at, byte) in changes {
    contents[4 + at % (contents.size - 4)] = byte
    input = with_checksum(contents)
    var plain = StrainLog.restore(input) catch :damaged {
      expect StrainLog.restore(input, tick: tick) fails :damaged
      continue
    }

    var log = StrainLog.restore(input, tick: tick) catch :uncertain_times {
      expect tick % plain.tick() != 0
      continue
    }

    Feed.singly.add_lossy(edit log, more)
    expect_same(StrainLog.restore(log.save()), log)
  }
}

// A log of 127 bytes with 100 swings of 1 and these two fields, which are followed by zeros.
fn forged(tally: [u8], header: u8, body_bytes: Size) -> List<u8> {
  swings = concat([[100], List.filled(100, header), List.filled(body_bytes, u8(0))])
  with_checksum(concat(["SLG2", [127, 0, 0, 120], tally, [1, 1, 0, 0, 0], swings]))
}

test "ticks with leading zeros are packed again" {
  tick: Tick? = each(none, some(1))
  var log = StrainLog.restore(forged([0, 0], header: 0x10, body_bytes: 50), tick: tick)
  expect log.save() == forged([0, 0], header: 0, body_bytes: 0)
}

test "saved cycles that are within the cutoff are tallied" {
  var log = StrainLog.restore(forged([1, 0, 1], header: 0, body_bytes: 0))
  expect log.tallied_count() == 50 and log.replay(all => all.count()) == 3
}

test "a forged tally is refused, unless the log's own save would be accepted too" {
  // The clock is at 120, and 101 of those readings are kept.
  tallied = each(0..=61)
  input = forged([1, 0, u8(tallied)], header: 0, body_bytes: 0)
  if tallied > 9 {
    expect StrainLog.restore(input) fails :damaged
  } else {
    var log = StrainLog.restore(input)
    expect_same(StrainLog.restore(log.save()), log)
  }
}

test "a log is restored even if every reading was a reversal" {
  var log = StrainLog.new(each(0, 1000))
  for _ in 0..100 { log.add_all([0, 1]) }
  expect log.replay(all => all.count()) + 2 * log.tallied_count() == log.now
  expect_same(StrainLog.restore(log.save()), log)
}

test "swings that grow within a saved cutoff keep the first of two equal strains" {
  empty = with_checksum(concat(["SLG1", [0, 9, 0], [0; 9], [1, 0]]))
  var log = StrainLog.restore(empty, bytes: 4000), readings: List<i16> = [0]
  readings.grow_by(100, 1)
  for _ in 0..200 { readings.extend([-2, 3]) }
  readings.push(0)
  Feed.singly.add_lossy(edit log, readings)
  expect log.replay(all => all.list()) == model.without_cycles(model.reversals(readings), 9)
}
