import ./tests/logs { replay }
import ./tests/model
import ./tests/signals { Shape, ramp, ring_down, swinging }

fn logged(readings: [Strain], bytes: Size, tick: Tick = 1) -> StrainLog {
  var log = StrainLog.new(bytes, tick)
  for strain in readings { log.add(strain) }
  log
}

test "only the peaks, the valleys and the ends are kept" {
  expect replay(logged([], 64)) == []
  expect replay(logged([5], 64)) == [(5, 0)]
  expect replay(logged([0, 4, 9, 3, -2, 1, 6], 64)) == [(0, 0), (9, 2), (-2, 4), (6, 6)]
}

test "a run of equal readings is dated by its last" {
  expect replay(logged([5, 5, 5], 64)) == [(5, 2)]
  expect replay(logged([0, 0, 4, 4, 9, 9, 9, 3], 64)) == [(0, 1), (9, 6), (3, 7)]
}

test "nothing is removed while there's room" (readings: List<Strain>) {
  tick = each(1, 4)
  var log = logged(readings, 8 + 5 * readings.size, tick)
  expect log.replay(all => all.list()) == model.rounded(model.reversals(readings), tick)
}

test "time passes while the logger sleeps" {
  var log = logged([0, 9], 64, tick: 100)
  log.skip(1000)
  log.add(3)
  expect replay(log) == [(0, 0), (9, 0), (3, 1000)]
  expect log.now == 1003
}

test "the clock never overflows" {
  var log = logged([0], 64)
  expect log.skip(max_time) fails :out_of_time
  log.skip(max_time - 2)
  log.add(7)
  expect log.add(8) fails :out_of_time
  expect replay(log) == [(0, 0), (7, max_time - 1)]
}

test "the first thinning takes only the smallest cycles, even if the rest are close" {
  var log = logged([-5000, 2000], 1000), cycles = 0
  while log.cutoff() == 0 {
    log.add(i16(1000 - cycles % 20))
    log.add(2000)
    cycles += 1
  }

  // Each swing takes 21 bits, so 377 fit, with 32 more reversals unpacked.
  expect cycles == 205
  expect log.histogram() == [Bin { low: 960, high: 1002, count: 33 }]
}

test "a log that's full of open swings refuses a reading, and is unchanged" {
  // There's room for 21 packed reversals, 32 unpacked ones and the newest reading.
  readings = ring_down(1000, 100)
  var log = logged(readings[..54], 64)
  before = log
  expect log.add(readings[54]) fails :full
  expect log == before and log.cutoff() == 0
}

test "a full log takes a new extreme in either direction" {
  extreme = each(i16(2000), -2000)
  var log = logged(ring_down(1000, 54), 64)
  log.add(extreme)
  log.add(0)
  expect replay(log).last_items(2) == [(Int(extreme), 54), (0, 55)]
}

// Expects what's left of the 100 readings 1000, -1001, 1002 and so on, once some were tallied.
fn expect_end_of_ramp(take log: StrainLog) {
  halves = log.tallied_half_count()
  expect halves > 0 and log.tallied_count() == 0 and log.histogram() == []
  expect log.cutoff() == 1999 + 2 * halves
  expect log.half_histogram() == [
    Bin { low: 1920, high: 2047, count: 24 },
    Bin { low: 2048, high: log.cutoff(), count: halves - 24 },
  ]

  readings = ramp(1000, 100)
  expect replay(log) == List.filled_by(100 - halves, i => (Int(readings[halves + i]), halves + i))
}

test "a log that's full of growing swings tallies the oldest as half cycles" {
  expect logged(ramp(1000, 54), 64).tallied_half_count() == 0
  expect_end_of_ramp(logged(ramp(1000, 100), 64))
}

test "a restore into too little memory tallies half cycles, and a save keeps them" {
  var log = logged(ramp(1000, 100), 1000)
  expect log.tallied_half_count() == 0 and log.tallied_count() == 0 and log.cutoff() == 0

  log = StrainLog.restore(log.save(), bytes: 0)
  expect_end_of_ramp(log)
  expect log.tallied_half_count() == 100 - 34

  var again = StrainLog.restore(log.save())
  expect replay(again) == replay(log) and again.cutoff() == log.cutoff()
  expect again.half_histogram() == log.half_histogram()
}

test "a log that's full of shrinking swings tallies no half cycle, and takes a new extreme" {
  readings = ring_down(1100, 54)
  var log = logged(readings[..53], 64)
  expect log.add(readings[53]) fails :full
  expect log.tallied_half_count() == 0
  log.add(-9000)
}

test "a refusal tallies no half cycles, if those there are would make too little room" {
  // The first swing takes one byte, and each of the others takes over two.
  readings = [i16(999)] + ring_down(1000, 100)
  var log = StrainLog.new(64, tick: 1000)
  expect log.add_all(readings) fails :full
  before = log
  expect log.add(readings[log.now]) fails :full
  expect log == before and log.tallied_half_count() == 0 and replay(log)[0] == (999, 0)
}

test "a full log that recovers tallies every cycle up to its cutoff" {
  var log = logged(swinging(100, _ => 1000) + ring_down(500, 32), 0)
  expect log.add(0) fails :full
  log.add(-600)
  log.add(0)
  expect replay(log) == [(1000, 0), (-1000, 99), (500, 100), (-600, 132), (0, 133)]
}

test "one swing can close cycles that were packed long ago" {
  var log = logged(swinging(2000, _ => 600), 2000)
  expect log.cutoff() == 1200
  for strain in ring_down(500, 500) { log.add(strain) }
  expect log.replay(all => all.count()) == 502

  log.add(700)
  log.add(0)
  expect replay(log) == [(600, 0), (-600, 1999), (700, 2500), (0, 2501)]
  expect log.tallied_count() == 999 + 250
}

test "add_all does just what add does, until space runs low" (shape: Shape, seed: u32, size: u8) {
  var batched = StrainLog.new(10_000), single = StrainLog.new(10_000)
  for batch in signals.readings(shape, seed, 2000).chunks(1 + Int(size)) {
    for strain in batch { single.add(strain) }
    batched.add_all(batch)
    expect batched.save() == single.save()
    batched.skip(seed % 3)
    single.skip(seed % 3)
  }
}

test "add_all tallies nothing that comes after a refusal" {
  accepted = swinging(100, _ => 1000) + ring_down(500, 32)
  var log = logged(accepted[..50], 0)
  expect log.add_all(accepted[50..] + swinging(400, _ => 5)) fails :full
  expect log.now == accepted.size
  expect log.histogram() == logged(accepted, 0).histogram()
}

test "add_all follows a trend across whole blocks of equal readings" {
  var log = StrainLog.new(64)
  levels: List<Strain> = [3, 5, 9, 2, 1, 4]
  log.add_all(levels.flat_map(level => List.filled(100, level)))
  expect replay(log) == [(3, 99), (9, 299), (1, 499), (4, 599)]
}

test "add_all stops where the clock does" {
  var log = StrainLog.new(1000)
  log.skip(max_time - each(30..70))
  expect log.add_all(swinging(100, _ => 5)) fails :out_of_time
  expect log.now == max_time
}

test "readings that are held back stop where the clock does" {
  left = each(60..70)
  var log = StrainLog.new(1000)
  log.skip(max_time - left)
  for strain in swinging(left, _ => 5) { log.add(strain) }
  expect log.add(0) fails :out_of_time
  expect log.now == max_time and log.replay(all => all.count()) == left
}

test "a log that holds readings back still refuses the first that doesn't fit" {
  // Each swing takes 27 bits, so 590 fit, after the first reversal and before 32 more and the
  // newest reading.
  readings = ring_down(32_767, 700)
  var log = logged(readings[..624], 2000)
  expect log.add(readings[624]) fails :full
}

fn StrainLog.capacity(self) -> Size { @recorder.history.older.capacity() }

test "a restore takes no more than 16 MiB, unless it's told to" {
  var log = logged([0, 500, 0], 32 << 20)
  saved = log.save()
  expect StrainLog.restore(saved).capacity() == 16 << 20
  expect StrainLog.restore(saved, 32 << 20).capacity() == 32 << 20

  var small = StrainLog.restore(saved, 64)
  expect small.capacity() == 64 and StrainLog.restore(small.save()).capacity() == 64
}

test "a save that's longer than 16 MiB may have its own length, and an older save gets just that" {
  var log = StrainLog.new(0)
  saved = Saved.decode(log.save())
  expect Saved { ..saved, bytes: 1 << 56 }.default_bytes(20 << 20) == 20 << 20
  expect Saved { ..saved, bytes: 18 << 20 }.default_bytes(20 << 20) == 18 << 20
  expect Saved { ..saved, bytes: none }.default_bytes(21) == 21
}

test "a log keeps going after a test rig's ramp" {
  service = List.filled_by(1000, i => i16(100 + 10 * (i % 2)))
  readings = ramp(1000, 7000) + service + [-9000, 0, 9000, 0]
  var log = StrainLog.new(16_384, tick: 100)
  for batch in readings.chunks(each(1, readings.size)) { log.add_all(batch) }

  expect replay(log).last_items(3).map(point => point.0) == [-9000, 9000, 0]
  expect log.kept_cycles().closed.size + log.tallied_count() == 500
  expect log.kept_cycles().open.size + log.tallied_half_count() == 7001
}
