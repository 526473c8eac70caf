import ../tests/model
import ../tests/signals { Shape, ramp }

test "tallied half cycles count toward the damage" {
  var log = StrainLog.new(64)
  for strain in ramp(1000, 100) { log.add_lossy(strain) }
  expect log.half_histogram().map(bin => (Int(bin.high), bin.count)) == [(2047, 24), (2097, 25)]
  expect kept_percent(edit log) == 54.0
}

// Adds up the damage by a plain count of every reading.
fn true_damage(readings: [i16]) -> F64 {
  var total = 0.0
  for half in model.half_cycles(model.reversals(readings)) {
    total += (F64(half.peak) - F64(half.valley)).powi(5) / 2.0
  }

  total
}

test "the replay holds at least the share of the damage that the demo says" (
  shape: Shape,
  seed: u32,
  bytes: u8,
) {
  var log = StrainLog.new(bytes), logged = List<i16>()
  for strain in signals.readings(shape, seed, 50 + seed % 500) {
    log.add(strain) catch :full { continue }
    logged.push(strain)
  }

  replay = log.replay(all => all.list()).map(reversal => reversal.strain)
  truth = 100.0 * true_damage(replay) / true_damage(logged)

  // A bin's top is at most an eighth too high, which less than doubles a cycle's damage.
  expect truth / 2.0 - 1.0 <= kept_percent(edit log) <= truth + 1e-9
}
