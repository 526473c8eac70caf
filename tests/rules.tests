// Checks the rules in NOTES.md through the public calls.

import strainlog { Cycle, Reversal, StrainLog }
import ./model
import ./signals { Shape }

type SmallTick = Int where 1 <= it <= 50
type Length = Int where 0 <= it <= 1500

// Logs the readings, and checks each rule against those that weren't refused.
fn expect_rules(readings: [i16], bytes: Size, tick: SmallTick) {
  var log = StrainLog.new(bytes, tick), accepted = List<i16>()
  for strain in readings {
    log.add(strain) catch :full {
      // A refusal is only allowed if no cycle has closed, even with this reading.
      reversals = log.replay().list() + [Reversal { time: log.now, strain }]
      expect model.without_cycles(reversals, 65_535) == reversals
      expect reversals.size >= (bytes - 8) / 5
      continue
    }

    accepted.push(strain)
  }

  original = model.rounded(model.reversals(accepted), tick)
  replay = log.replay().list()
  expect_cycles_add_up(log, removed(model.half_cycles(original), model.half_cycles(replay)))

  strains = replay.map(reversal => reversal.strain)
  expect strains.max() == accepted.max() and strains.min() == accepted.min()
  expect removed(original, replay).size == 2 * log.tallied_count()
  expect replay.first() == original.first() and replay.last() == original.last()
  expect model.without_cycles(replay, log.cutoff()) == model.without_cycles(original, log.cutoff())

  // Only the newest reading, which may yet go further, can have closed a small cycle that's kept.
  settled = replay[..max(replay.size - 1, 0)]
  expect model.without_cycles(settled, log.cutoff()) == settled
}

// Returns what's missing from `kept`, and expects the rest to be in its original order.
fn removed<T: Equal + Copy>(original: [T], kept: [T]) -> List<T> {
  var missing = List<T>(), matched = 0
  for item in original {
    if matched < kept.size and kept[matched] == item { matched += 1 } else { missing.push(item) }
  }

  expect matched == kept.size
  missing
}

fn expect_cycles_add_up(log: StrainLog, missing_halves: [Cycle]) {
  ranges = missing_halves.map(half => Int(half.peak) - half.valley)
  expect log.cutoff() == (ranges.max() else 0)
  expect ranges.size == 2 * log.histogram().sum(bin => bin.count)
  for bin in log.histogram() {
    expect ranges.count(range => bin.low <= range <= bin.high) == 2 * bin.count
  }
}

test "the rules hold for generated histories" (
  shape: Shape,
  seed: u32,
  size: Length,
  bytes: u8,
  tick: SmallTick,
) {
  expect_rules(signals.readings(shape, seed, size), bytes, tick)
}

test "the rules hold for a long history of each shape" {
  expect_rules(signals.readings(each(Shape.all), 1, 10_000), each(0, 100, 2000), 7)
}

test "the rules hold whatever follows a log's first thinning" (seed: u32, rest: List<i16>) {
  expect_rules(signals.readings(:drift, seed, 200) + rest, 24, 1)
}
