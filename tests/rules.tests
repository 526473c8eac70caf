// Checks the rules in NOTES.md through the public calls.

import strainlog { Cycle, Reversal, StrainLog }
import ./model
import ./signals { Shape }

type SmallTick = Int where 1 <= it <= 50
type BatchSize = Int where 1 <= it <= 1500
type Length = Int where 0 <= it <= 1500

// Logs the readings in batches, and returns those that weren't refused.
fn record(edit log: StrainLog, readings: [i16], bytes: Size, batch_size: BatchSize) -> List<i16> {
  var accepted = List<i16>(), at = 0
  while at < readings.size {
    batch = readings[at..].first_items(batch_size)
    start = log.now
    (if batch_size == 1 { log.add(batch[0]) } else { log.add_all(batch) }) catch :full {
      // A refusal is only allowed if no cycle has closed, even with the refused reading.
      reversals = log.replay().list() + [Reversal { time: log.now, strain: batch[log.now - start] }]
      expect model.without_cycles(reversals, 65_535) == reversals
      expect reversals.size >= (bytes - 8) / 5
      accepted.extend(batch[..log.now - start])
      at += log.now - start + 1
      continue
    }

    accepted.extend(batch)
    at += batch.size
  }

  accepted
}

fn expect_rules(readings: [i16], bytes: Size, tick: SmallTick, batch_size: BatchSize) {
  var log = StrainLog.new(bytes, tick)
  accepted = record(edit log, readings, bytes, batch_size)
  original = model.rounded(model.reversals(accepted), tick)
  replay = log.replay().list()
  expect_cycles_add_up(log, removed(model.half_cycles(original), model.half_cycles(replay)))

  expect strains(replay).max() == accepted.max() and strains(replay).min() == accepted.min()
  expect removed(original, replay).size == 2 * log.tallied_count()
  expect replay.first() == original.first() and replay.last() == original.last()

  // Where a removed cycle joins two equal strains, a batch may keep either, so times can differ.
  kept = model.without_cycles(replay, log.cutoff())
  expected = model.without_cycles(original, log.cutoff())
  expect strains(kept) == strains(expected)
  if batch_size == 1 { expect kept == expected }

  // Only the newest reading, which may yet go further, can have closed a small cycle that's kept.
  settled = replay[..max(replay.size - 1, 0)]
  expect model.without_cycles(settled, log.cutoff()) == settled
}

fn strains(history: [Reversal]) -> List<i16> { history.map(reversal => reversal.strain) }

// Returns what's missing from `kept`, and expects the rest to be in its original order.
fn removed<T: Equal + Copy>(original: [T], kept: [T]) -> List<T> {
  var missing = List<T>(), matched = 0
  for item in original {
    if matched < kept.size and kept[matched] == item { matched += 1 } else { missing.push(item) }
  }

  expect matched == kept.size
  missing
}

fn expect_cycles_add_up(log: StrainLog, missing_halves: [Cycle]) {
  ranges = missing_halves.map(half => Int(half.peak) - half.valley)
  expect log.cutoff() == (ranges.max() else 0)
  expect ranges.size == 2 * log.histogram().sum(bin => bin.count)
  for bin in log.histogram() {
    expect ranges.count(range => bin.low <= range <= bin.high) == 2 * bin.count
  }
}

test "the rules hold for generated histories" (
  shape: Shape,
  seed: u32,
  size: Length,
  bytes: u8,
  tick: SmallTick,
  batch_size: BatchSize,
) {
  expect_rules(signals.readings(shape, seed, size), bytes, tick, each(1, batch_size))
}

test "the rules hold for a long history of each shape" {
  expect_rules(signals.readings(each(Shape.all), 1, 10_000), each(0, 100, 2000), 7, each(1, 1500))
}

test "the rules hold whatever follows a log's first thinning" (seed: u32, rest: List<i16>) {
  expect_rules(signals.readings(:drift, seed, 200) + rest, 24, 1, each(1, 180))
}
