// Checks the rules in NOTES.md through the public calls.

import random
import strainlog { Bin, Reversal, StrainLog, Tick }
import ./model
import ./signals { Shape, ring_down }

type SmallTick = Int where 1 <= it <= 50
type BatchSize = Int where 1 <= it <= 1500
type Length = Int where 0 <= it <= 1500

// A log, and every reading that it has accepted.
type Trial {
  log: StrainLog,
  bytes: Size,
  tick: Tick,
  accepted: List<Reversal> = [],
  has_had_batch: Bool = false,
}

fn Trial.new(bytes: Size, tick: SmallTick) -> Trial {
  Trial { log: StrainLog.new(bytes, tick), bytes, tick }
}

// Logs the readings in batches, and passes over those that are refused.
fn Trial.record(edit self, readings: [i16], batch_size: BatchSize) {
  @has_had_batch = @has_had_batch or batch_size > 1
  var at = 0
  while at < readings.size {
    batch = readings[at..].first_items(batch_size)
    start = @log.now
    var taken = batch.size
    (if batch_size == 1 { @log.add(batch[0]) } else { @log.add_all(batch) }) catch :full {
      taken = @log.now - start

      // A refusal is only allowed if no cycle has closed, even with the refused reading.
      reversals =
        @log.replay(all => all.list()) + [Reversal { time: @log.now, strain: batch[taken] }]
      expect model.without_cycles(reversals, 65_535) == reversals
      expect reversals.size >= (@bytes - 8) / 5

      // And never of a new highest or lowest strain.
      earlier = strains(@accepted) + batch[..taken]
      expect earlier.any(low => low < batch[taken]) and earlier.any(high => high > batch[taken])
      at += 1
    }

    expect @log.now == start + taken
    for i, strain in batch[..taken] { @accepted.push(Reversal { time: start + i, strain }) }
    at += taken
  }
}

fn Trial.expect_rules(take self) {
  reversals = model.reversals(strains(@accepted)).map(found => @accepted[found.time])
  original = model.rounded(reversals, @tick)
  replay = @log.replay(all => all.list())

  // The tallied half cycles are the oldest swings that never closed, each smaller than the next.
  (open, halves) = (model.without_cycles(original, 65_535), @log.tallied_half_count())
  half_ranges = List.filled_by(halves, i => model.span(open[i], open[i + 1]))
  for i, range in half_ranges { expect range < model.span(open[i + 1], open[i + 2]) }
  expect_bins(@log.half_histogram(), half_ranges)

  // With those put back, only whole cycles are missing.
  whole = open[..halves] + replay
  missing = removed(model.half_cycles(original), model.half_cycles(whole))
  ranges = missing.map(half => Int(half.peak) - half.valley)
  expect_bins(@log.histogram().map(bin => Bin { ..bin, count: 2 * bin.count }), ranges)
  expect @log.cutoff() == ((ranges + half_ranges).max() else 0)

  expect strains(replay).max() == strains(@accepted).max()
  expect strains(replay).min() == strains(@accepted).min()
  expect removed(original, replay).size == 2 * @log.tallied_count() + halves
  expect whole.first() == original.first() and replay.last() == original.last()

  // Where a removed cycle joins two equal strains, a batch may keep either, so times can differ.
  kept = model.without_cycles(whole, @log.cutoff())
  expected = model.without_cycles(original, @log.cutoff())
  expect strains(kept) == strains(expected)
  if not @has_had_batch { expect kept == expected }

  // Only the newest reading, which may yet go further, can have closed a small cycle that's kept.
  settled = replay[..max(replay.size - 1, 0)]
  expect model.without_cycles(settled, @log.cutoff()) == settled
}

fn expect_rules(readings: [i16], bytes: Size, tick: SmallTick, batch_size: BatchSize) {
  var trial = Trial.new(bytes, tick)
  trial.record(readings, batch_size)
  trial.expect_rules()
}

fn strains(history: [Reversal]) -> List<i16> { history.map(reversal => reversal.strain) }

// Returns what's missing from `kept`, and expects the rest to be in its original order.
fn removed<T: Equal + Copy>(original: [T], kept: [T]) -> List<T> {
  var missing = List<T>(), matched = 0
  for item in original {
    if matched < kept.size and kept[matched] == item { matched += 1 } else { missing.push(item) }
  }

  expect matched == kept.size
  missing
}

fn expect_bins(bins: [Bin], ranges: [Int]) {
  expect ranges.size == bins.sum(bin => bin.count)
  for bin in bins {
    expect ranges.count(range => bin.low <= range <= bin.high) == bin.count
  }
}

test "the rules hold for generated histories" (
  shape: Shape,
  seed: u32,
  size: Length,
  bytes: u8,
  tick: SmallTick,
  batch_size: BatchSize,
) {
  expect_rules(signals.readings(shape, seed, size), bytes, tick, each(1, batch_size))
}

test "the rules hold for a long history of each shape" {
  expect_rules(signals.readings(each(Shape.all), 1, 10_000), each(0, 100, 2000), 7, each(1, 1500))
}

test "the rules hold whatever follows a log's first thinning" (seed: u32, rest: List<i16>) {
  expect_rules(signals.readings(:drift, seed, 200) + rest, 24, 1, each(1, 180))
}

test "the rules hold while readings wait, and across skips and restores" (
  shapes: [Shape; 3],
  seed: u32,
  tick: SmallTick,
) {
  set_time_limit(120s)
  var rng = random.new(seed)
  var trial = Trial.new(800 + rng.below(3000), tick)
  for shape in shapes {
    for piece in signals.readings(shape, seed, rng.below(5000)).chunks(500 + rng.below(2000)) {
      trial.record(piece, [1, 1, 100, 1 + rng.below(1500)][rng.below(4)])
      trial.expect_rules()
      match rng.below(4) {
        0 => trial.log.skip(rng.below(1 << rng.below(30)))
        1 => trial.log = StrainLog.restore(trial.log.save(), trial.bytes)
        else => {}
      }
    }
  }

  trial.expect_rules()
}

test "the rules hold in a log with the largest backlog, once it has filled up" {
  set_time_limit(120s)
  var trial = Trial.new(16_384, 7)
  (shape, batch_size) = (each(Shape.all), each(1, 100, 1500))
  for seed in u32(0)..3 {
    trial.record(signals.readings(shape, seed, 20_000), batch_size)
  }

  expect trial.log.cutoff() > 0
  trial.expect_rules()
}

test "a log that's restored into any memory only loses what it has no room for" (
  shapes: [Shape; 3],
  seed: u32,
  tick: SmallTick,
) {
  var rng = random.new(seed), trial = Trial.new(10_000, tick)
  for shape in shapes {
    // What comes next usually closes this ring-down, but it was open while it was being logged.
    swings = rng.below(400)
    trial.record(ring_down(swings, swings).map(strain => strain / 2), 1)
    trial.record(signals.readings(shape, seed, rng.below(200)), 1)
  }

  (saved, replay) = (trial.log.save(), trial.log.replay(all => all.list()))
  bytes = rng.below(1 + saved.size) >> rng.below(4)

  // No swing in these histories takes more than five bytes, and those before the largest can go.
  sure_to_fit = (bytes - 8) / 5
  trial.log = StrainLog.restore(saved, bytes) catch :no_room {
    open = trial.log.kept_cycles().open.map(half => half.range())
    expect open.size - (open.find(open.max() else 0) else 0) > sure_to_fit
    return
  }

  // A lower cutoff would have left too many reversals.
  cutoff = trial.log.cutoff()
  expect cutoff == 0 or model.without_cycles(replay, cutoff - 1).size > sure_to_fit
  trial.expect_rules()
}

test "the rules hold through a restore with any tick, unless it's refused" (
  shape: Shape,
  seed: u32,
  tick: SmallTick,
) {
  var rng = random.new(seed), trial = Trial.new(rng.below(1000), tick)
  trial.log.skip(rng.below(100))
  trial.record(signals.readings(shape, seed, rng.below(1 << rng.below(11))), 1)
  trial.log.skip(rng.below(2) * rng.below(100))

  new_tick = each(tick * (1 + rng.below(20)), 1 + rng.below(1 << rng.below(13)))
  var before = copy trial.log
  trial.log = StrainLog.restore(before.save(), tick: new_tick) catch :uncertain_times {
    expect new_tick % tick != 0
    return
  }

  // It fits in the memory that it had, so only the times change.
  expect trial.log.replay(all => all.list())
    == model.rounded(before.replay(all => all.list()), new_tick)
  expect trial.log.now == before.now and trial.log.cutoff() == before.cutoff()
  expect trial.log.histogram() == before.histogram()
  expect trial.log.half_histogram() == before.half_histogram()

  trial.tick = new_tick
  trial.expect_rules()
  trial.record(signals.readings(shape, seed, rng.below(500)), 1 + rng.below(2) * 99)
  trial.expect_rules()
}
