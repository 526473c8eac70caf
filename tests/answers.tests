// Checks that every answer is exactly the plain log's, however the calls are mixed.

import random
import strainlog { StrainLog }
import ../demo/wagon { Wagon }
import ./model
import ./plain { PlainLog }
import ./signals { Shape }

type Feed = singly | hundreds | large_batches | mixed

type Pair { log: StrainLog, plain: PlainLog }

fn Pair.add(edit self, strain: i16) {
  var is_refused = false
  @plain.add(strain) catch _ { is_refused = true }
  if is_refused { expect @log.add(strain) fails :full } else { @log.add(strain) }
}

fn Pair.add_all(edit self, readings: [i16]) {
  var is_refused = false
  @plain.add_all(readings) catch _ { is_refused = true }
  if is_refused { expect @log.add_all(readings) fails :full } else { @log.add_all(readings) }
}

fn Pair.skip(edit self, periods: Size) {
  @plain.now += periods
  @log.skip(periods)
}

fn Pair.restore(edit self, bytes: Size?) {
  @plain = @plain.restored(bytes else @plain.bytes) catch _ {
    expect StrainLog.restore(@log.save(), bytes) fails :no_room
    return
  }

  @log = StrainLog.restore(@log.save(), bytes)
}

fn Pair.expect_same(edit self) {
  expect @log.now == @plain.now
  expect @log.cutoff() == @plain.cutoff
  expect @log.tallied_count() == @plain.tallied
  expect @log.histogram().sum(bin => bin.count) == @plain.tallied
  expect @log.tallied_half_count() == @plain.half_ranges.size
  expect @log.replay(all => all.list()) == @plain.replay()
  expect @log.save() == @plain.save()
}

fn expect_same_answers(readings: [i16], bytes: Size, tick: Int, feed: Feed, seed: u32) {
  var pair = Pair { log: StrainLog.new(bytes, tick), plain: PlainLog.new(bytes, tick) }
  var rng = random.new(seed), at = 0
  while at < readings.size {
    piece = readings[at..].first_items(rng.below(if feed is :mixed { 700 } else { 6000 }))
    at += piece.size
    match if feed is :mixed { Feed.all[rng.below(3)] } else { feed } {
      :singly => for strain in piece { pair.add(strain) }
      :hundreds => for batch in piece.chunks(100) { pair.add_all(batch) }
      else => pair.add_all(piece)
    }

    // A question empties the backlog, so half of them go to a copy, and leave the readings waiting.
    var twin = copy pair
    if rng.below(2) == 0 { pair.expect_same() } else { twin.expect_same() }
    if feed is not :mixed { continue }
    match rng.below(12) {
      0 | 1 => pair.skip(rng.below(1 << rng.below(40)))
      2 => pair.restore(bytes)
      3 => pair.restore(rng.below(1 + 2 * bytes))
      4 => pair.restore(none)
      else => {}
    }
  }

  pair.expect_same()
  cycles = pair.log.kept_cycles()
  expect model.sorted(cycles.closed + cycles.closed + cycles.open)
    == model.half_cycles(model.reversals(pair.plain.replay().map(reversal => reversal.strain)))
}

test "generated histories get the plain log's answers" (shape: Shape, feed: Feed, seed: u32) {
  var rng = random.new(seed)
  readings = signals.readings(shape, seed, rng.below(3000))
  (bytes, tick) = (rng.below(16 << rng.below(8)), 1 + rng.below(1 << rng.below(9)))
  expect_same_answers(readings, bytes, tick, feed, seed)
}

test "so do those that are long enough to fill a log with a backlog" (
  shape: Shape,
  feed: Feed,
  seed: u32,
) {
  var rng = random.new(seed)
  readings = signals.readings(shape, seed, 6000 + rng.below(10_000))
  (bytes, tick) = (1700 + rng.below(1000), 1 + rng.below(1 << rng.below(9)))
  expect_same_answers(readings, bytes, tick, feed, seed)
}

test "a long history of each shape gets the plain log's answers" {
  set_time_limit(120s)
  readings = signals.readings(each(Shape.all), 1, 30_000)
  expect_same_answers(readings, each(2000, 9000), each(1, 100), each(Feed.all), 1)
}

test "a wagon gets the plain log's answers as it sets off, with full backlogs" {
  set_time_limit(120s)
  var gauge = Wagon.new(hour: 5)
  readings = gauge.next_hour().last_items(10_000) + gauge.next_hour().first_items(50_000)
  expect_same_answers(readings, 16_384, 100, each(Feed.all), 1)
}
