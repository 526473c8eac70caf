// Checks that every answer is exactly the plain log's, however the calls are mixed.

import random
import strainlog { Reversal, Screen, StrainLog, Tick }
import ../demo/wagon { Wagon }
import ./model
import ./plain { PlainLog }
import ./plain_screen { PlainScreen }
import ./signals { Shape, ring_down }

type Feed = singly | hundreds | large_batches | mixed

// The plain log has no screen of its own, and skips the periods of the screened readings.
type Pair { log: StrainLog, plain: PlainLog, screen: PlainScreen = PlainScreen.new() }

fn Pair.add(edit self, strain: i16) {
  var is_refused = false
  @add_plainly([strain]) catch _ { is_refused = true }
  if is_refused { expect @log.add(strain) fails :full } else { @log.add(strain) }
}

fn Pair.add_all(edit self, readings: [i16]) {
  var is_refused = false
  @add_plainly(readings) catch _ { is_refused = true }
  if is_refused { expect @log.add_all(readings) fails :full } else { @log.add_all(readings) }
}

// The plain log skips the period of each reading that it refuses, and takes the rest as a batch.
fn Pair.add_lossy(edit self, readings: [i16]) {
  start = @plain.now
  while @plain.now < start + readings.size {
    @add_plainly(readings[@plain.now - start..]) catch _ {
      @screen.lose(Reversal { time: @plain.now, strain: readings[@plain.now - start] })
      @plain.now += 1
    }
  }

  if readings is [strain] { @log.add_lossy(strain) } else { @log.add_all_lossy(readings) }
}

// Gives the plain log each stretch between screened readings as a batch.
fn Pair.add_plainly(edit self, readings: [i16]) {
  start = @plain.now
  var ahead = copy @screen, from = 0
  {
    for i, strain in readings {
      if ahead.add(Reversal { time: start + i, strain }) { continue }
      @plain.add_all(readings[from..i])
      @plain.now += 1
      from = i + 1
    }

    @plain.add_all(readings[from..])
  } catch e {
    for i in 0..@plain.now - start {
      _ = @screen.add(Reversal { time: start + i, strain: readings[i] })
    }

    fail e
  }

  @screen = ahead
}

fn Pair.set_screen(edit self, screen: Screen?) {
  @screen.set(screen)
  if screen is some(chosen) { @log.set_screen(chosen) } else { @log.remove_screen() }
}

fn Pair.skip(edit self, periods: Size) {
  @plain.now += periods
  @log.skip(periods)
}

fn Pair.restore(edit self, bytes: Size?, tick: Tick? = none) {
  if tick is some(new_tick) and not @plain.can_take(new_tick) {
    expect StrainLog.restore(@log.save(), bytes, tick) fails :uncertain_times
    return
  }

  @plain = @plain.restored(bytes else @plain.bytes, tick else @plain.tick) catch _ {
    expect StrainLog.restore(@log.save(), bytes, tick) fails :no_room
    return
  }

  @log = StrainLog.restore(@log.save(), bytes, tick)
}

fn Pair.expect_same(edit self) {
  expect @log.now == @plain.now and @log.tick() == @plain.tick
  expect @log.cutoff() == @plain.cutoff
  expect @log.tallied_count() == @plain.tallied
  expect @log.histogram().sum(bin => bin.count) == @plain.tallied
  expect @log.tallied_half_count() == @plain.half_ranges.size
  expect @log.replay(all => all.list()) == @plain.replay()
  expect @log.screen() == @screen.screen and @log.outages() == @screen.outages
  expect @log.screened_count() == @screen.screened.size and @log.loss() == @screen.loss()

  (saved, expected) = (@log.save(), @plain.save())
  if @screen.screen is none and @screen.outages.is_empty() and @screen.lost.is_empty() {
    expect saved == expected
  } else {
    expect saved.size > expected.size

    // These fields follow those of the screen, and come before the checksum.
    expect saved[..saved.size - 4].ends_with(expected[4..expected.size - 4])
  }
}

fn expect_same_answers(readings: [i16], bytes: Size, tick: Int, feed: Feed, seed: u32) {
  var pair = Pair { log: StrainLog.new(bytes, tick), plain: PlainLog.new(bytes, tick) }
  var rng = random.new(seed), at = 0
  while at < readings.size {
    piece = readings[at..].first_items(rng.below(if feed is :mixed { 700 } else { 6000 }))
    at += piece.size
    match if feed is :mixed { Feed.all[rng.below(3)] } else { feed } {
      :singly => for strain in piece { pair.add(strain) }
      :hundreds => for batch in piece.chunks(100) { pair.add_all(batch) }
      else => pair.add_all(piece)
    }

    // A question empties the backlog, so half of them go to a copy, and leave the readings waiting.
    var twin = copy pair
    if rng.below(2) == 0 { pair.expect_same() } else { twin.expect_same() }
    if feed is not :mixed { continue }
    match rng.below(12) {
      0 | 1 => pair.skip(rng.below(1 << rng.below(40)))
      2 => pair.restore(bytes)
      3 => pair.restore(rng.below(1 + 2 * bytes))
      4 => pair.restore(none)
      else => {}
    }
  }

  pair.expect_same()
  cycles = pair.log.kept_cycles()
  expect model.sorted(cycles.closed + cycles.closed + cycles.open)
    == model.half_cycles(model.reversals(pair.plain.replay().map(reversal => reversal.strain)))
}

test "generated histories get the plain log's answers" (shape: Shape, feed: Feed, seed: u32) {
  var rng = random.new(seed)
  readings = signals.readings(shape, seed, rng.below(3000))
  (bytes, tick) = (rng.below(16 << rng.below(8)), 1 + rng.below(1 << rng.below(9)))
  expect_same_answers(readings, bytes, tick, feed, seed)
}

test "so do those that are long enough to fill a log with a backlog" (
  shape: Shape,
  feed: Feed,
  seed: u32,
) {
  var rng = random.new(seed)
  readings = signals.readings(shape, seed, 6000 + rng.below(10_000))
  (bytes, tick) = (1700 + rng.below(1000), 1 + rng.below(1 << rng.below(9)))
  expect_same_answers(readings, bytes, tick, feed, seed)
}

test "a long history of each shape gets the plain log's answers" {
  set_time_limit(120s)
  readings = signals.readings(each(Shape.all), 1, 30_000)
  expect_same_answers(readings, each(2000, 9000), each(1, 100), each(Feed.all), 1)
}

test "a wagon gets the plain log's answers as it sets off, with full backlogs" {
  set_time_limit(120s)
  var gauge = Wagon.new(hour: 5)
  readings = gauge.next_hour().last_items(10_000) + gauge.next_hour().first_items(50_000)
  expect_same_answers(readings, 16_384, 100, each(Feed.all), 1)
}

// Returns a screen that stops from none to most of these readings.
fn screen_for(readings: [i16], edit rng: random.Rng) -> Screen {
  (strains, size) = (readings.sorted(), readings.size)
  steps = List.filled_by(size, i => (Int(readings[i]) - readings[max(i - 1, 0)]).abs()).sorted()
  cuts = List.filled_by(3, _ => rng.below(size / 2) >> rng.below(16))
  Screen {
    lowest: strains[cuts[0]],
    highest: strains[size - 1 - cuts[1]],
    step: steps[size - 1 - cuts[2]],
    wait: rng.below(1 << rng.below(8)),
  }
}

fn expect_same_screening(signal: [i16], bytes: Size, tick: Int, seed: u32) {
  var pair = Pair { log: StrainLog.new(bytes, tick), plain: PlainLog.new(bytes, tick) }
  var rng = random.new(seed), at = 0
  pair.set_screen(screen_for(signal, edit rng))
  while at < signal.size {
    var piece = copy signal[at..].first_items(1 + rng.below(2 << rng.below(11)))
    at += piece.size
    if rng.below(3) == 0 {
      piece[rng.below(piece.size)] = i16(rng.below(65_536) - 32_768)
    }

    if rng.below(4) == 0 {
      for strain in piece { pair.add(strain) }
    } else {
      for batch in piece.chunks(1 + rng.below(4 << rng.below(11))) { pair.add_all(batch) }
    }

    match rng.below(20) {
      0 | 1 => pair.skip(rng.below(1 << rng.below(9)))
      2 => pair.restore(none)
      3 => pair.restore(rng.below(1 + 2 * bytes))
      4 | 5 => pair.set_screen(screen_for(signal, edit rng))
      6 => pair.set_screen(none)
      7 | 8 => pair.expect_same()
      else => {}
    }
  }

  pair.expect_same()

  // Whatever was merged, no reading has vanished.
  outages = pair.log.outages()
  for reading in pair.screen.screened {
    [home] = outages.filter(outage => outage.first <= reading.time <= outage.last) else {
      panic("a screened reading isn't in exactly one outage")
    }

    expect home.lowest <= reading.strain <= home.highest
  }
}

test "a screened log gets the answers of a plain one that skips instead" (shape: Shape, seed: u32) {
  set_time_limit(120s)
  var rng = random.new(seed)
  signal = signals.readings(shape, seed, 2 + rng.below(5000))
  (bytes, tick) = (rng.below(64 << rng.below(9)), 1 + rng.below(1 << rng.below(9)))
  expect_same_screening(signal, bytes, tick, seed)
}

test "so does one that fills up, with a backlog" {
  set_time_limit(120s)
  seed = each(u32(1), 2, 3)
  expect_same_screening(signals.readings(each(Shape.all), seed, 20_000), each(2000, 9000), 7, seed)
}

test "a log whose tick keeps changing gets the plain log's answers" (shape: Shape, seed: u32) {
  set_time_limit(120s)
  var rng = random.new(seed)
  signal = signals.readings(shape, seed, 2 + rng.below(4000))
  (bytes, tick) = (rng.below(64 << rng.below(8)), 1 + rng.below(1 << rng.below(5)))
  var pair = Pair { log: StrainLog.new(bytes, tick), plain: PlainLog.new(bytes, tick) }
  if rng.below(3) == 0 { pair.set_screen(screen_for(signal, edit rng)) }
  for piece in signal.chunks(1 + signal.size / 6) {
    for batch in piece.chunks(1 + rng.below(1 << rng.below(11))) {
      pair.add_all(batch)
      if rng.below(8) == 0 { pair.skip(rng.below(1 << rng.below(24))) }
    }

    // Most are multiples of the tick that it has.
    new_tick = (1 + rng.below(6)) * pair.log.tick() + if rng.below(4) == 0 { -1 } else { 0 }
    pair.restore(if rng.below(2) == 0 { none } else { rng.below(1 + 2 * bytes) }, max(new_tick, 1))
    pair.expect_same()
  }
}

// Returns ring-downs that are too long for a log of this size, each followed by another signal.
fn overflowing(shape: Shape, bytes: Size, edit rng: random.Rng) -> List<i16> {
  var signal = List<i16>()
  for seed in u32(0)..3 {
    size = 40 + bytes / 2 + rng.below(20)
    from = size + rng.below(1 << rng.below(13))
    signal.extend(ring_down(from, size))
    signal.extend(signals.readings(shape, seed, rng.below(200 + bytes / 2)))
  }

  signal
}

// Returns how many readings were lost.
fn expect_same_losses(shape: Shape, bytes: Size, seed: u32) -> Int {
  var rng = random.new(seed), at = 0
  (signal, tick) = (overflowing(shape, bytes, edit rng), 1 + rng.below(1 << rng.below(5)))
  var pair = Pair { log: StrainLog.new(bytes, tick), plain: PlainLog.new(bytes, tick) }
  while at < signal.size {
    var piece = copy signal[at..].first_items(1 + rng.below(2 << rng.below(9)))
    at += piece.size
    if rng.below(20 + bytes / 8) < 8 {
      piece[rng.below(piece.size)] = i16(rng.below(65_536) - 32_768)
    }

    for batch in piece.chunks(1 + rng.below(1 << rng.below(11))) { pair.add_lossy(batch) }
    expect pair.log.now == pair.plain.now
    match rng.below(20) {
      0 => pair.skip(rng.below(1 << rng.below(9)))
      1 => pair.restore(none, pair.log.tick() * (1 + rng.below(3)))
      2 => pair.restore(bytes - rng.below(1 + bytes / 4))
      3 | 4 | 5 => pair.set_screen(screen_for(signal, edit rng))
      6 => pair.set_screen(none)
      7 => pair.add_all(piece.last_items(40))
      8 | 9 => pair.expect_same()
      else => {}
    }
  }

  pair.expect_same()
  pair.screen.lost.size
}

test "a log that carries on when it's full accounts for every reading" (
  shape: Shape,
  bytes: u8,
  seed: u32,
) {
  set_time_limit(120s)
  _ = expect_same_losses(shape, bytes, seed)
}

test "so does one with a backlog" {
  set_time_limit(120s)
  shape = each(Shape.all)
  expect [u32(1), 2, 3].sum(seed => expect_same_losses(shape, 2000, seed)) > 0
}

test "a restore into any smaller memory ends with the lowest cutoff that fits" (
  shapes: [Shape; 2],
  seed: u32,
) {
  set_time_limit(120s)
  var rng = random.new(seed)
  (bytes, tick) = (rng.below(600), 1 + rng.below(3))
  var pair = Pair { log: StrainLog.new(bytes, tick), plain: PlainLog.new(bytes, tick) }
  for shape in shapes {
    for strain in signals.readings(shape, seed, rng.below(150)) {
      pair.add_lossy([strain])
      if rng.below(4) == 0 { pair.skip(rng.below(1 << rng.below(20))) }
    }
  }

  for _ in 0..5 {
    var smaller = copy pair
    smaller.restore(bytes - (rng.below(1 + bytes) >> rng.below(4)), tick << (4 * rng.below(2)))
    smaller.expect_same()
  }
}
