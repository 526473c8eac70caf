// Each driver makes a random mix of calls on a pair of logs, and expects their answers to agree.

import random
import strainlog { Screen }
import ./model
import ./pair { Pair }
import ./signals { Shape, ring_down }

pub type Batching = singly | hundreds | large_batches | mixed

pub fn expect_same_answers(readings: [i16], bytes: Size, tick: Int, batching: Batching, seed: u32) {
  var pair = Pair.new(bytes, tick)
  var rng = random.new(seed), at = 0
  while at < readings.size {
    piece = readings[at..].first_items(rng.below(if batching is :mixed { 700 } else { 6000 }))
    at += piece.size
    match if batching is :mixed { Batching.all[rng.below(3)] } else { batching } {
      :singly => for strain in piece { pair.add(strain) }
      :hundreds => for batch in piece.chunks(100) { pair.add_all(batch) }
      else => pair.add_all(piece)
    }

    // A question empties the backlog, so half of them go to a copy, and leave the readings waiting.
    var twin = copy pair
    if rng.below(2) == 0 { pair.expect_same() } else { twin.expect_same() }
    if batching is not :mixed { continue }
    match rng.below(12) {
      0 | 1 => pair.skip(rng.below(1 << rng.below(40)))
      2 => pair.restore(bytes)
      3 => pair.restore(rng.below(1 + 2 * bytes))
      4 => pair.restore(none)
      else => {}
    }
  }

  pair.expect_same()
  cycles = pair.log.kept_cycles()
  expect model.sorted(cycles.closed + cycles.closed + cycles.open)
    == model.half_cycles(model.reversals(pair.plain.replay().map(reversal => reversal.strain)))
}

// Returns a screen that stops from none to most of these readings.
fn screen_for(readings: [i16], edit rng: random.Rng) -> Screen {
  (strains, size) = (readings.sorted(), readings.size)
  steps = List.filled_by(size, i => (Int(readings[i]) - readings[max(i - 1, 0)]).abs()).sorted()
  cuts = List.filled_by(3, _ => rng.below(size / 2) >> rng.below(16))
  Screen {
    lowest: strains[cuts[0]],
    highest: strains[size - 1 - cuts[1]],
    step: steps[size - 1 - cuts[2]],
    wait: rng.below(1 << rng.below(8)),
  }
}

pub fn expect_same_screening(signal: [i16], bytes: Size, tick: Int, seed: u32) {
  var pair = Pair.new(bytes, tick)
  var rng = random.new(seed), at = 0
  pair.set_screen(screen_for(signal, edit rng))
  while at < signal.size {
    var piece = copy signal[at..].first_items(1 + rng.below(2 << rng.below(11)))
    at += piece.size
    if rng.below(3) == 0 {
      piece[rng.below(piece.size)] = i16(rng.below(65_536) - 32_768)
    }

    if rng.below(4) == 0 {
      for strain in piece { pair.add(strain) }
    } else {
      for batch in piece.chunks(1 + rng.below(4 << rng.below(11))) { pair.add_all(batch) }
    }

    match rng.below(20) {
      0 | 1 => pair.skip(rng.below(1 << rng.below(9)))
      2 => pair.restore(none)
      3 => pair.restore(rng.below(1 + 2 * bytes))
      4 | 5 => pair.set_screen(screen_for(signal, edit rng))
      6 => pair.set_screen(none)
      7 | 8 => pair.expect_same()
      else => {}
    }
  }

  pair.expect_same()

  // Whatever was merged, no reading has vanished.
  outages = pair.log.outages()
  for reading in pair.screen.screened {
    [home] = outages.filter(outage => outage.first <= reading.time <= outage.last) else {
      panic("a screened reading isn't in exactly one outage")
    }

    expect home.lowest <= reading.strain <= home.highest
  }
}

pub fn expect_same_new_ticks(shape: Shape, seed: u32) {
  var rng = random.new(seed)
  signal = signals.readings(shape, seed, 2 + rng.below(4000))
  (bytes, tick) = (rng.below(64 << rng.below(8)), 1 + rng.below(1 << rng.below(5)))
  var pair = Pair.new(bytes, tick)
  if rng.below(3) == 0 { pair.set_screen(screen_for(signal, edit rng)) }
  for piece in signal.chunks(1 + signal.size / 6) {
    for batch in piece.chunks(1 + rng.below(1 << rng.below(11))) {
      pair.add_all(batch)
      if rng.below(8) == 0 { pair.skip(rng.below(1 << rng.below(24))) }
    }

    // Most are multiples of the tick that it has.
    new_tick = (1 + rng.below(6)) * pair.log.tick() + if rng.below(4) == 0 { -1 } else { 0 }
    pair.restore(if rng.below(2) == 0 { none } else { rng.below(1 + 2 * bytes) }, max(new_tick, 1))
    pair.expect_same()
  }
}

// Returns ring-downs that are too long for a log of this size, each followed by another signal.
fn overflowing(shape: Shape, bytes: Size, edit rng: random.Rng) -> List<i16> {
  var signal = List<i16>()
  for seed in u32(0)..3 {
    size = 40 + bytes / 2 + rng.below(20)
    from = size + rng.below(1 << rng.below(13))
    signal.extend(ring_down(from, size))
    signal.extend(signals.readings(shape, seed, rng.below(200 + bytes / 2)))
  }

  signal
}

// Returns how many readings were lost.
pub fn expect_same_losses(shape: Shape, bytes: Size, seed: u32) -> Int {
  var rng = random.new(seed), at = 0
  (signal, tick) = (overflowing(shape, bytes, edit rng), 1 + rng.below(1 << rng.below(5)))
  var pair = Pair.new(bytes, tick)
  while at < signal.size {
    var piece = copy signal[at..].first_items(1 + rng.below(2 << rng.below(9)))
    at += piece.size
    if rng.below(20 + bytes / 8) < 8 {
      piece[rng.below(piece.size)] = i16(rng.below(65_536) - 32_768)
    }

    for batch in piece.chunks(1 + rng.below(1 << rng.below(11))) { pair.add_lossy(batch) }
    expect pair.log.now == pair.plain.now
    match rng.below(20) {
      0 => pair.skip(rng.below(1 << rng.below(9)))
      1 => pair.restore(none, pair.log.tick() * (1 + rng.below(3)))
      2 => pair.restore(bytes - rng.below(1 + bytes / 4))
      3 | 4 | 5 => pair.set_screen(screen_for(signal, edit rng))
      6 => pair.set_screen(none)
      7 => pair.add_all(piece.last_items(40))
      8 | 9 => pair.expect_same()
      else => {}
    }
  }

  pair.expect_same()
  pair.screen.lost.size
}

pub fn expect_same_smaller_logs(shapes: [Shape; 2], seed: u32) {
  var rng = random.new(seed)
  (bytes, tick) = (rng.below(600), 1 + rng.below(3))
  var pair = Pair.new(bytes, tick)
  for shape in shapes {
    for strain in signals.readings(shape, seed, rng.below(150)) {
      pair.add_lossy([strain])
      if rng.below(4) == 0 { pair.skip(rng.below(1 << rng.below(20))) }
    }
  }

  for _ in 0..5 {
    var smaller = copy pair
    smaller.restore(bytes - (rng.below(1 + bytes) >> rng.below(4)), tick << (4 * rng.below(2)))
    smaller.expect_same()
  }
}
