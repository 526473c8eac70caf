import ../tests/model
import ../tests/signals { Shape, ring_down }

test "the thinning limit is the range that sorting would give" (shape: Shape, seed: u32, pick: u8) {
  reversals = model.reversals(signals.readings(shape, seed, 200))
  var history = History.new(1000, 1)
  for reversal in reversals { expect history.push(reversal, next: 0) }

  ranges = List.filled_by(
    reversals.size - 1,
    i => (Int(reversals[i].strain) - reversals[i + 1].strain).abs(),
  )
  smallest = ranges[pick % ranges.size]
  candidates = ranges.filter(range => range >= smallest).sorted()
  expect history.thinning_limit(smallest) == candidates[(candidates.size - 1) / 8]
}

test "a guarantee holds for the widest swings that never close" (
  shape: Shape,
  seed: u32,
  size: u16,
) {
  var history = History.new(each(100, 1000), 1), time = 0
  for reversal in model.reversals(signals.readings(shape, seed, size % 1500) + [-32_768]) {
    time += 1 << (seed % 40)
    if not history.push(Reversal { ..reversal, time }, next: reversal.strain) { break }
    _ = history.guarantee(10_000)
  }

  for i, strain in ring_down(32_767, history.guarantee(10_000)) {
    expect history.push(Reversal { time: time + 1 + i, strain }, next: 0)
  }
}

test "closed cycles don't stand in the way of a guarantee" {
  var history = History.new(2000, 1)
  for reversal in model.reversals(signals.readings(:noise, 1, 5000)) {
    expect history.push(reversal, next: 0)
    expect history.guarantee(200) == 200
  }
}
