import ../tests/model
import ../tests/signals { Shape }

test "the thinning limit is the range that sorting would give" (shape: Shape, seed: u32, pick: u8) {
  reversals = model.reversals(signals.readings(shape, seed, 200))
  var history = History.new(1000, 1)
  for reversal in reversals { expect history.push(reversal, next: 0) }

  ranges = List.filled_by(
    reversals.size - 1,
    i => (Int(reversals[i].strain) - reversals[i + 1].strain).abs(),
  )
  smallest = ranges[pick % ranges.size]
  candidates = ranges.filter(range => range >= smallest).sorted()
  expect history.thinning_limit(smallest) == candidates[(candidates.size - 1) / 8]
}
