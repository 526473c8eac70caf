import ./rainflow { CycleCounter, Reversal }
import ../tests/model
import ../tests/signals { Shape }

fn undated(strains: [Strain]) -> List<Reversal> {
  strains.map(strain => Reversal { time: 0, strain })
}

// Returns what's left of some reversals and a tally, once every small cycle has been moved across.
fn finished(reversals: [Reversal], take tally: Histogram) -> (List<Reversal>, Histogram) {
  var counter = CycleCounter.new(reversals.size)
  for reversal in reversals { counter.push(reversal.strain) }
  for cycle in counter.finish().closed {
    if cycle.range() <= tally.largest { tally.add(cycle.range()) }
  }

  (model.without_cycles(reversals, tally.largest), tally)
}

// Returns how many reversals were left.
fn expect_only_small_cycles_go(shape: Shape, seed: u32, count: Count, cutoff: u16) -> Size {
  // The readings after `count` are there to be ignored.
  window = signals.readings(shape, seed, count + row_size).map(strain => max(strain, -32_767))
  var funnel = Funnel.new(), tally = Histogram.new(cutoff)
  funnel.pour(window, count, was_rising: true, edit tally)

  lead_in: List<Strain> = [-32_768]
  all = model.reversals(lead_in + window[..count + 1]).map(reversal => reversal.strain)
  expect finished(undated(funnel.strains[..funnel.size]), tally)
    == finished(undated(all[1..all.size - 1]), Histogram.new(cutoff))
  funnel.size
}

test "a funnel takes out only small closed cycles" (shape: Shape, seed: u32, count: Count) {
  _ = expect_only_small_cycles_go(shape, seed, count % 700, each(0, 3, 254, 255, 256, 65_535))
}

test "a full funnel of each shape loses nothing" {
  _ = expect_only_small_cycles_go(each(Shape.all), 1, max_readings - each(0, 1), each(0, 65_535))
}

test "little is left of noise" {
  expect expect_only_small_cycles_go(each(:noise, :ties, :drift), 1, max_readings, 65_535) < 20
}
