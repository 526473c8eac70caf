import ../tests/model

fn count(readings: [Strain]) -> Cycles {
  var counter = CycleCounter.new(readings.size)
  for reversal in model.reversals(readings) { counter.push(reversal.strain) }
  counter.finish()
}

test "the example in ASTM E1049" {
  cycles = count([-2, 1, -3, 5, -1, 3, -4, 4, -2])
  expect cycles.closed == [Cycle { valley: -1, peak: 3 }]
  expect cycles.open.map(half => half.range()) == [3, 4, 8, 9, 8, 6]
}

test "a swing is closed by an equal one" {
  widest = Cycle { valley: -32768, peak: 32767 }
  expect count([-32768, 32767, -32768, 32767]) == Cycles { closed: [widest], open: [widest] }
  expect widest.range() == 65_535
}

test "an empty or a level history has no cycles" {
  expect count([]) == Cycles { closed: [], open: [] }
  expect count([7, 7, 7]) == Cycles { closed: [], open: [] }
}

test "the count agrees with the three-point method" (numbers: List<i16>) {
  levels = each(i16(3), 30_000)  // Few levels make many ties.
  readings = numbers.map(number => number % levels)
  cycles = count(readings)
  halves = model.sorted(cycles.closed + cycles.closed + cycles.open)
  expect halves == model.half_cycles(model.reversals(readings))
}
