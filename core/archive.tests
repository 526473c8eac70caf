import ../tests/model

test "reversals come back with exact strains and rounded times" (readings: List<i16>) {
  tick = each(1, 3)
  reversals = model.reversals(readings)
  var archive = Archive.new(8 + 5 * reversals.size, tick), bookmark = Bookmark.new()
  for reversal in reversals { expect archive.push(reversal) }

  expected = model.rounded(reversals, tick)
  for reversal in expected { expect archive.read(edit bookmark) == reversal }
  for reversal in reverse expected { expect archive.pop() == reversal }
  expect archive.size == 0
}

test "a reversal that doesn't fit changes nothing" {
  var archive = Archive.new(10, 1)
  expect archive.push(Reversal { time: 0, strain: 0 })
  before = archive
  expect not archive.push(Reversal { time: 1, strain: 1000 })
  expect archive == before
}

test "the count of closed reversals is never too high" (numbers: List<i16>) {
  levels = each(i16(3), 30_000)  // Few levels make many ties.
  reversals = model.reversals(numbers.map(number => number % levels))
  var archive = Archive.new(8 + 5 * reversals.size, 1)
  for reversal in reversals { expect archive.push(reversal) }

  closed = reversals.size - model.without_cycles(reversals, 65_535).size
  expect closed - 2 <= archive.count_closed() <= closed
}

test "the oldest reversals can be removed, which makes room for others" (
  readings: List<i16>,
  pick: u8,
) {
  reversals = model.reversals(readings)
  (count, tick) = (pick % (reversals.size + 1), each(1, 3))
  var archive = Archive.new(8 + 5 * reversals.size, tick), bookmark = Bookmark.new()
  var without = copy archive
  for reversal in reversals { expect archive.push(reversal) }
  for reversal in reversals[count..] { expect without.push(reversal) }

  archive.remove_oldest(count)
  expect archive.size == without.size
  expect archive.end().bytes_needed() == without.end().bytes_needed()
  for reversal in model.rounded(reversals[count..], tick) {
    expect archive.read(edit bookmark) == reversal
  }
}

fn archive_of(reversals: [Reversal], tick: Tick) -> Archive {
  var archive = Archive.new(8 + 10 * reversals.size, tick)
  for reversal in reversals { expect archive.push(reversal) }
  archive
}

test "rounding to a longer tick packs the reversals as that tick would have" (
  readings: List<i16>,
  gaps: [u32; 3],
  ticks: (u16, u16),
) {
  (tick, longer) = (1 + Int(ticks.0), 1 + Int(ticks.0) + ticks.1)
  var reversals = model.reversals(readings), time = 0
  for i, edit reversal in reversals {
    time += gaps[i % 3]
    reversal.time = time
  }

  var archive = archive_of(reversals, tick), encoded = List<u8>(), expected = List<u8>()
  archive.round_to(longer)

  // A save starts from a copy too, which clears any bits that are left after the last swing.
  archive.prefix(archive.end(), archive.capacity()).encode(edit encoded)
  archive_of(model.rounded(reversals, tick), longer).encode(edit expected)
  expect encoded == expected
  for reversal in reverse model.rounded(model.rounded(reversals, tick), longer) {
    expect archive.pop() == reversal
  }
}

test "a new tick is allowed just if every time that a reversal could have had rounds alike" {
  (tick, new_tick, now) = (each(1..=6), each(1..=9), each(1..=20))
  for time in 0..now {
    alike = List.filled_by(now, i => i).filter(other => other / tick == time / tick)
    expect archive_of([Reversal { time, strain: 0 }], tick).can_round_to(new_tick, now)
      == alike.all(other => other / new_tick == time / new_tick)
  }
}
