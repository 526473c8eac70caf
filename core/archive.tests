import ../tests/model

test "reversals come back with exact strains and rounded times" (readings: List<i16>) {
  tick = each(1, 3)
  reversals = model.reversals(readings)
  var archive = Archive.new(8 + 5 * reversals.size, tick), bookmark = Bookmark.new()
  for reversal in reversals { expect archive.push(reversal) }

  expected = model.rounded(reversals, tick)
  for reversal in expected { expect archive.read(edit bookmark) == reversal }
  for reversal in reverse expected { expect archive.pop() == reversal }
  expect archive.size == 0
}

test "a reversal that doesn't fit changes nothing" {
  var archive = Archive.new(10, 1)
  expect archive.push(Reversal { time: 0, strain: 0 })
  before = archive
  expect not archive.push(Reversal { time: 1, strain: 1000 })
  expect archive == before
}

test "the count of closed reversals is never too high" (numbers: List<i16>) {
  levels = each(i16(3), 30_000)  // Few levels make many ties.
  reversals = model.reversals(numbers.map(number => number % levels))
  var archive = Archive.new(8 + 5 * reversals.size, 1)
  for reversal in reversals { expect archive.push(reversal) }

  closed = reversals.size - model.without_cycles(reversals, 65_535).size
  expect closed - 2 <= archive.count_closed() <= closed
}

test "the oldest reversals can be removed, which makes room for others" (
  readings: List<i16>,
  pick: u8,
) {
  reversals = model.reversals(readings)
  (count, tick) = (pick % (reversals.size + 1), each(1, 3))
  var archive = Archive.new(8 + 5 * reversals.size, tick), bookmark = Bookmark.new()
  var without = copy archive
  for reversal in reversals { expect archive.push(reversal) }
  for reversal in reversals[count..] { expect without.push(reversal) }

  archive.remove_oldest(count)
  expect archive.size == without.size
  expect archive.end().bytes_needed() == without.end().bytes_needed()
  for reversal in model.rounded(reversals[count..], tick) {
    expect archive.read(edit bookmark) == reversal
  }
}
