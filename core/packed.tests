test "the layout, worked by hand" {
  var packed = PackedSwings.new(12)
  expect packed.push(Swing { range: 0b1_01, ticks: 0b1001 })
  expect packed.push(Swing { range: 0b1_110, ticks: 0 })
  expect packed.memory == [0b10_1001_01, 0b1, 0, 0, 0, 0, 0, 0, 0, 0, 0x03, 0x12]

  before = packed
  expect not packed.push(Swing { range: 1, ticks: 0 })
  expect packed == before
}

fn expect_round_trip(swings: [Swing], bytes: Size) {
  var packed = PackedSwings.new(bytes), stored = List<Swing>(), at = Position {}
  for swing in swings {
    if packed.push(swing) { stored.push(swing) }
  }

  expect stored.size >= min(swings.size, (bytes - 8) / 10)
  for swing in stored { expect packed.read(edit at) == swing }
  for swing in reverse stored { expect packed.pop() == swing }
  expect packed.end == Position {}
}

test "the swings that fit read back in both directions" (swings: List<Swing>, bytes: u8) {
  expect_round_trip(swings, bytes)
}

test "every width of both fields reads back" {
  var swings = List<Swing>()
  for range_width in 1..=16 {
    for tick_width in 0..=56 {
      swings.push(Swing { range: (1 << range_width) - 1, ticks: (1 << tick_width) - 1 })
      swings.push(Swing { range: (1 << range_width) / 2, ticks: (1 << tick_width) / 2 })
    }
  }

  expect_round_trip(swings, 20_000)
}

test "a rewrite doesn't disturb what it hasn't read" (swings: List<Swing>) {
  var packed = PackedSwings.new(8 + 10 * swings.size)
  for swing in swings { expect packed.push(swing) }
  var rewrite = packed.rewind(Position {})
  for swing in swings {
    expect packed.read_original(edit rewrite) == swing
    packed.write_behind(rewrite, swing)
  }
}
