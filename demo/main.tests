test "tallied half cycles count toward the damage" {
  var log = StrainLog.new(64)
  for i in 0..100 { log.add_lossy(i16((1000 + i) * (1 - 2 * (i % 2)))) }
  expect log.half_histogram().map(bin => (Int(bin.high), bin.count)) == [(2047, 24), (2097, 25)]
  expect kept_percent(edit log) == 54.0
}
