import ./tests/model

fn logged(readings: [Strain], bytes: Size, tick: Tick = 1) -> StrainLog {
  var log = StrainLog.new(bytes, tick)
  for strain in readings { log.add(strain) }
  log
}

fn StrainLog.points(self) -> List<(Int, Int)> {
  @replay().map(reversal => (Int(reversal.time), Int(reversal.strain)))
}

test "only the peaks, the valleys and the ends are kept" {
  expect logged([], 64).points() == []
  expect logged([5], 64).points() == [(0, 5)]
  expect logged([0, 4, 9, 3, -2, 1, 6], 64).points() == [(0, 0), (2, 9), (4, -2), (6, 6)]
}

test "a run of equal readings is dated by its last" {
  expect logged([5, 5, 5], 64).points() == [(2, 5)]
  expect logged([0, 0, 4, 4, 9, 9, 9, 3], 64).points() == [(1, 0), (6, 9), (7, 3)]
}

test "nothing is removed while there's room" (readings: List<Strain>) {
  tick = each(1, 4)
  log = logged(readings, 8 + 5 * readings.size, tick)
  expect log.replay().list() == model.rounded(model.reversals(readings), tick)
}

test "time passes while the logger sleeps" {
  var log = logged([0, 9], 64, tick: 100)
  log.skip(1000)
  log.add(3)
  expect log.points() == [(0, 0), (0, 9), (1000, 3)]
  expect log.now == 1003
}

test "the clock never overflows" {
  var log = logged([0], 64)
  expect log.skip(max_time) fails :out_of_time
  log.skip(max_time - 2)
  log.add(7)
  expect log.add(8) fails :out_of_time
  expect log.points() == [(0, 0), (max_time - 1, 7)]
}
