test "the example in ASTM E1049, through each kind of call" {
  calls: List<Call> = [
    :add(-2),
    :add_all([1, -3, 0, 5]),
    :ask,
    :skip(9),
    :save_and_restore(64),
    :add_all([-1, 3, -4, 4, -2]),
  ]
  report = report_after(calls, bytes: 64, tick: 1)
  expect report.accepted == [-2, 1, -3, 0, 5, -1, 3, -4, 4, -2]
  expect report.replay == [-2, 1, -3, 5, -1, 3, -4, 4, -2]
  expect report.kept.closed == [Cycle { valley: -1, peak: 3 }]
}
