test "the bins cover every range, with no gap or overlap" {
  expect low_edge(0) == 0 and high_edge(bin_count - 1) == 65_535
  for index in 1..bin_count { expect low_edge(index) == high_edge(index - 1) + 1 }
}

test "small ranges are exact, and larger ones share a bin" {
  var histogram = Histogram {}
  for range in [1, 15, 15, 16, 17, 18, 1000] { histogram.add(range) }
  expect histogram.total() == 7
  expect histogram.bins() == [
    Bin { low: 1, high: 1, count: 1 },
    Bin { low: 15, high: 15, count: 2 },
    Bin { low: 16, high: 17, count: 2 },
    Bin { low: 18, high: 19, count: 1 },
    Bin { low: 960, high: 1000, count: 1 },
  ]
}
