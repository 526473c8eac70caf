// Returns one outage for each time, whose strain is that time too.
fn spikes_at(times: [Int]) -> Outages {
  var outages = Outages.new()
  for time in times { outages.record(Reversal { time, strain: i16(time) }) }
  outages
}

fn Outages.spans(self) -> List<(Int, Int)> {
  @listed().map(outage => (Int(outage.first), Int(outage.last)))
}

fn tens() -> List<Int> { List.filled_by(16, i => 10 * i) }

test "readings form one outage until a period passes that wasn't skipped" {
  var outages = spikes_at([3])
  outages.record(Reversal { time: 4, strain: -7 })
  outages.go_on_across(5, 9)
  outages.record(Reversal { time: 9, strain: 1 })
  outages.record(Reversal { time: 11, strain: 5 })
  expect outages.listed() == [
    Outage { first: 3, last: 9, count: 3, lowest: -7, highest: 3 },
    Outage { first: 11, last: 11, count: 1, lowest: 5, highest: 5 },
  ]
}

test "16 outages are all listed, and a 17th merges the oldest pair on a tie" {
  expect spikes_at(tens()).spans() == tens().map(time => (time, time))
  expect spikes_at(tens() + [160]).spans()
    == [(0, 10)] + (tens() + [160])[2..].map(time => (time, time))
}

test "the closest pair is merged, wherever it is" {
  pair = each(0..16)
  times = List.filled_by(17, i => 10 * i - Int(i > pair))
  outages = spikes_at(times)
  (first, last) = (times[pair], times[pair + 1])
  expect outages.listed().size == 16
  expect outages.listed()[pair]
    == Outage { first, last, count: 2, lowest: i16(first), highest: i16(last) }
}

test "closeness runs from the end of a long outage" {
  var outages = spikes_at(tens())
  outages.go_on_across(151, 500)
  outages.record(Reversal { time: 500, strain: 0 })
  outages.record(Reversal { time: 509, strain: 0 })
  expect outages.spans().last() == (150, 509)
}

test "a 17th outage goes on after it's merged" {
  var outages = spikes_at(tens() + [152])
  outages.record(Reversal { time: 153, strain: -1 })
  expect outages.listed().last()
    == Outage { first: 150, last: 153, count: 3, lowest: -1, highest: 152 }
}
