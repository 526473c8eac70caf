import ./tests/signals

fn readings_in(report: Report) -> List<Strain> {
  report.events.filter_map(event => if event is :reading(strain) { strain } else { none })
}

test "the example in ASTM E1049, through each kind of call" {
  calls: List<Call> = [
    :add(-2),
    :add_all([1, -3, 0, 5]),
    :ask,
    :skip(9),
    :save_and_restore(64, none),
    :save_and_restore(none, 4),
    :add_all([-1, 3, -4, 4, -2]),
  ]
  report = report_after(calls, bytes: 64, tick: 1)
  expect readings_in(report) == [-2, 1, -3, 0, 5, -1, 3, -4, 4, -2]
  expect report.replay == [-2, 1, -3, 5, -1, 3, -4, 4, -2]
  expect report.kept.closed == [Cycle { valley: -1, peak: 3 }]
}

test "a ramp's swings are all kept or tallied, through a power cut" {
  ramp = signals.ramp(0, 100)
  calls: List<Call> = [:add_all(ramp[..70]), :save_and_restore(none, none), :add_all(ramp[70..])]
  report = report_after(calls, bytes: 0, tick: 1)
  expect readings_in(report) == ramp and report.replay == ramp[66..]
  expect report.tallied_halves == 66 and report.tallied == 0
}

test "a spike is screened out, through each kind of call" {
  calls: List<Call> = [
    :set_screen(Screen { lowest: -1000, highest: 1000, step: 300, wait: 2 }),
    :add_all([0, 5000]),
    :ask,
    :skip(1),
    :save_and_restore(0, none),
    :add(900),
    :remove_screen,
    :add(4000),
  ]
  report = report_after(calls, bytes: 64, tick: 1)
  expect report.replay == [0, 4000] and report.screened_count == 2
  expect report.outages == [Outage { first: 1, last: 3, count: 2, lowest: 900, highest: 5000 }]
}

test "a full log's readings are lost, through each kind of call" {
  ring_down = signals.ring_down(1100, 60)
  calls: List<Call> = [
    :add_all_lossy(ring_down),
    :add(1),
    :ask,
    :save_and_restore(none, none),
    :add_lossy(2),
    :add_lossy(5000),
  ]
  report = report_after(calls, bytes: 64, tick: 1)
  expect report.replay == ring_down[..52] + [5000]
  expect report.loss == Loss { first: 53, last: 60, count: 8, lowest: -1047, highest: 1046 }
}
