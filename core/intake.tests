import sim { bytes_allocated }

test "the screen, the outages and the loss add no more than 1 KiB to a log" {
  expect 0 < bytes_allocated(() => { _ = Box.of(Intake.new()) }) <= 1024
}
