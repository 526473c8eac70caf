import sim { bytes_allocated }

test "the screening adds no more than 1 KiB to a log" {
  expect 0 < bytes_allocated(() => { _ = Box.of(Screening.new()) }) <= 1024
}
