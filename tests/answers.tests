// Checks that every answer is exactly the plain log's, however the calls are mixed.

import random
import ../demo/wagon { Wagon }
import ./drivers {
  Batching, expect_same_answers, expect_same_losses, expect_same_new_ticks, expect_same_screening,
  expect_same_smaller_logs,
}
import ./signals { Shape }

test "generated histories get the plain log's answers" (
  shape: Shape,
  batching: Batching,
  seed: u32,
) {
  var rng = random.new(seed)
  readings = signals.readings(shape, seed, rng.below(3000))
  (bytes, tick) = (rng.below(16 << rng.below(8)), 1 + rng.below(1 << rng.below(9)))
  expect_same_answers(readings, bytes, tick, batching, seed)
}

test "generated histories that fill a log with a backlog get the plain log's answers" (
  shape: Shape,
  batching: Batching,
  seed: u32,
) {
  var rng = random.new(seed)
  readings = signals.readings(shape, seed, 6000 + rng.below(10_000))
  (bytes, tick) = (1700 + rng.below(1000), 1 + rng.below(1 << rng.below(9)))
  expect_same_answers(readings, bytes, tick, batching, seed)
}

test "a long history of each shape gets the plain log's answers" {
  set_time_limit(120s)
  readings = signals.readings(each(Shape.all), 1, 30_000)
  expect_same_answers(readings, each(2000, 9000), each(1, 100), each(Batching.all), 1)
}

test "a wagon gets the plain log's answers as it sets off, with full backlogs" {
  set_time_limit(120s)
  var gauge = Wagon.new(hour: 5)
  readings = gauge.next_hour().last_items(10_000) + gauge.next_hour().first_items(50_000)
  expect_same_answers(readings, 16_384, 100, each(Batching.all), 1)
}

test "a screened log gets the answers of a plain one that skips instead" (shape: Shape, seed: u32) {
  set_time_limit(120s)
  var rng = random.new(seed)
  signal = signals.readings(shape, seed, 2 + rng.below(5000))
  (bytes, tick) = (rng.below(64 << rng.below(9)), 1 + rng.below(1 << rng.below(9)))
  expect_same_screening(signal, bytes, tick, seed)
}

test "a screened log that fills up, with a backlog, gets the plain log's answers" {
  set_time_limit(120s)
  seed = each(u32(1), 2, 3)
  expect_same_screening(signals.readings(each(Shape.all), seed, 20_000), each(2000, 9000), 7, seed)
}

test "a log whose tick keeps changing gets the plain log's answers" (shape: Shape, seed: u32) {
  set_time_limit(120s)
  expect_same_new_ticks(shape, seed)
}

test "a log that carries on when it's full accounts for every reading" (
  shape: Shape,
  bytes: u8,
  seed: u32,
) {
  set_time_limit(120s)
  _ = expect_same_losses(shape, bytes, seed)
}

test "a log with a backlog accounts for every reading when it's full" {
  set_time_limit(120s)
  shape = each(Shape.all)
  expect [u32(1), 2, 3].sum(seed => expect_same_losses(shape, 2000, seed)) > 0
}

test "a restore into any smaller memory ends with the lowest cutoff that fits" (
  shapes: [Shape; 2],
  seed: u32,
) {
  set_time_limit(120s)
  expect_same_smaller_logs(shapes, seed)
}
