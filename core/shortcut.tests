import ../tests/signals { Shape }

// Returns whether each of its backlogs could take the shortcut.
fn expect_survivors_are_found(shape: Shape, seed: u32, tick: Int, run_size: Count) -> List<Bool> {
  readings = signals.readings(shape, seed, 31_000)
  var recorder = Recorder { history: History.new(4096, tick) }, taken = List<Bool>()
  var backlog = Backlog.new(4096, start: 0)
  for time, strain in readings[..1000] { expect recorder.add(Reversal { time, strain }) }
  for batch in readings[1000..].chunks(1000) {
    backlog.reopen(recorder.latest.time + 1, edit recorder)
    count = min(batch.size, backlog.limit)
    if count == 0 { break }
    backlog.put_all(0, batch[..count])
    if run_size > 0 {
      for run in 0..count / run_size { backlog.mark_run(run * run_size, run_size) }
    }

    var outcome = Outcome { tally: recorder.history.tally }
    is_safe = outcome.find_strains(backlog, count, recorder)
    if is_safe { expect outcome.date(backlog, count, recorder) }
    taken.push(is_safe)
    backlog.settle(count, edit recorder)
  }

  taken
}

test "every survivor is found among the readings" (shape: Shape, seed: u32, tick: u8, blocks: u8) {
  set_time_limit(120s)
  _ = expect_survivors_are_found(shape, seed, 1 + Int(tick), 32 * (Int(blocks) % 17))
}

test "gauge noise takes the shortcut, once the cutoff has passed it" {
  taken = expect_survivors_are_found(:ties, 1, 7, each(0, 96))
  expect taken.last_items(10) == [true; 10]
}
