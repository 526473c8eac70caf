// How readings get from the public calls to the recorder: one at a time, in runs, or by way of the
// backlog. core/intake.stet says what may become of each.

part of strainlog

// For fewer readings than this, setting up the shortcut takes longer than it saves.
const min_shortcut = 128

// The shortcut may have to sieve a run again, so runs only wait if there's room for this many.
const min_runs = 4

// While readings can't wait, the log asks again after this many.
const reopen_interval = 64

// Takes a reading that can't wait.
fn StrainLog.add_now(edit self, strain: Strain) fails Refusal {
  claim never panics
  claim if succeeds {
    (old self).takes([strain], self) and (@gauge().is_in_outage or @has_just_logged(strain))
  }

  claim if fails { identical(self, old self) }
  claim if fails :full { @refuses(strain) }
  claim if fails :out_of_time { @now == max_time }

  time = @now
  if @intake.stops(time, strain) {
    @pass_time(1)
    @intake.note_screened(Reversal { time, strain })
  } else {
    @log_now(strain)
    @intake.note_logged(strain)
  }
}

// Logs a reading that has passed the screen, and leaves none waiting.
inline fn StrainLog.log_now(edit self, strain: Strain) fails Refusal {
  proved require @gauge().wait_end <= @now

  claim never panics
  claim if succeeds {
    (old self).accepts([strain], self) and @now == old @now + 1 and @has_just_had(strain)
  }

  claim if fails { identical(self, old self) }
  claim if fails :full { @is_full() and @surrounds(strain) }
  claim if fails :out_of_time { @now == max_time }

  if @backlog.limit > 0 {
    waiting = @waiting()
    @backlog.put(waiting, strain)
    @now += 1
    settle(edit @backlog, edit @recorder, @now)
    return
  }

  if @now == max_time { fail :out_of_time }
  if not @recorder.add(Reversal { time: @now, strain }) { fail :full }

  @now += 1
  @backlog.close(@now)
  if @now % reopen_interval == 0 { @backlog.reopen(@now, edit @recorder) }
}

// Counts a reading that there was no room for in the loss.
fn StrainLog.lose(edit self, strain: Strain) fails Refusal {
  proved require @refuses(strain)

  claim never panics
  claim if old @now == max_time {
    fails :out_of_time and identical(self, old self)
  } else {
    succeeds and (old self).loses(strain, self)
  }

  time = @now
  @pass_time(1)
  @intake.note_lost(Reversal { time, strain })
}

fn StrainLog.pass_time(edit self, periods: Size) fails Refusal {
  claim if old @now + periods > max_time {
    fails :out_of_time and identical(self, old self)
  } else {
    succeeds and (old self).accepts([], self) and @now == old @now + periods and @backlog.limit == 0
  }

  if periods > max_time - @now { fail :out_of_time }
  @catch_up()
  @now += periods
  @backlog.close(@now)
}

// Takes a batch that needs vector code to screen it, or that can't all wait.
simd fn StrainLog.add_many(edit self, readings: [Strain]) fails Refusal {
  claim never panics
  claim 0 <= @now - old @now <= readings.size
    and (old self).takes(readings[..@now - old @now], self)
  claim succeeds == (@now == old @now + readings.size)
  claim if fails :full { @refuses(readings[@now - old @now]) }
  claim if fails :out_of_time { @now == max_time }

  if @can_wait(readings.size) and @intake.admit_many(readings) {
    @let_wait(readings)
    proof admitting_is_taking(old self, readings, self)
  } else {
    @add_in_runs(readings)
  }
}

// Whether the backlog has room for a batch of this size.
inline fn StrainLog.can_wait(self, count: Size) -> Bool {
  count <= max_run_size and count <= @backlog.limit - @waiting()
}

// This has the same effect as `add_in_runs`, which would find at most one run.
inline fn StrainLog.let_wait(edit self, readings: [Strain]) {
  proved require @can_wait(readings.size)

  claim (old self).accepts(readings, self) and @now == old @now + readings.size

  waiting = @waiting()
  @backlog.put_all(waiting, readings)
  if readings.size > block_size {
    @backlog.mark_run(waiting + 1, whole_blocks(readings.size - 1))
  }

  @now += readings.size
  proof waiting_is_accepting(old @backlog, @backlog, @recorder, waiting, readings)
}

simd fn StrainLog.add_in_runs(edit self, readings: [Strain]) fails Refusal {
  claim never panics
  claim 0 <= @now - old @now <= readings.size
    and (old self).takes(readings[..@now - old @now], self)
  claim succeeds == (@now == old @now + readings.size)
  claim if fails :full { @refuses(readings[@now - old @now]) }
  claim if fails :out_of_time { @now == max_time }

  var at = 0
  while at < readings.size {
    invariant 0 <= at <= readings.size and (old self).takes(readings[..at], self)
    invariant at == 0 or @gauge().is_in_outage or @has_just_logged(readings[at - 1])

    spec before = self
    run_size = if at > 0 { @next_run_size(readings[at - 1..]) } else { 0 }
    if run_size > 0 {
      accepted = @add_run(readings[at - 1..at + run_size])
      @intake.note_logged(readings[at - 1 + accepted])
      proof {
        gauges.good_readings_are_logged(before.gauge(), readings[at..at + accepted])
        takes_more(old self, before, self, readings, at, at + accepted)
      }

      if accepted < run_size { fail :full }
      at += run_size
    } else {
      @add(readings[at])
      proof takes_more(old self, before, self, readings, at, at + 1)
      at += 1
    }
  }
}

// `window` is the latest reading, followed by new ones. Returns how many of those can be logged as
// a run. Between two outages, the runs are those that a batch of just those readings would have.
inline fn StrainLog.next_run_size(self, window: [Strain]) -> Size {
  size = whole_blocks(min(min(window.size - 1, max_time - @now), max_run_size))
  if size == 0 or not @recorder.has_moved() or @intake.outages.is_ongoing(@now) { return 0 }
  @intake.good_run_size(window[..size + 1])
}

fn whole_blocks(size: Size) -> Size { size - size % block_size }

// `window` is the latest reading, followed by some whole blocks of new ones. Returns how many of
// those it took before the log was full.
fn StrainLog.add_run(edit self, window: [Strain]) -> Size {
  proved require window.size % block_size == 1, 1 < window.size <= max_run_size + 1
  proved require @now + window.size - 1 <= max_time, @recorder.has_moved(), @has_just_had(window[0])
  proved require @gauge().wait_end <= @now

  claim never panics
  claim result < window.size
    and (old self).accepts(window[1..result + 1], self)
    and @has_just_had(window[result])
  claim @now == old @now + result
  claim result == window.size - 1 or (@is_full() and @surrounds(window[result + 1]))

  (start, size) = (@now, window.size - 1)
  proof thinning.leads_to_itself(@summary())
  if max(@waiting() + size, min_runs * size) > @backlog.limit {
    settle(edit @backlog, edit @recorder, @now)
  }

  spec ready = self
  if min_runs * size <= @backlog.limit {
    waiting = @waiting()
    @backlog.put_all(waiting, window[1..])
    @backlog.mark_run(waiting, size)
    @now += size
    proof waiting_is_accepting(ready.backlog, @backlog, @recorder, waiting, window[1..])
  } else {
    @now += @recorder.add_run(window)
    @backlog.close(@now)
    proof if @now - start < size { refusal_is_surrounded(self, window[@now - start + 1]) }
  }

  proof thinning.leads_on(
    (old self).summary(),
    [],
    ready.summary(),
    window[1..@now - start + 1],
    @summary(),
  )
  @now - start
}

// Returns how many readings are in the backlog.
fn StrainLog.waiting(self) -> Int { @now - @backlog.start }

// Gives a backlog to its recorder, and opens it for more if that's safe.
simd fn settle(edit waiting: Backlog, edit target: Recorder, now: Time) {
  proved require waiting.waits_for(target, now - waiting.start)

  claim never panics
  claim waiting.waits_for(target, 0)
    and waiting.start == now
    and target.history.has_memory_of(old target.history)
  claim summary_of(old waiting, old target, now).leads_to([], summary_of(waiting, target, now))
  claim newest(waiting, target, now) == newest(old waiting, old target, now)
  claim target.has_moved() or not (old target).has_moved()

  count = now - waiting.start
  if count > 0
      and not (count >= min_shortcut and shortcut.take_if_safe(waiting, count, edit target)) {
    waiting.settle(count, edit target)
  }

  waiting.reopen(now, edit target)
}

// Gives the recorder any readings that are waiting, so that it can answer for the whole log.
fn StrainLog.catch_up(edit self) {
  claim never allocates
  claim never panics
  claim (old self).catches_up_to(self)

  if @waiting() > 0 { settle(edit @backlog, edit @recorder, @now) }
}
