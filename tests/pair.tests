// A log and a plain log that are given the same calls, and have to give the same answers.

import strainlog { Reversal, Screen, StrainLog, Tick }
import ./plain { PlainLog }
import ./plain_screen { PlainScreen }

// The plain log has no screen of its own, and skips the periods of the screened readings.
pub type Pair {
  pub log: StrainLog,
  pub readonly plain: PlainLog,
  pub readonly screen: PlainScreen = PlainScreen.new(),
}

pub fn Pair.new(bytes: Size, tick: Tick) -> Pair {
  Pair { log: StrainLog.new(bytes, tick), plain: PlainLog.new(bytes, tick) }
}

pub fn Pair.add(edit self, strain: i16) {
  var is_refused = false
  @add_plainly([strain]) catch _ { is_refused = true }
  if is_refused { expect @log.add(strain) fails :full } else { @log.add(strain) }
}

pub fn Pair.add_all(edit self, readings: [i16]) {
  var is_refused = false
  @add_plainly(readings) catch _ { is_refused = true }
  if is_refused { expect @log.add_all(readings) fails :full } else { @log.add_all(readings) }
}

// The plain log skips the period of each reading that it refuses, and takes the rest as a batch.
pub fn Pair.add_lossy(edit self, readings: [i16]) {
  start = @plain.now
  while @plain.now < start + readings.size {
    @add_plainly(readings[@plain.now - start..]) catch _ {
      @screen.lose(Reversal { time: @plain.now, strain: readings[@plain.now - start] })
      @plain.now += 1
    }
  }

  if readings is [strain] { @log.add_lossy(strain) } else { @log.add_all_lossy(readings) }
}

// Gives the plain log each stretch between screened readings as a batch.
fn Pair.add_plainly(edit self, readings: [i16]) {
  start = @plain.now
  var ahead = copy @screen, from = 0
  {
    for i, strain in readings {
      if ahead.add(Reversal { time: start + i, strain }) { continue }
      @plain.add_all(readings[from..i])
      @plain.now += 1
      from = i + 1
    }

    @plain.add_all(readings[from..])
  } catch e {
    for i in 0..@plain.now - start {
      _ = @screen.add(Reversal { time: start + i, strain: readings[i] })
    }

    fail e
  }

  @screen = ahead
}

pub fn Pair.set_screen(edit self, screen: Screen?) {
  @screen.set(screen)
  if screen is some(chosen) { @log.set_screen(chosen) } else { @log.remove_screen() }
}

pub fn Pair.skip(edit self, periods: Size) {
  @plain.now += periods
  @log.skip(periods)
}

pub fn Pair.restore(edit self, bytes: Size?, tick: Tick? = none) {
  if tick is some(new_tick) and not @plain.can_take(new_tick) {
    expect StrainLog.restore(@log.save(), bytes, tick) fails :uncertain_times
    return
  }

  @plain = @plain.restored(bytes else @plain.bytes, tick else @plain.tick) catch _ {
    expect StrainLog.restore(@log.save(), bytes, tick) fails :no_room
    return
  }

  @log = StrainLog.restore(@log.save(), bytes, tick)
}

pub fn Pair.expect_same(edit self) {
  expect @log.now == @plain.now and @log.tick() == @plain.tick
  expect @log.cutoff() == @plain.cutoff
  expect @log.tallied_count() == @plain.tallied
  expect @log.histogram().sum(bin => bin.count) == @plain.tallied
  expect @log.tallied_half_count() == @plain.half_ranges.size
  expect @log.replay(all => all.list()) == @plain.replay()
  expect @log.screen() == @screen.screen and @log.outages() == @screen.outages
  expect @log.screened_count() == @screen.screened.size and @log.loss() == @screen.loss()

  (saved, expected) = (@log.save(), @plain.save())
  if @screen.screen is none and @screen.outages.is_empty() and @screen.lost.is_empty() {
    expect saved == expected
  } else {
    expect saved.size > expected.size

    // These fields follow those of the screen, and come before the checksum.
    expect saved[..saved.size - 4].ends_with(expected[4..expected.size - 4])
  }
}
