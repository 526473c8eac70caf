// Gives new ticks to the largest log that a restore opens on its own, and checks every time.

import strainlog { StrainLog, Tick }

const bytes = 16 * 1024 * 1024

// Each swing takes a header and four bits for its time, so these nearly fill the log.
const reversals = 11_000_000

fn main() {
  var log = StrainLog.new(bytes)
  for time in 0..reversals { log.add(i16(time % 2)) }
  saved = log.save()
  for tick in [1, 3, 360_000, (1 << 56) - 1] { check(StrainLog.restore(saved, tick: tick), tick) }

  // With hardly any bits for times, a swing takes only its header.
  check(StrainLog.restore(saved, reversals + 100, tick: 360_000), 360_000)
}

fn check(take log: StrainLog, tick: Tick) {
  replay = log.replay(all => all.list())
  if replay.size != reversals or log.tick() != tick {
    panic("the log isn't the one that was saved")
  }

  for time, reversal in replay {
    if reversal.strain != time % 2 or reversal.time != time - time % tick {
      panic("a reversal has changed by more than its rounding")
    }
  }
}
