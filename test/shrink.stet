// Restores the largest logs that a restore opens on its own into less memory, and checks that each
// gets the lowest cutoff that fits.

import strainlog { StrainLog, Tick }

const bytes = 16 * 1024 * 1024

// The cycles all start from the lowest strain.
const valley = -32_768

fn main() {
  // The first has very many tiny swings among its large ones, and the second has every range.
  check(List.filled_by(7_000_000, i => if i % 100 == 0 { 1 + i * 7919 / 100 % 65_534 } else { 1 }))
  check(List.filled_by(2_500_000, i => 1 + i * 7919 % 65_534))
}

fn check(ranges: [Int]) {
  tick: Tick = 1 << 30
  saved = logged(ranges, bytes, tick).save()
  for room in [saved.size - 1000, saved.size / 2, 1000] {
    start = Clock.monotonic()
    var log = StrainLog.restore(saved, room, tick: 2 * tick)
    cutoff = log.cutoff()
    Console.print("{saved.size} bytes into {room}: cutoff {cutoff} in {Clock.monotonic() - start}")

    if log.tallied_count() != ranges.count(range => range <= cutoff) {
      panic("the cycles that went aren't those up to the cutoff")
    }

    if logged(ranges.filter(range => range >= cutoff), room, tick).tallied_count() == 0 {
      panic("a lower cutoff would have fitted")
    }
  }
}

// Returns a log that has had one closed cycle of each range.
fn logged(ranges: [Int], room: Size, tick: Tick) -> StrainLog {
  var log = StrainLog.new(room, tick)
  log.add(32_767)
  for range in ranges { log.add_all([valley, i16(valley + range)]) }
  log.add_all([valley, 0])
  log
}
