// Restores the demo's 90 days into 8 KiB, timed to the second, the minute and the hour.

import strainlog { StrainLog }
import ../demo/wagon { Wagon, readings_per_second }

fn main() {
  var logger = StrainLog.new(16_384, tick: readings_per_second), gauge = Wagon.new()
  for _ in 0..90 * 24 { logger.add_all_lossy(gauge.next_hour()) }

  for (tick, kept, cutoff) in [(100, 1504, 183), (6000, 1727, 177), (360_000, 2027, 172)] {
    var log = StrainLog.restore(logger.save(), 8192, tick)
    if log.kept_cycles().closed.size != kept or log.cutoff() != cutoff {
      panic("the restore didn't keep just the cycles that fit")
    }
  }
}
