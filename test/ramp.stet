// Logs the longest ramp that strains allow, and checks that each swing is kept or tallied.

import strainlog { Strain, StrainLog }

fn main() {
  // The ranges are 1, 2, 3 and so on, up to 65,535.
  ramp = List.filled_by(65_536, i => i16(if i % 2 == 0 { i / 2 } else { -(i + 1) / 2 }))
  for bytes in [0, 64, 16_384, 131_072] {
    for batch_size in [1, 100, ramp.size] {
      var log = StrainLog.new(bytes)
      for batch in ramp.chunks(batch_size) { log.add_all(batch) }
      check(log, ramp)
      check(StrainLog.restore(log.save()), ramp)
      check(StrainLog.restore(log.save(), bytes / 2), ramp)
    }
  }
}

fn check(take log: StrainLog, ramp: [Strain]) {
  halves = log.tallied_half_count()
  kept = log.replay(all => all.list())
  if kept.map(reversal => reversal.strain) != ramp[halves..] or kept[0].time != halves {
    panic("the replay isn't the rest of the ramp")
  }

  if log.cutoff() != halves or log.tallied_count() != 0 { panic("the tally is wrong") }
  if log.half_histogram().any(bin => bin.count != bin.high - bin.low + 1) {
    panic("a half cycle is in the wrong bin")
  }
}
