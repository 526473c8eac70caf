// Makes every public call, so that test/stack.sh can ask the compiler how much stack they take.

import strainlog { Screen, StrainLog }

export fn make_every_call(edit log: StrainLog, readings: [i16]) -> Int {
  log.set_screen(Screen { lowest: -1000, highest: 1000, step: 300, wait: 2 }) catch _ {}
  log.add_all(readings) catch _ {}
  log.add_all_lossy(readings) catch _ {}
  for strain in readings {
    log.add(strain) catch _ {}
    log.add_lossy(strain) catch _ {}
  }

  answers = log.cutoff()
    + log.tick()
    + log.tallied_count()
    + log.histogram().size
    + log.tallied_half_count()
    + log.half_histogram().size
    + log.screened_count()
    + log.outages().size
    + (log.loss()?.count else 0)
    + log.kept_cycles().closed.size
    + log.replay(all => all.count())
  log = StrainLog.restore(log.save()) catch _ { return 0 }
  log = StrainLog.restore(log.save(), tick: 100) catch _ { return 0 }
  log.skip(1) catch _ {}
  if log.screen() is not none { log.remove_screen() }
  answers
}
