// Short ways for the worked cases to make a log, feed it and read it.

import strainlog { Loss, Outage, Screen, StrainLog, Tick }

pub type Feed = singly | batched

pub fn Feed.add(self, edit log: StrainLog, readings: [i16]) {
  match self {
    :singly => for strain in readings { log.add(strain) }
    :batched => log.add_all(readings)
  }
}

pub fn Feed.add_lossy(self, edit log: StrainLog, readings: [i16]) {
  match self {
    :singly => for strain in readings { log.add_lossy(strain) }
    :batched => log.add_all_lossy(readings)
  }
}

// Returns an empty log that has this screen.
pub fn screened(chosen: Screen, bytes: Size = 1000, tick: Tick = 1) -> StrainLog {
  var log = StrainLog.new(bytes, tick)
  log.set_screen(chosen)
  log
}

// Saves a log, and restores that save.
pub fn restored(take log: StrainLog, bytes: Size? = none, tick: Tick? = none) -> StrainLog {
  StrainLog.restore(log.save(), bytes, tick)
}

// Returns each reversal's strain and time.
pub fn replay(take log: StrainLog) -> List<(Int, Int)> {
  log.replay(all => all.list()).map(reversal => (Int(reversal.strain), Int(reversal.time)))
}

pub fn screen(lowest: i16, highest: i16, step: u16, wait: Size) -> Screen {
  Screen { lowest, highest, step, wait }
}

pub fn outage(first: Int, last: Int, count: Size, lowest: i16, highest: i16) -> Outage {
  Outage { first, last, count, lowest, highest }
}

pub fn loss(first: Int, last: Int, count: Size, lowest: i16, highest: i16) -> Loss {
  Loss { first, last, count, lowest, highest }
}
