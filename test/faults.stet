// Screens a day of a wagon whose gauge keeps failing, through the built vector code. The faults are
// far outside the screen, so it's known which readings have to be screened out.

import random
import strainlog { Reversal, Screen, StrainLog }
import ../demo/wagon { Wagon }

const screen = Screen { lowest: -3000, highest: 3000, step: 400, wait: 100 }

fn main() {
  batch_sizes = [1, 5, 10, 100, 360_000]
  var skipping = StrainLog.new(16_384, tick: 100)
  var logs = batch_sizes.map(_ => copy skipping), screened = List<Reversal>()
  for edit log in logs { log.set_screen(screen) }

  var gauge = Wagon.new(), rng = random.new(1)
  for _ in 0..24 {
    var readings = gauge.next_hour()
    (start, size) = (rng.below(300_000), 1 + rng.below(1 << rng.below(15)))
    for i in start..start + size { readings[i] = i16(4000 + rng.below(20_000)) }

    // The step back from the fault is bad too.
    end = start + size + 1 + screen.wait
    for i in start..end {
      screened.push(Reversal { time: skipping.now + i, strain: readings[i] })
    }

    skipping.add_all(readings[..start])
    skipping.skip(end - start)
    skipping.add_all(readings[end..])

    for i, batch_size in batch_sizes {
      for batch in readings.chunks(batch_size) {
        if batch_size == 1 { logs[i].add(batch[0]) } else { logs[i].add_all(batch) }
      }

      logs[i] = StrainLog.restore(logs[i].save())
    }
  }

  for log in logs {
    if log.outages() != logs[0].outages() { panic("the outages depend on the batches") }
    check_outages(log, screened)
  }

  // These two have had the same batches.
  edit hourly = logs[logs.size - 1]
  if hourly.replay(all => all.list()) != skipping.replay(all => all.list())
      or hourly.histogram() != skipping.histogram() {
    panic("a screened reading has left a trace")
  }
}

fn check_outages(log: StrainLog, screened: [Reversal]) {
  if log.screened_count() != screened.size or log.outages().size != 16 {
    panic("the wrong readings were screened out")
  }

  for outage in log.outages() {
    inside = screened.filter(reading => outage.first <= reading.time <= outage.last)
    strains = inside.map(reading => reading.strain)
    if inside.size != outage.count
        or strains.min() != outage.lowest
        or strains.max() != outage.highest {
      panic("an outage doesn't describe its readings")
    }
  }
}
