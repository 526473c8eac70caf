// The rules of the screen and the loss, one reading at a time, in words for claims. None of this is
// compiled.

part proofs/gauge

import ./intake { Screen }
import ./outages { Loss, Outage }
import ./rainflow { Reversal, Strain, Time, max_time }

// All that decides what becomes of the next reading.
pub spec data Gauge {
  now: Time,
  screen: Screen?,

  // The reading one period ago, if it came under this screen.
  previous: Strain?,

  // Readings before this time are screened out.
  wait_end: Int,

  // Whether no reading has been logged since one was screened out.
  is_in_outage: Bool,

  outages: List<Outage>,
  loss: Loss?,
}

pub spec fn Gauge.new() -> Gauge {
  Gauge {
    now: 0,
    screen: none,
    previous: none,
    wait_end: 0,
    is_in_outage: false,
    outages: [],
    loss: none,
  }
}

pub spec fn is_bad(screen: Screen, previous: Strain?, strain: Strain) -> Bool {
  strain < screen.lowest
    or strain > screen.highest
    or (previous is some(earlier) and (Int(strain) - earlier).abs() > screen.step)
}

// Whether the next reading is screened out.
pub spec fn Gauge.stops(self, strain: Strain) -> Bool {
  @screen is some(screen) and (is_bad(screen, @previous, strain) or @now < @wait_end)
}

// Whether the next readings are all logged.
pub spec fn Gauge.passes(self, readings: [Strain]) -> Bool {
  (readings.size == 0 or not @stops(readings[0]))
    and (@screen is none or (@screen is some(screen) and are_rest_good(screen, readings)))
}

pub spec fn are_rest_good(screen: Screen, window: [Strain]) -> Bool {
  every i in 1..window.size { not is_bad(screen, window[i - 1], window[i]) }
}

// The state after a reading that's screened out if the screen stops it, and is otherwise logged.
pub spec fn Gauge.after(self, strain: Strain) -> Gauge {
  if @now == max_time { return self }
  Gauge {
    now: @now + 1,
    screen: @screen,
    previous: if @screen is none { none } else { some(strain) },
    wait_end: if @screen is some(screen) and is_bad(screen, @previous, strain) {
      min(@now + screen.wait + 1, max_time)
    } else {
      @wait_end
    },
    is_in_outage: @stops(strain),
    outages: if @stops(strain) {
      recorded(@outages, @is_in_outage, Reversal { time: @now, strain })
    } else {
      @outages
    },
    loss: @loss,
  }
}

// The state after a reading that passes the screen and is lost.
pub spec fn Gauge.after_loss(self, strain: Strain) -> Gauge {
  if @now == max_time { return self }
  Gauge {
    ..self,
    now: @now + 1,
    previous: if @screen is none { none } else { some(strain) },
    loss: loss_with(@loss, Reversal { time: @now, strain }),
  }
}

// Returns the loss after one more lost reading.
spec fn loss_with(loss: Loss?, reading: Reversal) -> Loss {
  (time, strain) = (reading.time, reading.strain)
  Loss {
    first: loss?.first else time,
    last: time,
    count: (loss?.count else 0).plus_capped(1),
    lowest: min(loss?.lowest else strain, strain),
    highest: max(loss?.highest else strain, strain),
  }
}

pub spec fn Gauge.after_skip(self, periods: Size) -> Gauge {
  if periods == 0 or @now + periods > max_time { return self }
  Gauge { ..self, now: @now + periods, previous: none }
}

pub spec fn Gauge.with_screen(self, screen: Screen?) -> Gauge {
  Gauge { ..self, screen, previous: none, wait_end: 0 }
}

pub spec fn Gauge.after_all(self, readings: [Strain]) -> Gauge {
  if readings.size == 0 { return self }
  @after_all(readings[..readings.size - 1]).after(readings[readings.size - 1])
}

// Returns those of the next readings that aren't screened out.
pub spec fn Gauge.logged(self, readings: [Strain]) -> [Strain] {
  if readings.size == 0 { return [] }
  (earlier, last) = (readings[..readings.size - 1], readings[readings.size - 1])
  if @after_all(earlier).stops(last) { @logged(earlier) } else { @logged(earlier) + [last] }
}

// Returns the outages after one more screened reading.
pub spec fn recorded(listed: [Outage], is_in_outage: Bool, reading: Reversal) -> [Outage] {
  opaque

  all = listed + [outage_of(reading)]
  if is_in_outage { return joined(all, all.size - 2) }
  if all.size > 16 { joined(all, closest_pair(all)) } else { all }
}

pub spec fn outage_of(reading: Reversal) -> Outage {
  (time, strain) = (reading.time, reading.strain)
  Outage { first: time, last: time, count: 1, lowest: strain, highest: strain }
}

// Returns the outages with the one at this index and the next as one.
pub spec fn joined(listed: [Outage], at: Int) -> [Outage] {
  if not (0 <= at < listed.size - 1) { return listed }
  (earlier, later) = (listed[at], listed[at + 1])
  both = Outage {
    first: earlier.first,
    last: later.last,
    count: earlier.count.plus_capped(later.count),
    lowest: min(earlier.lowest, later.lowest),
    highest: max(earlier.highest, later.highest),
  }

  listed[..at] + [both] + listed[at + 2..]
}

// Whether no two neighbors are closer than those at this index, and no older two are as close.
pub spec fn is_closest_pair(listed: [Outage], at: Int) -> Bool {
  0 <= at < listed.size - 1 and every i in 0..listed.size - 1 {
    listed[i + 1].first - listed[i].last >= listed[at + 1].first - listed[at].last + Int(i < at)
  }
}

pub spec fn closest_pair(listed: [Outage]) -> Int {
  opaque

  claim listed.size < 2 or is_closest_pair(listed, result)

  if listed.size <= 2 { return 0 }
  (best, last) = (closest_pair(listed[..listed.size - 1]), listed.size - 2)
  is_closer =
    listed[last + 1].first - listed[last].last < listed[best + 1].first - listed[best].last
  if is_closer { last } else { best }
}

// Whether each outage ends before any later one begins.
pub spec fn are_apart(listed: [Outage]) -> Bool {
  every i in 0..listed.size {
    listed[i].first <= listed[i].last and every j in 0..i { listed[j].last < listed[i].first }
  }
}

pub spec fn encloses(outage: Outage, reading: Reversal) -> Bool {
  outage.first <= reading.time <= outage.last and outage.lowest <= reading.strain <= outage.highest
}

pub spec fn count_between(readings: [Reversal], first: Int, last: Int) -> Int {
  readings.count(reading => first <= reading.time <= last)
}

// Whether each of these readings is counted in exactly one outage, which encloses it.
pub spec fn accounts_for(listed: [Outage], screened: [Reversal]) -> Bool {
  are_apart(listed)
    and (every reading in screened {
      any outage in listed { encloses(outage, reading) }
    })
    and (every outage in listed {
      outage.count == count_between(screened, outage.first, outage.last)
    })
    and listed.sum(outage => outage.count) == screened.size
}

// Whether a loss is that of just these readings, which are in order of time.
pub spec fn sums_up(loss: Loss?, lost: [Reversal]) -> Bool {
  found = loss else return lost.size == 0
  0 < lost.size
    and found.count == lost.size
    and found.first == lost[0].time
    and found.last == lost[lost.size - 1].time
    and (every reading in lost { found.lowest <= reading.strain <= found.highest })
    and (any reading in lost { reading.strain == found.lowest })
    and any reading in lost { reading.strain == found.highest }
}
