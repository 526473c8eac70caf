// The screen, its outages and the loss, written plainly. It calls none of the package's functions.

import strainlog { Loss, Outage, Reversal, Screen }

pub type PlainScreen {
  pub screen: Screen? = none,
  pub outages: List<Outage> = [],
  pub screened: List<Reversal> = [],
  pub lost: List<Reversal> = [],
  previous: Reversal? = none,
  last_bad: Int? = none,
  is_in_outage: Bool = false,
}

pub fn PlainScreen.new() -> PlainScreen { PlainScreen {} }

pub fn PlainScreen.set(edit self, screen: Screen?) {
  (@screen, @previous, @last_bad) = (screen, none, none)
}

// Takes a reading that isn't refused, and returns whether it's logged.
pub fn PlainScreen.add(edit self, reading: Reversal) -> Bool {
  var is_screened = false
  if @screen is some(screen) {
    is_jump = @previous is some(previous)
      and previous.time == reading.time - 1
      and (Int(reading.strain) - previous.strain).abs() > screen.step
    if is_jump or not (screen.lowest <= reading.strain <= screen.highest) {
      @last_bad = reading.time
    }

    is_screened = @last_bad is some(time) and reading.time - time <= screen.wait
  }

  if is_screened { @record(reading) }
  (@previous, @is_in_outage) = (reading, is_screened)
  not is_screened
}

// Takes a reading that passes the screen, but that the log has no room for.
pub fn PlainScreen.lose(edit self, reading: Reversal) {
  @lost.push(reading)
  @previous = reading
}

pub fn PlainScreen.loss(self) -> Loss? {
  (times, strains) = (@lost.map(reading => reading.time), @lost.map(reading => reading.strain))
  Loss {
    first: try times.min(),
    last: try times.max(),
    count: @lost.size,
    lowest: try strains.min(),
    highest: try strains.max(),
  }
}

fn PlainScreen.record(edit self, reading: Reversal) {
  (time, strain) = (reading.time, reading.strain)
  @screened.push(reading)
  @outages.push(Outage { first: time, last: time, count: 1, lowest: strain, highest: strain })
  if @is_in_outage {
    @join(@outages.size - 2)
  } else if @outages.size == 17 {
    gaps = List.filled_by(16, i => @outages[i + 1].first - @outages[i].last)
    @join(gaps.find_where(gap => gaps.all(other => gap <= other)) else panic("no gap is least"))
  }
}

fn PlainScreen.join(edit self, index: Int) {
  later = @outages.remove(index + 1)
  edit earlier = @outages[index]
  earlier.last = later.last
  earlier.count += later.count
  earlier.lowest = min(earlier.lowest, later.lowest)
  earlier.highest = max(earlier.highest, later.highest)
}
