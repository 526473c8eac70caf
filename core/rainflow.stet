// Rainflow counting by the four-point rule, and the terms that the other modules share.

import ./promises { closed_by, closed_cycles, left_open, popped }
import ./thinning { zigzags }

// A reading, in any unit. Microstrain suits it well.
pub type Strain = i16

pub const max_range = 65_535

// This stands for the range of a cycle that isn't there.
pub const no_cycle = max_range + 1

// The distance between two strains.
pub type StrainRange = Int where 0 <= it <= max_range

// A time fits in seven bytes, so it can be read from any bit position by one 64-bit load. At a
// million readings a second, that lasts for 2,000 years.
pub const max_time = (1 << 56) - 1

// A number of sample periods since the log began.
pub type Time = Int where 0 <= it <= max_time

// A peak or a valley. The two ends of a history count as reversals too.
pub data Reversal { time: Time, strain: Strain }

// A reversal whose time is in ticks.
pub data Point { ticks: Time = 0, strain: Strain = 0 }

pub data Cycle { valley: Strain, peak: Strain }

pub fn Cycle.range(self) -> StrainRange { distance(@valley, @peak) }

// `closed` is in the order that the cycles closed. `open` has the swings that found no return, in
// their own order. Each of those is usually charged as half a cycle.
pub data Cycles { closed: List<Cycle>, open: List<Cycle> }

pub fn distance(a: Strain, b: Strain) -> StrainRange { (Int(a) - Int(b)).abs() }

// Whether the middle two of four successive reversals form a closed cycle.
pub fn is_closed(a: Strain, b: Strain, c: Strain, d: Strain) -> Bool {
  spec alternates = (a < b and b > c and c < d) or (a > b and b < c and c > d)

  // A cycle is closed just when it lies within its neighbors, so removing it loses no extreme.
  claim if alternates {
    result == (min(a, d) <= min(b, c) and max(b, c) <= max(a, d))
  }

  distance(b, c) <= min(distance(a, b), distance(c, d))
}

// Returns the middle one of three successive ranges if it's a closed cycle, and otherwise a number
// above every range. It has no branch, since which of those it is can't be predicted.
pub inline fn closed_range(before: Int, range: Int, after: Int) -> Int {
  claim if 0 <= range <= max_range {
    if range <= min(before, after) { result == range } else { result >= no_cycle }
  }

  range | (Int(range > min(before, after)) * no_cycle)
}

// Pairs a history's peaks and valleys, which have to come in turn.
pub type CycleCounter { closed: List<Cycle> = [], stack: List<Strain> = [] }

pub spec fn CycleCounter.has_counted(self, reversals: [Strain]) -> Bool {
  @closed == closed_cycles(reversals) and @stack == left_open(reversals)
}

pub fn CycleCounter.new(reversals: Size) -> CycleCounter {
  claim result.has_counted([])

  var counter = CycleCounter {}
  counter.closed.reserve(reversals / 2)
  counter
}

pub inline fn CycleCounter.push(edit self, strain: Strain) {
  proved require zigzags(@stack + [strain])

  claim @stack == popped(old @stack, strain) + [strain]
    and @closed == old @closed + closed_by(old @stack, strain)

  while @stack is [.., a, b, c] and is_closed(a, b, c, strain) {
    invariant zigzags(@stack + [strain]) and popped(@stack, strain) == popped(old @stack, strain)
    invariant @closed + closed_by(@stack, strain) == old @closed + closed_by(old @stack, strain)

    @closed.push(cycle_between(b, c))
    @stack.truncate(@stack.size - 2)
  }

  @stack.push(strain)
}

pub fn CycleCounter.finish(take self) -> Cycles {
  claim result.closed == @closed and result.open.size == max(@stack.size - 1, 0)
  claim every i in 1..@stack.size {
    result.open[i - 1] == cycle_between(@stack[i - 1], @stack[i])
  }

  var open = List<Cycle>()
  for i in 1..@stack.size { open.push(cycle_between(@stack[i - 1], @stack[i])) }
  Cycles { closed: @closed, open }
}

fn cycle_between(a: Strain, b: Strain) -> Cycle { Cycle { valley: min(a, b), peak: max(a, b) } }
