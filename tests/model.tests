// Slow, plain versions of the package's jobs. They use its record types, and none of its functions.

import ../core/rainflow { Cycle, Reversal }

// Finds the peaks, the valleys and the two ends. A run of equal readings is dated by its last.
pub fn reversals(readings: [i16]) -> List<Reversal> {
  var levels = List<Reversal>()
  for time, strain in readings {
    if readings.get(time + 1) != strain { levels.push(Reversal { time, strain }) }
  }

  var found = List<Reversal>()
  for i, level in levels {
    is_end = i == 0 or i == levels.size - 1
    if is_end or (levels[i - 1].strain < level.strain) == (levels[i + 1].strain < level.strain) {
      found.push(level)
    }
  }

  found
}

pub fn rounded(history: [Reversal], tick: Int) -> List<Reversal> {
  history.map(reversal => Reversal { ..reversal, time: reversal.time - reversal.time % tick })
}

// Counts by the three-point method of ASTM E1049, section 5.4.4, which isn't the package's method.
// Returns the half cycles, sorted, so a whole cycle appears twice.
pub fn half_cycles(history: [Reversal]) -> List<Cycle> {
  var halves = List<Cycle>(), stack = List<Reversal>()
  for reversal in history {
    stack.push(reversal)
    while stack is [.., a, b, c] and span(b, c) >= span(a, b) {
      halves.push(cycle(a, b))
      if stack.size == 3 {
        stack.remove_range(0, 1)
      } else {
        halves.push(cycle(a, b))
        stack.remove_range(stack.size - 3, stack.size - 1)
      }
    }
  }

  for i in 1..stack.size { halves.push(cycle(stack[i - 1], stack[i])) }
  sorted(halves)
}

pub fn sorted(cycles: [Cycle]) -> List<Cycle> { cycles.sorted_by(one => (one.valley, one.peak)) }

pub fn span(a: Reversal, b: Reversal) -> Int {
  Int(max(a.strain, b.strain)) - min(a.strain, b.strain)
}

fn cycle(a: Reversal, b: Reversal) -> Cycle {
  Cycle { valley: min(a.strain, b.strain), peak: max(a.strain, b.strain) }
}

// Removes closed cycles up to a range of `cutoff`, leftmost first, until there are none.
pub fn without_cycles(history: [Reversal], cutoff: Int) -> List<Reversal> {
  var left = List<Reversal>()
  for reversal in history {
    left.push(reversal)
    while left is [.., a, b, c, d] and span(b, c) <= cutoff and encloses(cycle(a, d), cycle(b, c)) {
      left.remove_range(left.size - 3, left.size - 1)
    }
  }

  left
}

fn encloses(outer: Cycle, inner: Cycle) -> Bool {
  outer.valley <= inner.valley and inner.peak <= outer.peak
}
