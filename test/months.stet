// Logs 90 days of a wagon, and checks the saved log against a plain count of every reading.

import strainlog { Cycle, StrainLog }
import ../demo/wagon { Wagon, readings_per_second }

const days = 90

// Cycles above this range are counted by peak and valley too. It's well under the final cutoff.
const large_range = 50

// Counts half cycles by the three-point method of ASTM E1049, without storing the readings.
type Counter {
  stack: List<i16> = [],
  by_range: List<Int> = List.filled(65_536, 0),
  large: Map<Cycle, Int> = Map(),
}

fn Counter.add(edit self, strain: i16) {
  if @stack.last() == strain { return }
  if @stack is [.., a, b] and (a < b) == (b < strain) { _ = @stack.pop() }
  @stack.push(strain)

  while @stack is [.., a, b, c] and (Int(c) - b).abs() >= (Int(b) - a).abs() {
    if @stack.size == 3 {
      @count(a, b, 1)
      @stack.remove_range(0, 1)
    } else {
      @count(a, b, 2)
      @stack.remove_range(@stack.size - 3, @stack.size - 1)
    }
  }
}

// Counts the open swings, and forgets the peaks and valleys that a log needn't keep.
fn Counter.finish(edit self, cutoff: Int) {
  require cutoff >= large_range

  for i in 1..@stack.size { @count(@stack[i - 1], @stack[i], 1) }
  @large.retain((cycle, _) => Int(cycle.peak) - cycle.valley > cutoff)
}

fn Counter.count(edit self, a: i16, b: i16, halves: Int) {
  range = (Int(a) - b).abs()
  @by_range[range] += halves
  if range > large_range {
    @large.get_or_insert(Cycle { valley: min(a, b), peak: max(a, b) }, 0) += halves
  }
}

fn main() {
  var logger = StrainLog.new(16_384, tick: readings_per_second), gauge = Wagon.new()
  var original = Counter {}, kept = Counter {}
  for _ in 0..days * 24 {
    readings = gauge.next_hour()
    logger.add_all(readings)
    for strain in readings { original.add(strain) }
  }

  log = StrainLog.restore(logger.save())
  for reversal in log.replay() { kept.add(reversal.strain) }
  original.finish(log.cutoff())
  kept.finish(log.cutoff())
  if kept.large != original.large { panic("the cycles above the cutoff have changed") }

  missing = List.filled_by(65_536, range => original.by_range[range] - kept.by_range[range])
  if missing.sum() != 2 * log.tallied_count() { panic("the cycles don't add up") }
  for bin in log.histogram() {
    if missing[bin.low..bin.high + 1].sum() != 2 * bin.count { panic("a bin's count is wrong") }
  }
}
