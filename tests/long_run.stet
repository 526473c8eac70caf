// Logs a wagon in several ways, and checks each saved log against a plain count of every reading.

import strainlog { Cycle, Reversal, StrainLog }
import ../demo/wagon { Wagon, readings_per_hour, readings_per_second }

const bytes = 16_384

// Cycles above this range are counted by peak and valley too. It's well under the final cutoff.
const large_range = 50

// Counts half cycles by the three-point method of ASTM E1049, without storing the readings.
type Counter {
  stack: List<i16> = [],
  by_range: List<Int> = List.filled(65_536, 0),
  large: Map<Cycle, Int> = Map(),
  lowest: i16 = i16.max_value(),
  highest: i16 = i16.min_value(),
}

fn Counter.add(edit self, strain: i16) {
  (@lowest, @highest) = (min(@lowest, strain), max(@highest, strain))
  if @stack.last() == strain { return }
  if @stack is [.., a, b] and (a < b) == (b < strain) { _ = @stack.pop() }
  @stack.push(strain)

  while @stack is [.., a, b, c] and (Int(c) - b).abs() >= (Int(b) - a).abs() {
    if @stack.size == 3 {
      @count(a, b, 1)
      @stack.remove_range(0, 1)
    } else {
      @count(a, b, 2)
      @stack.remove_range(@stack.size - 3, @stack.size - 1)
    }
  }
}

// Counts the open swings, and forgets the peaks and valleys that a log needn't keep.
fn Counter.finish(edit self, cutoff: Int) {
  require cutoff >= large_range

  for i in 1..@stack.size { @count(@stack[i - 1], @stack[i], 1) }
  @large.retain((cycle, _) => Int(cycle.peak) - cycle.valley > cutoff)
}

fn Counter.count(edit self, a: i16, b: i16, halves: Int) {
  range = (Int(a) - b).abs()
  @by_range[range] += halves
  if range > large_range {
    @large.get_or_insert(Cycle { valley: min(a, b), peak: max(a, b) }, 0) += halves
  }
}

pub fn check(days: Size) {
  batch_sizes = [1, readings_per_second, readings_per_hour]
  var logs = batch_sizes.map(_ => StrainLog.new(bytes, tick: readings_per_second))
  var gauge = Wagon.new(), original = Counter {}
  for hour in 0..days * 24 {
    readings = gauge.next_hour()
    for strain in readings { original.add(strain) }
    for i, size in batch_sizes {
      record(edit logs[i], readings, size)
      if hour % 24 == 23 { logs[i] = StrainLog.restore(logs[i].save()) }
    }
  }

  var replays = List<List<Reversal>>()
  for edit log in logs {
    check_cycles_and_extremes(edit log, copy original)
    replays.push(log.replay(all => all.list()))
  }

  check_order(replays, days)
  check_radio_copy(edit logs[2], original)
}

// Half the memory keeps more cycles if they're timed to the hour.
fn check_radio_copy(edit log: StrainLog, take original: Counter) {
  saved = log.save()
  var by_second = StrainLog.restore(saved, bytes / 2)
  var by_hour = StrainLog.restore(saved, bytes / 2, tick: readings_per_hour)
  check_cycles_and_extremes(edit by_hour, original)
  if by_hour.tallied_count() >= by_second.tallied_count() { panic("rougher times saved no cycles") }
}

fn record(edit log: StrainLog, readings: [i16], batch_size: Int) {
  if batch_size == 1 {
    for strain in readings { log.add(strain) }
  } else {
    for batch in readings.chunks(batch_size) { log.add_all(batch) }
  }
}

fn check_cycles_and_extremes(edit log: StrainLog, take original: Counter) {
  var kept = Counter {}
  for reversal in log.replay(all => all.list()) { kept.add(reversal.strain) }
  original.finish(log.cutoff())
  kept.finish(log.cutoff())
  if kept.large != original.large { panic("the cycles above the cutoff have changed") }
  if (kept.lowest, kept.highest) != (original.lowest, original.highest) {
    panic("an extreme has been lost")
  }

  missing = List.filled_by(65_536, range => original.by_range[range] - kept.by_range[range])
  if missing.sum() != 2 * log.tallied_count() { panic("the cycles don't add up") }
  for bin in log.histogram() {
    if missing[bin.low..bin.high + 1].sum() != 2 * bin.count { panic("a bin's count is wrong") }
  }
}

// Runs the wagon again, and finds each replay among its readings, in order and at the right times.
fn check_order(replays: [List<Reversal>], days: Size) {
  var gauge = Wagon.new(), found = List.filled(replays.size, 0)
  for hour in 0..days * 24 {
    readings = gauge.next_hour()
    for i, replay in replays {
      var at = 0
      while replay.get(found[i]) is some(reversal) and reversal.time / readings_per_hour == hour {
        start = reversal.time % readings_per_hour
        at = max(at, start)
        unused = readings.slice(at, start + readings_per_second) else panic("the times go backward")
        at += 1 + (unused.find(reversal.strain) else panic("a reversal isn't where it should be"))
        found[i] += 1
      }
    }
  }

  if found != replays.map(replay => replay.size) { panic("the reversals are out of order") }
}
