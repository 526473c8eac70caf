// Logs 90 days of a simulated wagon in 16 KiB, downloads the log, and reports on it.

import strainlog { StrainLog, StrainRange }
import ./wagon { Wagon, readings_per_second }

const days = 90

// The slope of the S-N curve. Damage grows with this power of a cycle's range.
const fatigue_exponent = 5

fn main() {
  // On the wagon.
  var logger = StrainLog.new(16_384, tick: readings_per_second), gauge = Wagon.new()
  for _ in 0..days * 24 { logger.add_all(gauge.next_hour()) }
  download = logger.save()

  // At the depot.
  var log = StrainLog.restore(download)
  Console.print("{log.now.with_commas()} readings in {download.size.with_commas()} bytes")
  Console.print("Kept     {log.kept_cycles().closed.size.with_commas()} cycles")
  Console.print("Tallied  {log.tallied_count().with_commas()} of up to {log.cutoff()} microstrain")
  percent = kept_percent(edit log)
  Console.print("The replay holds at least {percent}% of the fatigue damage, and begins:")
  print_replay(edit log, 8)
}

fn damage(range: StrainRange) -> F64 { F64(range).powi(fatigue_exponent) }

// Returns a percentage of the logged readings' damage that the replay is sure to hold.
fn kept_percent(edit log: StrainLog) -> F64 {
  cycles = log.kept_cycles()
  var kept = 0.0, tallied = 0.0
  for cycle in cycles.closed { kept += damage(cycle.range()) }
  for half in cycles.open { kept += damage(half.range()) / 2.0 }

  // Charging each tallied cycle and half cycle at the top of its bin errs on the safe side.
  for bin in log.histogram() { tallied += F64(bin.count) * damage(bin.high) }
  for bin in log.half_histogram() { tallied += F64(bin.count) * damage(bin.high) / 2.0 }

  (100.0 * kept / (kept + tallied)).floor()
}

fn print_replay(edit log: StrainLog, count: Size) {
  for reversal in log.replay(all => all.list()).first_items(count) {
    minutes = reversal.time / readings_per_second / 60
    clock = "{(minutes / 60 % 24).zero_pad(2)}:{(minutes % 60).zero_pad(2)}"
    Console.print("  day {1 + minutes / (24 * 60)} {clock} {"{reversal.strain}".pad_start(5)}")
  }
}
