// Times 90 days of readings, in batches and one at a time.

import random
import strainlog { Strain, StrainLog }
import ./wagon { Wagon, readings_per_hour, readings_per_second }

const hours = 90 * 24

fn main() {
  var simulated = Wagon.new(), rng = random.new(1)
  measure("wagon", () => simulated.next_hour())
  measure("white noise", () => List.filled_by(readings_per_hour, _ => i16(rng.below(2000))))

  wave = List.filled_by(readings_per_hour, i => i16((i % 50 - 25).abs()))
  measure("clean 2 Hz wave", () => wave)
}

fn measure(name: Str, next_hour: fn() -> List<Strain>) {
  var batched = StrainLog.new(16_384, tick: readings_per_second), single = copy batched
  var batched_time = 0s, single_time = 0s
  for _ in 0..hours {
    readings = next_hour()
    start = Clock.monotonic()
    batched.add_all(readings)
    middle = Clock.monotonic()
    for strain in readings { single.add(strain) }
    single_time += Clock.monotonic() - middle
    batched_time += middle - start
  }

  Console.print("{name}, {batched.now.with_commas()} readings")
  report("add_all", edit batched, batched_time)
  report("add", edit single, single_time)
}

fn report(call: Str, edit log: StrainLog, time: Duration) {
  nanoseconds = (time.float_seconds() * 1e9 / F64(log.now)).to_fixed(2).pad_start(6)
  cycles = (log.tallied_count() + log.kept_cycles().closed.size).with_commas()
  Console.print("  {call.pad_end(7)}{nanoseconds} ns each, {cycles} cycles, cutoff {log.cutoff()}")
}
