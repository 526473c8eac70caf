// Times 90 days of readings, in batches and one at a time, with and without a screen.

import random
import strainlog { Screen, Strain, StrainLog }
import ./wagon { Wagon, readings_per_hour, readings_per_second }

const hours = 90 * 24

// Every signal here stays within it.
const screen = Screen { lowest: -3000, highest: 3000, step: 2000, wait: 100 }

type Trial { is_batched: Bool, log: StrainLog, time: Duration = 0s }

fn main() {
  var simulated = Wagon.new(), rng = random.new(1)
  measure("wagon", () => simulated.next_hour())
  measure("white noise", () => List.filled_by(readings_per_hour, _ => i16(rng.below(2000))))

  wave = List.filled_by(readings_per_hour, i => i16((i % 50 - 25).abs()))
  measure("clean 2 Hz wave", () => wave)
}

fn measure(name: Str, next_hour: fn() -> List<Strain>) {
  var trials = List<Trial>()
  for is_batched in [true, false] {
    var log = StrainLog.new(16_384, tick: readings_per_second)
    trials.push(Trial { is_batched, log })
    log.set_screen(screen)
    trials.push(Trial { is_batched, log })
  }

  for _ in 0..hours {
    readings = next_hour()
    for edit trial in trials { trial.record(readings) }
  }

  Console.print("{name}, {trials[0].log.now.with_commas()} readings")
  for edit trial in trials { trial.report() }
}

fn Trial.record(edit self, readings: [Strain]) {
  start = Clock.monotonic()
  if @is_batched {
    @log.add_all(readings)
  } else {
    for strain in readings { @log.add(strain) }
  }

  @time += Clock.monotonic() - start
}

fn Trial.report(edit self) {
  call = if @is_batched { "add_all" } else { "add" }
  label = if @log.screen() is none { "{call}" } else { "{call}, screened" }
  nanoseconds = (@time.float_seconds() * 1e9 / F64(@log.now)).to_fixed(2).pad_start(6)
  cycles = (@log.tallied_count() + @log.kept_cycles().closed.size).with_commas()
  Console.print(
    "  {label.pad_end(17)}{nanoseconds} ns each, {cycles} cycles, cutoff {@log.cutoff()}"
  )
}
