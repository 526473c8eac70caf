// Times 90 days of a wagon in a small log and a large one, with a download at the end of each day.
// Only the package's calls are timed. The digest covers every answer, for comparing two builds.

import crc
import strainlog { Strain, StrainLog }
import ./wagon { Wagon, readings_per_second }

const days = 90

type Trial {
  bytes: Size,
  is_batched: Bool,
  log: StrainLog,
  logging: Duration = 0s,
  downloading: Duration = 0s,
  digest: Int = 0,
}

fn Trial.new(bytes: Size, is_batched: Bool) -> Trial {
  Trial { bytes, is_batched, log: StrainLog.new(bytes, tick: readings_per_second) }
}

fn main() {
  var trials = List<Trial>(), gauge = Wagon.new()
  for bytes in [16 * 1024, 256 * 1024] {
    for is_batched in [false, true] { trials.push(Trial.new(bytes, is_batched)) }
  }

  for _ in 0..days {
    for _ in 0..24 {
      readings = gauge.next_hour()
      for edit trial in trials { trial.record(readings) }
    }

    for edit trial in trials { trial.download() }
  }

  for edit trial in trials { trial.report() }
}

fn Trial.record(edit self, readings: [Strain]) {
  start = Clock.monotonic()
  if @is_batched {
    for batch in readings.chunks(readings_per_second) { @log.add_all(batch) }
  } else {
    for strain in readings { @log.add(strain) }
  }

  @logging += Clock.monotonic() - start
}

fn Trial.download(edit self) {
  start = Clock.monotonic()
  saved = @log.save()
  var log = StrainLog.restore(saved, @bytes)
  var digest = @digest
  log.replay(reversals => {
    for reversal in reversals { digest = mix(digest, reversal.time, reversal.strain) }
  })

  cycles = log.kept_cycles()
  @downloading += Clock.monotonic() - start

  for cycle in cycles.closed { digest = mix(digest, cycle.valley, cycle.peak) }
  for half in cycles.open { digest = mix(digest, half.valley, half.peak) }
  @digest = mix(digest, log.tallied_count(), crc.crc32c(0, saved))
}

fn mix(digest: Int, a: Int, b: Int) -> Int { digest *% 1_000_003 +% (a *% 65_537 +% b) }

fn Trial.report(edit self) {
  call = if @is_batched { "add_all" } else { "add" }
  nanoseconds = (@logging.float_seconds() * 1e9 / F64(@log.now)).to_fixed(2)
  Console.print("{@bytes / 1024} KiB by {call}: cutoff {@log.cutoff()}, digest {@digest}")
  Console.print(
    "  logging {@logging.ms()} ms ({nanoseconds} ns each), downloads {@downloading.ms()} ms"
  )
}
