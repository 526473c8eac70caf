# strainlog

This package keeps months of a freight wagon's strain readings in a small, fixed amount of memory, so that the depot can work out the wagon's fatigue.

A log keeps only the peaks and valleys, which are called **reversals**, and pairs them into cycles by rainflow counting. When space runs low, it removes the smallest closed cycles and **tallies** them in a histogram. The range of the largest one that it has removed is the **cutoff**. Every larger cycle stays, with its exact peak and valley and in its original order, so the log can be replayed on a test rig or in a crack growth model.

## Log on the wagon, and read at the depot

Add the package to your program with `stet add PATH/TO/THIS/FOLDER wagon/strainlog`. This program does the whole job, in a log that's far too small, so that it has something to report.

```stet
import wagon/strainlog { Screen, StrainLog }

fn main() {
  // On the wagon, the log has 64 bytes for reversals, and rounds their times down to 10 readings.
  var logger = StrainLog.new(64, tick: 10)
  logger.set_screen(Screen { lowest: -3000, highest: 3000, step: 2500, wait: 2 })

  // The wagon is loaded and vibrates, and then a loose lead gives a spike.
  logger.add_all_lossy([0, 250, 500])
  for _ in 0..1000 { logger.add_all_lossy([395, 405]) }
  logger.add_all_lossy([30_000, 400, 400, 400])

  // A shunt rings down for too long to fit, and then a heavy load comes and goes.
  for i in 0..60 {
    logger.add_lossy(i16(if i % 2 == 0 { 1100 - i } else { i - 1100 }))
  }

  logger.add_all_lossy([1200, 0])
  saved = logger.save()

  // At the depot, the save becomes a log again.
  var log = StrainLog.restore(saved)
  replay = log.replay(all => all.list())
  Console.print("The replay has {replay.size} reversals, and ends:")
  for reversal in replay.last_items(3) { Console.print("  {reversal.strain} at {reversal.time}") }

  Console.print("The cutoff is {log.cutoff()}, and these were tallied:")
  for bin in log.histogram() { Console.print("  cycles up to {bin.high}: {bin.count}") }
  for bin in log.half_histogram() { Console.print("  half cycles up to {bin.high}: {bin.count}") }

  for outage in log.outages() {
    Console.print("{outage.count} readings were screened out from {outage.first} to {outage.last}")
  }

  if log.loss() is some(loss) {
    Console.print("{loss.count} readings were lost from {loss.first} to {loss.last}")
  }
}
```
```text
The replay has 48 reversals, and ends:
  -1055 at 2050
  1200 at 2060
  0 at 2060
The cutoff is 2107, and these were tallied:
  cycles up to 10: 999
  cycles up to 111: 1
  cycles up to 2107: 5
  half cycles up to 1151: 1
4 readings were screened out from 2003 to 2006
4 readings were lost from 2063 to 2066
```

A logger should use `add_lossy` and `add_all_lossy`, as this one does, since they carry on when the log is full. Each reading is then logged, screened out or lost. The **screen** is optional, and keeps out readings that can't be real, which it lists as **outages**. The **loss** describes the readings that there was no room for.

Know these things before you put the package on a wagon:
- **Read the outages and the loss at the depot.** Cycles among those readings are in neither the replay nor the histograms, whatever the cutoff.
- **A save can be longer than the log's `bytes`,** which matters if you size it for a radio link. That's because it also holds the histograms, the screen, the outages, the loss and up to 33 of the newest reversals, which take none of those bytes. A log of 64 bytes that has had 53 readings can give a save of 170 bytes.
- **Update the depot before the loggers.** Older programs refuse a save that has a loss, with `:not_a_log`.
- **`stet release` refuses a caller that says `must not panic`,** although it's proved that no call panics. Write `claim never panics` on your own function instead.

demo/main.stet is a larger example, which logs 90 days of a simulated wagon at 100 Hz in 16 KiB.

    $ stet build demo/main.stet -o tmp/demo && tmp/demo
    777,600,000 readings in 13,947 bytes
    Kept     2,530 cycles
    Tallied  155,967,061 of up to 166 microstrain
    The replay holds at least 77% of the fatigue damage, and begins:
      day 1 00:00   122
      day 1 04:00   120
      day 1 06:16   645
      ...

Its sum of the damage covers only the readings that were logged. It charges each tallied cycle at the top of its bin, and each tallied half cycle as half of that.

## What's proved and what's only tested

The proofs are of the code that ships. They hold for a log of any size and tick, after any mix of readings, skips, changes of screen, questions, saves and restores.

**The four promises are proved** in proved.stet. They cover only the readings that were logged, and count cycles by the plain four-point rule in core/promises.stet.
- Every closed cycle larger than `cutoff()` is in `kept_cycles()`, with its exact peak and valley, as often as it happened. So is every open swing, apart from the tallied half cycles, which are the oldest and no larger than `cutoff()`.
- Kept and tallied cycles add up to the original count, for whole and half cycles separately.
- The highest and the lowest strain are in the replay.
- The replay's strains are those of real reversals, in their original order.

**It's proved that no reading vanishes unreported.**
- Each reading that isn't refused is logged, or counted in exactly one listed outage that encloses it, or counted in the loss, and only one of these. `screened_count()` is the number that were screened out.
- `loss()` has the number of lost readings, the times of the first and the last, and their lowest and highest strain.
- The screen stops just the readings that its rules in core/gauge.stet say, and lists just those outages. Batches, questions and saves make no difference, unless they change which readings are refused or lost.

**These things are proved of logging and questions.**
- A reading is only refused as `:full`, or lost, if the reversals before the newest reading have no closed cycle, and wouldn't fit even with every possible half cycle tallied. It's never a new highest or lowest strain, or one that the screen stops.
- Only the two lossy calls lose a reading, and they never fail with `:full`. A call only fails with `:out_of_time` if the clock would pass its limit.
- A refused `add`, `skip` or `set_screen` changes nothing. `add_all` takes just the readings before a refusal, and moves the clock by that many. A reading that was accepted is never refused later.
- Each histogram's counts add up to its tallied count, and only a restore changes the tick.
- The four calls that log, `skip`, `tick`, `loss`, `cutoff`, the tallied counts, `screened_count`, the calls that change or read the screen, and each step of a replay never allocate.

**These things are proved of saving and restoring.**
- A save holds the log's exact times and histograms, and `restore` never calls it damaged.
- A restored log has the same clock, screen, wait, outages and loss, and only loses reversals by tallying them. It has the `bytes` and the tick that it was given, or else those of the save. Without `bytes`, it takes no more than 16 MiB or the save's length, whichever is larger.
- Its cutoff is at least the save's, and no lower such cutoff would have let it fit by tallying closed cycles.
- The step that rounds to a new tick changes only the times, and turns a time that was right into one that's right for the new tick.
- `restore` never fails with `:uncertain_times` for a multiple of the save's tick, or for an empty log. It only fails with `:no_room` if the save has more than 32 + `bytes` / 10 open swings from the largest one on.

**It's proved that no call panics or loops forever,** even `restore` of forged bytes. `stet add` counts the package's run-time checks and calls of `panic`, but none can be set off. Three things can still stop your program:
- An argument is out of range, so check any that comes from outside. A tick is from 1 to 2^56 - 1, a size or a skip from 0 to 2^56, a screen's step from 0 to 65,535, and its wait 0 or more.
- The heap or the stack runs out.
- The closure that you give `replay` panics or never ends.

**The rest is only tested,** mostly against a plain log that has to give the same answers, and against the three-point count of ASTM E1049.
- Each reversal in a replay has the right time, to within a tick, whether or not the log has been restored.
- A histogram has each removed cycle in the right bin, and reports that bin's edges. The rule that chooses a bin is proved: the bin contains the range, and its edges are at most an eighth of that range apart.
- The log removes no more than it should, which the four promises don't say. The cutoff is the range of the largest cycle or half cycle removed. Cycles go smallest first, an eighth of the swings at a time, and none until space runs low. Half cycles only go as described below.
- A full log accepts a reading that closes a cycle.
- A screened or lost reading leaves the same times, cutoff and histograms as a skip, and a screen changes none of those for a healthy gauge.
- The backlog changes no answer, and so a question changes no later one.
- A restore succeeds whenever the log can be made to fit. With its own size and tick, a log carries on exactly as it would have.
- Where the log fits, a new tick changes only the replay's times. A tick that's no multiple is accepted if it leaves no reversal in doubt.
- Older saves open, and damaged bytes are refused.
- The calls keep within the limits under Memory.

## The calls

| Call | What it does |
|-|-|
| `StrainLog.new(bytes, tick)` | Makes a log with `bytes` of room for reversals, whose times it rounds down to a multiple of `tick` sample periods |
| `add_lossy(strain)`, `add_all_lossy(readings)` | Record i16 readings, taken at a steady rate |
| `add(strain)`, `add_all(readings)` | Do the same, but fail with `:full` at a reading that there's no room for |
| `skip(periods)`, `now`, `tick()` | Move and read the clock, which counts sample periods, and read the tick |
| `set_screen(screen)`, `remove_screen()`, `screen()` | Set or replace, remove and read the screen |
| `outages()`, `screened_count()` | Describe the readings that were screened out |
| `loss()` | Describes the readings that were lost, if any |
| `replay(reversals => …)` | Lends a closure an iterator over the surviving reversals, and returns what the closure does |
| `kept_cycles()` | Pairs those into closed cycles and open half cycles |
| `cutoff()`, `tallied_count()`, `histogram()` | Describe the whole cycles that were removed. The cutoff covers half cycles too |
| `tallied_half_count()`, `half_histogram()` | Describe the half cycles that were removed, with the same bin edges |
| `save()`, `StrainLog.restore(saved, bytes, tick)` | Convert to and from checksummed bytes. `bytes` and `tick` are optional |

Readings usually wait in a **backlog**, so that thousands can be handled at once. The calls from `replay` to `save` take those in first, so they need a log that can be changed, such as a `var`. That's also why `replay` takes a closure.

## Finer points

### When the log is full

There's one cutoff for the whole log, and it never comes down. Every later cycle up to the cutoff is tallied as it closes, even if there's room again. So a history of equal cycles ends up almost all in the histogram: 16 KiB keeps 3,000 of them, but only one of 4,000. A long ramp, or a faulty gauge that isn't screened out, can also lift the cutoff above every real cycle that follows.

The memory can fill with swings that haven't closed. In 16 KiB, that takes thousands that keep growing or shrinking. By then every closed cycle has been tallied, however large.

- The oldest swing can never close if it's smaller than the next, so the log tallies such swings as **half cycles**, oldest first. Each takes its first reversal out of the replay, and raises the cutoff to its range if that's higher. The log takes as many as it needs, and up to an eighth of its swings more.
- If too few swings are growing, there's no room for a turn that closes no cycle. There's always room for a reading that closes a cycle, and for a new highest or lowest strain.
- `add` refuses a reading that there's no room for, and changes nothing. `add_all` stops there, and drops the rest of its batch. A refused reading isn't in the loss.
- The lossy calls lose that reading and carry on. It moves the clock by one, and leaves the replay, the cutoff and the histograms as a skip would. It neither joins nor ends an outage.
- A log has one loss for its whole life, so the loss can span readings that were logged. Its times are exact whatever the tick.

### The screen

**A screen can't tell a fault from a load.** A fault that stays within the screen is logged as real, and a real load beyond it, such as a hard shunting blow, appears only in an outage. A new log has no screen.

- A reading is bad if it's below `lowest` or above `highest`, or more than `step` from the reading one period earlier, even if that one was screened out or lost. So the step back from a spike is bad too. After a skip of one period or more, there's no step to test.
- A bad reading is screened out, and so is every reading in the `wait` periods after it. Another bad one starts the wait again, and skipped periods count toward it.
- A screened reading moves the clock by one, and leaves the replay, the cutoff and the histograms as a skip would. It isn't a refusal, even in a full log, and `add_all` carries on past it.
- Setting, replacing or removing the screen ends any wait, and the next reading's step isn't tested. A screen whose lowest is above its highest fails with `:lowest_above_highest`.
- Screened readings with no logged reading between them are one outage, whose times are exact whatever the tick. The log lists 16. When a 17th begins, the two closest neighbors become one, or the oldest two on a tie, so an outage can span readings that were logged.

### Restoring with another size or tick

A save keeps the screen, any wait, the last reading, the outages and the loss, whatever it's restored with. A save from before there were screens or losses opens with none.

A log is restored into the `bytes` that it had, unless you pass another size. So that forged bytes can't demand any amount, `restore` takes on its own no more than 16 MiB or the save's length, whichever is larger. The oldest saves, which start with `SLG1`, have no size in them, and get only their own length.

If the bytes are too few, the restore ends with the lowest cutoff at which the log fits. All the closed cycles up to that cutoff go, so equal cycles go all at once. Half cycles only go once every closed cycle has, and if that's still not enough, the restore fails with `:no_room`.

Rougher times take fewer bits. A restore that's given a `tick` rounds the times down to it first, and only tallies cycles if the log still doesn't fit. The demo's wagon keeps 1,504 of its 2,530 cycles in 8 KiB when they're timed to the second, and 2,027 when they're timed to the hour. The log has the new tick from then on, but the clock, a screen's wait and the outages still count sample periods.

**Choose a multiple of the log's tick.** With a tick of 10, a reversal that reads 10 came at any time from 10 to 19, so with a tick of 15 it could belong at 0 or at 15. Rather than guess, the restore fails with `:uncertain_times`. A tick that's no multiple only works if it leaves no reversal in doubt, as in an empty log.

### Speed

demo/season.stet logs the wagon's 777.6 million readings, and saves, restores, replays and counts them at the end of each day. These are its times on a shared Xeon server with AVX-512, where they vary by a quarter from run to run. With only AVX2, logging takes about 0.15 s longer.

| Log | One reading at a time | 100 at a time | All 90 downloads |
|-|-:|-:|-:|
| 16 KiB | 1.1 s | 0.5 s | 0.01 s |
| 256 KiB | 1.2 s | 0.6 s | 0.2 s |

demo/benchmark.stet gives these times for each reading, in 16 KiB.

| Signal | Readings that are reversals | `add` | `add_all`, an hour at a time |
|-|-:|-:|-:|
| A clean 2 Hz wave | 4% | 0.8 ns | 0.3 ns |
| The wagon, with a noisy gauge | 40% | 1.2 ns | 0.8 ns |
| White noise | 67% | 2.6 ns | 2.4 ns |

- With a screen and a healthy gauge, `add` takes 1.3 to 1.8 times as long, and `add_all` up to 1.4 times. Batches of 2 to 16 readings can take up to three times as long.
- A log of a few hundred bytes has no backlog, and a skip or a screened reading empties it. Without its help, the wagon takes 12 to 14 ns a reading.
- The call that finds the log full takes roughly 0.1 ms for 16 KiB, and a question usually takes a microsecond or two to empty the backlog.
- A restore that has to tally takes up to about 5 s for a log of 16 MiB.

### Memory

- A new log takes `bytes` of heap, and a backlog of at most half as much again, up to 8 KiB, and two bytes more. It never grows.
- The log itself is about 4 KB, of which the screen, the outages and the loss are under 1 KiB.
- The call that handles the backlog, and any question, needs about 20 KB of stack, and at most 24 KiB.
- `cutoff()`, the two tallied counts and `replay` take no heap. A histogram and `outages()` take only their lists.
- `kept_cycles()` takes its two lists, and a stack of the open reversals.
- `save()` takes its result, one temporary copy of the packed reversals, and at most 4 KiB more.
- `restore()` takes the new log, one temporary copy of the packed reversals, and up to 1 KiB more, with or without a new tick.
