# strainlog

Keeps months of a freight wagon's strain readings in a small, fixed amount of memory.

The log keeps only peaks and valleys, bit-packed with rough times, and pairs them into cycles by rainflow counting. When space runs low, it removes the smallest closed cycles and tallies them in a histogram. The range of the largest one removed is the **cutoff**. Every larger cycle stays, with its exact peak and valley and in its original order, so the log can be replayed on a test rig or in a crack growth model.

## Using it

Add the package to your program with `stet add PATH/TO/THIS/FOLDER wagon/strainlog`.

```stet
import wagon/strainlog { StrainLog }

fn main() {
  // 64 bytes for reversals, with times rounded down to 10 readings.
  var log = StrainLog.new(64, tick: 10)

  // A load and an unload, with a lot of vibration in between.
  log.add_all([0, 250, 500])
  for _ in 0..1000 { log.add_all([395, 405]) }
  log.add(-40)
  log.add(0)

  var downloaded = StrainLog.restore(log.save())
  downloaded.replay(reversals => {
    for reversal in reversals { Console.print("{reversal.strain} at {reversal.time}") }
  })

  Console.print("{downloaded.tallied_count()} cycles of up to {downloaded.cutoff()} were tallied")
}
```
```text
0 at 0
500 at 0
-40 at 2000
0 at 2000
1000 cycles of up to 10 were tallied
```

| Call | What it does |
|-|-|
| `StrainLog.new(bytes, tick)` | Makes a log. It takes `bytes` of heap and a backlog of up to 8,194 more, once, and about 4 KB for itself |
| `tick()` | Reads the tick, in sample periods |
| `add(strain)`, `add_all(readings)` | Record i16 readings, taken at a steady rate |
| `add_lossy(strain)`, `add_all_lossy(readings)` | Do the same, but carry on when the log is full |
| `loss()` | Describes the readings that those two had no room for, if any |
| `skip(periods)`, `now` | Move and read the clock, which counts sample periods |
| `set_screen(screen)`, `remove_screen()`, `screen()` | Set or replace, remove and read the screen, which keeps out a faulty gauge's readings |
| `outages()`, `screened_count()` | Describe the readings that were screened out |
| `replay(reversals => …)` | Lends a closure an iterator over the surviving reversals, and returns what the closure does |
| `kept_cycles()` | Pairs them into closed cycles and open half cycles |
| `cutoff()`, `tallied_count()`, `histogram()` | Describe the whole cycles that were removed. The cutoff covers half cycles too |
| `tallied_half_count()`, `half_histogram()` | Describe the half cycles that were removed, with the same bin edges |
| `save()`, `StrainLog.restore(saved, bytes, tick)` | Convert to and from checksummed bytes. Pass `bytes` to change the log's size, `tick` to change its tick, or both. If the bytes are too few, the cutoff rises just until the log fits. Once every closed cycle is tallied, half cycles go too |

The calls from `replay` to `save` need a log that can be changed, such as a `var` or an `edit` parameter, because each first takes in the readings that are waiting. That changes no later answer. It's also why `replay` takes a closure, since a call that changes a log can't return a borrow of it. For a list, write `log.replay(all => all.list())`.

There's one cutoff for the whole log, and it never comes down. Every later cycle up to the cutoff is tallied as it closes, even if there's room again. So a history of equal cycles ends up almost all in the histogram: 16 KiB keeps 3,000 of them, but only one of 4,000. A long ramp, or a faulty gauge that isn't screened out, can also lift the cutoff above every real cycle that follows.

The memory can fill with swings that haven't closed. In 16 KiB, that takes thousands that keep growing or shrinking, not counting smaller cycles between them. By then every closed cycle has been tallied, however large.

- The oldest swing can never close if it's smaller than the next. So rather than refuse a reading, the log tallies such swings as **half cycles**, oldest first. Each takes its first reversal out of the replay, and raises the cutoff to its range if that's lower. The log takes as many as it needs, and up to an eighth of its swings more.
- If too few swings are growing, a turn that closes no cycle fails with `:full` and changes nothing, and `add_all` stops at that reading. A reading that closes a cycle is always accepted, and so is a new highest or lowest strain. To carry on, log with `add_lossy` or `add_all_lossy` instead, as below.

A restore ends with the lowest cutoff at which the log fits, and never one below the save's. All the closed cycles up to that cutoff go, so equal cycles go all at once.

A save records the log's `bytes`, and `restore` carries on in that much memory unless it's given another size. So that forged bytes can't demand any amount, it takes on its own no more than 16 MiB or the save's length, whichever is larger. Pass `bytes` to restore a larger log in full. An older save, which starts with `SLG1`, has no size in it, and gets only its own length.

## Carrying on when the log is full

A logger that can't stop should use `add_lossy` and `add_all_lossy`. A reading that the log has no room for is then **lost**, and the log says what's missing.

```stet
import wagon/strainlog { StrainLog }

fn main() {
  var log = StrainLog.new(64)

  // A ring-down that's too long for 64 bytes, and then a heavy load.
  ring_down = List.filled_by(60, i => i16(if i % 2 == 0 { 1100 - i } else { i - 1100 }))
  log.add_all_lossy(ring_down + [5000])

  for reversal in log.replay(all => all.list()).last_items(2) {
    Console.print("{reversal.strain} at {reversal.time}")
  }

  if log.loss() is some(loss) {
    Console.print("{loss.count} readings lost from {loss.first} to {loss.last}")
    Console.print("  with strains from {loss.lowest} to {loss.highest}")
  }
}
```
```text
-1049 at 51
5000 at 60
7 readings lost from 53 to 59
  with strains from -1047 to 1046
```

**Cycles among lost readings are in neither the replay nor the histograms,** whatever the cutoff. So read the loss at the depot.

- A lost reading moves the clock by one, and leaves the replay, the cutoff and the histograms as a skip would. It neither joins nor ends an outage, and a screen measures the next step from it.
- A batch carries on past it. These calls only fail with `:out_of_time`, at the clock's limit.
- A log has one loss for its whole life, so it can span readings that were logged. Its times are exact whatever the tick. A reading that `add` or `add_all` refused isn't in it.
- A save keeps the loss, whatever size or tick it's restored with. An older save opens with none.

## Trading times for cycles

Rougher times take fewer bits. A restore that's given a `tick` rounds the times down to it first, and only tallies cycles if the log still doesn't fit. The demo's wagon keeps 1,504 of its 2,530 cycles in 8 KiB when they're timed to the second, and 2,027 when they're timed to the hour.

```stet
import wagon/strainlog { StrainLog }

fn main() {
  var log = StrainLog.new(4096, tick: 1)
  for i in 0..100 {
    for strain in [0, i16(100 + 37 * i % 100)] {
      log.add(strain)
      log.skip(99_999)
    }
  }

  for tick in [log.tick(), 1_000_000 * log.tick()] {
    var small = StrainLog.restore(log.save(), bytes: 400, tick: tick)
    Console.print("A tick of {small.tick()} keeps {small.replay(all => all.count())} reversals")
  }
}
```
```text
A tick of 1 keeps 122 reversals
A tick of 1000000 keeps 200 reversals
```

The log has the new tick from then on, for later readings and in its saves. The clock, a screen's wait and the outages still count sample periods, and stay exact.

**Choose a multiple of the log's tick.** A save only knows which of its ticks each reversal was in. With a tick of 10, one that reads 10 came at any time from 10 to 19, so with a tick of 15 it could belong at 0 or at 15. Rather than guess, the restore fails with `:uncertain_times`. A tick that's no multiple, or a shorter one, only works if it leaves no reversal in doubt, as in an empty log.

## Screening out a faulty gauge

A new log believes every reading. A **screen** keeps out those that can't be real, and lists them as **outages**.

```stet
import wagon/strainlog { Screen, StrainLog }

fn main() {
  var log = StrainLog.new(1000)
  log.set_screen(Screen { lowest: -1000, highest: 1000, step: 300, wait: 2 })
  log.add_all([0, 200, 100, 5000, 100, 120, 140, 160, 50])

  for reversal in log.replay(all => all.list()) {
    Console.print("{reversal.strain} at {reversal.time}")
  }

  for outage in log.outages() {
    Console.print("{outage.count} readings screened out from {outage.first} to {outage.last}")
    Console.print("  with strains from {outage.lowest} to {outage.highest}")
  }
}
```
```text
0 at 0
200 at 1
100 at 2
160 at 7
50 at 8
4 readings screened out from 3 to 6
  with strains from 100 to 5000
```

**A screen can't tell a fault from a load.** A fault that stays within the screen is logged as real, and a real load beyond it, such as a hard shunting blow, appears only in an outage. So read the outages at the depot.

- A reading is bad if it's below `lowest` or above `highest`, or more than `step` from the reading one period earlier, even if that one was screened out or lost. So the 100 after the 5000 is bad too. After a skip of one period or more, there's no step to test.
- A bad reading is screened out, and so is every reading in the `wait` periods after it. Another bad one starts the wait again, and skipped periods count toward it.
- A screened reading moves the clock by one, and leaves the replay, the cutoff and the histograms as a skip would. It isn't a refusal, even in a full log, and `add_all` carries on past it.
- Setting, replacing or removing the screen ends any wait, and the next reading's step isn't tested. A screen whose lowest is above its highest fails with `:lowest_above_highest`.
- Screened readings with no logged reading between them are one outage, whose times are exact whatever the tick. The log lists 16. When a 17th begins, the two closest neighbors become one, or the oldest two on a tie. So an outage can span readings that were logged.
- A save keeps the screen, any wait, the last reading and the outages, whatever memory it's restored into. An older save opens with no screen and no outage.

## The demo

demo/main.stet logs 90 days of a simulated wagon at 100 Hz in 16 KiB.

    $ stet build demo/main.stet -o tmp/demo && tmp/demo
    777,600,000 readings in 13,947 bytes
    Kept     2,530 cycles
    Tallied  155,967,061 of up to 166 microstrain
    The replay holds at least 77% of the fatigue damage, and begins:
      day 1 00:00   122
      day 1 04:00   120
      day 1 06:16   645
      ...

Its sum of the damage charges each tallied cycle at the top of its bin, and each tallied half cycle as half of that. It covers only the readings that were logged.

## Speed

`add` and `add_all` usually just store their readings in a backlog. The log then handles up to 4,096 at once, with vector code. A reading only waits if it's sure to be accepted, and every query empties the backlog first, so the wait changes no answer.

demo/season.stet, which is built in the same way, logs the wagon's 777.6 million readings. At the end of each day it saves the log, restores it, replays it and counts its cycles. These are its times on a shared Xeon server with AVX-512, where they vary by a quarter from run to run.

| Log | By `add` | By `add_all`, 100 at a time | All 90 downloads |
|-|-:|-:|-:|
| 16 KiB | 1.1 s | 0.5 s | 0.01 s |
| 256 KiB | 1.2 s | 0.6 s | 0.2 s |

With only AVX2, logging takes about 0.15 s longer. demo/benchmark.stet gives these times for each reading, in 16 KiB.

| Signal | Readings that are reversals | `add` | `add_all`, an hour at a time |
|-|-:|-:|-:|
| A clean 2 Hz wave | 4% | 0.8 ns | 0.3 ns |
| The wagon, with a noisy gauge | 40% | 1.2 ns | 0.8 ns |
| White noise | 67% | 2.6 ns | 2.4 ns |

With a screen and a healthy gauge, those three signals take 1.3 to 1.8 times as long by `add`, and up to 1.4 times by `add_all`. Batches of 2 to 16 readings are the worst case, at up to twice as long for the wagon and up to three times for a signal that hardly turns.

A log of a few hundred bytes has no backlog, and `skip` empties it, as does a screened reading. So in such a log, or with a `skip` after every reading, the wagon takes 12 to 14 ns by `add`.

The call that finds the log full rewrites it in place, which takes roughly 0.1 ms for 16 KiB. A query such as `cutoff()` usually takes a microsecond or two to empty the backlog.

A restore that has to tally searches for its cutoff, which takes up to about 5 s for a log of 16 MiB.

## Memory

- The backlog takes at most half of `bytes`, up to 8 KiB, and two bytes more.
- The call that handles the backlog, and any query, needs about 20 KB of stack, and at most 24 KiB.
- The screen, the outages and the loss take under 1 KiB of the log itself, and no heap. `outages()` takes only its list.
- In any state of a log, `cutoff()`, the two tallied counts and `replay` take no heap, and a histogram takes only its list.
- `kept_cycles()` takes its two lists, and a stack of the open reversals.
- `save()` takes its result, one temporary copy of the packed reversals, and at most 4 KiB more.
- `restore()` takes the new log, one temporary copy of the packed reversals, and up to 1 KiB more, with or without a new tick.

## What's proved and what's tested

The proofs are of the code that ships, with its backlog, vector code and packing.

**The four promises are proved** in proved.stet. They hold for a log of any size and tick, after any mix of readings by all four calls, skips, changes of screen, queries, and saves and restores with any size and tick. They cover only the readings that were logged, so a cycle among refused, screened or lost readings is missing, whatever the cutoff. Cycles are those of the plain four-point rainflow count in core/promises.stet.
- Every closed cycle larger than `cutoff()` is in `kept_cycles()`, with its exact peak and valley, as often as it happened. So is every open swing, apart from the tallied half cycles. Those are the oldest, and none is larger than `cutoff()`.
- Kept and tallied cycles add up to the original count, for whole and half cycles separately.
- The highest and the lowest strain are in the replay.
- The replay's strains are those of real reversals, in their original order.

**The rules of the screen and the loss are proved** there too, after the same calls.
- Each reading that isn't refused is logged, or counted in exactly one listed outage, whose times and strains enclose it, or counted in the loss, and only one of these. The outages' counts add up to `screened_count()`, which is the number screened out.
- `loss()` has the number of lost readings, the exact times of the first and the last, and their lowest and highest strain. Only the two lossy calls lose one, and never a new highest or lowest strain.
- The screen stops just the readings that its rules say, and lists just those outages. Batches, queries and saves make no difference, unless they change which readings are refused or lost. core/gauge.stet states the rules.

**These are proved of logging and queries,** in strainlog.stet:
- A refused `add`, `skip` or `set_screen` changes nothing. `add_all` stops at a refusal, takes just the readings before it, and moves the clock by that many. A reading that was accepted is never refused later.
- A reading only fails with `:full` if the reversals before the newest reading have no closed cycle, and wouldn't fit in `bytes` even with every possible half cycle tallied. It's never a new highest or lowest strain, or one that the screen stops.
- `add_lossy` and `add_all_lossy` only lose a reading on those same terms, and only stop at the clock's limit.
- A call only fails with `:out_of_time` if the clock would pass its limit.
- Each histogram's counts add up to its tallied count.
- Only a restore changes the tick.
- The four calls that log, `loss`, `skip`, `tick`, `cutoff`, the tallied counts, the calls that change or read the screen, `screened_count` and each step of a replay never allocate.

**These are proved of saving and restoring,** in saved.stet and proofs/strainlog.stet:
- A save holds the log's exact times and histograms, and `restore` never calls it damaged.
- A restored log has the same clock, screen, wait, outages and loss. It only loses reversals by tallying them as cycles or half cycles.
- Its cutoff is at least the save's, and no lower such cutoff would have let it fit by tallying closed cycles. core/fitting.stet says what fits.
- It has the `bytes` and the tick that it was given, or else those of the save. Without `bytes`, it takes no more than 16 MiB or the save's length, whichever is larger.
- Rounding to a new tick changes only the times, and turns a time that was right into one that's right for the new tick. That's proved of the rounding alone, and not of the rest of the restore.
- `restore` never fails with `:uncertain_times` for a multiple of the save's tick, or for an empty log.
- `restore` only fails with `:no_room` if the save has more than 32 + `bytes` / 10 open swings from the largest one on.

**No call panics or loops forever,** even `restore` of forged bytes. `stet add` counts the package's run-time checks and calls of `panic`, but it's proved that none can be set off. Three things can still stop your program:
- An argument that's out of range, so check any that comes from outside. A tick is from 1 to 2^56 - 1, a size or a skip from 0 to 2^56, a screen's step from 0 to 65,535, and its wait 0 or more.
- Running out of heap or stack.
- The closure that you give `replay`.

**These are only tested:**
- That each reversal in a replay has the right time, to within a tick, whether or not the log has been restored.
- That a histogram has each removed cycle in the right bin, and reports that bin's edges, also after a restore. The rule that chooses a bin is proved: the bin contains the range, and its edges are at most an eighth of that range apart.
- The other limits on what's removed. A log that tallied every closed cycle would keep the four promises too.
  - The cutoff is the range of the largest cycle or half cycle removed.
  - Cycles go smallest first, and none until space runs low. Logging then raises the cutoff by an eighth of the swings.
  - Half cycles only go where a reading or a restore would be refused, and no more than an eighth of the swings beyond what's needed.
- That a full log accepts a reading that closes a cycle.
- That a screened or lost reading leaves the same times, cutoff and histograms as a skip, and that a screen changes none of those for a healthy gauge.
- That the backlog changes no answer, and so that a query changes no later one.
- That a restore succeeds whenever the log can be made to fit. In particular, with its own size and tick, a log carries on exactly as it would have.
- That where the log fits, a restore with a new tick changes only the replay's times.
- That a tick which is no multiple is accepted if it leaves no reversal in doubt.
- That an older save opens, and that damaged bytes are refused.
- The limits under Memory.

tests/rules.tests checks generated histories against the three-point method of ASTM E1049, in logs with and without a backlog. tests/answers.tests checks that the answers, refusals and saved bytes are exactly those of a plain log with no backlog, which skips the readings that a plain screen stops, and those that are lost. tests/screen.tests has worked cases of the screen, tests/loss.tests of the loss, and tests/tick.tests of a new tick. tests/memory.tests and test/stack.sh check the heap and the stack. test/week.stet checks the four promises and the times on the built code, fed singly, by the second and by the hour, and slow/months.stet does that for the full 90 days. test/ramp.stet logs the longest ramp that strains allow, test/faults.stet screens a day of a failing gauge, test/new_tick.stet changes the tick of a 16 MiB log, and test/shrink.stet restores such logs into less memory.
