# strainlog

Keeps months of a freight wagon's strain readings in a small, fixed amount of memory.

The log keeps only peaks and valleys, bit-packed with rough times, and pairs them into cycles by rainflow counting. When space runs low, it removes the smallest closed cycles and tallies them in a histogram. The range of the largest one removed is the **cutoff**. Every larger cycle stays, with its exact peak and valley and in its original order, so the log can be replayed on a test rig or in a crack growth model.

## Using it

Add the package to your program with `stet add PATH/TO/THIS/FOLDER wagon/strainlog`.

```stet
import wagon/strainlog { StrainLog }

fn main() {
  // 64 bytes for reversals, with times rounded down to 10 readings.
  var log = StrainLog.new(64, tick: 10)

  // A load and an unload, with a lot of vibration in between.
  log.add_all([0, 250, 500])
  for _ in 0..1000 { log.add_all([395, 405]) }
  log.add(-40)
  log.add(0)

  downloaded = StrainLog.restore(log.save())
  for reversal in downloaded.replay() { Console.print("{reversal.strain} at {reversal.time}") }
  Console.print("{downloaded.tallied_count()} cycles of up to {downloaded.cutoff()} were tallied")
}
```
```text
0 at 0
500 at 0
-40 at 2000
0 at 2000
1000 cycles of up to 10 were tallied
```

| Call | What it does |
|-|-|
| `StrainLog.new(bytes, tick)` | Makes a log. It takes `bytes` of heap, once, and about 1.4 KB for itself |
| `add(strain)`, `add_all(readings)` | Record i16 readings, taken at a steady rate |
| `skip(periods)`, `now` | Move and read the clock, which counts sample periods |
| `replay()` | Iterates over the surviving reversals |
| `kept_cycles()` | Pairs them into closed cycles and open half cycles |
| `cutoff()`, `tallied_count()`, `histogram()` | Describe the cycles that were removed |
| `save()`, `StrainLog.restore(saved, bytes)` | Convert to and from checksummed bytes. Pass `bytes` to carry on logging |

Only closed cycles can be removed. If the memory fills with swings that haven't closed, `add` fails with `:full`. In 16 KiB, that takes thousands of swings in a row that only grow or only shrink. Call `skip(1)` to keep the clock right, and carry on: a reading that closes a cycle is always accepted.

## The demo

demo/main.stet logs 90 days of a simulated wagon at 100 Hz in 16 KiB.

    $ stet build demo/main.stet -o tmp/demo && tmp/demo
    777,600,000 readings in 13,942 bytes
    Kept     2,530 cycles
    Tallied  155,967,061 of up to 166 microstrain
    The replay holds at least 77% of the fatigue damage, and begins:
      day 1 00:00   122
      day 1 04:00   120
      day 1 06:16   645
      ...

## Speed

A reading that isn't a reversal costs a few compares and stores. demo/benchmark.stet, which is built in the same way, gave these times for each of 777.6 million readings on a Xeon server.

| Signal | Readings that are reversals | `add` | `add_all` |
|-|-:|-:|-:|
| A clean 2 Hz wave | 4% | 1.9 ns | 0.4 ns |
| The wagon, with a noisy gauge | 40% | 14 ns | 3.3 ns |
| White noise | 67% | 19 ns | 6.0 ns |

The call that finds the log full rewrites it in place, which takes up to about 1 ms for 16 KiB.

## What's proved and what's tested

These are proved, for calls that return:
- `add`, `add_all`, `skip` and each step of a replay never allocate.
- An `add` that's refused changes nothing.
- When the stack takes a reversal, its size plus twice its tally goes up by exactly one, however many cycles are removed.
- The rule for a closed cycle accepts just the pairs that lie within their neighbors, and the vector code's rule agrees with it.
- The swing that's left by removing a cycle needs no more bits than the three that it replaces.
- The bin that's chosen for a range contains it, and its edges are within an eighth of that range of each other.
- In the vector code, a trend carries across equal readings, and no two cycles that are picked together share a reversal.

The promises about a whole log are only tested: cycles above the cutoff are exact, kept and tallied cycles add up, the extremes survive, and the order is kept. tests/rules.tests checks them against the three-point method of ASTM E1049 on generated histories, and test/months.stet checks the first two on the full 90 days. Packing, saving and the refusal of damaged bytes are only tested too. Many indexes and ranges inside the package are checked at run time.
