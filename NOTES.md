# Notes

## Open questions
- **Is it acceptable that `replay` takes a closure?** To stay within 4 KiB it has to change the log, and Stet doesn't let such a call return an iterator that borrows the log. So `log.replay().list()` is now `log.replay(all => all.list())`, and the compiler points out each old call. Keeping the old form would take a second implementation of the whole log that only reads.
- **What should happen when memory fills with swings that haven't closed?** SPEC.md only lets closed cycles go, and a long enough run of ever smaller or ever larger swings has none. Such a run first pushes out every closed cycle, however large. The log then refuses each turn until a reading closes a cycle. If every swing in it is larger than the one before, no reading ever can, so it refuses every later turn, even to a new extreme. In 16 KiB, about 5,500 such swings do that, as a ramp on a test rig might. The alternative is to tally the smallest open swings as half cycles, which would keep the log going but loosen the rule that only closed cycles go.
- **Should the cutoff ever come down?** It doesn't. Once a range has been removed, every cycle up to that range is tallied as it closes, even if there's room again. So one cutoff describes the whole log, but a history of identical cycles ends up almost all in the histogram: 16 KiB keeps 3,000 of them, but only one of 4,000. An hour of a faulty gauge can also lift the cutoff above every real cycle that follows. The alternative is a cutoff for each stretch of time.
- **Is 16 bits enough for a strain?** SPEC.md gives no range. In microstrain, an i16 reaches far past the yield of steel. Raw counts from a 24-bit converter have to be scaled first.
- **Can the logger spare the memory that speed takes?** The tuning ticket puts time first, so a log has a backlog of up to 8 KiB beyond `bytes`, and some calls need about 20 KB of stack. Halving `max_readings` in core/funnel.stet saves 4 KiB and 6 KB of those, and makes logging 5 to 10% slower.

## Rules that must always hold
These are about the readings that the log accepted.

1. Every cycle larger than the reported cutoff is in the replay, with its exact peak and valley.
2. No cycle is lost or counted twice: the kept and the tallied ones add up to the original count.
3. The highest and the lowest strain are always in the replay.
4. The replay has only real reversals, in the order they happened, each with its time to within a tick.
5. The log's memory never grows, however long it runs.
6. Only closed cycles are removed, smallest first, and none until space has run low.
7. Holding readings back changes no answer, and delays no refusal.
8. No call panics or runs forever, whatever it's given.
9. A log's own save is never refused as damaged.
10. Asking a question changes no later answer. Nor does saving and restoring without `bytes`, in a log of up to 16 MiB.
11. No question copies the log, apart from the one copy of its packed reversals that `save` makes.

## Other rules
- A swing is a closed cycle if it's no larger than the swings on both sides of it. Ties close.
- The first and the newest reading count as reversals, and are always in the replay.
- A run of equal readings is dated by its last.
- If a strain, even the highest or lowest, is reached twice with only removed cycles in between, one of the two times is kept.
- A small cycle that only the newest reading has closed stays in the replay until the strain next turns, or the log is restored into too little memory to hold it as it is.
- Each time space runs out, the log removes the closed cycles up to the range that's an eighth of the way up its swings, counting from the smallest closed one.
- `add_all` may run out of space a little later than `add`, and may keep the other of two equal strains. So the cutoff and some times can depend on how the readings were batched.
- A save is refused as damaged, even with a good checksum, if it has too few readings for its contents: one for each reversal, and two for each tallied cycle.
- The histogram counts by range alone. Each range below 16 has its own bin, and each doubling after that has eight.
- The clock stops at 2^56 - 1 sample periods, and calls that would pass that fail with `:out_of_time`.
