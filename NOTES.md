# Notes

## Open questions
None.

## Rules that must always hold
Rules 1 to 4 are about the readings that were logged, by any call, and so not refused, screened out or lost.

1. Every cycle or half cycle larger than the reported cutoff is in the replay, with its exact peak and valley.
2. No cycle is lost or counted twice: the kept and the tallied ones add up to the original count, for whole and half cycles separately.
3. The highest and the lowest strain are always in the replay, and a new one that passes the screen is never refused or lost for lack of room.
4. The replay has only real reversals, in the order they happened, each with its time to within a tick. That's the tick that the log has now.
5. No reading vanishes unreported. Each one that isn't refused is logged, or counted in exactly one listed outage, whose times and strains enclose it, or counted in the loss, and only one of these. A screened or lost reading leaves the replay, the cutoff and the histograms just as a skipped period would. `add_lossy` and `add_all_lossy` refuse none within the clock's limit.
6. Closed cycles are removed smallest first, and none until space has run low. A half cycle is only removed if it can never close, and a reading or a restore would otherwise have no room. Within those limits, a restore raises the cutoff no higher than it has to, and it never lowers it.
7. Holding readings back changes no answer, and delays no refusal. Asking a question changes no later answer. Nor does saving and restoring without `bytes` or `tick`, in a log of up to 16 MiB.
8. The same readings are screened out, and the same outages listed, however they're batched, and whenever the log is questioned, or saved and restored. The exception is a nearly full log, which may refuse or lose other readings if they're batched differently, or if it's restored into other memory. That can join or split outages.
9. The log's memory never grows, however long it runs. No question copies the log, apart from the one copy of its packed reversals that `save` makes.
10. A log's own save is never refused as damaged.
11. No call panics or loops forever, even `restore` of forged bytes. An argument that's out of range, running out of heap or stack, or the closure that's given to `replay` can still stop the caller.

## Other rules
- A swing is a closed cycle if it's no larger than the swings on both sides of it. Ties close.
- The first and the newest reading count as reversals. The newest is always in the replay, and so is the first until a half cycle is tallied.
- A run of equal readings is dated by its last.
- If a strain, even the highest or lowest, is reached twice with only removed cycles in between, one of the two times is kept.
- A small cycle that only the newest reading has closed stays in the replay until the strain next turns, or the log is restored into too little memory to hold it as it is.
- Each time space runs out in logging, the log removes the closed cycles up to the range that's an eighth of the way up its swings, counting from the smallest closed one.
- When it tallies half cycles, a log takes those that it needs, and then one more for each eight reversals that were packed, as far as the swings keep growing. A restore takes only those that it needs. If all the growing swings would make too little room, none is tallied.
- `add_all` may run out of space a little later than `add`, and may keep the other of two equal strains. So the cutoff and some times can depend on how the readings were batched.
- The histogram counts by range alone. Each range below 16 has its own bin, and each doubling after that has eight. In both histograms, the bin that has the cutoff ends there.
- The clock stops at 2^56 - 1 sample periods.
- Only a logged reading ends an outage, so one goes on across a skip or a change of screen. A 17th outage that's merged as it begins goes on as part of the merged one.
- Setting the screen that a log already has counts as replacing it.
- A save places each reversal within one of its ticks, and before its clock. A new tick leaves a reversal in doubt if one begins partway through that stretch, even for a reversal that the restore would then have tallied.
- A log with a loss is saved as `SLG4`. Any other is saved as `SLG3` if it has a screen or an outage, and otherwise as `SLG2`. A restore fails with `:not_a_log` unless its input starts with one of these or `SLG1`.
- A save is refused as damaged, even with a good checksum, in these cases:
  - It has too few readings for its contents, which take one for each reversal and each tallied half cycle, and two for each whole one.
  - It has a half cycle above its cutoff.
  - It has a reversal in the future, even if a new tick would round that into the past.
  - Its screen couldn't be set, or its wait began in the future.
  - Its outages or its loss couldn't have happened, since they end in the future or have more readings than periods, or the outages overlap.
