# Notes

## Open questions
None.

## Rules that must always hold
Rules 1 to 4 are about the readings that were logged, by any call, and so not refused, screened out or lost.

1. Every cycle or half cycle larger than the reported cutoff is in the replay, with its exact peak and valley.
2. No cycle is lost or counted twice: the kept and the tallied ones add up to the original count, for whole and half cycles separately.
3. The highest and the lowest strain are always in the replay, and a new one that passes the screen is never refused or lost for lack of room.
4. The replay has only real reversals, in the order they happened, each with its time to within a tick. That's the tick that the log has now.
5. The log's memory never grows, however long it runs.
6. Closed cycles are removed smallest first, and none until space has run low. A half cycle is only removed if it can never close, and a reading or a restore would otherwise have no room.
7. Holding readings back changes no answer, and delays no refusal.
8. No call panics or runs forever, whatever it's given.
9. A log's own save is never refused as damaged.
10. Asking a question changes no later answer. Nor does saving and restoring without `bytes` or `tick`, in a log of up to 16 MiB.
11. No question copies the log, apart from the one copy of its packed reversals that `save` makes.
12. No reading vanishes unreported. Each one that isn't refused is logged, or counted in exactly one listed outage, whose times and strains enclose it, or counted in the loss, and only one of these. `add_lossy` and `add_all_lossy` refuse none within the clock's limit.
13. The same readings are screened out, and the same outages listed, however they're batched, and whenever the log is questioned, or saved and restored.
14. A screened or lost reading leaves the replay, the cutoff and the histograms just as a skipped period would.
15. A restore never raises the cutoff higher than it has to, given rule 6, and never lowers it.

## Other rules
- A swing is a closed cycle if it's no larger than the swings on both sides of it. Ties close.
- The first and the newest reading count as reversals. The newest is always in the replay, and so is the first until a half cycle is tallied.
- A run of equal readings is dated by its last.
- If a strain, even the highest or lowest, is reached twice with only removed cycles in between, one of the two times is kept.
- A small cycle that only the newest reading has closed stays in the replay until the strain next turns, or the log is restored into too little memory to hold it as it is.
- Each time space runs out in logging, the log removes the closed cycles up to the range that's an eighth of the way up its swings, counting from the smallest closed one.
- When it tallies half cycles, a log takes those that it needs, and then one more for each eight reversals that were packed, as far as the swings keep growing. A restore takes only those that it needs. If all the growing swings would make too little room, none is tallied.
- `add_all` may run out of space a little later than `add`, and may keep the other of two equal strains. So the cutoff and some times can depend on how the readings were batched.
- A save is refused as damaged, even with a good checksum, if it has too few readings for its contents: one for each reversal and each tallied half cycle, and two for each whole one. So is one with a half cycle above its cutoff.
- A restore that's given a tick rounds the times down to it before it tallies anything. Where the log fits, only the replay's times change. The clock, a wait and the outages stay in sample periods.
- A save places each reversal within one of its ticks, and before its clock. A restore fails with `:uncertain_times` if a new tick begins partway through that stretch, even for a reversal that it would then have tallied. An empty log takes any tick.
- A save with a reversal in the future is damaged, even if a new tick would round that into the past.
- The histogram counts by range alone. Each range below 16 has its own bin, and each doubling after that has eight. In both histograms, the bin that has the cutoff ends there.
- The clock stops at 2^56 - 1 sample periods, and calls that would pass that fail with `:out_of_time`.
- A reading that's refused is never the one that a step is measured from, and doesn't end an outage. A screen that's refused doesn't end a wait.
- Rule 13 is about the readings that weren't refused. A nearly full log may refuse or lose other readings if they're batched differently, or if it's restored into other memory. That can join or split outages, since a lost reading ends none.
- Only a logged reading ends an outage, so one goes on across a skip, a lost reading or a change of screen. A 17th outage that's merged as it begins goes on as part of the merged one.
- Setting the screen that a log already has counts as replacing it.
- A log with a loss is saved as `SLG4`. Any other is saved as `SLG3` if it has a screen or an outage, and otherwise as `SLG2`, so older programs can read it.
- A save is also refused as damaged if its screen couldn't be set, its wait began in the future, or its outages couldn't have happened: they overlap, end in the future, or have more readings than periods. The same goes for its loss.
