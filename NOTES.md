# Notes

## Open questions
- **What should happen when memory fills with swings that haven't closed?** SPEC.md only lets closed cycles go, and a long enough run of ever smaller or ever larger swings has none. The log then refuses the reading, and breaks no rule below.
- **Is 16 bits enough for a strain?** SPEC.md gives no range. In microstrain, an i16 reaches far past the yield of steel. Raw counts from a 24-bit converter have to be scaled first.

## Rules that must always hold
1. Every cycle larger than the reported cutoff is in the replay, with its exact peak and valley.
2. No cycle is lost or counted twice: the kept and the tallied ones add up to the original count.
3. The highest and the lowest strain are always in the replay.
4. The replay has only real reversals, in the order they happened, each with its time to within a tick.
5. The log never takes more memory than it was given, however long it runs.
6. Only closed cycles are removed, smallest first, and none until space has run low.
