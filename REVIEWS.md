# Reviews

## 2027-01-08, at a6f119b
**No bug found.**

### What was tried
All of it went through a separate program that added the package with `stet add`, built on a machine with AVX-512.

- About 8,000 random histories, with 230 million readings, against a rainflow count and a screen written afresh in Python. They had noise, waves, ramps, ring-downs, plateaus, many ties and both ends of i16, in logs of 0 to 64 KiB, with batches, skips, screens, refusals, and restores to other sizes and ticks. The cycles, their order, each reversal's time, the cutoff, both histograms and the outages were all right.
- A twin of each log was questioned, saved and restored at random. It gave the same refusals, answers and saved bytes.
- A save cut at every length, with each bit flipped, doubled or padded was always refused. Of 30,000 forged with a good checksum, each was refused or gave a log that carried on.
- The clock's limit, the longest tick and wait, older saves, times at sizes up to 4 MiB, README.md's three examples and the demo.

The limits under Memory, and machines without AVX-512, weren't tried.

### For the owner to decide
None of these breaks a rule, and most are deliberate, but each could hurt a user. The worst is first.

1. **A ring-down can stop a log until a large load comes.** In 16 KiB with a tick of 100, add the 7,000 readings 8000, -7999, 7998 and so on. The last 603 are refused. So are all of the next 100,000, a wave of ±300, with `skip(1)` after each as README.md advises. A reading of 2000 gets it going again. The cutoff stays 0, and nothing in the log or its save counts the refusals, so the depot can't tell them from a wagon asleep in a siding.
2. **One fault can cost all later detail.** In 16 KiB with no screen, 4,000 pairs of 32767, -32768 lift the cutoff to 65,535 for good. After 5,000 more readings of noise within ±3,000, the replay has 23 reversals and no closed cycle. Equal cycles go all at once in a restore too: 3,000 pairs of 0, 500 make a save of 15,022 bytes, and restored into 14,822 it keeps none of its 2,999 cycles.
3. **A save can be longer than `bytes`,** which matters if the size was chosen for a radio link. An 8,192-byte log of noise gave a save of 8,371 bytes, or 8,439 with outages. The most seen was 757 bytes over. README.md gives no limit on a save's length.
4. **The skip after a refusal lets a spike past the screen.** In 64 bytes, with a screen of ±30,000, a step of 2,500 and no wait, add 1100, -1099 and so on until the 54th is refused. Call `skip(1)`, and add 20000. No step is tested after a skip, so it's logged, and stays as the highest strain.
5. **Some restores shrink a log without saying so,** and a caller can't read a log's size to find out. A 32 MiB log comes back with 16 MiB. An `SLG1` save of 0, 500, 0 comes back with 21 bytes, and then tallies 998 of the cycles in 1,000 pairs of 100, 300.
6. **Some ticks are refused,** as NOTES.md's open question says. A reversal at 19, saved with a tick of 10, can't be restored with a tick of 15 or 1. The refusals were exactly those that NOTES.md describes, and taking those ticks would give wrong times.
7. **A log that's nearly full of shrinking swings can be slow.** Fill 100,000 bytes with 32767, -32767, 32766, -32766 and so on, to four readings short of a refusal. Then add the pairs -15000, -15000 + i, for i from 1 to 29,999. That takes 18 s, or 3 s in 16 KiB. A hundred readings short, it takes 0.5 s. A real wagon is unlikely to do this.
8. **The demo's damage sum leaves out `half_histogram()`.** A caller who copies it would undercount a log that has tallied half cycles. This one was read, and not run.

NOTES.md's rule 8 says that no call panics, whatever it's given. A tick of 0, a negative size or skip, or a step of 70,000 stops the caller at its own line, since those are outside the arguments' types. `StrainLog.new` with 2^50 bytes stops it for lack of memory.
