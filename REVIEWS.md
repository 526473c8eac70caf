# Reviews

## 2027-01-08, at a6f119b
**No bug found.**

### What was tried
All of it went through a separate program that added the package with `stet add`, built on a machine with AVX-512.

- About 8,000 random histories, with 230 million readings, against a rainflow count and a screen written afresh in Python. They had noise, waves, ramps, ring-downs, plateaus, many ties and both ends of i16, in logs of 0 to 64 KiB, with batches, skips, screens, refusals, and restores to other sizes and ticks. The cycles, their order, each reversal's time, the cutoff, both histograms and the outages were all right.
- A twin of each log was questioned, saved and restored at random. It gave the same refusals, answers and saved bytes.
- A save cut at every length, with each bit flipped, doubled or padded was always refused. Of 30,000 forged with a good checksum, each was refused or gave a log that carried on.
- The clock's limit, the longest tick and wait, older saves, times at sizes up to 4 MiB, README.md's three examples and the demo.

The limits under Memory, and machines without AVX-512, weren't tried.

### For the owner to decide
None of these breaks a rule, and most are deliberate, but each could hurt a user. The worst is first.

1. **A ring-down can stop a log until a large load comes.** In 16 KiB with a tick of 100, add the 7,000 readings 8000, -7999, 7998 and so on. The last 603 are refused. So are all of the next 100,000, a wave of ±300, with `skip(1)` after each as README.md advises. A reading of 2000 gets it going again. The cutoff stays 0, and nothing in the log or its save counts the refusals, so the depot can't tell them from a wagon asleep in a siding.
2. **One fault can cost all later detail.** In 16 KiB with no screen, 4,000 pairs of 32767, -32768 lift the cutoff to 65,535 for good. After 5,000 more readings of noise within ±3,000, the replay has 23 reversals and no closed cycle. Equal cycles go all at once in a restore too: 3,000 pairs of 0, 500 make a save of 15,022 bytes, and restored into 14,822 it keeps none of its 2,999 cycles.
3. **A save can be longer than `bytes`,** which matters if the size was chosen for a radio link. An 8,192-byte log of noise gave a save of 8,371 bytes, or 8,439 with outages. The most seen was 757 bytes over. README.md gives no limit on a save's length.
4. **The skip after a refusal lets a spike past the screen.** In 64 bytes, with a screen of ±30,000, a step of 2,500 and no wait, add 1100, -1099 and so on until the 54th is refused. Call `skip(1)`, and add 20000. No step is tested after a skip, so it's logged, and stays as the highest strain.
5. **Some restores shrink a log without saying so,** and a caller can't read a log's size to find out. A 32 MiB log comes back with 16 MiB. An `SLG1` save of 0, 500, 0 comes back with 21 bytes, and then tallies 998 of the cycles in 1,000 pairs of 100, 300.
6. **Some ticks are refused,** as NOTES.md's open question says. A reversal at 19, saved with a tick of 10, can't be restored with a tick of 15 or 1. The refusals were exactly those that NOTES.md describes, and taking those ticks would give wrong times.
7. **A log that's nearly full of shrinking swings can be slow.** Fill 100,000 bytes with 32767, -32767, 32766, -32766 and so on, to four readings short of a refusal. Then add the pairs -15000, -15000 + i, for i from 1 to 29,999. That takes 18 s, or 3 s in 16 KiB. A hundred readings short, it takes 0.5 s. A real wagon is unlikely to do this.
8. **The demo's damage sum leaves out `half_histogram()`.** A caller who copies it would undercount a log that has tallied half cycles. This one was read, and not run.

NOTES.md's rule 8 says that no call panics, whatever it's given. A tick of 0, a negative size or skip, or a step of 70,000 stops the caller at its own line, since those are outside the arguments' types. `StrainLog.new` with 2^50 bytes stops it for lack of memory.

## 2027-01-08, second review, at e6c078c
**No bug found.**

### What was tried
This review looked where the first didn't, again through programs that weren't committed.

- **Other builds.** 6,000 random histories, with 170 million readings, gave the same answers and saved bytes with AVX-512, with `--no-avx512`, with `--dev`, which has no vector code, and with `--min`. So did 60 of them under Valgrind, which reported nothing. The tests pass as Wasm.
- **Earlier versions.** Those histories that the code before the last ticket, or before the screen, could run gave the same answers there. 3,000 saves written by three earlier versions, two thirds of them `SLG1`, opened with the right contents, with and without a new tick. Saved again, they all opened in the code before the screen. The demo's season logs as fast as before the last ticket.
- **When things are removed or refused,** which is only tested. 3,000 logs of 0 to 600 bytes were checked after every reading, against a Python model of the room that swings take. Nothing was tallied early, and each of 143,000 refusals was due. Of 60,000 restores, just those that couldn't fit failed, and none took a half cycle too many.
- **The limits under Memory.** The heap kept within them in logs of 0 bytes to 1 MiB, with ramps, ring-downs, outages and new ticks. The compiler puts the stack at 20,512 bytes on x86-64, and 20,032 on arm64.
- **Times** for 13 shapes of signal, each of 20 million readings, in logs of up to 20 MiB.
- **Use as a package:** `stet prove deps` and `stet release` in a caller, a replay closure that fails, and replaying one log into another.

No arm64 code was run.

### For the owner to decide
None of these is among the eight above. The worst is first.

1. **A restore can tally many more cycles than it has to.** It goes up by an eighth of the swings at a time, and open swings count toward that eighth. The ticket's figures include this, so it isn't called a bug. But README.md lists "no more is removed than has to be" as tested, and the tests allow that step.
   - The demo's wagon keeps 1,320 cycles in 8 KiB, with a cutoff of 190. A cutoff of 183 would fit too, and keep 1,504 with their seconds.
   - In 16 KiB, add the 3,000 readings 8000, -7999, 7998 and so on, then the pairs 1000, 1000 - i for i from 200 down to 1, and then 1001. Restored into 10,214 bytes, it keeps all 200 cycles. In 10,213 it keeps none, though 199 would fit.
2. **A refusal drops the rest of a batch, even a new highest strain.** In 64 bytes, give `add_all` the 60 readings 1100, -1099 and so on, followed by 5000. On `:full`, call `skip(1)` and carry on, as README.md says. The clock reads 54 instead of 61, and the highest strain is 1100. A caller has to send the rest of the batch again, from the change in `now`. The comment on `add_all` gives that count, but README.md's advice doesn't mention it.
3. **A brief fault that repeats can screen out everything.** Take the benchmark's wait of 100, and a wave of ±200 in which every hundredth reading is 32767. Each spike starts the wait again, so 99,901 of 100,000 readings are screened out, though only 2% were bad. No call fails, and only the outages show it.
4. **A screen can hide the largest load, and keep a false one,** as README.md warns. Take a screen of ±2,000, with a step of 300 and a wait of 2.
   - The blow 0, 250, 900, 1500, 900, 250, 0 is replayed with a peak of 250, and the cutoff stays 0.
   - A gauge that jumps from 100 to 1900 for six readings is logged with a peak of 1900, between two outages.
   - Once outages merge, even they can lose a blow's time. A reading of 2500 on one day, and one of -32768 on each of the next 16, left the first two as one outage a day long.
5. **Batching can change the cutoff by a lot.** NOTES.md says that it can depend on the batches. It did in 94 of 3,000 histories. In one, with no refusal, `add` left a cutoff of 9,602 and 111 cycles in 4 KiB, and `add_all` left 5,838 and 233. So two loggers on one gauge needn't agree.
6. **A caller that says `must not panic` can't be released,** although README.md says that no call panics. `stet release` refuses its calls of `add`, `add_all`, `save` and `restore`, and its reading of a replay. A `claim never panics` on a caller's function that calls `add` is proved.
7. **A slowly growing vibration is slow to log.** Add 32 million readings of alternating sign, whose size starts at 1 and grows by 1 every 1,000. In 100,000 bytes that takes 11 s, where 20 million of noise take 0.5 s. No batch of 100 took more than 3 ms.
