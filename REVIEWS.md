# Reviews

## 2027-01-09, at 08350e3: no bug found

### What I tried
- **Answers.** I added the package to a new program, and compared every call's answers with a separate Python model on about 1,800 generated races. They had up to 270,000 runners or 47 mats, with sizes around 64, 4,096 and 65,536, bibs at both ends of a u32, missed and empty mats, repeated readings, bad cameras, and from nobody to nearly everybody declining. 300 of them ran without AVX-512, and 300 in a development build. All agreed.
- **Time.** I tried fields of up to 10,000,000 with five patterns of bibs, races of up to 200,000 mats, and shortlists past up to 4,000,000 who declined. All stayed in line with the README's costs. A sorted list of 170,000 overtakes, ten times the longest that's tested, took 1 to 5 ns a bib, as short ones do.
- **Memory.** Against the last commit before shortlists, in 57 races of 1 to 300,000 runners, `byte_count()` rose by at most 33.0%, and the time to build by at most 60%. bench/job.stet has the same checksum, and about the same time.
- **Callers.** Code that passes only the mats still works, even if it stores `Race.new` as a function. Changing the mats afterward doesn't change a race. Sixteen tasks that share a race get the same answers as one. The demo refuses bad arguments.

### For the owner to decide
These are as documented, but could hurt a user.
- **Only shortlists leave out those who declined.** With mats [1, 2] and [2, 1] and bib 1 declined, runner 2's shortlist is empty, but her `passed()` is [1]. SPEC.md's crew offers pictures of the people she passed, and one that does so from `passed()` or `rivals()` would offer bib 1. A race has no call that says who declined, so the caller has to keep that list.
- **A mistyped bib among those who declined is silently ignored.** With mats [1, 12] and [12, 1], and 21 typed for 12, runner 12 is still offered a picture. It looks just like someone who never started. A caller can check each bib with `race.runner`.
- **A leg that the race doesn't have panics, as does a negative limit,** whereas a bad camera is a failure that the caller can handle. So `split(0)` ends the program if only the start mat has reported so far.

You've already settled three other gaps, which behave as stated: a change of order across a missed mat is no overtake, one repeated reading refuses the race, and 10,000 mats that each read five new bibs take 1.1 GB.

## 2027-01-09, at 899c37c: one small bug, in memory

### Bug: shortlists can add more than a third to a race's memory
**Input.** Every mat reads bibs 1 to n in order, and nobody declines: `Race.new(List.filled(mats, List.filled_by(n, i => u32(i + 1))))`. I built that here and at 718328a, the last commit before shortlists, with the same toolchain.

**Right answer.** At most a third more than at 718328a. NOTES.md says that "shortlists may add up to a third to a race's memory", which is the limit in that commit's TICKET.md. README.md says that they add less than a third in fields from 0 to 70,000.

**What it did.** It took up to 41% more.

| Runners × mats | Measured by | Before | Now | Added |
|-|-|-:|-:|-:|
| 100,000 × 100 | resident memory | 295 MB | 416 MB | 41% |
| 100,000 × 30 | resident memory | 90 MB | 125 MB | 39% |
| 65,535 × 100 | resident memory | 137 MB | 189 MB | 38% |
| 127 × 100 | `byte_count()` | 188,664 | 251,842 | 33.5% |
| 127 × 1,000 | `bytes_held`, of tests/memory.tests | 2,292,960 | 3,058,210 | 33.4% |

- Resident memory is a release's peak by `/usr/bin/time -f %M`, less the input's 4 bytes a reading, and is the middle of three runs. With shuffled mats, it's as far over after `Race.new` has returned, and for each further race that's kept.
- `byte_count()` doesn't show the first three rows, since it rises by only 20% to 28% there. Nor does a copy of the race, which is what the test measures.
- It depends on the size. At 50,000, 70,000 and 1,000,000 runners with 10 mats, it's within the limit. No answer is affected, and the last two rows are over by less than 1 kB.

### What else I tried
- **Every small race.** In a release, every call agreed with a new brute-force model on all 528,853 races of 5 bibs and 2 mats, 4 and up to 3, 3 and 4, and 2 and 7. That's with every pattern of missed mats, every set who declined, every set of cameras, and each limit that makes a difference.
- **A live race.** I rebuilt a marathon 2,000 times, as its readings came in and afterward. Sampled answers agreed with test/plain.stet, and memory leveled off.
- **Awkward bibs.** Eleven patterns meant to upset a sort or a hash, among a million runners, made no call slow. That includes shortlists with no limits, of up to 999,999 entries. bench/main.stet roughly matches README.md's table.
- **Time to build,** against 718328a, in 496 races where everyone declined. Of those slow enough to time, only races of one mat took over twice as long, when most who declined never started. That was under 3 ms, and README.md's costs allow for it.
- **Other callers.** In a program that adds the package, `stet prove deps` passes, and so do a caller's own claims about shortlists. Through a Python wrapper, huge cameras and limits got the right answers or refusals. It builds for 64-bit ARM, but I didn't run that, or try JavaScript or Wasm.

### For the owner to decide
- Does the limit of a third mean the memory that the program takes, as I've read it, or only the data that a race holds? If it's the data, only the bug's last two rows stand.
- The last review's three points are still open.
