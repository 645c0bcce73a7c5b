# Reviews

## 2027-01-09, at 08350e3: no bug found

### What I tried
- **Answers.** I added the package to a new program, and compared every call's answers with a separate Python model on about 1,800 generated races. They had up to 270,000 runners or 47 mats, with sizes around 64, 4,096 and 65,536, bibs at both ends of a u32, missed and empty mats, repeated readings, bad cameras, and from nobody to nearly everybody declining. 300 of them ran without AVX-512, and 300 in a development build. All agreed.
- **Time.** I tried fields of up to 10,000,000 with five patterns of bibs, races of up to 200,000 mats, and shortlists past up to 4,000,000 who declined. All stayed in line with the README's costs. A sorted list of 170,000 overtakes, ten times the longest that's tested, took 1 to 5 ns a bib, as short ones do.
- **Memory.** Against the last commit before shortlists, in 57 races of 1 to 300,000 runners, `byte_count()` rose by at most 33.0%, and the time to build by at most 60%. bench/job.stet has the same checksum, and about the same time.
- **Callers.** Code that passes only the mats still works, even if it stores `Race.new` as a function. Changing the mats afterward doesn't change a race. Sixteen tasks that share a race get the same answers as one. The demo refuses bad arguments.

### For the owner to decide
These are as documented, but could hurt a user.
- **Only shortlists leave out those who declined.** With mats [1, 2] and [2, 1] and bib 1 declined, runner 2's shortlist is empty, but her `passed()` is [1]. SPEC.md's crew offers pictures of the people she passed, and one that does so from `passed()` or `rivals()` would offer bib 1. A race has no call that says who declined, so the caller has to keep that list.
- **A mistyped bib among those who declined is silently ignored.** With mats [1, 12] and [12, 1], and 21 typed for 12, runner 12 is still offered a picture. It looks just like someone who never started. A caller can check each bib with `race.runner`.
- **A leg that the race doesn't have panics, as does a negative limit,** whereas a bad camera is a failure that the caller can handle. So `split(0)` ends the program if only the start mat has reported so far.

You've already settled three other gaps, which behave as stated: a change of order across a missed mat is no overtake, one repeated reading refuses the race, and 10,000 mats that each read five new bibs take 1.1 GB.
