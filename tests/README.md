# The checks

## Where they are
| Place | What it holds | How to run it |
|-|-|-|
| tests/ | These are tests of the public calls. They run in Stet's test runner, where time is a count of steps and memory is a count of bytes. | `stet test` |
| NAME.tests, beside NAME.stet | These test one private module. | `stet test` |
| test/ | These are scripts, for what only the built program shows: real vector instructions, real time, real memory and the largest fields. Stet runs the scripts in a folder of just this name. | `stet test --scripts` |
| slow/ | as_a_user.sh adds the package to a new program, and runs README.md's examples. `stet add` can refuse code that `stet prove` accepts, so run it after changing the package. | By hand |
| made_up/ | This makes the races for all of them, and for bench/ and demo/. | |

Three things are kept apart from the package on purpose, so that one slip can't change both: the slow model in model.tests, the plain version in test/plain.stet, and the record of the old layout in before_shortlists.tests. The same goes for the spec functions that the claims use.

## The answers
To see what's proved, read rules.stet and shortlist_rules.stet, which define an overtake and a shortlist. Then read the claims in overtakes.stet, which say what each call returns, and in proved.stet, which compare calls. The lemmas in proofs/ and succinct/proofs/ needn't be read.

splits.tests, runners.tests, shortlist.tests and declined.tests have written cases, and compare small races with the model and the plain version. panics.tests has the caller's bugs. test/against_plain.stet compares the built code with the plain version in races of up to 300,000 runners, with missed mats and with nobody, a few, half or most declining.

## Time
The rules are those of NOTES.md. A *row* is 64 numbers that a search compares at once.

| Promise | What's proved | Where the total is tested |
|-|-|-|
| A leg's list costs a fixed amount for each overtake (rule 4). | It compares at most 12 rows for each overtake, and 12 more. | time.tests counts the steps. In test/full_size.stet, two overtakes among 2,000,000 runners take less than 20 times as long as among 4,000. |
| Whole-race lists and rivals cost a fixed amount for each overtake and each leg (rule 4). | They only pass over the whole field if she has more than one overtake for every 1,024 of runners × her splits. They only compare her with each rival on every leg if she has an overtake for every 60 of rivals × legs. Otherwise her legs' lists are sorted together. | time.tests tries up to 1,000,000 runners or 3,000 mats. The longest sort at its fixed sizes has 17,578 overtakes, and longer ones aren't checked. |
| A short shortlist is quick (rule 7). | It compares at most 26 × mats × (entries returned + 1) rows. | shortlist_time.tests tries up to 1,000,000 runners or 200 mats. There, 20 entries may take four times the steps when the passes are far apart, and five times when they're surrounded by people who declined. In test/full_size.stet, 2,000,000 passes take less than 5 times as long as 1,000, whether or not those people declined. |
| The other calls cost what README.md says. | Nothing is. | time.tests tries up to 100,000 runners or 2,000 legs. |

## Memory
The *data* is what a race holds, by `byte_count()` and on the tests' heap. *Real memory* is the built program's peak resident memory, less that of making the mats, as bench/memory.stet measures it.

| Promise | The data | Real memory |
|-|-|-|
| Pairs are never stored (rule 5). | memory.tests compares still and reversing fields of up to 70,000. | test/peak_memory.sh holds both to the same limit. |
| Shortlists add at most a third (rule 9). | shortlist_memory.tests tries every field from 0 to 520, and those at and just above 1,024, 2,048, 4,096 and 65,535, with any number of mats that read everyone. Its drawn races have missed mats and people who declined, with up to 5,000 runners and 19 mats. | test/peak_memory.sh has 52 runs, with 34 to 1,901,667 runners, 1 to 39,407 mats and up to six races kept. Below 40 MB, the measure is too coarse to judge by. |
| A race takes what README.md says, whoever declined. | memory.tests checks the bytes for each runner, and that building frees little. | test/peak_memory.sh checks the allowance on 45 of those runs and nine more, with fields from 1 up. |
| `byte_count()` is close to the truth. | In memory.tests, a race holds at most 600 bytes a mat more, in fields of up to 80,000. | In test/peak_memory.sh, each race that's kept takes at most a quarter more, in fields of 50,000 and 70,000. |
