# Who Passed Whom

A Stet package that lists and counts the runners who changed places between a race's timing mats. Give it the order in which the bibs crossed each mat. It says whom a runner passed, who passed her, how many places she gained and who her rivals were. It never stores the pairs, so a marathon with 50,000 runners, 10 mats and 235 million overtakes fits in 3 MB.

Add it to your program with `stet add PATH_TO_THIS_FOLDER race/overtakes`.

```stet
import race/overtakes { Race }

fn main() {
  race = Race.new([
    [11, 22, 33, 44],  // The start.
    [33, 11, 44, 22],  // Halfway.
    [11, 33, 22],      // The finish, which missed bib 44.
  ])

  runner = race.runner(33) else return
  for split in runner.splits() {
    Console.print("leg {split.leg}: passed {split.passed()}, gained {split.places_gained()}")
  }

  for rival in runner.rivals() { Console.print("rival: {rival.bib}") }
}
```
```text
leg 0: passed [11, 22], gained 2
leg 1: passed [], gained -1
rival: 11
```

The demo prints a runner's report from a made-up marathon: `stet build demo/main.stet -o tmp/demo && tmp/demo 1234`.

## Calls
A bib is any u32. A *leg* is the stretch between two neighboring mats, and leg 0 runs from mat 0 to mat 1. A *split* is one runner's run over one leg. A leg only has the runners who were recorded at both of its mats, so **whoever misses a mat has no overtakes on the legs either side of it.** To compare two mats that aren't neighbors, make a Race of just those two.

In the costs, n is the number of runners, and k is the number of her overtakes that the call is about.

| Call | What it gives | Cost |
|-|-|-|
| `Race.new(mats)` | The race. It fails with `RepeatedBib` if a mat has a bib twice | n for each mat |
| `race.bibs()`, `leg_count()`, `byte_count()` | All bibs in rising order, the number of legs, and the memory in use | |
| `race.runner(bib)` | A `Runner`, or none if no mat recorded her | log n |
| `runner.split(leg)` | A `Split`, or none if she missed either mat | constant |
| `runner.splits()` | All the splits that she has | legs |
| `split.passed()`, `passed_by()` | Bibs, in their order at the leg's first mat | k |
| `split.passed_count()`, `passed_by_count()` | The sizes of those lists | at most k, and at most n / 64 |
| `split.places_gained()` | Her gain among the leg's runners, which is negative for a loss | constant |
| `runner.passed()`, `passed_by()` | Bibs from all legs, once each, in rising order | legs + k + n / 64 |
| `runner.places_gained()` | The sum over her splits | legs |
| `runner.rivals()` | Everyone who traded places with her on more than one leg, by bib, with `times_passed` and `times_passed_by` | legs + k + n / 64 |

## How it works
A leg stores one permutation: each runner's place at the second mat, in the order of the first. It's kept in blocks of 64 runners, as bit planes, so a few word operations for each bit of a place compare a whole block with her. Two range-minimum indexes, over each block's best and worst place, lead straight to the blocks that have an overtake.

With 50,000 runners, a leg takes 16 bits a runner for the permutation, 3 for the indexes, and 32 to get from a runner to her place and back. bench/main.stet measured these on one core, for 10 mats:

| | 50,000 runners | 1,000,000 runners |
|-|-:|-:|
| Memory | 3.1 MB | 75 MB |
| Building the race | 12 ms | 1.1 s |
| People whom a runner passes, over all 9 legs | 4,700 | 95,000 |
| Counting them | 5 µs | 160 µs |
| Listing them, leg by leg | 17 µs | 740 µs |
| Finding her rivals | 66 µs | 1.9 ms |

## What's proved and what's tested
Two steps of building a race are **proved**, for calls that return:
- The search of a mat for a repeated runner finds one exactly when there is one.
- The runners who are picked for a leg are exactly those in both of its mats' lists, in the first mat's order.

Everything else is **only tested**, including the numbering of bibs that feeds those two steps, the permutation and its indexes:
- Lists, counts, places gained and rivals agree with a slow model (tests/model.tests) on generated races with missed mats.
- Runners passed minus runners passing equals places gained, there and for every runner of a full marathon.
- Wiping a reading removes that runner's overtakes at that mat, and changes no others.
- A search opens no block in vain, apart from the runner's own, and listing two overtakes among 2,000,000 runners takes less than 20 times as long as among 4,000.
- A field in which everyone passes everyone takes the same memory as one in which nobody does.

Indexes and arithmetic are **checked at run time** where the compiler hasn't proved them. Asking for a leg that the race doesn't have panics.
