# Who Passed Whom

A marathon's photo crew wants to offer each runner pictures of the people she passed. This Stet package works out who they were. You give it the order in which the bibs crossed each timing mat, and it gives each runner a *shortlist* of the passes that a camera could best have caught. It also says whom she passed, who passed her, how many places she gained and who her rivals were.

It never stores the pairs, so a marathon with 50,000 runners, 10 mats and 219 million overtakes fits in 12 MB.

## Getting a runner's shortlist
Add the package to your program with `stet add PATH_TO_THIS_FOLDER race/overtakes`. That takes a minute or two the first time, while Stet checks the proofs. Then build a race, find the runner and ask for her shortlist.

```stet
import race/overtakes { Race }

fn main() {
  race = Race.new([
    [11, 22, 33, 44],  // The start.
    [33, 11, 44, 22],  // Halfway.
    [11, 33, 22],      // The finish, which missed bib 44.
  ])

  runner = race.runner(33) else return

  // There are cameras at the start and halfway.
  for shot in runner.shortlist([0, 1], max_entries: 20, max_gap: 5) {
    Console.print("{shot.bib} at mat {shot.mat}, gap {shot.gap}, stayed ahead: {shot.stayed_ahead}")
  }
}
```
```text
11 at mat 1, gap 0, stayed ahead: false
22 at mat 0, gap 0, stayed ahead: true
```

A bib is any u32, and mats are numbered from 0. A *leg* is the stretch between two neighboring mats, so leg 0 runs from mat 0 to mat 1. One runner passed another on a leg if she was behind her at its first mat and ahead of her at its second.

A pass has a *shot* at each of its leg's mats that has a camera. The shot's *gap* is the number of runners whom that mat recorded between the two, including any whom the leg's other mat missed. The better shot has the smaller gap, then the later mat, then the lower bib.

A shot is *allowed* if its gap is at most `max_gap`, and neither of the two declined pictures. The shortlist has each person's best allowed shot, and runs from best to worst until it has `max_entries`. In the example, 33 passed 11 and 22 on leg 0. She was next to 11 at mat 1 and next to 22 at mat 0, and the later mat wins the tie.
- A `Shot` has the `bib`, the `leg` of the pass, the `mat`, the `gap` and `stayed_ahead`. That says whether she led that person at the last mat that recorded them both, with or without a camera. It doesn't affect the order.
- `cameras` lists mats, from 0, in any order. A repeat changes nothing. If the race doesn't have one of them, the call fails with `NoSuchMat`, which names the first such, even if no entries are wanted.
- The two limits are 0 or more, and a negative one is the caller's bug, which panics. Pass `Int.max_value()` for no limit, which costs nothing extra.

## Runners who decline pictures
Give their bibs when you build the race. Someone who declined is on nobody's shortlist, and the next best people move up to fill the room. Her own shortlist is empty, though a camera at a mat that the race doesn't have is still refused.

```stet
import race/overtakes { Race }

fn main() {
  race = Race.new([[1, 2, 3, 4, 5], [5, 2, 4, 1, 3]], declined: [2])

  runner = race.runner(5) else return
  Console.print("passed {runner.passed()}")
  for shot in runner.shortlist([1], max_entries: 2, max_gap: 9) {
    Console.print("shot: {shot.bib}, gap {shot.gap}")
  }
}
```
```text
passed [1, 2, 3, 4]
shot: 4, gap 1
shot: 1, gap 2
```
- She still ran, so she counts in other people's gaps, and is in every list of overtakes, count and rivalry. **Only shortlists leave her out.** To offer pictures from another list, keep the bibs that declined, and check it against them.
- The bibs may come in any order, and a repeat changes nothing. One that no mat recorded is ignored.
- **A mistyped bib isn't noticed, and the runner who was meant is still offered.** It can't be told from someone who never started, or from another runner. Looking it up with `race.runner` only catches a slip that is nobody's bib.

## Other questions about a runner
A *split* is one runner's run over one leg. Her *rivals* are the people who traded places with her on more than one leg.

```stet
import race/overtakes { Race }

fn main() {
  race = Race.new([[11, 22, 33, 44], [33, 11, 44, 22], [11, 33, 22]])

  runner = race.runner(33) else return
  for split in runner.splits() {
    Console.print("leg {split.leg}: passed {split.passed()}, gained {split.places_gained()}")
  }

  for rival in runner.rivals() { Console.print("rival: {rival.bib}") }
}
```
```text
leg 0: passed [11, 22], gained 2
leg 1: passed [], gained -1
rival: 11
```

The demo prints a runner's whole report from a made-up marathon. Run it with `stet build demo/main.stet -o tmp/demo && tmp/demo 1234`.

This table has every call. In the costs, n is the number of runners, and k is the number of her overtakes that the call is about.

| Call | What it gives | Cost |
|-|-|-|
| `Race.new(mats, declined = [])` | The race. It fails with `RepeatedBib` if a mat has a bib twice | n log n for each mat, + bibs declined |
| `race.bibs()`, `leg_count()`, `byte_count()` | All bibs in rising order, the number of legs, and the memory in use | |
| `race.runner(bib)` | A `Runner`, or none if no mat recorded her | log n |
| `runner.split(leg)` | A `Split`, or none if she missed either mat. It panics if the race has no such leg | constant |
| `runner.splits()` | All the splits that she has | legs |
| `split.passed()`, `passed_by()` | Bibs, in their order at the leg's first mat | k |
| `split.passed_count()`, `passed_by_count()` | The sizes of those lists | constant |
| `split.places_gained()` | Her gain among the leg's runners, which is negative for a loss | constant |
| `runner.passed()`, `passed_by()` | Bibs from all legs, once each, in rising order | legs + k |
| `runner.places_gained()` | The sum over her splits. It isn't the difference in size of those two lists, which have a person once however often the two traded | legs |
| `runner.rivals()` | Everyone who traded places with her on more than one leg, by bib, with `times_passed` and `times_passed_by` | legs + k |
| `runner.shortlist(cameras, max_entries, max_gap)` | Her best `Shot` of each person whom she passed, from best to worst, unless either declined pictures. It fails with `NoSuchMat`, and panics on a negative limit | cameras given + mats × (entries returned + 1), with a heap's log of the cameras |

## Limits and warnings
- **Every list but a shortlist includes those who declined pictures.** If you offer pictures from another list, check it against the bibs that declined.
- **Whoever misses a mat has no overtakes on the legs either side of it,** since a leg only has the runners who were recorded at both of its mats. To compare two mats that aren't neighbors, make a race of just those two.
- A bib that's read twice at one mat refuses the race, so remove echoes and extra laps first.
- Asking for a leg that the race doesn't have is the caller's bug, and panics. **During a live race, give each mat that hasn't reported yet as an empty one.** `Race.new([[1, 2], []])` has one leg, on which nobody has a split yet, and either mat may have a camera.
- Building a race panics if it has 2^32 runners or mats, or if runners × mats is above 2^47.

## How much memory to allow
**To size a machine, allow 30 bytes of real memory for each runner at each mat, or 40 in a field of more than 65,535.** Count one mat more than the race has, for the room to build it, and add 2 kB a mat and 5 MB. For 100,000 runners and 100 mats, that's 409 MB, and they take about 350. It's beside your own lists of bibs, and is for each race that you keep.

If the bibs use only a small part of the range from the lowest to the highest, building may briefly take more. Allow another 12 bytes for each reading, or 3 bytes for every 16 numbers in that range if that's less.

**Memory grows with runners × mats, and not with readings.** It doesn't depend on who passed whom, or on who declined. With up to 65,535 runners, each takes about 24 bytes a mat, and in a larger field about 35. A mat that missed her still takes over 2 bytes for her, or 4 in a larger field. So 10,000 mats that each read five new bibs take 1.1 GB, and nothing refuses a race that won't fit.

To measure your own size, run `stet build bench/memory.stet && tmp/memory RUNNERS MATS 1 plain`.

## What's proved and what's only tested
**Every answer about the runners is proved** to be right for the lists that `Race.new` was given, in a race of any size.
- A race is refused exactly when a mat has a bib twice, and the failure names such a mat and bib. That it names the first is only tested.
- Her splits, lists, counts, gains and rivals are exactly as this page describes them. On each leg, the runners she passed minus those who passed her are the places that she gained, and a missed mat never creates an overtake.
- Her shortlist has only people whom she passed, once each, with their best allowed shot and in the right order. Someone with such a shot is only left out when the list is full of better ones, and asking for more entries only adds to its end. It's refused exactly when a camera is at a mat that the race doesn't have.
- No shortlist has someone who declined, and her own is empty. Declining changes no other kind of answer, and never costs two other people their shot.
- Every call ends, and none panics except for a leg that the race doesn't have, a negative limit or a race that's too large. Those three are checked on every call. `stet add` still lists five loops that may not end, since it doesn't count the proof that they do.

The proofs are about the tuned code itself. They trust Stet's compiler and its libraries, and don't cover running out of memory, so the answers are also tested against slow, plain versions.

**Time and memory are mostly only tested.** The proofs limit how much a search compares, however large the field is, and show that `byte_count()` is at most 37 × (runners + 100) for each mat. But no call's total time or memory is proved. The costs in the table of calls are only tested, and so is all that this page says about how much memory to allow. Tests also check that shortlists add at most a third to the memory that a race took without them.

[tests/README.md](tests/README.md) says where to read the claims, which check guards each promise, and what sizes it tries.

## Speed
bench/job.stet times a photo crew's whole job on one core: it builds a city marathon of 50,000 runners and 10 mats, and reads every answer for every runner. That takes about 1.5 s on a recent AMD server, and a tenth longer without AVX-512. Run it with `stet build bench/job.stet && tmp/job`. bench/main.stet times each call, as below. A shortlist takes a few times as long if her passes are far apart, or surrounded by people who declined.

| | 50,000 runners | 1,000,000 runners |
|-|-:|-:|
| Memory | 11.6 MB | 329 MB |
| Building the race | 10 ms | 0.4 s |
| A runner's passes, over all 9 legs | 4,400 | 88,000 |
| Counting them | 0.05 µs | 0.2 µs |
| Listing them, leg by leg | 3.7 µs | 180 µs |
| Listing them for the whole race | 6.7 µs | 180 µs |
| Finding her rivals | 8.4 µs | 350 µs |
| A shortlist of 20, from four cameras | 1.8 µs | 11 µs |

## How it works
**On one leg.** A leg stores one permutation: each runner's place at the second mat, in the order of the first. It's kept in blocks of 64 runners, which a few vector instructions compare with her. Two range-minimum trees, over each block's best and worst place, lead straight to the blocks that have an overtake. They have 64 keys to a node, so no field needs more than five levels. The leg also keeps its bibs in the same order, to copy lists from, and how many people each runner passed.

**Over the whole race.** Each mat keeps up to 64 bit sets of everyone who had crossed it so far. Correcting the nearest gives everyone who was ahead of her, and comparing two mats' sets gives a leg's overtakes, already in the order of bibs. A rival's trades are counted by comparing the two runners' places, 15 legs at a time. A runner with too few overtakes to pay for either has her legs' lists sorted together instead.

**For a shortlist.** At a leg's first mat, a search steps outward from her through one of those trees, to the nearest person whom she passed and then the next. At its second mat, it does the same through a tree over the inverse permutation. A heap merges the cameras' searches, and stops when the list is full. The inverse leaves out those who declined, and so does a second index of the blocks, so a search jumps over any number at once.

It's tuned for time first. Of a runner's 24 bytes a mat, 4 are for the permutation and its inverse, 2 for her count, 4 for her bib, up to 2 for her id, 4 to get from her to her place and back, and 8 for the bit sets. The trees add about a bit. Every leg is worked out in the same few lists, so building leaves few gaps in the heap.
