# Who Passed Whom

A Stet package that lists and counts the runners who changed places between a race's timing mats. Give it the order in which the bibs crossed each mat. It says whom a runner passed, who passed her, how many places she gained, who her rivals were, and which of her passes a camera could have caught. It never stores the pairs, so a marathon with 50,000 runners, 10 mats and 219 million overtakes fits in 12 MB.

Add it to your program with `stet add PATH_TO_THIS_FOLDER race/overtakes`. That takes a minute or two the first time, while Stet checks the proofs.

```stet
import race/overtakes { Race }

fn main() {
  race = Race.new([
    [11, 22, 33, 44],  // The start.
    [33, 11, 44, 22],  // Halfway.
    [11, 33, 22],      // The finish, which missed bib 44.
  ])

  runner = race.runner(33) else return
  for split in runner.splits() {
    Console.print("leg {split.leg}: passed {split.passed()}, gained {split.places_gained()}")
  }

  for rival in runner.rivals() { Console.print("rival: {rival.bib}") }

  // There are cameras at the start and halfway.
  for shot in runner.shortlist([0, 1], max_entries: 20, max_gap: 5) {
    Console.print("shot: {shot.bib} at mat {shot.mat}, gap {shot.gap}, stayed ahead: {shot.stayed_ahead}")
  }
}
```
```text
leg 0: passed [11, 22], gained 2
leg 1: passed [], gained -1
rival: 11
shot: 11 at mat 1, gap 0, stayed ahead: false
shot: 22 at mat 0, gap 0, stayed ahead: true
```

The demo prints a runner's report, with her shortlist, from a made-up marathon: `stet build demo/main.stet -o tmp/demo && tmp/demo 1234`.

## Calls
A bib is any u32. A *leg* is the stretch between two neighboring mats, and leg 0 runs from mat 0 to mat 1. A *split* is one runner's run over one leg. A leg only has the runners who were recorded at both of its mats, so **whoever misses a mat has no overtakes on the legs either side of it.** To compare two mats that aren't neighbors, make a Race of just those two.

In the costs, n is the number of runners, and k is the number of her overtakes that the call is about.

| Call | What it gives | Cost |
|-|-|-|
| `Race.new(mats, declined = [])` | The race. It fails with `RepeatedBib` if a mat has a bib twice | n log n for each mat, + bibs declined |
| `race.bibs()`, `leg_count()`, `byte_count()` | All bibs in rising order, the number of legs, and the memory in use | |
| `race.runner(bib)` | A `Runner`, or none if no mat recorded her | log n |
| `runner.split(leg)` | A `Split`, or none if she missed either mat. It panics if the race has no such leg | constant |
| `runner.splits()` | All the splits that she has | legs |
| `split.passed()`, `passed_by()` | Bibs, in their order at the leg's first mat | k |
| `split.passed_count()`, `passed_by_count()` | The sizes of those lists | constant |
| `split.places_gained()` | Her gain among the leg's runners, which is negative for a loss | constant |
| `runner.passed()`, `passed_by()` | Bibs from all legs, once each, in rising order | legs + k |
| `runner.places_gained()` | The sum over her splits. It isn't the difference in size of those two lists, which have a person once however often the two traded | legs |
| `runner.rivals()` | Everyone who traded places with her on more than one leg, by bib, with `times_passed` and `times_passed_by` | legs + k |
| `runner.shortlist(cameras, max_entries, max_gap)` | Her best `Shot` of each person whom she passed, from best to worst, unless either declined pictures. It fails with `NoSuchMat`, and panics on a negative limit | cameras given + mats × (entries returned + 1), with a heap's log of the cameras |

**Every list but a shortlist includes those who declined pictures.** If you offer pictures from another list, check it against the bibs that declined.

A leg that the race doesn't have is the caller's bug. **During a live race, give each mat that hasn't reported yet as an empty one.** `Race.new([[1, 2], []])` has one leg, on which nobody has a split yet, and either mat may have a camera.

## Shortlists
When she passed someone on a leg, there's a *shot* of the two at each of that leg's mats that has a camera. Its *gap* is the number of runners whom that mat recorded between them, including any whom the leg's other mat missed. The better shot has the smaller gap, then the later mat, then the lower bib.

The shortlist leaves out shots with a gap above `max_gap`, keeps each person's best, and stops at `max_entries`. In the example, 33 passed 11 and 22 on leg 0, so each has two shots. She was next to 11 at mat 1 and next to 22 at mat 0, and the later mat wins the tie.
- A `Shot` has the `bib`, the `leg` of the pass, the `mat`, the `gap` and `stayed_ahead`. That says whether she led that person at the last mat that recorded them both, with or without a camera. It doesn't affect the order.
- `cameras` lists mats, from 0, in any order. A repeat changes nothing. If the race doesn't have one of them, the call fails with `NoSuchMat`, which names the first such, even if no entries are wanted.
- The two limits are 0 or more, and a negative one is the caller's bug, which panics. Pass `Int.max_value()` for no limit, which costs nothing extra.

## Runners who decline pictures
Give their bibs when you build the race. Someone who declined is on nobody's shortlist, and the next best people move up to fill the room. Her own shortlist is empty, though a camera at a mat that the race doesn't have is still refused.

```stet
import race/overtakes { Race }

fn main() {
  race = Race.new([[1, 2, 3, 4, 5], [5, 2, 4, 1, 3]], declined: [2])

  runner = race.runner(5) else return
  Console.print("passed {runner.passed()}")
  for shot in runner.shortlist([1], max_entries: 2, max_gap: 9) {
    Console.print("shot: {shot.bib}, gap {shot.gap}")
  }
}
```
```text
passed [1, 2, 3, 4]
shot: 4, gap 1
shot: 1, gap 2
```
- She still ran, so she counts in other people's gaps, and is in every list of overtakes, count and rivalry as before. **Only shortlists leave her out.** To offer pictures from another list, keep the bibs that declined, and check it against them.
- The bibs may come in any order, and a repeat changes nothing. One that no mat recorded is ignored.
- **A mistyped bib isn't noticed, and the runner who was meant is still offered.** It can't be told from someone who never started, or from another runner. Looking it up with `race.runner` only catches a slip that is nobody's bib.

## Limits
- A bib that's read twice at one mat refuses the race, so remove echoes and extra laps first.
- **Memory grows with runners × mats, and not with readings.** With up to 65,535 runners, each takes about 24 bytes a mat, and in a larger field about 35. A mat that missed her still takes over 2 bytes for her, or 4 in a larger field. So 10,000 mats that each read five new bibs take 1.1 GB, and nothing refuses a race that won't fit.
- **To size a machine, allow 30 bytes of real memory for each runner at each mat, or 40 in a field of more than 65,535.** Count one mat more than the race has, for the room to build it, and add 2 kB a mat and 5 MB. For 100,000 runners and 100 mats, that's 409 MB, and they take 349. It's beside your own lists of bibs, and is for each race that you keep.
- If the bibs use only a small part of the range from the lowest to the highest, building may briefly take more. Allow another 12 bytes for each reading, or 3 bytes for every 16 numbers in that range if that's less.

## How it works
**On one leg.** A leg stores one permutation: each runner's place at the second mat, in the order of the first. It's kept in blocks of 64 runners, which a few vector instructions compare with her. Two range-minimum trees, over each block's best and worst place, lead straight to the blocks that have an overtake. They have 64 keys to a node, so no field needs more than five levels. The leg also keeps its bibs in the same order, to copy lists from, and how many people each runner passed.

**Over the whole race.** Each mat keeps up to 64 bit sets of everyone who had crossed it so far. Correcting the nearest gives everyone who was ahead of her, and comparing two mats' sets gives a leg's overtakes, already in the order of bibs. A rival's trades are counted by comparing the two runners' places, 15 legs at a time. A runner with too few overtakes to pay for either has her legs' lists sorted together instead.

**For a shortlist.** At a leg's first mat, a search steps outward from her through one of those trees, to the nearest person whom she passed and then the next. At its second mat, it does the same through a tree over the inverse permutation. A heap merges the cameras' searches, and stops when the list is full. The inverse leaves out those who declined, and the other tree has each block a second time without them, so a search jumps over any number at once.

It's tuned for time first. Of a runner's 24 bytes a mat, 4 are for the permutation and its inverse, 2 for her count, 4 for her bib, up to 2 for her id, 4 to get from her to her place and back, and 8 for the bit sets. The trees add about a bit. Every leg is worked out in the same few lists, so building leaves few gaps in the heap.

## Speed
bench/job.stet times a photo crew's whole job on one core: it builds a city marathon of 50,000 runners and 10 mats, and reads every answer for every runner. That takes about 1.5 s on a recent AMD server, and a tenth longer without AVX-512. Run it with `stet build bench/job.stet && tmp/job`. bench/main.stet times each call:

| | 50,000 runners | 1,000,000 runners |
|-|-:|-:|
| Memory | 11.6 MB | 329 MB |
| Building the race | 10 ms | 0.4 s |
| A runner's passes, over all 9 legs | 4,400 | 88,000 |
| Counting them | 0.05 µs | 0.2 µs |
| Listing them, leg by leg | 3.7 µs | 180 µs |
| Listing them for the whole race | 6.7 µs | 180 µs |
| Finding her rivals | 8.4 µs | 350 µs |
| A shortlist of 20, from four cameras | 1.8 µs | 11 µs |

## What's proved and what's tested
**Every answer about the runners is proved** to be right for the lists that `Race.new` was given, in a race of any size. Time and memory are mostly tested.

### Answers
- A race is refused exactly when a mat has a bib twice, and the failure names such a mat and bib.
- The runners are exactly the bibs that some mat recorded. Each has a split on exactly the legs whose mats both recorded her.
- A split's lists have exactly the people whose order with her was reversed, once each, in their order at the first mat. Its counts are the sizes of those lists, and two runners never disagree about who passed whom.
- On each leg, runners passed minus runners passing equals the places that she gained among those recorded at both mats. Her gain for the race is the sum over her legs.
- When a mat misses a runner, her overtakes on the legs either side of it are lost. No overtake is added, and no other is lost.
- Her lists for the whole race have exactly the people in her legs' lists, once each, in rising order.
- Her rivals are exactly those who traded places with her on more than one leg, in rising order and with the right counts.
- Her shortlist has only people whom she passed, once each, with their best shot within `max_gap`. It runs from best to worst, with the right `leg`, `mat`, `gap` and `stayed_ahead`.
- If neither of the two declined, a person with such a shot is only left out when the list is full of better ones. Asking for more entries only adds to its end, and the cameras' order and repeats change nothing.
- No shortlist has someone who declined, and her own is empty. Declining never costs two other people their shot, and changes none of the answers above except shortlists.
- A shortlist is refused exactly when a camera is at a mat that the race doesn't have, and the failure names the first such.
- Every call ends, and only three things panic: asking for a leg that the race doesn't have, giving a shortlist a negative limit, and building a race that's too large. That means 2^32 runners or mats, or runners × mats above 2^47. These three are **checked at run time**. `stet add` lists five loops that may not end, since it doesn't count the proof that they do.

The proofs are about the tuned code itself. To check what they say, read rules.stet, which defines an overtake and calls none of that code, and then the claims in overtakes.stet and proved.stet. The lemmas in proofs/ and succinct/proofs/ needn't be read.

The proofs trust Stet's compiler and its libraries' claims, and don't cover running out of memory. So the answers are tested too, with missed mats and with nobody, a few, half or most declining. tests/model.tests has a slow model, and test/against_plain.stet compares the built code with a plain version in races of up to 300,000 runners. slow/as_a_user.sh adds the package to a new program and runs the examples above. It's too slow for `stet test --scripts`, so run it by hand.

### Time and memory
**No call's total time or memory is proved.** The proofs only limit the parts named below. The totals are tested, mostly by counting steps and bytes. A *row* is 64 numbers that a search compares at once.

**A leg's list** costs a fixed amount for each overtake.
- Proved: it compares at most 12 rows for each overtake, and 12 more.
- Tested: the total. On the built code, two overtakes among 2,000,000 runners take less than 20 times as long as among 4,000.

**Whole-race lists and rivals** cost a fixed amount for each overtake and each leg.
- Proved: work on the whole field is only done if she has more than one overtake for every 1,024 of runners × her splits. Comparing her with each rival on every leg is only done if she has an overtake for every 60 of rivals × legs. Otherwise her legs' lists are sorted together.
- Tested: the total, sorting included. That's with 2 legs and 4,096, 100,000 or 1,000,000 runners, with 60 legs and 32,768, and with 600 legs and 1,000. Generated races have up to 3,000 mats or 20,000 runners. The longest sort at those fixed sizes has 17,578 overtakes, and longer ones aren't checked.

**A short shortlist** is quick, however many people she passed and whoever declined.
- Proved: it compares at most 26 × mats × (entries returned + 1) rows.
- Tested: the total, in races of up to 200 mats. A million runners take the same memory as 4,000, and at most twice the steps. Passing a million who declined takes at most twice the steps of passing 20,000. On the built code, 2,000,000 passes take less than 5 times as long as 1,000, whether or not those people declined.
- Some layouts cost more. In the tests, 20 entries take up to four times the steps when the passes are far apart, and up to five times when they're surrounded by people who declined.

**A race's memory** doesn't depend on who passed whom, or on who declined.
- Proved: `byte_count()` is at most 37 × (runners + 100) for each mat. That it matches the real memory is only tested.
- Tested: a race holds at most 600 bytes a mat more than `byte_count()`, in fields of up to 80,000. The built program uses at most a quarter more, in fields of 50,000 and 70,000.
- Tested: a race holds the same memory whether everyone passes everyone or nobody does, and whoever declined.

**Shortlists add at most a third** to the memory that a race took without them. That's only tested.
- The data that a race holds, both by `byte_count()` and on the heap, is checked for every field from 0 to 520, and for those at and just above 1,024, 2,048, 4,096 and 65,535. Those checks cover any number of mats, if each reads everyone. Generated races with missed mats and people who declined have up to 5,000 runners and 19 mats.
- Real memory is the built program's peak resident memory, less that of making the mats. The limit covers it for races that took at least 40 MB without shortlists, since below that it's too coarse to judge by. test/peak_memory.sh checks 52 such runs, with 34 to 1,901,667 runners, 1 to 39,407 mats and up to six races kept. Their earlier figures are from x86-64 Linux.
- The allowance under Limits is checked on 45 of those and nine more, with fields from 1 up. To measure your own size, run `stet build bench/memory.stet && tmp/memory RUNNERS MATS 1 plain`.

The other costs in the table of calls are only tested, in races of up to 100,000 runners or 2,000 legs.
