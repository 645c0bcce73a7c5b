// Rule 9 of NOTES.md, for the data that a race holds: shortlists add at most a third, both to
// byte_count() and on the heap. test/peak_memory.sh checks the same rule for real memory.
//
// The earlier sizes come from before_shortlists.tests. The first test holds that record to what was
// really measured, and the others hold the package to the record.

import overtakes { Bib, Race }
import random
import /made_up/races { random_declined, random_mats, rising, shuffled_mix }
import ./before_shortlists { Memory }
import ./heap { bytes_held }

// Runners, mats, and the bytes that were measured on the heap at 718328a. The sizes are those at
// which a row fills up, or a number needs 32 bits.
const measured_on_heap: List<(Size, Size, Int)> = [
  (0, 400, 159_816),
  (1, 400, 529_652),
  (12, 2, 1932),
  (64, 400, 586_484),
  (65, 400, 860_576),
  (128, 400, 923_808),
  (129, 400, 1_204_300),
  (500, 400, 3_181_352),
  (5000, 10, 1_015_348),
  (65_535, 10, 13_072_936),
  (65_536, 10, 14_383_784),
  (70_000, 10, 19_332_576),
]

// Runners, mats, and a third more than byte_count() was at 718328a. These races were once over.
const count_limits: List<(Size, Size, Int)> = [
  (127, 100, 251_552),
  (127, 1000, 2_524_362),
  (123, 1000, 2_513_781),
]

fn plain_mats(runner_count: Size, mat_count: Size) -> List<List<Bib>> {
  List.filled(mat_count, rising(runner_count, first: 1))
}

fn memory_of(race: Race) -> Memory {
  Memory { counted: race.byte_count(), held: bytes_held(race) }
}

fn Memory.less(self, other: Memory) -> Memory {
  Memory { counted: @counted - other.counted, held: @held - other.held }
}

fn expect_a_third_more_at_most(now: Memory, before: Memory) {
  expect 3 * now.counted <= 4 * before.counted
  expect 3 * now.held <= 4 * before.held
}

test "the record of the old layout gives the figures that were measured at 718328a" {
  for (runner_count, mat_count, held) in measured_on_heap {
    expect before_shortlists.memory_of(plain_mats(runner_count, mat_count)).held == held
  }

  for (runner_count, mat_count, limit) in count_limits {
    expect before_shortlists.memory_of(plain_mats(runner_count, mat_count)).counted * 4 / 3 == limit
  }
}

test "the races that were measured then have grown by less than a third" {
  (runner_count, mat_count, _) = each(measured_on_heap + count_limits)
  mats = plain_mats(runner_count, mat_count)
  (now, before) = (memory_of(Race.new(mats)), before_shortlists.memory_of(mats))
  expect 3 * now.counted <= 4 * before.counted and 3 * now.held < 4 * before.held
}

// It tries every small field, and those where an index gains a level or a number needs another bit.
// Every 64 mats add the same, so if they're within the limit, more of them can't take a race over.
test "the limit holds however many mats there are, if each reads everyone" {
  runner_count = each(each(0..=520), each(1024, 2048, 4096, 65_535) + each(0, 1, 2))
  (short, long) = (plain_mats(runner_count, 1), plain_mats(runner_count, 65))
  (now, before) = (memory_of(Race.new(short)), before_shortlists.memory_of(short))
  expect_a_third_more_at_most(now, before)
  expect_a_third_more_at_most(
    memory_of(Race.new(long)).less(now),
    before_shortlists.memory_of(long).less(before),
  )
}

test "the limit holds with any missed mats, and whoever declined" (seed: u32) {
  var rng = random.new(seed)
  runner_count = rng.below([5, 300, 5000][rng.below(3)])
  mats = random_mats(rng.below(1 << 32), runner_count, rng.below(20), shuffled_mix)
  race = Race.new(mats, random_declined(seed, mats))
  expect_a_third_more_at_most(memory_of(race), before_shortlists.memory_of(mats))
}
