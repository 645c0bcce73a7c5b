// Rules 5 and 9 of NOTES.md, measured on the heap and not by the package's own count.

import overtakes { Bib, Race }
import random
import sim
import /test/plain
import ./before_shortlists { Memory }
import ./model

// A copy asks the heap for all the data that the race holds, whatever byte_count knows of.
fn bytes_held(race: Race) -> Int {
  var copies = List<Race>()
  copies.reserve(1)
  byte_count = sim.bytes_allocated(() => copies.push(copy race))
  expect copies[0].bibs() == race.bibs()
  byte_count
}

fn bytes_to_build(mats: [List<Bib>], declined: [Bib] = []) -> Int {
  sim.bytes_allocated(() => { _ = Race.new(mats, declined) })
}

// Each mat has its own order, and its own share of missed runners.
fn drawn_mats(runner_count: Size, mat_count: Size, edit rng: random.Rng) -> List<List<Bib>> {
  bib_step = [1, 50_000][rng.below(2)]
  var order = List.filled_by(runner_count, n => u32(n * bib_step))
  List.filled_by(mat_count, _ => {
    rng.shuffle(edit order)
    miss_rate = [0.0, 0.0, 0.01, 0.5, 1.0][rng.below(5)]
    order.filter(_ => not rng.chance(miss_rate))
  })
}

test "byte_count leaves out no more than a few hundred bytes for each mat" {
  (runner_count, mat_count) = each((0, 3), (12, 4), (100, 100), (5000, 2), (5000, 10), (80_000, 3))
  race = Race.new(model.random_mats(each(0..4), min(runner_count, 200), mat_count).map(order => {
    order + List.filled_by(max(runner_count - 200, 0), n => u32(4_000_000_000 + n))
  }))

  expect 0 <= bytes_held(race) - race.byte_count() <= 600 * mat_count
}

test "everyone passing everyone on every leg takes no more memory, to build or to hold" {
  (runner_count, mat_count) = each((300, 40), (5000, 2), (5000, 10), (70_000, 3))
  bib_step = each(1, 50_000)
  order = List.filled_by(runner_count, n => u32(n * bib_step))
  quiet = List.filled(mat_count, order)
  busy = List.filled_by(mat_count, mat => if mat % 2 == 0 { order } else { order.reversed() })
  expect bytes_held(Race.new(busy)) == bytes_held(Race.new(quiet))
  expect bytes_to_build(busy) == bytes_to_build(quiet)
}

fn bytes_freed_in_building(mats: [List<Bib>], declined: [Bib]) -> Int {
  bytes_to_build(mats, declined) - bytes_held(Race.new(mats, declined))
}

// A list that's freed between those that a race keeps leaves a gap, which takes real memory.
// Running the course once more shows what's freed for each mat, apart from what's freed for the
// whole race.
test "building frees less than a byte a runner for each mat" (seed: u32) {
  var rng = random.new(seed)
  runner_count = rng.below([200, 5000][rng.below(2)])
  course = drawn_mats(runner_count, 1 + rng.below(4), edit rng)
  declined = course[0].filter(_ => rng.chance(0.1))
  extra = bytes_freed_in_building(course + course + course, declined)
    - bytes_freed_in_building(course + course, declined)
  expect extra < course.size * (runner_count + 500)
}

test "a runner takes under 25 bytes a mat, or 37 in a field of more than 65,535" {
  (runner_count, limit) = each((5000, 25), (65_535, 25), (65_536, 37), (70_000, 37))
  mat_count = each(2, 3, 10)
  race = Race.new(List.filled(mat_count, List.filled_by(runner_count, n => u32(n))))
  expect bytes_held(race) < limit * runner_count * mat_count
}

test "a mat that missed a runner takes under 3 bytes for her, or 5 in a field of more than 65,535" {
  (runner_count, limit) = each((5000, 3), (65_535, 3), (65_536, 5))
  full = List.filled(2, List.filled_by(runner_count, n => u32(n)))
  empty = List.filled(20, List<Bib>())
  extra = bytes_held(Race.new(full + empty)) - bytes_held(Race.new(full))
  expect extra < limit * runner_count * empty.size
}

// The sizes are those at which a row fills up, or a number needs 32 bits.
test "shortlists add less than a third to a race's memory" {
  (runner_count, mat_count, bytes_before_shortlists) = each(
    (0, 400, 159_816),
    (1, 400, 529_652),
    (12, 2, 1932),
    (64, 400, 586_484),
    (65, 400, 860_576),
    (128, 400, 923_808),
    (129, 400, 1_204_300),
    (500, 400, 3_181_352),
    (5000, 10, 1_015_348),
    (65_535, 10, 13_072_936),
    (65_536, 10, 14_383_784),
    (70_000, 10, 19_332_576),
  )
  mats = plain_mats(runner_count, mat_count)
  expect before_shortlists.memory_of(mats).held == bytes_before_shortlists
  expect 3 * bytes_held(Race.new(mats)) < 4 * bytes_before_shortlists
}

fn memory_of(race: Race) -> Memory {
  Memory { counted: race.byte_count(), held: bytes_held(race) }
}

fn expect_a_third_more_at_most(now: Memory, before: Memory) {
  expect 3 * now.counted <= 4 * before.counted
  expect 3 * now.held <= 4 * before.held
}

fn Memory.less(self, other: Memory) -> Memory {
  Memory { counted: @counted - other.counted, held: @held - other.held }
}

fn plain_mats(runner_count: Size, mat_count: Size) -> List<List<Bib>> {
  List.filled(mat_count, List.filled_by(runner_count, n => u32(n + 1)))
}

// Every 64 mats add the same, so if they're within the limit, more of them can't take a race over.
fn expect_long_races_within_a_third(runner_count: Size) {
  (short, long) = (plain_mats(runner_count, 1), plain_mats(runner_count, 65))
  (now, before) = (memory_of(Race.new(short)), before_shortlists.memory_of(short))
  expect_a_third_more_at_most(now, before)
  expect_a_third_more_at_most(
    memory_of(Race.new(long)).less(now),
    before_shortlists.memory_of(long).less(before),
  )
}

test "shortlists add at most a third to the data of every small field, however many mats it has" {
  expect_long_races_within_a_third(each(0..=520))
}

test "the limit holds where an index gains a level, or a number needs another bit" {
  expect_long_races_within_a_third(each(1024, 2048, 4096, 65_535) + each(0, 1, 2))
}

test "the limit holds with any missed mats, and whoever declined" (seed: u32) {
  var rng = random.new(seed)
  mats = drawn_mats(rng.below([5, 300, 5000][rng.below(3)]), rng.below(20), edit rng)
  race = Race.new(mats, plain.random_declined(seed, mats))
  expect_a_third_more_at_most(memory_of(race), before_shortlists.memory_of(mats))
}

test "shortlists add at most a third to the count of a small field with many mats" {
  (runner_count, mat_count, limit) =
    each((127, 100, 251_552), (127, 1000, 2_524_362), (123, 1000, 2_513_781))
  expect Race.new(plain_mats(runner_count, mat_count)).byte_count() <= limit
}

test "a race holds the same memory whoever declined" {
  order = List.filled_by(each(1, 128, 5000, 70_000), n => u32(n))
  mats = [order, order.reversed(), order]
  declined = each(order.filter(bib => bib % 50 == 0), order + order.map(bib => bib + 1_000_000))
  expect bytes_held(Race.new(mats, declined)) == bytes_held(Race.new(mats))
}
