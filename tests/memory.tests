// What a race's memory depends on, and how much it is, measured on the tests' heap.

import overtakes { Bib, Race }
import random
import /made_up/races { random_mats, reversing_mats, rising, shuffled_mix }
import ./heap { bytes_held, bytes_to_build }

// Rule 5 of NOTES.md: pairs are never stored.

test "everyone passing everyone on every leg takes no more memory, to build or to hold" {
  (runner_count, mat_count) = each((300, 40), (5000, 2), (5000, 10), (70_000, 3))
  order = rising(runner_count, step: each(1, 50_000))
  quiet = List.filled(mat_count, order)
  busy = reversing_mats(order, mat_count)
  (busy_race, quiet_race) = (Race.new(busy), Race.new(quiet))
  expect busy_race.byte_count() == quiet_race.byte_count()
  expect bytes_held(busy_race) == bytes_held(quiet_race)
  expect bytes_to_build(busy) == bytes_to_build(quiet)
}

// The sizes that README.md gives for memory.

test "a race holds the same memory whoever declined" {
  order = rising(each(1, 128, 5000, 70_000))
  mats = reversing_mats(order, 3)
  declined = each(order.filter(bib => bib % 50 == 0), order + order.map(bib => bib + 1_000_000))
  expect bytes_held(Race.new(mats, declined)) == bytes_held(Race.new(mats))
}

test "a runner takes under 25 bytes a mat, or 37 in a field of more than 65,535" {
  (runner_count, limit) = each((5000, 25), (65_535, 25), (65_536, 37), (70_000, 37))
  mat_count = each(2, 3, 10)
  race = Race.new(List.filled(mat_count, rising(runner_count)))
  expect bytes_held(race) < limit * runner_count * mat_count
}

test "a mat that missed a runner takes under 3 bytes for her, or 5 in a field of more than 65,535" {
  (runner_count, limit) = each((5000, 3), (65_535, 3), (65_536, 5))
  full = List.filled(2, rising(runner_count))
  empty = List.filled(20, List<Bib>())
  extra = bytes_held(Race.new(full + empty)) - bytes_held(Race.new(full))
  expect extra < limit * runner_count * empty.size
}

// Two mats have only one leg between them, so they take less than twice the figures above. A runner
// takes 4 bytes for her bib, 12 at each mat and about 12 on the leg, which makes 40. With 32-bit
// places, each mat takes 16 and the leg about 19, which makes 55.
test "a race of one leg counts under 42 bytes a runner, or 57 in a field of more than 65,535" {
  (runner_count, limit) = each((5000, 42), (70_000, 57))
  expect Race.new(reversing_mats(rising(runner_count), 2)).byte_count() < limit * runner_count
}

test "byte_count leaves out no more than a few hundred bytes for each mat" {
  (runner_count, mat_count) = each((0, 3), (12, 4), (100, 100), (5000, 2), (5000, 10), (80_000, 3))
  race = Race.new(random_mats(each(0..4), min(runner_count, 200), mat_count).map(order => {
    order + rising(max(runner_count - 200, 0), first: 4_000_000_000)
  }))

  expect 0 <= bytes_held(race) - race.byte_count() <= 600 * mat_count
}

fn bytes_freed_in_building(mats: [List<Bib>], declined: [Bib]) -> Int {
  bytes_to_build(mats, declined) - bytes_held(Race.new(mats, declined))
}

// A list that's freed between those that a race keeps leaves a gap, which takes real memory.
// Running the course once more shows what's freed for each mat, apart from what's freed for the
// whole race.
test "building frees less than a byte a runner for each mat" (seed: u32) {
  var rng = random.new(seed)
  runner_count = rng.below([200, 5000][rng.below(2)])
  course = random_mats(rng.below(1 << 32), runner_count, 1 + rng.below(4), shuffled_mix)
  declined = course[0].filter(_ => rng.chance(0.1))
  extra = bytes_freed_in_building(course + course + course, declined)
    - bytes_freed_in_building(course + course, declined)
  expect extra < course.size * (runner_count + 500)
}
