// Building a race, and a runner's answers on one leg.

import overtakes { Bib, Race, RepeatedBib }
import /made_up/races { random_mats }
import ./model

test "a runner passes those whose order with her is reversed" {
  race = Race.new([[10, 20, 30, 40, 50], [20, 50, 40, 10, 30]])
  split = try (try race.runner(40)).split(0)
  expect split.passed() == [10, 30] and split.passed_by() == [50]
  expect split.passed_count() == 2 and split.passed_by_count() == 1
  expect split.places_gained() == 1
}

test "nobody passes a runner who missed a mat, or gains a place from her" {
  race = Race.new([[1, 2, 3], [2, 3], [2, 3, 1]])
  expect (try race.runner(1)).splits().is_empty()
  splits = (try race.runner(3)).splits()
  expect splits.map(split => split.leg) == [0, 1]
  expect splits.all(split => split.passed().is_empty() and split.places_gained() == 0)
}

test "a bib that no mat recorded isn't a runner" {
  race = Race.new([[5, u32.max_value()], [7]])
  expect race.bibs() == [5, 7, u32.max_value()]
  expect race.runner(each(0, 6, 8)) is none
  expect race.runner(u32.max_value()) is not none
}

test "a race can lack mats or runners" {
  expect Race.new([]).leg_count() == 0 and Race.new([]).runner(1) is none
  expect Race.new([[], []]).leg_count() == 1
  race = Race.new([[1, 2]])
  expect race.leg_count() == 0 and (try race.runner(2)).splits().is_empty()
}

test "in a live race, a mat that hasn't reported yet can be given as an empty one" {
  race = Race.new([[1, 2], []])
  runner = try race.runner(1)
  expect race.leg_count() == 1 and runner.split(0) is none
  expect runner.shortlist([0, 1], 9, 9).is_empty()
}

test "a bib that's recorded twice at one mat is refused" {
  expect Race.new([[9, 9]]) fails RepeatedBib { mat: 0, bib: 9 }
  expect Race.new([[4, 7], [7, 4], [4, 7, 8, 7]]) fails RepeatedBib { mat: 2, bib: 7 }
  expect "{RepeatedBib { mat: 2, bib: 7 }}" == "mat 2 recorded bib 7 more than once"
}

test "if several bibs are read twice, the failure names the first that's read again" {
  expect Race.new([[1, 2], [5, 6, 6, 5], [7, 7]]) fails RepeatedBib { mat: 1, bib: 6 }
}

test "any lists are accepted unless one repeats a bib" (mats: List<List<Bib>>) {
  if mats.find_where(order => Set.of(order).size < order.size) is some(first_bad) {
    expect Race.new(mats) fails RepeatedBib { .. }
    expect Race.new(mats[..first_bad]) succeeds
  } else {
    expect_model_splits(mats)
  }
}

fn expect_model_splits(mats: [List<Bib>]) {
  race = Race.new(mats)
  expect race.bibs() == model.everyone(mats)
  for bib in race.bibs() {
    runner = race.runner(bib) else panic("a recorded bib has no runner")
    for leg in 0..mats.size - 1 {
      expect runner.split(leg)?.places_gained() == model.places_gained(mats, leg, bib)
      split = runner.split(leg) else continue
      passed = mats[leg].filter(other => model.has_passed(mats, leg, bib, other))
      passed_by = mats[leg].filter(other => model.has_passed(mats, leg, other, bib))
      expect split.passed() == passed and split.passed_count() == passed.size
      expect split.passed_by() == passed_by and split.passed_by_count() == passed_by.size
      expect split.passed_count() - split.passed_by_count() == split.places_gained()
    }
  }
}

test "small races agree with the model" (seed: u32) {
  expect_model_splits(random_mats(seed, seed % 9, 4))
}

test "races of several blocks agree with the model" {
  expect_model_splits(random_mats(each(0..8), 140, 2))
}

test "wiping one reading removes that runner's overtakes at that mat, and adds none" (seed: u32) {
  mats = random_mats(seed, 12, 4)
  mat = seed % 4
  missed = mats[mat].get(seed / 4 % 12) else return
  var wiped = copy mats
  wiped[mat].retain(bib => bib != missed)

  kept = all_overtakes(Race.new(mats)).filter(((leg, a, b)) => {
    not ((leg == mat or leg + 1 == mat) and (a == missed or b == missed))
  })

  expect all_overtakes(Race.new(wiped)) == kept
}

fn all_overtakes(race: Race) -> List<(Int, Bib, Bib)> {
  var found = List<(Int, Bib, Bib)>()
  for bib in race.bibs() {
    for split in (race.runner(bib) else panic("a recorded bib has no runner")).splits() {
      for other in split.passed() { found.push((split.leg, bib, other)) }
    }
  }

  found
}
