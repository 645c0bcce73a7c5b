// A runner's lists, gain and rivals over the whole race.

import overtakes { Bib, Race, Rival }
import /made_up/races { random_mats, reversing_mats, rising, there_and_back }
import /test/plain { PlainRace }
import /test/real
import ./model

test "a rival traded places more than once, and one pass makes no rival" {
  race = Race.new([[3, 2, 1], [1, 3, 2], [2, 1, 3], [1, 2, 3]])
  runner = try race.runner(1)
  expect runner.rivals() == [Rival { bib: 2, times_passed: 2, times_passed_by: 1 }]
  expect runner.passed() == [2, 3] and runner.passed_by() == [2]
  expect runner.places_gained() == 2
}

test "a change of order across a missed mat isn't a trade" {
  race = Race.new([[1, 2], [1], [2, 1], [1, 2]])
  runner = try race.runner(1)
  expect runner.rivals().is_empty() and runner.passed() == [2] and runner.passed_by().is_empty()
}

test "passing someone twice makes her a rival, even if no mat saw her pass back" {
  race = Race.new([[2, 1], [1, 2], [1], [2, 1], [1, 2]])
  expect (try race.runner(1)).rivals() == [Rival { bib: 2, times_passed: 2, times_passed_by: 0 }]
}

test "a pair can trade places on every lap of a long race" {
  race = Race.new(reversing_mats([1, 2], 601))
  expect (try race.runner(2)).rivals()
    == [Rival { bib: 1, times_passed: 300, times_passed_by: 300 }]
}

fn expect_model_runner(race: Race, mats: [List<Bib>], bib: Bib) {
  runner = race.runner(bib) else panic("a recorded bib has no runner")
  others = model.everyone(mats).map(other => Rival {
    bib: other,
    times_passed: model.times_passed(mats, bib, other),
    times_passed_by: model.times_passed(mats, other, bib),
  })

  expect runner.rivals() == others.filter(other => other.times_passed + other.times_passed_by > 1)
  expect runner.passed() == others.filter(other => other.times_passed > 0).map(other => other.bib)
  expect runner.passed_by()
    == others.filter(other => other.times_passed_by > 0).map(other => other.bib)

  expect runner.places_gained() == others.sum(other => other.times_passed - other.times_passed_by)
}

test "small races agree with the model" (seed: u32) {
  mats = random_mats(seed, seed % 9, seed % 7)
  race = Race.new(mats)
  for bib in model.everyone(mats) { expect_model_runner(race, mats, bib) }
}

test "races of several blocks agree with the model" {
  mats = random_mats(each(0..8), 200, 6)
  race = Race.new(mats)
  for at in 0..race.bibs().size by 41 { expect_model_runner(race, mats, race.bibs()[at]) }
}

test "larger races give every answer that the plain version does" (seed: u32) {
  mats = random_mats(seed, 1 + seed % 211, seed % 23)
  race = Race.new(mats)
  expected = PlainRace.new(mats)
  for part in expected.bibs.chunks(40) {
    expect real.answers(race, part[0]) == expected.answers(part[0])
  }
}

test "if no mat is missed, the places gained are her place at the start less that at the finish" {
  mats: List<List<Bib>> = [[1, 2, 3, 4], [4, 1, 3, 2], [3, 4, 2, 1], [2, 4, 3, 1]]
  race = Race.new(mats)
  expect race.bibs().map(bib => race.runner(bib)?.places_gained()) == [-3, 1, 0, 2]
}

test "a runner with few overtakes in a large field gets the plain version's answers" (seed: u32) {
  // These few change places among themselves, with the largest and smallest bibs among them.
  few = random_mats(seed, 5, 6)
    .map(order => order.map(bib => if bib % 2 == 0 { bib } else { ~bib }))
  others = rising(2000, first: 1000)
  mats = few.map(order => order + others)
  race = Race.new(mats)
  expected = PlainRace.new(mats)
  for bib in model.everyone(few) { expect real.answers(race, bib) == expected.answers(bib) }
}

test "rivals who seldom trade are counted the same, however long the race is" {
  // The order is reversed on the first leg and the last. Past 120 legs, her rivals are sorted.
  leg_count = each(2, 16, 120, 121, 400)
  order = rising(200)
  mats = there_and_back(order, order.reversed(), leg_count)
  expect real.answers(Race.new(mats), 70) == PlainRace.new(mats).answers(70)
}
