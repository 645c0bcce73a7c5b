// Rule 4 of NOTES.md. A test's CPU time is a count of calls and loop passes, at about 100 passes to
// a microsecond, so these limits hold on any machine.

import overtakes { Bib, Race, Runner }
import random
import sim
import tasks
import /made_up/races { reversing_mats, rising, shuffled, there_and_back }

// The time that each overtake may take. Those that are close together share the work of opening a
// block of 64 runners, and one that's alone in its block pays for all of it.
table Layout | overtake_time: Duration {
  close      | 2us
  scattered  | 8us
}

// Runs `work` twice, and stops the test if it takes more time or asks for more memory than this
// many legs, overtakes and lists allow. The size of the field has no part in either limit.
fn expect_cheap(
  layout: Layout,
  legs: Int,
  overtakes: Int,
  work: concurrent fn() -> Size,
  lists: Int = 1,
) -> Size {
  expect sim.bytes_allocated(() => { _ = work() }) <= 1000 * lists + 100 * (legs + overtakes)

  time = 10us * lists + 2us * legs + layout.overtake_time * overtakes
  tasks.isolated(limits: tasks.Limits { cpu: :total(time) }, () => work())
}

fn shuffled_field(size: Size) -> List<Bib> {
  var rng = random.new(size)
  shuffled(rising(size), edit rng)
}

// The runner at this place goes to the front on the first leg, and back again on the last.
fn surge_and_fade(order: List<Bib>, place: Size, leg_count: Size) -> Race {
  var surged = copy order
  surged[..=place].rotate_right(1)
  Race.new(there_and_back(order, surged, leg_count))
}

fn expect_cheap_lists(layout: Layout, runner: Runner, leg_count: Int, count: Int) {
  expect expect_cheap(layout, leg_count, count, () => runner.passed().size) == count
  expect expect_cheap(layout, leg_count, count, () => runner.passed_by().size) == count
  expect expect_cheap(layout, leg_count, 2 * count, () => runner.rivals().size) == count

  splits = runner.splits()
  expect expect_cheap(layout, 0, count, () => splits[0].passed().size) == count
  expect expect_cheap(layout, 0, count, () => splits[leg_count - 1].passed_by().size) == count
}

// The counts fall on both sides of the change from sorting to bit sets. One limit covers both, so a
// sort may cost no more for each overtake than the bit sets do.
test "a runner's lists and rivals cost no more than her overtakes allow, however many she has" {
  order = shuffled_field(each(4096, 100_000))
  count = each(0, 1, 2, 16, 64, 128, 512, 850, 900, 1750, 1800, 4095)
  expect_cheap_lists(:close, try surge_and_fade(order, count, 2).runner(order[count]), 2, count)
}

// These are the longest lists that two legs leave to a sort, for her rivals and for one side.
test "a sort stays within the same limit in a field of a million" {
  set_time_limit(120s)
  order = shuffled_field(1_000_000)
  count = each(8789, 17_578)
  expect_cheap_lists(:close, try surge_and_fade(order, count, 2).runner(order[count]), 2, count)
}

test "in a race of many mats, each leg only adds a little" {
  order = shuffled_field(32_768)
  count = each(0, 1, 64, 1200, 1250, 2400, 2500, 32_767)
  expect_cheap_lists(:close, try surge_and_fade(order, count, 60).runner(order[count]), 60, count)
}

test "rivals aren't paid for again on every leg of a long race" {
  order = shuffled_field(1000)
  expect_cheap_lists(:close, try surge_and_fade(order, 999, 600).runner(order[999]), 600, 999)
}

test "overtakes that are spread over the whole field cost no more" {
  order = shuffled_field(100_000)
  count = each(1, 10, 100, 1000)

  // These few, and only they, finish behind the last starter.
  var slow = List<Bib>(), later = List<Bib>()
  for place, bib in order {
    if place % (order.size / count) == 0 { slow.push(bib) } else { later.push(bib) }
  }

  race = Race.new([order, later + slow, order])
  expect_cheap_lists(:scattered, try race.runner(order[order.size - 1]), 2, count)
}

// Bib 0 moves about in a field that otherwise keeps its order. The seed decides the numbers of mats
// and runners, how often and how far she moves, and how many mats miss her.
fn wandering_race(seed: Int) -> Race {
  var rng = random.new(seed)
  mat_count = 2 + rng.below([3, 20, 200, 1000, 3000][rng.below(5)])
  others = shuffled_field(2 + rng.below(min(300_000 / mat_count, 20_000))).filter(bib => bib != 0)
  move_rate = min([3.0, 10.0, 3000.0][rng.below(3)] / F64(mat_count), 1.0)
  reach = [3, 100, others.size, others.size][rng.below(4)]
  miss_rate = [0.0, 0.0, 0.5][rng.below(3)]

  var place = 0
  Race.new(List.filled_by(mat_count, mat => {
    if rng.chance(move_rate) { place = rng.below(min(reach, others.size) + 1) }
    var order = copy others
    if mat == 0 or not rng.chance(miss_rate) { order.insert(place, 0) }
    order
  }))
}

test "in a race of any shape, a whole-race answer costs no more than her legs' lists may" (
  seed: u32,
) {
  race = wandering_race(seed)
  runner = try race.runner(0)
  splits = runner.splits()
  passed = splits.map(split => split.passed_count())
  passed_by = splits.map(split => split.passed_by_count())
  expect_cheap_answer(race, passed, () => runner.passed().size)
  expect_cheap_answer(race, passed_by, () => runner.passed_by().size)
  expect_cheap_answer(race, passed + passed_by, () => runner.rivals().size)
}

// Takes the sizes of the legs' lists that the answer is about.
fn expect_cheap_answer(race: Race, sizes: [Size], work: concurrent fn() -> Size) {
  lists = 1 + sizes.count(size => size > 0)
  _ = expect_cheap(:close, race.leg_count(), sizes.sum(), work, lists)
}

test "finding a runner, a split or a count takes no longer for a large field or a long list" {
  (runner_count, leg_count) = each((100_000, 2), (100, 2000))
  order = shuffled_field(runner_count)
  race = surge_and_fade(order, runner_count - 1, leg_count)
  bib = order[runner_count - 1]
  runner = try race.runner(bib)
  (first, last) = (try runner.split(0), try runner.split(leg_count - 1))
  sought = each(u32(0), bib, u32(runner_count - 1))

  expect expect_cheap(:close, 0, 0, () => Int(race.runner(sought) is not none)) == 1
  expect expect_cheap(:close, 0, 0, () => Int(runner.split(leg_count - 1) is not none)) == 1
  expect expect_cheap(:close, 0, 0, () => first.passed_count()) == runner_count - 1
  expect expect_cheap(:close, 0, 0, () => last.passed_by_count()) == runner_count - 1
  expect expect_cheap(:close, 0, 0, () => first.places_gained().abs()) == runner_count - 1
  expect expect_cheap(:close, leg_count, 0, () => runner.splits().size) == leg_count
  expect expect_cheap(:close, leg_count, 0, () => runner.places_gained().abs()) == 0
}

test "building takes a fixed time for each runner at each mat, however the bibs are spread" {
  (runner_count, mat_count) = each((100, 1000), (1000, 10), (100_000, 3))
  bib_step = each(u32(1), 32_768)
  order = shuffled_field(runner_count).map(n => n * bib_step)
  mats = reversing_mats(order, mat_count)

  limits = tasks.Limits { cpu: :total(1us * runner_count * mat_count) }
  expect tasks.isolated(limits: limits, () => Race.new(mats).leg_count()) == mat_count - 1

  // The limit is the same if everyone declines.
  expect tasks.isolated(limits: limits, () => Race.new(mats, order).leg_count()) == mat_count - 1
}
