// Rule 5 of NOTES.md. A test's CPU time is a count of calls and loop passes, at about 100 passes to
// a microsecond, so these limits hold on any machine.

import overtakes { Bib, Race, Runner }
import random
import sim
import tasks

// The time that each overtake may take. Those that are close together share the work of opening a
// block of 64 runners, and one that's alone in its block pays for all of it.
table Layout | overtake_time: Duration {
  close      | 2us
  scattered  | 8us
}

// Runs `work` twice, and stops the test if it takes more time or asks for more memory than this
// many legs and overtakes allow. The size of the field has no part in either limit.
fn expect_cheap(layout: Layout, legs: Int, overtakes: Int, work: concurrent fn() -> Size) -> Size {
  expect sim.bytes_allocated(() => { _ = work() }) <= 1000 + 100 * (legs + overtakes)

  time = 10us + 2us * legs + layout.overtake_time * overtakes
  tasks.isolated(limits: tasks.Limits { cpu: :total(time) }, () => work())
}

fn shuffled_field(size: Size) -> List<Bib> {
  var rng = random.new(size), order = List.filled_by(size, n => u32(n))
  rng.shuffle(edit order)
  order
}

// The runner at this place goes to the front on the first leg, and back again on the last.
fn surge_and_fade(order: [Bib], place: Size, leg_count: Size) -> Race {
  var surged = copy order
  surged[..=place].rotate_right(1)
  Race.new(List.filled_by(leg_count + 1, mat => if 0 < mat < leg_count { surged } else { order }))
}

fn expect_cheap_lists(layout: Layout, runner: Runner, leg_count: Int, count: Int) {
  expect expect_cheap(layout, leg_count, count, () => runner.passed().size) == count
  expect expect_cheap(layout, leg_count, count, () => runner.passed_by().size) == count
  expect expect_cheap(layout, leg_count, 2 * count, () => runner.rivals().size) == count

  splits = runner.splits()
  expect expect_cheap(layout, 0, count, () => splits[0].passed().size) == count
  expect expect_cheap(layout, 0, count, () => splits[leg_count - 1].passed_by().size) == count
}

// The counts fall on both sides of the change from sorting to bit sets. One limit covers both, so a
// sort may cost no more for each overtake than the bit sets do.
test "a runner's lists and rivals cost no more than her overtakes allow, however many she has" {
  order = shuffled_field(each(4096, 100_000))
  count = each(0, 1, 2, 16, 64, 128, 512, 850, 900, 1750, 1800, 4095)
  expect_cheap_lists(:close, try surge_and_fade(order, count, 2).runner(order[count]), 2, count)
}

test "in a race of many mats, each leg only adds a little" {
  order = shuffled_field(32_768)
  count = each(0, 1, 64, 1200, 1250, 2400, 2500, 32_767)
  expect_cheap_lists(:close, try surge_and_fade(order, count, 60).runner(order[count]), 60, count)
}

test "rivals aren't paid for again on every leg of a long race" {
  order = shuffled_field(1000)
  expect_cheap_lists(:close, try surge_and_fade(order, 999, 600).runner(order[999]), 600, 999)
}

test "overtakes that are spread over the whole field cost no more" {
  order = shuffled_field(100_000)
  count = each(1, 10, 100, 1000)

  // These few, and only they, finish behind the last starter.
  var slow = List<Bib>(), later = List<Bib>()
  for place, bib in order {
    if place % (order.size / count) == 0 { slow.push(bib) } else { later.push(bib) }
  }

  race = Race.new([order, later + slow, order])
  expect_cheap_lists(:scattered, try race.runner(order[order.size - 1]), 2, count)
}
