// Rule 7 of NOTES.md. A test's CPU time is a count of calls and loop passes, at about 100 passes to
// a microsecond, so these limits hold on any machine.

import overtakes { Bib, Race, Shot }
import sim
import tasks
import /made_up/races { reversing_mats, rising }

data Request { bib: Bib, cameras: List<Int>, max_entries: Int, max_gap: Int = 1_000_000 }
data Cost { micros: Int, bytes: Int }

fn ask(race: Race, request: Request) -> List<Shot> {
  runner = race.runner(request.bib) else panic("bib {request.bib} was recorded")
  runner.shortlist(request.cameras, request.max_entries, request.max_gap)
}

// Finds the time by bisecting the limit that lets the request finish.
fn cost_of(race: Race, request: Request) -> Cost {
  sim.allow_panics(1000)  // Each try that runs out of time counts as one.
  var too_short = 0, enough = 100_000
  while enough - too_short > 1 {
    micros = (too_short + enough) / 2
    if finishes_in(1us * micros, race, request) { enough = micros } else { too_short = micros }
  }

  expect finishes_in(1us * enough, race, request)
  Cost { micros: enough, bytes: sim.bytes_allocated(() => { _ = ask(race, request) }) }
}

fn finishes_in(time: Duration, race: Race, request: Request) -> Bool {
  limits = tasks.Limits { cpu: :total(time) }
  tasks.isolated(limits: limits, () => { _ = ask(race, request) }) catch tasks.StopReport(_) {
    return false
  }

  true
}

// A larger field has a level or two more in its indexes, and nothing else may show.
fn expect_about_the_same(large: Cost, small: Cost) {
  expect large.micros <= 2 * small.micros and large.bytes == small.bytes
}

fn reversing_race(size: Size) -> Race { Race.new(reversing_mats(rising(size), 2)) }

fn shot(bib: Bib, mat: Int, gap: Int) -> Shot { Shot { bib, leg: 0, mat, gap, stayed_ahead: true } }

test "a few of a million passes cost about as much as a few of 4,000" {
  set_time_limit(120s)
  (large, small) = (reversing_race(1_000_000), reversing_race(4000))
  request = Request { bib: 999_999, cameras: [0, 1], max_entries: 3 }
  expect ask(large, request) == [shot(999_998, 1, 0), shot(999_997, 1, 1), shot(999_996, 1, 2)]

  // Either limit may be the one that ends the list.
  for (max_entries, max_gap) in [(3, 1_000_000), (20, 1_000_000), (4_000_000_000, 19)] {
    limited = Request { ..request, max_entries, max_gap }
    expect_about_the_same(cost_of(large, limited), cost_of(small, Request { ..limited, bib: 3999 }))
  }
}

// The first two starters finish last.
fn fading_race(size: Size) -> Race { Race.new([rising(size), rising(size)[2..] + [0, 1]]) }

test "two distant passes cost about as much among a million as among 4,000" {
  set_time_limit(120s)
  (large, small) = (fading_race(1_000_000), fading_race(4000))
  request = Request { bib: 500_000, cameras: [0, 1], max_entries: 3 }
  expect ask(large, request) == [shot(1, 0, 499_998), shot(0, 1, 499_999)]
  expect_about_the_same(cost_of(large, request), cost_of(small, Request { ..request, bib: 2000 }))
}

// She starts last, and passes `count` runners who started evenly spread over the field.
fn scattered_race(size: Size, count: Size) -> Race {
  (slow, fast) = (
    rising(size).filter(bib => bib % u32(size / count) == 0),
    rising(size).filter(bib => bib % u32(size / count) != 0),
  )
  Race.new([rising(size), fast + slow])
}

// A pass that's alone in its block of 64 is found through the index. It may cost four times as much
// as a close one, which is what tests/time.tests allows a leg's list.
test "twenty of a million passes cost no more than twenty of a thousand scattered ones" {
  set_time_limit(120s)
  request = Request { bib: 999_999, cameras: [0], max_entries: 20 }
  few = cost_of(scattered_race(1_000_000, 1000), request)
  many = cost_of(reversing_race(1_000_000), request)
  expect many.micros <= few.micros <= 4 * many.micros and few.bytes == many.bytes
}

// Between her and the one whom she passed, each mat has a crowd that the other missed.
fn crowded_race(crowd: Size) -> Race {
  others = rising(2 * crowd, first: 2)
  Race.new([[u32(0)].list() + others[..crowd] + [1], [u32(1)].list() + others[crowd..] + [0]])
}

test "runners whom one mat missed widen a gap at no cost" {
  request = Request { bib: 1, cameras: [0, 1], max_entries: 3 }
  expect ask(crowded_race(50_000), request) == [shot(0, 1, 50_000)]
  expect cost_of(crowded_race(50_000), request) == cost_of(crowded_race(1), request)
}

// The order is reversed on every leg, so each camera sees the same people, in the same order.
test "a person whom every camera sees costs a little for each, and a repeated camera less" {
  (mat_count, max_entries) = each((2, 1), (2, 900), (20, 20), (200, 1), (200, 20))
  race = Race.new(reversing_mats(rising(1000), mat_count))
  repeats = each(1, 50)
  cameras = List.filled_by(repeats * mat_count, n => n % mat_count)
  cost = cost_of(race, Request { bib: 999, cameras, max_entries })
  expect cost.micros <= 2 * mat_count * (max_entries + 1) + cameras.size / 20
  expect cost.bytes <= 500 + 300 * (mat_count + max_entries)
}

// Everyone declines but the last starter, who passes them all, and these few.
fn shy_race(size: Size, willing: [Bib]) -> Race {
  declined = rising(size - 1).filter(bib => not willing.has(bib))
  Race.new(reversing_mats(rising(size), 2), declined)
}

// These searches climb the whole of an index, so the smaller field has just one level less.
test "passing a million who declined costs about as much as passing 20,000" {
  set_time_limit(120s)
  willing: List<Bib> = [1, 1000, 2000]
  (large, small) = (shy_race(1_000_000, willing), shy_race(20_000, willing))
  for mat in [0, 1] {
    // The list ends when it's full, when nobody's left, or at the widest gap.
    for (max_entries, max_gap) in [(1, 1_000_000), (20, 1_000_000), (20, 5)] {
      request = Request { bib: 999_999, cameras: [mat], max_entries, max_gap }
      expect ask(large, request)
        == [shot(2000, mat, 997_998), shot(1000, mat, 998_998), shot(1, mat, 999_997)]
          .filter(found => found.gap <= max_gap)
          .first_items(max_entries)
      expect_about_the_same(
        cost_of(large, request),
        cost_of(small, Request { ..request, bib: 19_999 }),
      )
    }
  }
}

// With one willing runner at the far end of each block of 64, a search looks at all the others.
test "twenty entries cost at most five times as much, however many between them declined" {
  order = rising(100_000)
  step = each(u32(2), 63, 64, 65, 128, 4096)
  declined = order.filter(bib => bib % step != 0 and bib != 99_999)
  race = Race.new(reversing_mats(order, 2), declined)
  open_race = reversing_race(100_000)
  for mat in [0, 1] {
    request = Request { bib: 99_999, cameras: [mat], max_entries: 20 }
    (shy, open) = (cost_of(race, request), cost_of(open_race, request))
    expect shy.micros <= 5 * open.micros and shy.bytes == open.bytes
  }
}
