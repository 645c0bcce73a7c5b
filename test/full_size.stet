// Runs the built package on fields that are too large for the tests' model.

import overtakes { Bib, NoSuchMat, Race, Split }
import /demo/marathon
import /made_up/races { reversing_mats, rising, there_and_back }

data Mismatch { what: Text }

fn check(holds: Bool, what: Str) {
  if not holds { fail Mismatch { what } }
}

fn first_split(race: Race, bib: Bib) -> Split {
  race.runner(bib)?.split(0) else panic("bib {bib} was recorded at both mats")
}

simd fn plain_counts(finishes: [u32], at: Size) -> (Int, Int) {
  own = finishes[at]
  (finishes[..at].count(finish => finish > own), finishes[at..].count(finish => finish < own))
}

// Compares some runners' lists with a plain scan, and every runner's counts. The package works out
// one count from the other and the places gained, so their balance alone would show little.
fn check_marathon() {
  mats = marathon.simulate_mats(50_000)
  race = Race.new(mats)
  for leg in 0..race.leg_count() {
    var place_after = Map<Bib, Int>()
    for place, bib in mats[leg + 1] { place_after[bib] = place }
    order = mats[leg].filter(bib => place_after.has(bib))
    finishes = order.map(bib => u32(place_after[bib]))
    for at, bib in order {
      counts = plain_counts(finishes, at)
      split = race.runner(bib)?.split(leg) else fail Mismatch { what: "bib {bib} has no split" }
      check((split.passed_count(), split.passed_by_count()) == counts, "bib {bib}'s counts")
      balance = split.passed_count() - split.passed_by_count()
      check(balance == split.places_gained(), "the places that bib {bib} gained")
      if at % 2500 != 0 { continue }

      passed = order[..at].filter(other => place_after[other] > place_after[bib])
      passed_by = order[at..].filter(other => place_after[other] < place_after[bib])
      check(split.passed() == passed and split.passed_by() == passed_by, "bib {bib}'s lists")
    }
  }
}

// Everyone passes everyone, which makes 2.4 billion pairs.
fn check_reversed_field() {
  size = 70_000
  order = rising(size)
  race = Race.new(reversing_mats(order, 2))
  pair_count = order.sum(bib => first_split(race, bib).passed_count())
  check(pair_count == size * (size - 1) / 2, "the pairs of a reversed field")
  check(first_split(race, u32(size - 1)).passed() == order[..size - 1], "the last runner's list")
}

// The first and last runners change places and then change back, so everyone else has two overtakes
// on each leg, and they're as far from her as they can be.
fn far_swaps(size: Size) -> Race {
  order = rising(size)
  var swapped = copy order
  swapped.swap(0, size - 1)
  Race.new(there_and_back(order, swapped, 2))
}

type Question = one_leg | passed | passed_by | rivals

fn ask(question: Question, race: Race, bib: Bib) -> List<Bib> {
  runner = race.runner(bib) else panic("bib {bib} was recorded")
  match question {
    :one_leg => first_split(race, bib).passed() + first_split(race, bib).passed_by()
    :passed => runner.passed()
    :passed_by => runner.passed_by()
    :rivals => runner.rivals().map(rival => rival.bib)
  }
}

// Noise only ever adds time, so this takes the best of many runs.
fn best_time(work: fn() fails Mismatch | NoSuchMat) -> Duration {
  var best = 1h
  for _ in 0..100 {
    start = Clock.monotonic()
    work()
    best = min(best, Clock.monotonic() - start)
  }

  best
}

// Asks 2,000 runners of a race that far_swaps made.
fn time_far_overtakes(question: Question, race: Race) -> Duration {
  size = race.bibs().size
  best_time(() => {
    for n in 0..2000 {
      bibs = ask(question, race, u32(1 + n * (size - 2) / 2000))
      check(bibs == [0, u32(size - 1)], "two far overtakes")
    }
  })
}

// A scan of the field would take 500 times as long. The margin is for cache misses and noise.
fn check_listing_time() {
  small_race = far_swaps(4000)
  large_race = far_swaps(2_000_000)
  for question in Question.all {
    small = time_far_overtakes(question, small_race)
    large = time_far_overtakes(question, large_race)
    Console.print("{question}: {small} among 4,000 runners, and {large} among 2,000,000")
    check(large < small * 20, "{question} slows down with the size of the field")
  }
}

// Asks the last 100 starters for 20 shots each, when all of them pass everyone ahead.
fn time_shortlists(size: Size) -> Duration {
  order = rising(size)
  race = Race.new(reversing_mats(order, 2))
  best_time(() => {
    for bib in order.last_items(100) {
      runner = race.runner(bib) else panic("bib {bib} was recorded")
      shots = runner.shortlist([0, 1], 20, size)
      check(shots.size == 20 and shots[19].bib == bib - 20, "the shortlist of a reversed field")
    }
  })
}

// Looking at all of her passes would take 2,000 times as long. The margin is for noise.
fn check_shortlist_time() {
  (small, large) = (time_shortlists(1000), time_shortlists(2_000_000))
  Console.print("shortlists: {small} among 1,000 runners, and {large} among 2,000,000")
  check(large < small * 5, "a shortlist slows down with the number of passes")
}

// Asks 100 times for the last starter's shortlist. She passes everyone, and all but the first 20
// starters declined.
fn time_shy_shortlists(size: Size) -> Duration {
  order = rising(size)
  race = Race.new(reversing_mats(order, 2), declined: order[20..size - 1])
  runner = race.runner(order[size - 1]) else panic("she was recorded")
  best_time(() => {
    for _ in 0..100 {
      shots = runner.shortlist([0, 1], 20, size)
      check(shots.size == 20 and shots[0].bib == 19, "the shortlist of a field that declined")
    }
  })
}

// Stepping over those who declined would take 2,000 times as long. The margin is for noise.
fn check_shy_shortlist_time() {
  (small, large) = (time_shy_shortlists(1000), time_shy_shortlists(2_000_000))
  Console.print("shortlists: {small} past 1,000 who declined, and {large} past 2,000,000")
  check(large < small * 5, "a shortlist slows down with the number who declined")
}

fn main() {
  check_marathon()
  check_reversed_field()
  check_listing_time()
  check_shortlist_time()
  check_shy_shortlist_time()
}
