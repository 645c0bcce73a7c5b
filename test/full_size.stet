// Runs the built package on fields that are too large for the tests' model.

import overtakes { Bib, Race, Split }
import /demo/marathon

data Mismatch { what: Text }

fn check(holds: Bool, what: Str) {
  if not holds { fail Mismatch { what } }
}

fn first_split(race: Race, bib: Bib) -> Split {
  race.runner(bib)?.split(0) else panic("bib {bib} was recorded at both mats")
}

simd fn plain_counts(finishes: [u32], at: Size) -> (Int, Int) {
  own = finishes[at]
  (finishes[..at].count(finish => finish > own), finishes[at..].count(finish => finish < own))
}

// Compares some runners' lists with a plain scan, and every runner's counts. The package works out
// one count from the other and the places gained, so their balance alone would show little.
fn check_marathon() {
  mats = marathon.simulate_mats(50_000)
  race = Race.new(mats)
  for leg in 0..race.leg_count() {
    var place_after = Map<Bib, Int>()
    for place, bib in mats[leg + 1] { place_after[bib] = place }
    order = mats[leg].filter(bib => place_after.has(bib))
    finishes = order.map(bib => u32(place_after[bib]))
    for at, bib in order {
      counts = plain_counts(finishes, at)
      split = race.runner(bib)?.split(leg) else fail Mismatch { what: "bib {bib} has no split" }
      check((split.passed_count(), split.passed_by_count()) == counts, "bib {bib}'s counts")
      balance = split.passed_count() - split.passed_by_count()
      check(balance == split.places_gained(), "the places that bib {bib} gained")
      if at % 2500 != 0 { continue }

      passed = order[..at].filter(other => place_after[other] > place_after[bib])
      passed_by = order[at..].filter(other => place_after[other] < place_after[bib])
      check(split.passed() == passed and split.passed_by() == passed_by, "bib {bib}'s lists")
    }
  }
}

// Everyone passes everyone, which makes 2.4 billion pairs.
fn check_reversed_field() {
  size = 70_000
  order = List.filled_by(size, n => u32(n))
  race = Race.new([order, order.reversed()])
  check(race.byte_count() < 49 * size, "the memory of a reversed field")
  pair_count = order.sum(bib => first_split(race, bib).passed_count())
  check(pair_count == size * (size - 1) / 2, "the pairs of a reversed field")
  check(first_split(race, u32(size - 1)).passed() == order[..size - 1], "the last runner's list")
}

// The first and last runners change places, so everyone else has two overtakes, and they're as far
// from her as they can be. Returns the best of several times to list those of 2,000 runners.
fn time_far_overtakes(size: Size) -> Duration {
  order = List.filled_by(size, n => u32(n))
  var swapped = copy order
  swapped.swap(0, size - 1)
  race = Race.new([order, swapped])

  var best = 1h
  for _ in 0..9 {
    start = Clock.monotonic()
    for n in 0..2000 {
      split = first_split(race, u32(1 + n * (size - 2) / 2000))
      check(split.passed() == [0] and split.passed_by() == [u32(size - 1)], "two far overtakes")
    }

    best = min(best, Clock.monotonic() - start)
  }

  best
}

fn main() {
  check_marathon()
  check_reversed_field()

  // A scan of the field would take 500 times as long. The margin is for cache misses and noise.
  small = time_far_overtakes(4000)
  large = time_far_overtakes(2_000_000)
  Console.print("{small} among 4,000 runners, and {large} among 2,000,000")
  check(large < small * 20, "listing slows down with the size of the field")
}
