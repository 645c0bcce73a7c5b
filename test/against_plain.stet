// Compares every kind of answer with the plain version's. The tests run vector code a lane at a
// time, so only a script tries the instructions that a real build uses.

import overtakes { Bib, Race }
import random
import /bench/city
import /made_up/races { random_declined, random_mats, reversing_mats, rising, uneven_mix }
import ./plain { PlainRace }
import ./real

data Mismatch { race: Text, bib: Bib }

fn compare(name: Str, mats: [List<Bib>], sample_size: Size) {
  compare_with(name, mats, [], sample_size)
  declined = random_declined(mats.sum(order => order.size), mats)
  compare_with("{name}, {declined.size} declined", mats, declined, sample_size)
}

// Checks about sample_size runners, who are spread from the first bib to the last.
fn compare_with(name: Str, mats: [List<Bib>], declined: [Bib], sample_size: Size) {
  race = Race.new(mats, declined)
  expected = PlainRace.new(mats, declined)
  if race.bibs() != expected.bibs { fail Mismatch { race: name, bib: 0 } }
  if expected.bibs.is_empty() { return }
  for part in expected.bibs.chunks(expected.bibs.size.ceil_div(sample_size)) {
    bib = part[part.size - 1]
    if real.answers(race, bib) != expected.answers(bib) { fail Mismatch { race: name, bib } }
    if not shortlists_agree(race, expected, mats.size, bib) { fail Mismatch { race: name, bib } }
  }

  // Where most runners declined, nearly all of those shortlists were empty.
  if declined.is_empty() { return }
  refusers = Set.of(declined)
  willing = expected.bibs.filter(bib => not refusers.has(bib))
  for part in willing.chunks(willing.size / sample_size + 1) {
    bib = part[0]
    if not shortlists_agree(race, expected, mats.size, bib) { fail Mismatch { race: name, bib } }
  }
}

// Her bib decides which mats have cameras, and the limits.
fn shortlists_agree(race: Race, expected: PlainRace, mat_count: Size, bib: Bib) -> Bool {
  var rng = random.new(bib)
  share = [0.2, 0.5, 1.0][rng.below(3)]
  cameras = List.filled_by(mat_count, mat => mat).filter(_ => rng.chance(share))
  max_entries = [20, Int.max_value()][rng.below(2)]
  max_gap = [3, 200, Int.max_value()][rng.below(3)]
  race.runner(bib)?.shortlist(cameras, max_entries, max_gap)
    == expected.shortlist(bib, cameras, max_entries, max_gap)
}

fn main() {
  for numbering in city.Numbering.all {
    compare("city, {numbering}", city.simulate_mats(50_000, numbering), 100)
  }

  compare("large city", city.simulate_mats(300_000, :by_entry), 8)
  var rng = random.new(1)
  for seed in 0..300 {
    compare("small {seed}", random_mats(seed, rng.below(700), rng.below(40), uneven_mix), 20)
  }

  // These are the sizes at which a block, a row of an index or a 16-bit number fills up.
  for full_size in [64, 512, 4096, 65_536] {
    for size in full_size - 2..=full_size + 1 {
      for seed in size..size + 4 {
        compare("{size} {seed}", random_mats(seed, size, 4, uneven_mix), 6)
      }

      compare("{size} reversed", reversing_mats(rising(size), 3), 6)
    }
  }
}
