// Times a photo crew's whole job: it builds a race, and reads every answer for every runner. Give
// it the name of a load, or nothing for the city marathon. The checksum goes to standard output,
// so that `stet profile` can compare two builds.

import overtakes { Bib, Race, Runner }
import random
import /made_up/races { Jostling, jostled_mats, rising }
import ./city

// The first is the one that the package is tuned for. The others show what that costs elsewhere.
table Load | repeats: Int {
  city     | 3
  waves    | 3        // The same, but each wave has its own range of bibs.
  tiny     | 100_000  // 12 runners.
  huge     | 1        // 500,000 runners, of whom a sample is read.
  quiet    | 10       // 200,000 runners, who seldom pass anyone.
  shuffled | 3        // 10,000 runners, in a new order at each mat.
  laps     | 3        // 500 runners and 400 mats.
}

fn Load.mats(self) -> List<List<Bib>> {
  match self {
    :city => city.simulate_mats(50_000, :by_entry)
    :waves => city.simulate_mats(50_000, :by_wave)
    :tiny => jostled(12, 4, 12)
    :huge => city.simulate_mats(500_000, :by_entry)
    :quiet => jostled(200_000, 4, 2)
    :shuffled => jostled(10_000, 10, 10_000)
    :laps => jostled(500, 400, 10)
  }
}

fn jostled(runner_count: Size, mat_count: Size, reach: Size) -> List<List<Bib>> {
  var rng = random.new(2027)
  jostled_mats(rising(runner_count, step: 7000), mat_count, Jostling { reach }, edit rng)
}

// Weighs the ends of the list too, so that a change of order shows.
fn checksum(bibs: [Bib]) -> Int {
  var total: u32 = 0
  for bib in bibs { total = total +% bib }
  Int(total) + bibs.size + 3 * Int(bibs.first() else 0) + 5 * Int(bibs.last() else 0)
}

fn read_answers(runner: Runner) -> Int {
  var total = runner.places_gained()
  for split in runner.splits() {
    total += 3 * split.places_gained() + 5 * split.passed_count() + 7 * split.passed_by_count()
    total += checksum(split.passed()) + 2 * checksum(split.passed_by())
  }

  total += 3 * checksum(runner.passed()) + 4 * checksum(runner.passed_by())
  for rival in runner.rivals() {
    total += Int(rival.bib) + 2 * rival.times_passed + 3 * rival.times_passed_by
  }

  total
}

fn main() -> u8 {
  load = match Env.args() {
    [] => Load.city
    [name] if Load.from_name(name) is some(named) => named
    else => {
      Log.line("give one of {Load.all}, or nothing")
      return 2
    }
  }

  mats = load.mats()
  stride = if load is :huge { 100 } else { 1 }
  var total = 0, byte_count = 0
  start = Clock.monotonic()
  for _ in 0..load.repeats {
    race = Race.new(mats)
    byte_count = race.byte_count()
    for at in 0..race.bibs().size by stride {
      runner = race.runner(race.bibs()[at]) else panic("a recorded bib has no runner")
      total = total +% read_answers(runner)
    }
  }

  Log.line("{load}: {(Clock.monotonic() - start) / load.repeats} a job, in {byte_count} bytes")
  Console.print("checksum {total}")
  0
}
