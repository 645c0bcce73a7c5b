// Makes up the mats of races, for the tests, the scripts and the benchmarks. It calls nothing of
// the package's.

import overtakes { Bib }
import random

// The bibs in rising order, `step` apart.
pub fn rising(size: Size, step: Int = 1, first: Int = 0) -> List<Bib> {
  List.filled_by(size, n => u32(first + n * step))
}

pub fn shuffled(take bibs: List<Bib>, edit rng: random.Rng) -> List<Bib> {
  rng.shuffle(edit bibs)
  bibs
}

// Every second mat reads the order backward, so everyone passes everyone on every leg.
pub fn reversing_mats(order: List<Bib>, mat_count: Size) -> List<List<Bib>> {
  List.filled_by(mat_count, mat => if mat % 2 == 0 { order } else { order.reversed() })
}

// The order changes on the first leg, and changes back on the last.
pub fn there_and_back(order: List<Bib>, changed: List<Bib>, leg_count: Size) -> List<List<Bib>> {
  List.filled_by(leg_count + 1, mat => if 0 < mat < leg_count { changed } else { order })
}

// Before each mat, a share of the runners in turn swap with one who's less than `reach` places
// behind them. Each mat draws one of the rates, and misses that share of the field.
pub data Jostling { reach: Int, move_rate: F64 = 1.0, miss_rates: List<F64> = [0.0] }

pub fn jostled_mats(
  take bibs: List<Bib>,
  mat_count: Size,
  jostling: Jostling,
  edit rng: random.Rng,
) -> List<List<Bib>> {
  var order = shuffled(bibs, edit rng)
  List.filled_by(mat_count, _ => {
    for at in 0..order.size {
      if happens(jostling.move_rate, edit rng) {
        order.swap(at, at + rng.below(min(jostling.reach, order.size - at)))
      }
    }

    miss_rate = pick(jostling.miss_rates, edit rng)
    order.filter(_ => not happens(miss_rate, edit rng))
  })
}

// A range of races. Each race draws one item of each list.
pub data Mix {
  // A step that's too wide for the field becomes the widest that fits.
  bib_steps: List<Int>,
  ends_at_highest_bib: Bool = false,
  miss_rates: List<List<F64>>,
  move_rates: List<F64> = [1.0],
  reaches: List<Int>,
}

// All of a race's mats miss about as many runners.
pub const even_mix = Mix {
  bib_steps: [1, 3, 20_000_000],
  miss_rates: [[0.0], [0.05], [0.4]],
  reaches: [2, 10, 1000],
}

// A race may be nearly still, and a mat may miss half of the field or all of it.
pub const uneven_mix = Mix {
  bib_steps: [1, 3, Int.max_value()],
  ends_at_highest_bib: true,
  miss_rates: [[0.0, 0.0, 0.0, 0.01, 0.01, 0.01, 0.5, 1.0]],
  move_rates: [0.01, 0.2, 1.0],
  reaches: [3, 100, 1_000_000],
}

// Each mat has a whole new order, and its own share of missed runners.
pub const shuffled_mix = Mix {
  bib_steps: [1, 50_000],
  miss_rates: [[0.0, 0.0, 0.01, 0.5, 1.0]],
  reaches: [Int.max_value()],
}

pub fn random_mats(
  seed: Int,
  runner_count: Size,
  mat_count: Size,
  mix: Mix = even_mix,
) -> List<List<Bib>> {
  var rng = random.new(seed)
  step = min(pick(mix.bib_steps, edit rng), Int(Bib.max_value()) / max(runner_count, 1))
  first = if mix.ends_at_highest_bib { Int(Bib.max_value()) - (runner_count - 1) * step } else { 0 }
  jostling = Jostling {
    miss_rates: pick(mix.miss_rates, edit rng),
    move_rate: pick(mix.move_rates, edit rng),
    reach: pick(mix.reaches, edit rng),
  }

  jostled_mats(rising(runner_count, step, first), mat_count, jostling, edit rng)
}

// Picks a few, half or most of a race's runners to decline. The list is in no order, and has
// repeats and bibs that may not have started.
pub fn random_declined(seed: Int, mats: [List<Bib>]) -> List<Bib> {
  var rng = random.new(seed)
  share = pick([0.02, 0.5, 0.97], edit rng)
  chosen = Set.of(mats.flatten()).keys().filter(_ => rng.chance(share))
  shuffled(chosen + chosen.first_items(3) + chosen.first_items(3).map(bib => bib +% 1), edit rng)
}

// These two draw no number if the answer is certain, so a feature that a race doesn't use can't
// change it. The demo's reports and the checksums of bench/job.stet rely on that.
pub fn happens(rate: F64, edit rng: random.Rng) -> Bool {
  rate >= 1.0 or (rate > 0.0 and rng.chance(rate))
}

fn pick<T: Copy>(choices: [T], edit rng: random.Rng) -> T {
  choices[if choices.size == 1 { 0 } else { rng.below(choices.size) }]
}
