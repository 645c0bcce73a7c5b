// Makes up a city marathon's timing data, with all the untidiness of a real one.

import overtakes { Bib }
import random
import /made_up/course { Conditions, Entrant }

const wave_count = 3

// Each wave takes ten minutes to cross the line, and then there's a pause.
const seconds_to_start = 600.0
const seconds_between_waves = 900.0

const conditions = Conditions {
  pace_spread: 0.046,
  miss_rate: 0.01,
  stop_rate: 0.004,
  drop_out_rate: 0.002,
}

// Bibs may be handed out with no regard to the start, or each wave may have its own range.
pub type Numbering = by_entry | by_wave

// Returns the crossing order at each of 10 mats. The seed is fixed.
pub fn simulate_mats(runner_count: Size, numbering: Numbering) -> List<List<Bib>> {
  var rng = random.new(2027)
  field = line_up(runner_count, numbering, edit rng)
  course.run(field, conditions, edit rng)
}

// Runners line up by the pace that they expect, which is only roughly the one that they run.
fn line_up(runner_count: Size, numbering: Numbering, edit rng: random.Rng) -> List<Entrant> {
  var bib: Bib = 100
  var bibs = List.filled_by(runner_count, _ => {
    bib += if rng.chance(0.2) { u32(2 + rng.below(5)) } else { 1 }
    bib
  })

  wave_size = runner_count.ceil_div(wave_count)
  match numbering {
    :by_entry => rng.shuffle(edit bibs)
    :by_wave => for wave in 0..wave_count { rng.shuffle(edit bibs.chunk_up_to(wave, wave_size)) }
  }

  var expected_paces = List.filled_by(runner_count, _ => 360.0 * (0.15 * rng.normal()).exp())
  expected_paces.sort_by(pace => pace)
  List.filled_by(runner_count, place => Entrant {
    bib: bibs[place],
    pace: expected_paces[place] * (0.08 * rng.normal()).exp(),
    fade: 0.02 * rng.float(),
    seconds: seconds_between_waves * F64(place / wave_size)
      + seconds_to_start * F64(place % wave_size) / F64(wave_size),
  })
}
