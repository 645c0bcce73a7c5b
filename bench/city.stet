// Makes up a city marathon's timing data, with all the untidiness of a real one.

import overtakes { Bib }
import random

const leg_kilometers = [5.0, 5.0, 5.0, 5.0, 5.0, 5.0, 5.0, 5.0, 2.195]
const wave_count = 3

// Each wave takes ten minutes to cross the line, and then there's a pause.
const seconds_to_start = 600.0
const seconds_between_waves = 900.0

// The first is for each reading, and the others are for each runner on each leg.
const miss_rate = 0.01
const stop_rate = 0.004
const drop_out_rate = 0.002

// Bibs may be handed out with no regard to the start, or each wave may have its own range.
pub type Numbering = by_entry | by_wave

// The pace is in seconds per kilometer, and the fade is how much of it she loses on each leg.
data Entrant { bib: Bib, pace: F64, fade: F64, seconds: F64 }

// Returns the crossing order at each of 10 mats. The seed is fixed.
pub fn simulate_mats(runner_count: Size, numbering: Numbering) -> List<List<Bib>> {
  var rng = random.new(2027)
  var field = line_up(runner_count, numbering, edit rng)
  var mats: List<List<Bib>> = [read_mat(edit field, edit rng)]
  for leg, kilometers in leg_kilometers {
    field.retain(_ => not rng.chance(drop_out_rate))
    for edit entrant in field {
      pace = entrant.pace * (1.0 + entrant.fade * F64(leg) + 0.046 * rng.normal())
      entrant.seconds += kilometers * pace
      if rng.chance(stop_rate) { entrant.seconds += 60.0 + 540.0 * rng.float() }
    }

    mats.push(read_mat(edit field, edit rng))
  }

  mats
}

// Runners line up by the pace that they expect, which is only roughly the one that they run.
fn line_up(runner_count: Size, numbering: Numbering, edit rng: random.Rng) -> List<Entrant> {
  var bib: Bib = 100
  var bibs = List.filled_by(runner_count, _ => {
    bib += if rng.chance(0.2) { u32(2 + rng.below(5)) } else { 1 }
    bib
  })

  wave_size = runner_count.ceil_div(wave_count)
  match numbering {
    :by_entry => rng.shuffle(edit bibs)
    :by_wave => for wave in 0..wave_count { rng.shuffle(edit bibs.chunk_up_to(wave, wave_size)) }
  }

  var expected_paces = List.filled_by(runner_count, _ => 360.0 * (0.15 * rng.normal()).exp())
  expected_paces.sort_by(pace => pace)
  List.filled_by(runner_count, place => Entrant {
    bib: bibs[place],
    pace: expected_paces[place] * (0.08 * rng.normal()).exp(),
    fade: 0.02 * rng.float(),
    seconds: seconds_between_waves * F64(place / wave_size)
      + seconds_to_start * F64(place % wave_size) / F64(wave_size),
  })
}

fn read_mat(edit field: List<Entrant>, edit rng: random.Rng) -> List<Bib> {
  field.sort_by(entrant => entrant.seconds)
  field.filter(_ => not rng.chance(miss_rate)).map(entrant => entrant.bib)
}
