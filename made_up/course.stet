// Runs a made-up field over a marathon, with a mat at the start, every 5 km and at the finish.

import overtakes { Bib }
import random
import ./races { happens }

const leg_kilometers = [5.0, 5.0, 5.0, 5.0, 5.0, 5.0, 5.0, 5.0, 2.195]

// The pace is in seconds per kilometer, and the fade is how much of it she loses on each leg.
pub data Entrant { bib: Bib, pace: F64, fade: F64, seconds: F64 }

pub data Conditions {
  // How much a runner's pace varies from leg to leg, as a share of it.
  pace_spread: F64,
  // How often a mat fails to read a chip.
  miss_rate: F64,
  // These are for each runner on each leg.
  stop_rate: F64 = 0.0,
  drop_out_rate: F64 = 0.0,
}

// Takes the field with its times at the start. Returns the crossing order at each of the 10 mats.
pub fn run(
  take field: List<Entrant>,
  conditions: Conditions,
  edit rng: random.Rng,
) -> List<List<Bib>> {
  var mats: List<List<Bib>> = [read_mat(edit field, conditions, edit rng)]
  for leg, kilometers in leg_kilometers {
    field.retain(_ => not happens(conditions.drop_out_rate, edit rng))
    for edit entrant in field {
      pace = entrant.pace * (1.0 + entrant.fade * F64(leg) + conditions.pace_spread * rng.normal())
      entrant.seconds += kilometers * pace
      if happens(conditions.stop_rate, edit rng) { entrant.seconds += 60.0 + 540.0 * rng.float() }
    }

    mats.push(read_mat(edit field, conditions, edit rng))
  }

  mats
}

fn read_mat(edit field: List<Entrant>, conditions: Conditions, edit rng: random.Rng) -> List<Bib> {
  field.sort_by(entrant => entrant.seconds)
  field.filter(_ => not happens(conditions.miss_rate, edit rng)).map(entrant => entrant.bib)
}
