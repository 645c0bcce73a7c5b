// Makes up a marathon's timing data, with a mat at the start, every 5 km and at the finish.

import overtakes { Bib }
import random

pub const mat_names: List<Text> = [
  "start", "5 km", "10 km", "15 km", "20 km", "25 km", "30 km", "35 km", "40 km", "finish",
]

const leg_kilometers = [5.0, 5.0, 5.0, 5.0, 5.0, 5.0, 5.0, 5.0, 2.195]

// How often a mat fails to read a chip.
const miss_rate = 0.005

// The pace is in seconds per kilometer, and the fade is how much of it she loses on each leg.
data Entrant { bib: Bib, pace: F64, fade: F64, seconds: F64 }

// Returns the crossing order at each mat. The bibs run from 1, and the seed is fixed.
pub fn simulate_mats(runner_count: Size) -> List<List<Bib>> {
  var rng = random.new(2027)
  var field = List.filled_by(runner_count, n => {
    pace = 360.0 * (0.18 * rng.normal()).exp()

    // Faster runners tend to line up nearer the front, and the start takes about half an hour.
    seconds = 5.0 * pace + 200.0 * rng.normal()
    Entrant { bib: u32(n + 1), pace, fade: 0.03 * rng.float(), seconds }
  })

  var mats: List<List<Bib>> = [read_mat(edit field, edit rng)]
  for leg, kilometers in leg_kilometers {
    for edit entrant in field {
      pace = entrant.pace * (1.0 + entrant.fade * F64(leg) + 0.02 * rng.normal())
      entrant.seconds += kilometers * pace
    }

    mats.push(read_mat(edit field, edit rng))
  }

  mats
}

fn read_mat(edit field: List<Entrant>, edit rng: random.Rng) -> List<Bib> {
  field.sort_by(entrant => entrant.seconds)
  field.filter(_ => not rng.chance(miss_rate)).map(entrant => entrant.bib)
}
