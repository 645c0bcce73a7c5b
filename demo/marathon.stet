// Makes up a tidy marathon's timing data, in which everyone starts in one wave and finishes.

import overtakes { Bib }
import random
import /made_up/course { Conditions, Entrant }

pub const mat_names: List<Text> = [
  "start", "5 km", "10 km", "15 km", "20 km", "25 km", "30 km", "35 km", "40 km", "finish",
]

// Returns the crossing order at each mat. The bibs run from 1, and the seed is fixed.
pub fn simulate_mats(runner_count: Size) -> List<List<Bib>> {
  var rng = random.new(2027)
  field = List.filled_by(runner_count, n => {
    pace = 360.0 * (0.18 * rng.normal()).exp()

    // Faster runners tend to line up nearer the front, and the start takes about half an hour.
    seconds = 5.0 * pace + 200.0 * rng.normal()
    Entrant { bib: u32(n + 1), pace, fade: 0.03 * rng.float(), seconds }
  })

  course.run(field, Conditions { pace_spread: 0.02, miss_rate: 0.005 }, edit rng)
}
