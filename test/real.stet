// Asks the real package what plain.stet works out for itself, so that the two can be compared.

import overtakes { Bib, Race }
import ./plain { Answers, SplitAnswers }

pub fn answers(race: Race, bib: Bib) -> Answers? {
  runner = try race.runner(bib)
  Answers {
    splits: runner.splits().map(split => SplitAnswers {
      leg: split.leg,
      passed: split.passed(),
      passed_by: split.passed_by(),
      counts: (split.passed_count(), split.passed_by_count()),
      places_gained: split.places_gained(),
    }),
    passed: runner.passed(),
    passed_by: runner.passed_by(),
    places_gained: runner.places_gained(),
    rivals: runner.rivals(),
  }
}
