// A plain version of the package, which compares a runner with everyone else in turn. It's quick
// enough for fields that tests/model.tests can't manage, and calls nothing of the package's.

import overtakes { Bib, Rival, Shot }

pub type PlainRace {
  mats: [List<Bib>],
  pub readonly bibs: List<Bib>,
  places: List<Map<Bib, Int>>,
  declined: Set<Bib>,
}

pub fn PlainRace.new(mats: [List<Bib>], declined: [Bib] = []) -> PlainRace {
  places = mats.map(order => Map.of_pairs(List.filled_by(order.size, at => (order[at], at))))
  PlainRace {
    mats,
    bibs: Set.of(mats.flatten()).keys().sorted(),
    places,
    declined: Set.of(declined),
  }
}

pub data SplitAnswers {
  leg: Int,
  passed: List<Bib>,
  passed_by: List<Bib>,
  counts: (Int, Int),
  places_gained: Int,
}

// All that can be asked about one runner.
pub data Answers {
  splits: List<SplitAnswers>,
  passed: List<Bib>,
  passed_by: List<Bib>,
  places_gained: Int,
  rivals: List<Rival>,
}

pub fn PlainRace.answers(self, bib: Bib) -> Answers {
  var splits = List<SplitAnswers>(), trades = Map<Bib, Rival>()
  for leg in 0..@mats.size - 1 {
    split = @split(bib, leg) else continue
    for other in split.passed {
      trades.get_or_insert(other, no_trades(other)).times_passed += 1
    }

    for other in split.passed_by {
      trades.get_or_insert(other, no_trades(other)).times_passed_by += 1
    }

    splits.push(split)
  }

  met = trades.values().sorted_by(other => other.bib)
  Answers {
    splits,
    passed: met.filter(other => other.times_passed > 0).map(other => other.bib),
    passed_by: met.filter(other => other.times_passed_by > 0).map(other => other.bib),
    places_gained: met.sum(other => other.times_passed - other.times_passed_by),
    rivals: met.filter(other => other.times_passed + other.times_passed_by > 1),
  }
}

fn no_trades(bib: Bib) -> Rival { Rival { bib, times_passed: 0, times_passed_by: 0 } }

fn PlainRace.split(self, bib: Bib, leg: Int) -> SplitAnswers? {
  start = try @places[leg].get(bib)
  finish = try @places[leg + 1].get(bib)
  var passed = List<Bib>(), passed_by = List<Bib>()
  for other_start, other in @mats[leg] {
    other_finish = @places[leg + 1].get(other) else continue
    if other_start < start and other_finish > finish { passed.push(other) }
    if other_start > start and other_finish < finish { passed_by.push(other) }
  }

  counts = (passed.size, passed_by.size)
  SplitAnswers { leg, passed, passed_by, counts, places_gained: counts.0 - counts.1 }
}

// Makes every shot, sorts the allowed ones, and keeps each person's first.
pub fn PlainRace.shortlist(
  self,
  bib: Bib,
  cameras: [Int],
  max_entries: Int,
  max_gap: Int,
) -> List<Shot> {
  var shots = List<Shot>()
  for leg in 0..@mats.size - 1 {
    split = @split(bib, leg) else continue
    for mat in [leg, leg + 1].filter(mat => cameras.has(mat)) {
      for other in split.passed {
        gap = (@places[mat][bib] - @places[mat][other]).abs() - 1
        shots.push(Shot { bib: other, leg, mat, gap, stayed_ahead: @stayed_ahead(bib, other) })
      }
    }
  }

  shots.retain(shot => shot.gap <= max_gap)
  shots.retain(shot => not @declined.has(bib) and not @declined.has(shot.bib))
  shots.sort_by(shot => (shot.gap, -shot.mat, shot.bib))
  var seen = Set<Bib>()
  shots.retain(shot => seen.add(shot.bib))
  shots.truncate(min(max_entries, shots.size))
  shots
}

fn PlainRace.stayed_ahead(self, bib: Bib, other: Bib) -> Bool {
  last = @places.last_where(mat => mat.has(bib) and mat.has(other)) else panic("she passed them")
  last[bib] < last[other]
}
