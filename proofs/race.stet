// What each part of a Race holds, in terms of the lists that it was made from.

part of overtakes

// The table has each runner's place at the mats before `end`, and none at the others.
spec fn has_places(places: Places, mats: [List<Bib>], bibs: [Bib], end: Int) -> Bool {
  places.id_count == bibs.size and places.mat_count == mats.size and every id in 0..bibs.size {
    every mat in 0..mats.size {
      places.at(id, mat) == if mat < end { place_in(mats[mat], bibs[id]) } else { -1 }
    }
  }
}

spec fn are_prefix_sets(sets: [PrefixSets], mats: [List<Bib>], bibs: [Bib]) -> Bool {
  sets.size <= mats.size and every mat in 0..sets.size {
    has_no_repeats(mats[mat])
      and are_ids(sets[mat].ids, mats[mat], bibs)
      and sets[mat].word_count == row_count_for(bibs.size)
  }
}

spec fn are_legs(legs: [Leg], mats: [List<Bib>], declined: [Bib], bibs: [Bib]) -> Bool {
  every leg in 0..legs.size {
    leg + 1 < mats.size
      and legs[leg].first == mats[leg]
      and legs[leg].second == mats[leg + 1]
      and legs[leg].declined == declined
      and has_shared_ids(legs[leg].runners, mats[leg], mats[leg + 1], bibs)
      and legs[leg].has_ids(bibs)
  }
}

spec fn Split.met(self, side: Side) -> List<Bib> {
  all_met(@mats()[@leg], @mats()[@leg + 1], @bib, side)
}

proof fn split_is_right(split: Split) {
  spec (mats, leg, bib) = (split.mats(), split.leg, split.bib)
  claim split.met(:passed) == passed_on(mats, leg, bib)
  claim split.met(:passed_by) == passed_by_on(mats, leg, bib)
  claim every side: Side { split.vertex.neighbor_count(side) == split.met(side).size }
  claim split.vertex.places_gained() == leg_gain(mats, leg, bib)

  vertex_is_right(split.race.legs[leg], split.vertex, bib, :passed)
  vertex_is_right(split.race.legs[leg], split.vertex, bib, :passed_by)
  filter_same(
    mats[leg],
    other => is_met(mats[leg], mats[leg + 1], bib, :passed, other),
    other => has_passed(mats, leg, bib, other),
  )
  filter_same(
    mats[leg],
    other => is_met(mats[leg], mats[leg + 1], bib, :passed_by, other),
    other => has_passed(mats, leg, other, bib),
  )
}

proof fn rows_are_few(race: Race) {
  claim 64 * race.mat_count() * race.word_count()
    <= race.mat_count() * race.runner_count + 63 * race.mat_count()
}
