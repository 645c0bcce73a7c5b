// What a runner did over all of her legs.
//
// If she has few overtakes, her legs' lists are sorted together. If she has many, it's quicker to
// get everyone who was ahead of her at each mat as a bit set, and compare those. That passes over
// the whole field, but only when she has enough overtakes to pay for it.

part of overtakes

fn Runner.neighbors(self, side: Side) -> List<Bib> {
  splits = @splits()
  count = splits.sum(split => split.vertex.neighbor_count(side))
  if @prefers_sets(splits, count) { return @neighbors_by_sets(splits, side, count) }

  var bibs = sorted_neighbors(splits, side)
  bibs.dedup()
  bibs
}

// Whether the sets are quicker than sorting this many overtakes. The weights are rough, and halving
// or doubling them barely shows in bench/job.stet.
fn Runner.prefers_sets(self, splits: [Split], overtake_count: Int) -> Bool {
  overtake_count * 16 > @race.word_count() * (16 + splits.size)
}

// A bib comes once for each leg on which it's her neighbor.
fn sorted_neighbors(splits: [Split], side: Side) -> List<Bib> {
  var bibs = List<Bib>()
  for split in splits { bibs.append(split.neighbors(side)) }
  numbers.sort_u32s(edit bibs)
  bibs
}

// An overtake count is never less than the size of her list, so it says how much room to make.
simd fn Runner.neighbors_by_sets(
  self,
  splits: [Split],
  side: Side,
  overtake_count: Size,
) -> List<Bib> {
  simd512.enable()
  var met = List.filled(@race.word_count(), u64(0))
  @each_leg(splits, (runners, ahead_before, ahead_after) => {
    match side {
      :passed => add_difference(edit met, runners, ahead_before, ahead_after)
      :passed_by => add_difference(edit met, runners, ahead_after, ahead_before)
    }
  })

  var bibs = List.filled(min(overtake_count, @race.bibs.size) + row_size, Bib(0)), count = 0
  for at, word in met {
    if word == 0 { continue }
    copy_marked(@race.bibs.chunk(at, row_size), word, edit bibs[count..][..row_size])
    count += word.count_ones()
  }

  bibs.truncate(count)
  bibs
}

// Adds to `met` the runners who are in one set and not in another.
inline fn add_difference(edit met: [u64], runners: [u64], within: [u64], without: [u64]) {
  require runners.size == met.size, within.size == met.size, without.size == met.size

  for at in 0..met.size { met[at] |= runners[at] & within[at] & ~without[at] }
}

fn rivals_by_sorting(splits: [Split]) -> List<Rival> {
  var rivals = List<Rival>()
  if splits.size < 2 { return rivals }

  passed = sorted_neighbors(splits, :passed)
  passed_by = sorted_neighbors(splits, :passed_by)
  var passed_rest = passed[..], passed_by_rest = passed_by[..]
  while not (passed_rest.is_empty() and passed_by_rest.is_empty()) {
    bib = min(passed_rest.first() else Bib.max_value(), passed_by_rest.first() else Bib.max_value())
    times_passed = passed_rest.find_where(other => other != bib) else passed_rest.size
    times_passed_by = passed_by_rest.find_where(other => other != bib) else passed_by_rest.size
    if times_passed + times_passed_by > 1 {
      rivals.push(Rival { bib, times_passed, times_passed_by })
    }

    passed_rest = passed_rest[times_passed..]
    passed_by_rest = passed_by_rest[times_passed_by..]
  }

  rivals
}

// The sets only say who the rivals are. Their counts come from comparing their places with hers.
simd fn Runner.rivals_by_sets(self, splits: [Split]) -> List<Rival> {
  simd512.enable()
  var met = List.filled(@race.word_count(), u64(0)), met_again = List.filled(met.size, u64(0))
  @each_leg(splits, (runners, ahead_before, ahead_after) => {
    for at in 0..met.size {
      traded = runners[at] & (ahead_before[at] ^ ahead_after[at])
      met_again[at] |= met[at] & traded
      met[at] |= traded
    }
  })

  ids = set_members(met_again)
  bibs = @race.bibs[..]
  var first_leg = splits[0].leg
  var rivals = @race.places.count_trades(
    @id,
    ids,
    first_leg,
    (id, times_passed, times_passed_by) => {
      Rival { bib: bibs[id], times_passed, times_passed_by }
    },
  )

  // A long race needs more runs of legs, each from the first of hers that isn't counted yet.
  for split in splits {
    if split.leg < first_leg + legs_per_run { continue }
    first_leg = split.leg
    counts =
      @race.places.count_trades(@id, ids, first_leg, (_, passed, passed_by) => (passed, passed_by))
    for at, (passed, passed_by) in counts {
      rivals[at].times_passed += passed
      rivals[at].times_passed_by += passed_by
    }
  }

  rivals
}

// For each of her legs, calls visit with three bit sets of ids: the leg's runners, and everyone who
// was ahead of her at its first mat and at its second.
inline fn Runner.each_leg(self, splits: [Split], visit: fn([u64], [u64], [u64])) {
  var before = List.filled(@race.word_count(), u64(0)), after = List.filled(before.size, u64(0))
  for at, split in splits {
    if at == 0 or splits[at - 1].leg + 1 != split.leg { @write_ahead(split.leg, edit before) }
    @write_ahead(split.leg + 1, edit after)
    visit(@race.legs[split.leg].runners, before, after)
    swap(edit before, edit after)
  }
}

inline fn Runner.write_ahead(self, mat: Size, edit set: [u64]) {
  place = @race.places.get(@id, mat) else panic("both mats of a split recorded her")
  @race.mats[mat].write_prefix(place, edit set)
}
