// What a runner did over all of her legs.
//
// If she has few overtakes, her legs' lists are sorted together. If she has many, it's quicker to
// get everyone who was ahead of her at each mat as a bit set, and compare those. That passes over
// the whole field, but only when she has enough overtakes to pay for it.

part of overtakes

fn Runner.neighbors(self, side: Side) -> List<Bib> {
  claim is_rising(result)
  claim every other: Bib { result.has(other) == (@times_met(side, other) > 0) }

  splits = @splits()
  prove every other: Bib { times_in(splits, side, other) == @times_met(side, other) } by {
    splits_have_every_pass(self, splits, side, other)
  }

  count = @count_overtakes(splits, side)
  if @prefers_sets(splits, count) { return @neighbors_by_sets(splits, side, count) }

  var bibs = sorted_neighbors(splits, side)
  bibs.dedup()
  bibs
}

// The sizes of her legs' lists on one side, added up.
spec fn overtakes_in(splits: [Split], side: Side) -> Int {
  splits.sum(split => split.met(side).size)
}

// Whether she has an overtake for every 16 words of a pass over the field on each of her legs.
spec fn Runner.pays_for_sets(self, splits: [Split], overtake_count: Int) -> Bool {
  overtake_count > 0 and @race.runner_count * splits.size < 1024 * overtake_count
}

inline fn Runner.count_overtakes(self, splits: [Split], side: Side) -> Size {
  proved require @are_splits(splits, @race.legs.size)
  claim result == overtakes_in(splits, side)
  claim result <= splits.size * @race.runner_count <= 1 << 47

  proof splits_are_few(self, splits)
  var count = 0
  for at, split in splits {
    invariant count == splits[..at].sum(done => done.met(side).size)
    invariant 0 <= count <= at * @race.runner_count

    proof split_is_small(self, split)
    proof split_is_right(split)
    count += split.vertex.neighbor_count(side)
  }

  count
}

// Whether the sets are quicker than sorting this many overtakes. The weights are rough, and halving
// or doubling them barely shows in bench/job.stet.
fn Runner.prefers_sets(self, splits: [Split], overtake_count: Size) -> Bool {
  proved require splits.size <= u32.max_value()
  claim if result { @pays_for_sets(splits, overtake_count) }

  overtake_count * 16 > @race.word_count() * (16 + splits.size)
}

// A bib comes once for each leg on which it's her neighbor.
fn sorted_neighbors(splits: [Split], side: Side) -> List<Bib> {
  claim is_in_order(result)
  claim every other: Bib { result.count_of(other) == times_in(splits, side, other) }

  var bibs = List<Bib>()
  for at, split in splits {
    invariant every other: Bib { bibs.count_of(other) == times_in(splits[..at], side, other) }

    bibs.append(split.neighbors(side))
    prove every other: Bib {
      bibs.count_of(other) == times_in(splits[..at + 1], side, other)
    } by {
      met_once(split, side, other)
    }
  }

  numbers.sort_u32s(edit bibs)
  bibs
}

// An overtake count is never less than the size of her list, so it says how much room to make.
simd fn Runner.neighbors_by_sets(
  self,
  splits: [Split],
  side: Side,
  overtake_count: Size,
) -> List<Bib> {
  proved require every split in splits { @owns(split) }
  proved require overtake_count == overtakes_in(splits, side),
    @pays_for_sets(splits, overtake_count)
  claim is_rising(result)
  claim every other: Bib { result.has(other) == (times_in(splits, side, other) > 0) }

  simd512.enable()
  var met = List.filled(@race.word_count(), u64(0))
  @each_leg(splits, (at, runners, ahead_before, ahead_after) => {
    invariant every id in 0..met.size * 64 {
      has_member(met, id) == (@times_by_id(splits[..at], side, id) > 0)
    }

    match side {
      :passed => add_difference(edit met, runners, ahead_before, ahead_after)
      :passed_by => add_difference(edit met, runners, ahead_after, ahead_before)
    }

    prove every id in 0..met.size * 64 {
      has_member(met, id) == (@times_by_id(splits[..at + 1], side, id) > 0)
    } by {
      sets_show_passes(self, splits, at, runners, ahead_before, ahead_after, id)
    }
  })

  proof met_is_listed(self, splits, side, met)
  bibs = @race.bibs_of(met, min(overtake_count, @race.padded_bibs.size))
  proof listed_bibs_are_met(self, splits, side, met, bibs)
  bibs
}

// Returns the bibs of a set of ids, in order. It needs a bound on their number.
inline fn Race.bibs_of(self, ids: [u64], max_count: Size) -> List<Bib> {
  proved require ids.size == @word_count(),
    members_below(ids, ids.size * 64) <= max_count <= @padded_bibs.size
  claim are_members_bibs(result, ids, @padded_bibs, ids.size * 64)
    and result.size == members_below(ids, ids.size * 64)

  var bibs = List.filled(max_count + row_size, Bib(0)), count = 0
  for at, word in ids {
    invariant bibs.size == max_count + row_size and count == members_below(ids, at * 64)
    invariant are_members_bibs(bibs, ids, @padded_bibs, at * 64)

    proof members_in_word(ids, at, 64)
    if word == 0 { continue }
    spec before = bibs
    copy_marked(@padded_bibs.chunk(at, row_size), word, edit bibs[count..][..row_size])
    proof word_is_copied(before, bibs, ids, @padded_bibs, at)
    count += word.count_ones()
  }

  bibs.truncate(count)
  bibs
}

// Adds to `met` the runners who are in one set and not in another.
inline fn add_difference(edit met: [u64], runners: [u64], within: [u64], without: [u64]) {
  require runners.size == met.size, within.size == met.size, without.size == met.size
  claim every id in 0..met.size * 64 {
    has_member(met, id)
      == (has_member(old met, id)
        or (has_member(runners, id) and has_member(within, id) and not has_member(without, id)))
  }

  for at in 0..met.size { met[at] |= runners[at] & within[at] & ~without[at] }
}

fn rivals_by_sorting(splits: [Split]) -> List<Rival> {
  claim lists_rivals(result, splits, 1 << 32)

  var rivals = List<Rival>()
  if splits.size < 2 { return rivals }

  passed = sorted_neighbors(splits, :passed)
  passed_by = sorted_neighbors(splits, :passed_by)
  var passed_rest = passed[..], passed_by_rest = passed_by[..]
  spec var next = 0
  while not (passed_rest.is_empty() and passed_by_rest.is_empty()) {
    // The bibs below `next` have been counted, and are gone from both lists.
    invariant lists_rivals(rivals, splits, next)
      and is_rest_of(passed_rest, splits, :passed, next)
      and is_rest_of(passed_by_rest, splits, :passed_by, next)
    decreases passed_rest.size + passed_by_rest.size

    bib = min(passed_rest.first() else Bib.max_value(), passed_by_rest.first() else Bib.max_value())
    times_passed = passed_rest.find_where(other => other != bib) else passed_rest.size
    times_passed_by = passed_by_rest.find_where(other => other != bib) else passed_by_rest.size
    proof run_is_counted(passed_rest, splits, :passed, next, bib, times_passed)
    proof run_is_counted(passed_by_rest, splits, :passed_by, next, bib, times_passed_by)
    proof rival_is_added(rivals, splits, next, Rival { bib, times_passed, times_passed_by })
    if times_passed + times_passed_by > 1 {
      rivals.push(Rival { bib, times_passed, times_passed_by })
    }

    passed_rest = passed_rest[times_passed..]
    passed_by_rest = passed_by_rest[times_passed_by..]
    spec next = bib + 1
  }

  rivals
}

// The sets only say who the rivals are. Their counts come from comparing their places with hers,
// unless she has too few overtakes to pay for that.
simd fn Runner.rivals_by_sets(self, splits: [Split], overtake_count: Size) -> List<Rival> {
  proved require @are_splits(splits, @race.legs.size), splits.size > 0
  proved require overtake_count == overtakes_in(splits, :passed) + overtakes_in(splits, :passed_by),
    @pays_for_sets(splits, overtake_count)
  claim lists_rivals(result, splits, 1 << 32)

  simd512.enable()
  met_again = @met_again(splits)
  ids = bit_set.members(met_again)
  if not @prefers_places(ids.size, overtake_count) { return rivals_by_sorting(splits) }

  rivals = @count_rivals(splits, ids)
  proof rivals_are_listed(self, splits, met_again, ids, rivals)
  rivals
}

// Whether comparing places is quicker than sorting this many overtakes. It takes each rival through
// every run of legs, however seldom the two traded, and about four runs cost as much as a sort does
// for one overtake.
fn Runner.prefers_places(self, rival_count: Size, overtake_count: Size) -> Bool {
  i128(rival_count) * @race.leg_count() <= i128(overtake_count) * 4 * legs_per_run
}

// Returns a bit set of the ids with whom she traded places on more than one leg.
inline fn Runner.met_again(self, splits: [Split]) -> List<u64> {
  proved require every split in splits { @owns(split) }
  claim @has_trades(result, splits, 2)

  var met = List.filled(@race.word_count(), u64(0)), met_again = List.filled(met.size, u64(0))
  @each_leg(splits, (at, runners, ahead_before, ahead_after) => {
    invariant @has_trades(met, splits[..at], 1) and @has_trades(met_again, splits[..at], 2)

    add_trades(edit met, edit met_again, runners, ahead_before, ahead_after)
    prove every id in 0..met.size * 64 {
      @trades_by_id(splits[..at + 1], id)
        == @trades_by_id(splits[..at], id) + Int(is_traded(runners, ahead_before, ahead_after, id))
    } by {
      sets_show_passes(self, splits, at, runners, ahead_before, ahead_after, id)
    }
  })

  met_again
}

// Adds to `met` the runners who are in just one of two sets, or to `met_again` if it has them.
inline fn add_trades(
  edit met: [u64],
  edit met_again: [u64],
  runners: [u64],
  before: [u64],
  after: [u64],
) {
  require met_again.size == met.size, runners.size == met.size
  require before.size == met.size, after.size == met.size
  claim every id in 0..met.size * 64 {
    has_member(met, id) == (has_member(old met, id) or is_traded(runners, before, after, id))
  }

  claim every id in 0..met.size * 64 {
    has_member(met_again, id)
      == (has_member(old met_again, id)
        or (has_member(old met, id) and is_traded(runners, before, after, id)))
  }

  for at in 0..met.size {
    invariant every done in 0..at {
      traded = runners[done] & (before[done] ^ after[done])
      met[done] == (old met)[done] | traded
        and met_again[done] == (old met_again)[done] | ((old met)[done] & traded)
    }

    traded = runners[at] & (before[at] ^ after[at])
    met_again[at] |= met[at] & traded
    met[at] |= traded
  }
}

// Gives each of these runners her bib, and her counts for the whole race.
inline fn Runner.count_rivals(self, splits: [Split], ids: [u32]) -> List<Rival> {
  proved require @are_splits(splits, @race.legs.size), splits.size > 0
  proved require every id in ids { id < @race.runner_count }

  // She has an overtake for every 60 legs that her rivals are taken through.
  proved require ids.size * @race.legs.size
    <= 60 * (overtakes_in(splits, :passed) + overtakes_in(splits, :passed_by))
  claim @are_counted(result, ids, @race.legs.size)

  var first_leg = splits[0].leg
  proof gap_has_no_passes(self, splits, 0, 0, first_leg)
  var rivals = @race.places.count_trades(
    @id,
    ids,
    @race.padded_bibs,
    first_leg,
    (bib, times_passed, times_passed_by) => Rival { bib, times_passed, times_passed_by },
  )
  proof run_is_added(self, first_leg)

  // A long race needs more runs of legs, each from the first of hers that isn't counted yet.
  for split_at, split in splits {
    invariant first_leg < @race.legs.size and @are_counted(rivals, ids, first_leg + legs_per_run)
    invariant split_at == 0 or splits[split_at - 1].leg < first_leg + legs_per_run

    prove @owns(split) and split.leg < @race.legs.size
    if split.leg < first_leg + legs_per_run { continue }
    proof gap_has_no_passes(self, splits, split_at, first_leg + legs_per_run, split.leg)
    first_leg = split.leg
    proof run_is_added(self, first_leg)
    counts = @race.places.count_trades(
      @id,
      ids,
      @race.padded_bibs,
      first_leg,
      (_, passed, passed_by) => (passed, passed_by),
    )
    for at, (passed, passed_by) in counts {
      invariant rivals.size == ids.size
      invariant every n in 0..ids.size {
        @is_counted(rivals[n], ids[n], if n < at { first_leg + legs_per_run } else { first_leg })
      }

      rivals[at].times_passed += passed
      rivals[at].times_passed_by += passed_by
    }
  }

  proof gap_has_no_passes(
    self,
    splits,
    splits.size,
    min(first_leg + legs_per_run, @race.legs.size),
    max(first_leg + legs_per_run, @race.legs.size),
  )
  rivals
}

// For each of her splits, calls visit with its position and three bit sets of ids: the leg's
// runners, and everyone who was ahead of her at its first mat and at its second.
inline fn Runner.each_leg(self, splits: [Split], visit: fn(Int, [u64], [u64], [u64])) {
  proved require every split in splits { @owns(split) }

  var before = List.filled(@race.word_count(), u64(0)), after = List.filled(before.size, u64(0))
  for at, split in splits {
    invariant at == 0 or @are_ahead(before, splits[at - 1].leg + 1)

    prove @owns(split) and has_split(@mats(), split.leg, @bib())
    if at == 0 or splits[at - 1].leg + 1 != split.leg { @write_ahead(split.leg, edit before) }
    @write_ahead(split.leg + 1, edit after)
    runners = @race.legs[split.leg].runners
    visit(at, runners, before, after)
    swap(edit before, edit after)
  }
}

inline fn Runner.write_ahead(self, mat: Size, edit set: [u64]) {
  proved require mat < @mats().size, @mats()[mat].has(@bib()), set.size == @race.word_count()
  claim @are_ahead(set, mat)

  place = @race.places.get(@id, mat) else never
  @race.prefix_sets[mat].write_prefix(place, edit set)
}
