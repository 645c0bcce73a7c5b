// Why sorting and the bit sets both give a runner's rivals.

part of overtakes

spec fn trades_in(splits: [Split], other: Bib) -> Int {
  times_in(splits, :passed, other) + times_in(splits, :passed_by, other)
}

// The list has just her rivals whose bibs are below `end`, in order, and with the right counts.
spec fn lists_rivals(rivals: [Rival], splits: [Split], end: Int) -> Bool {
  bibs = rivals.map(rival => rival.bib)
  is_rising(bibs)
    and (every other: Bib {
      bibs.has(other) == (other < end and trades_in(splits, other) > 1)
    })
    and every rival in rivals {
      rival.times_passed == times_in(splits, :passed, rival.bib)
        and rival.times_passed_by == times_in(splits, :passed_by, rival.bib)
    }
}

// It's what is left of a sorted list of her neighbors, once the bibs below `next` are gone.
spec fn is_rest_of(rest: [Bib], splits: [Split], side: Side, next: Int) -> Bool {
  is_in_order(rest) and (every bib in rest { bib >= next }) and every other: Bib {
    other < next or rest.count_of(other) == times_in(splits, side, other)
  }
}

proof fn run_is_counted(rest: [Bib], splits: [Split], side: Side, next: Int, bib: Bib, size: Int) {
  require is_rest_of(rest, splits, side, next), next <= bib, rest.size == 0 or bib <= rest[0]
  require 0 <= size <= rest.size,
    every at in 0..size { rest[at] == bib },
    size == rest.size or rest[size] != bib
  claim size == times_in(splits, side, bib)
  claim every other: Bib {
    if next <= other < bib { times_in(splits, side, other) == 0 }
  }

  claim is_rest_of(rest[size..], splits, side, bib + 1)

  prove every item in rest[size..] { item > bib }
  prove rest == rest[..size] + rest[size..]
}

proof fn rival_is_added(rivals: [Rival], splits: [Split], next: Int, rival: Rival) {
  require lists_rivals(rivals, splits, next), next <= rival.bib
  require every other: Bib {
    if next <= other < rival.bib { trades_in(splits, other) == 0 }
  }

  require rival.times_passed == times_in(splits, :passed, rival.bib),
    rival.times_passed_by == times_in(splits, :passed_by, rival.bib)
  claim lists_rivals(
    if trades_in(splits, rival.bib) > 1 { rivals + [rival] } else { rivals },
    splits,
    rival.bib + 1,
  )

  spec bibs = rivals.map(each => each.bib)
  prove (rivals + [rival]).map(each => each.bib) == bibs + [rival.bib]
}

spec fn is_traded(runners: [u64], before: [u64], after: [u64], id: Int) -> Bool {
  has_member(runners, id) and has_member(before, id) != has_member(after, id)
}

spec fn Runner.trades_by_id(self, splits: [Split], id: Int) -> Int {
  claim result >= 0

  @times_by_id(splits, :passed, id) + @times_by_id(splits, :passed_by, id)
}

// The bit set has the ids with whom she traded places on at least this many of the splits.
spec fn Runner.has_trades(self, set: [u64], splits: [Split], count: Int) -> Bool {
  set.size == @race.word_count()
    and every id in 0..set.size * 64 { has_member(set, id) == (@trades_by_id(splits, id) >= count) }
}

// How often the table of places has a passing b, on the legs before `end`.
spec fn Race.passes_before(self, a: Int, b: Int, end: Int) -> Int {
  claim 0 <= result <= max(end, 0)

  rank(leg => @places.has_pass(a, b, leg), end)
}

spec fn Runner.is_counted(self, rival: Rival, id: Int, end: Int) -> Bool {
  0 <= id < @race.runner_count
    and rival.bib == @race.padded_bibs[id]
    and rival.times_passed == @race.passes_before(@id, id, end)
    and rival.times_passed_by == @race.passes_before(id, @id, end)
}

spec fn Runner.are_counted(self, rivals: [Rival], ids: [u32], end: Int) -> Bool {
  rivals.size == ids.size and every n in 0..ids.size { @is_counted(rivals[n], ids[n], end) }
}

proof fn run_follows(race: Race, a: Int, b: Int, first_leg: Int, size: Int) {
  require 0 <= first_leg, 0 <= size
  decreases size
  claim race.passes_before(a, b, first_leg + size)
    == race.passes_before(a, b, first_leg)
      + rank(lane => race.places.has_pass(a, b, first_leg + lane), size)

  if size > 0 { run_follows(race, a, b, first_leg, size - 1) }
}

proof fn run_is_added(runner: Runner, first_leg: Int) {
  spec (race, end) = (runner.race, first_leg + legs_per_run)

  require 0 <= first_leg

  claim every id in 0..race.runner_count {
    race.passes_before(runner.id, id, end)
        == race.passes_before(runner.id, id, first_leg)
          + race.places.passes_in_run(runner.id, id, first_leg)
      and race.passes_before(id, runner.id, end)
        == race.passes_before(id, runner.id, first_leg)
          + race.places.passes_in_run(id, runner.id, first_leg)
  } by {
    run_follows(race, runner.id, id, first_leg, legs_per_run)
  }
}

// She has no split between two that are neighbors in her list, or before or after them all.
proof fn gap_has_no_splits(runner: Runner, splits: [Split], at: Int, leg: Int) {
  require runner.are_splits(splits, runner.race.legs.size), 0 <= at <= splits.size
  require at == 0 or splits[at - 1].leg < leg, at == splits.size or leg < splits[at].leg
  claim not has_split(runner.mats(), leg, runner.bib())

  spec legs = splits.map(split => Int(split.leg))
  prove every later in 0..legs.size {
    every earlier in 0..later { legs[earlier] < legs[later] }
  }

  prove not legs.has(leg)
  if 0 <= leg < runner.race.legs.size { prove range_list(0, runner.race.legs.size)[leg] == leg }
}

proof fn gap_has_no_passes(runner: Runner, splits: [Split], at: Int, low: Int, high: Int) {
  spec race = runner.race

  require runner.are_splits(splits, race.legs.size), 0 <= at <= splits.size, 0 <= low <= high
  require at == 0 or splits[at - 1].leg < low, at == splits.size or high <= splits[at].leg

  claim every id in 0..race.runner_count {
    race.passes_before(runner.id, id, high) == race.passes_before(runner.id, id, low)
      and race.passes_before(id, runner.id, high) == race.passes_before(id, runner.id, low)
  } by {
    prove every leg in low..high {
      not race.places.has_pass(runner.id, id, leg) and not race.places.has_pass(id, runner.id, leg)
    } by {
      gap_has_no_splits(runner, splits, at, leg)
    }
  }
}

proof fn table_counts_passes(race: Race, a: Int, b: Int, end: Int) {
  require 0 <= a < race.runner_count, 0 <= b < race.runner_count
  decreases end
  claim race.passes_before(a, b, end) == range_list(0, end)
    .count(leg => has_passed(race.crossings, leg, race.padded_bibs[a], race.padded_bibs[b]))

  if end > 0 { table_counts_passes(race, a, b, end - 1) }
}

spec fn has_counts(rival: Rival, splits: [Split]) -> Bool {
  rival.times_passed == times_in(splits, :passed, rival.bib)
    and rival.times_passed_by == times_in(splits, :passed_by, rival.bib)
}

proof fn counts_are_right(runner: Runner, splits: [Split], rival: Rival, id: Int) {
  spec race = runner.race

  require runner.are_splits(splits, race.legs.size), runner.is_counted(rival, id, race.legs.size)

  claim has_counts(rival, splits)

  table_counts_passes(race, runner.id, id, race.legs.size)
  table_counts_passes(race, id, runner.id, race.legs.size)
  prove rival.times_passed == times_passed(race.crossings, runner.bib(), rival.bib)
  prove rival.times_passed_by == times_passed(race.crossings, rival.bib, runner.bib())
  splits_have_every_pass(runner, splits, :passed, rival.bib)
  splits_have_every_pass(runner, splits, :passed_by, rival.bib)
}

proof fn rivals_are_listed(
  runner: Runner,
  splits: [Split],
  set: [u64],
  ids: [u32],
  rivals: [Rival],
) {
  spec race = runner.race

  require runner.are_splits(splits, race.legs.size),
    runner.has_trades(set, splits, 2),
    runner.are_counted(rivals, ids, race.legs.size)
  require ids.size == members_below(set, set.size * 64),
    every at, id in ids { has_member(set, id) and members_below(set, id) == at }

  claim lists_rivals(rivals, splits, 1 << 32)

  spec (bibs, all_bibs) = (rivals.map(rival => rival.bib), race.padded_bibs[..race.runner_count])
  members_are_listed(ids, set)
  prove every at in 0..ids.size {
    ids[at] < all_bibs.size and bibs[at] == all_bibs[ids[at]] and trades_in(splits, bibs[at]) > 1
  }

  prove is_rising(bibs)
  prove every at in 0..rivals.size { has_counts(rivals[at], splits) } by {
    counts_are_right(runner, splits, rivals[at], ids[at])
  }

  prove every other: Bib {
    if trades_in(splits, other) > 1 { bibs.has(other) }
  } by {
    met_is_recorded(runner, splits, :passed, other)
    met_is_recorded(runner, splits, :passed_by, other)
    spec id = place_in(all_bibs, other)
    prove has_member(set, id)
    prove bibs[members_below(set, id)] == other
  }
}
