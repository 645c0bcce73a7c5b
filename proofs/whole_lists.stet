// Why sorting and the bit sets both give a runner's lists for the whole race.

part of overtakes

spec fn is_in_order(bibs: [Bib]) -> Bool {
  every at in 0..bibs.size {
    every before in 0..at { bibs[before] <= bibs[at] }
  }
}

// On how many legs she passed the other runner, or was passed by her.
spec fn Runner.times_met(self, side: Side, other: Bib) -> Int {
  if side is :passed {
    times_passed(@mats(), @bib(), other)
  } else {
    times_passed(@mats(), other, @bib())
  }
}

spec fn Split.has_met(self, side: Side, other: Bib) -> Bool {
  is_met(@mats()[@leg], @mats()[@leg + 1], @bib, side, other)
}

// The same count, over some of her splits.
spec fn times_in(splits: [Split], side: Side, other: Bib) -> Int {
  claim 0 <= result <= splits.size

  splits.count(split => split.has_met(side, other))
}

// It's 0 for the ids that only fill up a word.
spec fn Runner.times_by_id(self, splits: [Split], side: Side, id: Int) -> Int {
  claim result >= 0

  if 0 <= id < @race.runner_count { times_in(splits, side, @race.padded_bibs[id]) } else { 0 }
}

proof fn one_more_split(splits: [Split], at: Int, side: Side, other: Bib) {
  require 0 <= at < splits.size
  claim times_in(splits[..at + 1], side, other)
    == times_in(splits[..at], side, other) + Int(splits[at].has_met(side, other))
}

// A sum over her splits is the sum over all legs, if the legs that she missed add nothing.
proof fn splits_cover_legs(
  runner: Runner,
  splits: [Split],
  by_split: fn(Split) -> Int,
  by_leg: fn(Int) -> Int,
) {
  spec legs = range_list(0, runner.race.legs.size)

  require runner.are_splits(splits, runner.race.legs.size)
  require every split in splits { by_split(split) == by_leg(split.leg) }
  require every leg in legs {
    has_split(runner.mats(), leg, runner.bib()) or by_leg(leg) == 0
  }

  claim splits.sum(by_split) == legs.sum(by_leg)

  filter_sum(legs, leg => has_split(runner.mats(), leg, runner.bib()), by_leg)
  prove splits.sum(by_split) == splits.map(split => Int(split.leg)).sum(by_leg)
}

proof fn splits_have_every_pass(runner: Runner, splits: [Split], side: Side, other: Bib) {
  require runner.are_splits(splits, runner.race.legs.size)
  claim times_in(splits, side, other) == runner.times_met(side, other)

  spec (a, b) = if side is :passed { (runner.bib(), other) } else { (other, runner.bib()) }
  splits_cover_legs(
    runner,
    splits,
    split => Int(split.has_met(side, other)),
    leg => Int(has_passed(runner.mats(), leg, a, b)),
  )
  prove range_list(0, runner.race.legs.size) == range_list(0, runner.mats().size - 1)
}

proof fn gains_add_up(runner: Runner, splits: [Split]) {
  require runner.are_splits(splits, runner.race.legs.size)
  claim splits.sum(split => leg_gain(split.mats(), split.leg, split.bib))
    == range_list(0, runner.mats().size - 1).sum(leg => leg_gain(runner.mats(), leg, runner.bib()))
  claim splits.size * runner.race.runner_count <= 1 << 47

  splits_cover_legs(
    runner,
    splits,
    split => leg_gain(split.mats(), split.leg, split.bib),
    leg => leg_gain(runner.mats(), leg, runner.bib()),
  )
}

proof fn splits_are_few(runner: Runner, splits: [Split]) {
  require runner.are_splits(splits, runner.race.legs.size)
  claim splits.size <= runner.race.legs.size and splits.size * runner.race.runner_count <= 1 << 47
}

proof fn split_is_small(runner: Runner, split: Split) {
  require runner.owns(split)
  claim every side: Side { split.met(side).size <= runner.race.runner_count }
  claim -runner.race.runner_count
    <= leg_gain(split.mats(), split.leg, split.bib)
    <= runner.race.runner_count

  ids_repeat_as_bibs_do(
    runner.race.prefix_sets[split.leg].ids,
    split.mats()[split.leg],
    runner.race.padded_bibs[..runner.race.runner_count],
  )
}

proof fn counted_once(bibs: [Bib], bib: Bib) {
  require has_no_repeats(bibs)
  decreases bibs.size
  claim bibs.count_of(bib) == Int(bibs.has(bib))

  if bibs.size > 0 { counted_once(bibs[..bibs.size - 1], bib) }
}

proof fn met_once(split: Split, side: Side, other: Bib) {
  claim split.met(side).has(other) == split.has_met(side, other)
  claim split.met(side).count_of(other) == Int(split.has_met(side, other))

  prove has_no_repeats(split.mats()[split.leg])

  counted_once(split.met(side), other)
}

// The bit set has the ids of just those who were ahead of her at a mat.
spec fn Runner.are_ahead(self, set: [u64], mat: Int) -> Bool {
  0 <= mat < @mats().size and set.size == @race.word_count() and every id in 0..@race.runner_count {
    has_member(set, id) == is_ahead(@mats()[mat], @race.padded_bibs[id], @bib())
  }
}

// These are the three sets that each_leg gives for a split.
spec fn Runner.are_sets_of(
  self,
  split: Split,
  runners: [u64],
  before: [u64],
  after: [u64],
) -> Bool {
  @owns(split)
    and @are_ahead(before, split.leg)
    and @are_ahead(after, split.leg + 1)
    and runners.size == before.size
    and has_shared_ids(
      runners,
      @mats()[split.leg],
      @mats()[split.leg + 1],
      @race.padded_bibs[..@race.runner_count],
    )
}

proof fn sets_show_passes(
  runner: Runner,
  splits: [Split],
  at: Int,
  runners: [u64],
  before: [u64],
  after: [u64],
  id: Int,
) {
  require 0 <= at < splits.size, runner.are_sets_of(splits[at], runners, before, after)
  claim runner.times_by_id(splits[..at + 1], :passed, id)
    == runner.times_by_id(splits[..at], :passed, id)
      + Int(has_member(runners, id) and has_member(before, id) and not has_member(after, id))
  claim runner.times_by_id(splits[..at + 1], :passed_by, id)
    == runner.times_by_id(splits[..at], :passed_by, id)
      + Int(has_member(runners, id) and has_member(after, id) and not has_member(before, id))

  if 0 <= id < runner.race.runner_count {
    one_more_split(splits, at, :passed, runner.race.padded_bibs[id])
    one_more_split(splits, at, :passed_by, runner.race.padded_bibs[id])
  }
}

// The list has the bib of each member below `end`, at that member's rank.
spec fn are_members_bibs(list: [Bib], ids: [u64], bibs: [Bib], end: Int) -> Bool {
  end <= bibs.size and every id in 0..end {
    if has_member(ids, id) {
      members_below(ids, id) < list.size and list[members_below(ids, id)] == bibs[id]
    }
  }
}

proof fn word_is_copied(before: [Bib], after: [Bib], ids: [u64], bibs: [Bib], at: Int) {
  spec count = members_below(ids, at * 64)

  require 0 <= at < ids.size,
    at * 64 + 64 <= bibs.size,
    count + 64 <= after.size,
    before.size == after.size
  require are_members_bibs(before, ids, bibs, at * 64),
    every done in 0..count { after[done] == before[done] }
  require every bit in 0..64 {
    if has_bit(ids[at], bit) {
      after[count + ones_below(ids[at], bit)] == bibs[at * 64 + bit]
    }
  }

  claim are_members_bibs(after, ids, bibs, at * 64 + 64)

  prove every id in 0..at * 64 + 64 {
    if has_member(ids, id) {
      members_below(ids, id) < after.size and after[members_below(ids, id)] == bibs[id]
    }
  } by {
    if id >= at * 64 { members_in_word(ids, at, id - at * 64) }
  }
}

// Everyone whom she met on these splits, in the order of their bibs.
spec fn Runner.met_in(self, splits: [Split], side: Side) -> List<Bib> {
  @race.padded_bibs[..@race.runner_count].filter(other => times_in(splits, side, other) > 0)
}

spec fn Runner.are_met(self, met: [u64], splits: [Split], side: Side) -> Bool {
  met.size == @race.word_count()
    and every id in 0..met.size * 64 { has_member(met, id) == (@times_by_id(splits, side, id) > 0) }
}

proof fn met_is_recorded(runner: Runner, splits: [Split], side: Side, other: Bib) {
  require every split in splits { runner.owns(split) }
  claim if times_in(splits, side, other) > 0 {
    runner.race.padded_bibs[..runner.race.runner_count].has(other)
  }

  if splits.first_where(split => split.has_met(side, other)) is some(split) {
    prove runner.mats()[split.leg].has(other)
  }
}

proof fn lists_have_all_met(splits: [Split], side: Side) {
  spec all = splits.flat_map(split => split.met(side))

  decreases splits.size

  claim all.size == overtakes_in(splits, side)
  claim every other: Bib {
    if times_in(splits, side, other) > 0 { all.has(other) }
  }

  if splits.last() is some(last) {
    spec front = splits[..splits.size - 1]
    lists_have_all_met(front, side)
    prove all == front.flat_map(split => split.met(side)) + last.met(side)
    prove every other: Bib {
      if times_in(splits, side, other) > 0 { all.has(other) }
    } by {
      one_more_split(splits, splits.size - 1, side, other)
    }
  }
}

proof fn met_is_listed(runner: Runner, splits: [Split], side: Side, met: [u64]) {
  spec bibs = runner.race.padded_bibs[..runner.race.runner_count]

  require runner.are_met(met, splits, side)

  claim members_below(met, met.size * 64) == members_below(met, bibs.size)
  claim members_below(met, met.size * 64) <= overtakes_in(splits, side)

  rank_stays(n => has_member(met, n), bibs.size, met.size * 64)
  filter_has_ranks(bibs, other => times_in(splits, side, other) > 0, n => has_member(met, n))
  lists_have_all_met(splits, side)
  pigeonhole(runner.met_in(splits, side), bib => bib, splits.flat_map(split => split.met(side)))
}

proof fn listed_bibs_are_met(runner: Runner, splits: [Split], side: Side, met: [u64], list: [Bib]) {
  spec bibs = runner.race.padded_bibs[..runner.race.runner_count]

  require runner.are_met(met, splits, side), every split in splits { runner.owns(split) }
  require are_members_bibs(list, met, runner.race.padded_bibs, met.size * 64),
    list.size == members_below(met, bibs.size)

  claim is_rising(list)
  claim every other: Bib { list.has(other) == (times_in(splits, side, other) > 0) } by {
    met_is_recorded(runner, splits, side, other)
  }

  ranks_make_filter(list, bibs, other => times_in(splits, side, other) > 0, n => has_member(met, n))
}
