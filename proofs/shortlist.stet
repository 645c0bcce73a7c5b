// Why merging the searches gives each person's best shot, in order, and how many steps that takes.

part of overtakes

// Its fields all describe one of her passes, as seen from one of that leg's mats.
spec fn Runner.is_search(self, search: Search) -> Bool {
  has_passed(@mats(), search.leg, @bib(), search.bib)
    and not @declined().has(search.bib)
    and search.leg <= search.mat <= search.leg + 1
    and search.gap == gap_at(@mats(), search.mat, @bib(), search.bib)
    and search.id < @race.runner_count
    and @race.padded_bibs[search.id] == search.bib
    and @race.legs[search.leg].is_hers(search.vertex, @bib())
    and @race.legs[search.leg].can_step_from(@bib(), search.start)
    and @race.legs[search.leg].bib_at(search.start) == search.bib
}

spec fn Runner.are_searches(self, searches: [Search], cameras: [Int]) -> Bool {
  every search in searches { @is_search(search) and cameras.has(search.mat) }
}

// It's her nearest pass on this leg, from this mat, of someone who didn't decline and is farther
// than `last_gap`, if there is one.
spec fn Runner.is_next(self, next: Search?, leg: Int, mat: Int, last_gap: Int) -> Bool {
  (if next is some(search) {
    @is_search(search) and search.leg == leg and search.mat == mat and search.gap > last_gap
  } else {
    true
  })
    and every other: Bib {
      if has_passed(@mats(), leg, @bib(), other)
          and not @declined().has(other)
          and gap_at(@mats(), mat, @bib(), other) > last_gap {
        next is some(search) and search.gap <= gap_at(@mats(), mat, @bib(), other)
      }
    }
}

// No search has reached a better shot than one that's listed.
spec fn Runner.are_behind(self, searches: [Search], shots: [Shot]) -> Bool {
  every search in searches {
    every shot in shots {
      not is_better(@mats(), @bib(), search.bib, search.mat, shot.bib, shot.mat)
    }
  }
}

// Some search of this leg from this mat hasn't gone beyond a gap.
spec fn is_to_come(searches: [Search], leg: Int, mat: Int, gap: Int) -> Bool {
  any search in searches {
    search.leg == leg and search.mat == mat and search.gap <= gap
  }
}

// Each shot of this leg from this mat is still to come, or the list has one that's as good.
spec fn Runner.miss_nothing_at(
  self,
  searches: [Search],
  shots: [Shot],
  cameras: [Int],
  leg: Int,
  mat: Int,
) -> Bool {
  every other: Bib {
    if is_shot(@mats(), @declined(), cameras, @bib(), other, leg, mat) {
      has_as_good(shots, @mats(), @bib(), other, mat)
        or is_to_come(searches, leg, mat, gap_at(@mats(), mat, @bib(), other))
    }
  }
}

spec fn Runner.miss_nothing(
  self,
  searches: [Search],
  shots: [Shot],
  cameras: [Int],
  leg_count: Int,
) -> Bool {
  every leg in 0..leg_count {
    every mat in 0..@mats().size { @miss_nothing_at(searches, shots, cameras, leg, mat) }
  }
}

// How many of the listed people a search may still meet.
spec fn Runner.still_to_meet(self, search: Search, shots: [Shot]) -> Int {
  claim 0 <= result <= shots.size

  shots.count(shot => gap_at(@mats(), search.mat, @bib(), shot.bib) >= search.gap)
}

spec fn Runner.pending_steps(self, searches: [Search], shots: [Shot]) -> Int {
  claim result >= 0

  searches.sum(search => @still_to_meet(search, shots))
}

proof fn nothing_is_pending(runner: Runner, searches: [Search], shots: [Shot]) {
  require shots.size == 0
  claim runner.pending_steps(searches, shots) == 0
}

proof fn orders_searches(searches: [Search]) { claim is_strict_weak_order(searches, comes_first) }

proof fn search_is_added(
  runner: Runner,
  before: [Search],
  after: [Search],
  added: Search,
  cameras: [Int],
) {
  require is_permutation(after, before + [added])
  require runner.are_searches(before, cameras), runner.is_search(added), cameras.has(added.mat)
  claim runner.are_searches(after, cameras)
  claim after.has(added) and every search in before { after.has(search) }
}

proof fn best_is_taken(
  runner: Runner,
  before: [Search],
  rest: [Search],
  best: Search,
  shots: [Shot],
  cameras: [Int],
) {
  require is_permutation(rest + [best], before), is_minimum(best, before, comes_first)
  require runner.are_searches(before, cameras)
  claim runner.is_search(best) and cameras.has(best.mat) and before.has(best)
  claim runner.are_searches(rest, cameras)
  claim every search in before {
    not is_better(runner.mats(), runner.bib(), search.bib, search.mat, best.bib, best.mat)
  }
}

spec fn is_added(before: [Shot], after: [Shot], bib: Bib) -> Bool {
  if any shot in before { shot.bib == bib } {
    after == before
  } else {
    after.size == before.size + 1
      and after[..before.size] == before
      and after[before.size].bib == bib
  }
}

proof fn best_is_listed(
  runner: Runner,
  searches: [Search],
  best: Search,
  before: [Shot],
  after: [Shot],
  cameras: [Int],
  max_gap: Int,
) {
  spec (mats, bib) = (runner.mats(), runner.bib())

  require not runner.declined().has(bib)
  require runner.is_search(best), cameras.has(best.mat), searches.has(best), best.gap <= max_gap
  require every search in searches {
    not is_better(mats, bib, search.bib, search.mat, best.bib, best.mat)
  }

  require are_ranked_shots(before, mats, runner.declined(), bib, cameras, max_gap),
    runner.are_behind(searches, before)
  require runner.miss_nothing(searches, before, cameras, mats.size)
  require is_added(before, after, best.bib)
  require every shot in after[before.size..] {
    shot.leg == best.leg
      and shot.mat == best.mat
      and shot.gap == best.gap
      and shot.stayed_ahead == has_stayed_ahead(mats, bib, best.bib)
  }

  claim are_ranked_shots(after, mats, runner.declined(), bib, cameras, max_gap)
  claim runner.are_behind(searches, after)
  claim runner.miss_nothing(searches, after, cameras, mats.size)
  claim has_as_good(after, mats, bib, best.bib, best.mat)
}

spec fn is_replaced(
  before: [Search],
  rest: [Search],
  after: [Search],
  best: Search,
  next: Search?,
) -> Bool {
  is_permutation(rest + [best], before)
    and if next is some(search) {
      is_permutation(after, rest + [search])
    } else {
      is_permutation(after, rest)
    }
}

proof fn first_is_replaced(before: [Search], after: [Search], next: Search?) {
  require before.size > 0
  require if next is some(search) {
    is_permutation(after, before.with_item_at(0, search))
  } else {
    is_permutation(after + [before[0]], before)
  }

  claim is_replaced(before, before[1..], after, before[0], next)
}

proof fn search_moves_on(
  runner: Runner,
  before: [Search],
  rest: [Search],
  after: [Search],
  best: Search,
  next: Search?,
  shots: [Shot],
  cameras: [Int],
) {
  spec (mats, bib) = (runner.mats(), runner.bib())

  require is_replaced(before, rest, after, best, next),
    runner.is_next(next, best.leg, best.mat, best.gap)
  require runner.are_searches(before, cameras), runner.are_behind(before, shots)
  require runner.miss_nothing(before, shots, cameras, mats.size),
    has_as_good(shots, mats, bib, best.bib, best.mat)

  claim runner.are_searches(after, cameras)
  claim runner.are_behind(after, shots)
  claim runner.miss_nothing(after, shots, cameras, mats.size)

  prove before.has(best) and runner.is_search(best)
  prove every search in after { before.has(search) or next == search }
  prove every search in before { after.has(search) or search == best }
  prove if next is some(search) { after.has(search) }
  prove every other: Bib {
    if has_passed(mats, best.leg, bib, other) and gap_at(mats, best.mat, bib, other) == best.gap {
      other == best.bib
    }
  }
}

proof fn one_more_to_meet(runner: Runner, searches: [Search], before: [Shot], after: [Shot]) {
  require after.size == before.size + 1, after[..before.size] == before
  decreases searches.size
  claim runner.pending_steps(searches, after)
    <= runner.pending_steps(searches, before) + searches.size

  if searches.last() is some(last) {
    one_more_to_meet(runner, searches[..searches.size - 1], before, after)
  }
}

proof fn step_is_paid_for(
  runner: Runner,
  before: [Search],
  rest: [Search],
  after: [Search],
  best: Search,
  next: Search?,
  shots_before: [Shot],
  shots: [Shot],
) {
  require is_replaced(before, rest, after, best, next), is_added(shots_before, shots, best.bib)
  require best.gap == gap_at(runner.mats(), best.mat, runner.bib(), best.bib)
  require if next is some(search) { search.mat == best.mat and search.gap > best.gap }
  claim runner.pending_steps(after, shots) + 1
    <= runner.pending_steps(before, shots_before)
      + if shots.size > shots_before.size { before.size } else { 0 }

  if shots.size > shots_before.size { one_more_to_meet(runner, before, shots_before, shots) }
  prove any shot in shots { shot.bib == best.bib }
  permutation_sum(rest + [best], before, search => runner.still_to_meet(search, shots))
  if next is some(search) {
    prove runner.still_to_meet(search, shots) < runner.still_to_meet(best, shots)
  }
}

proof fn list_is_complete(
  runner: Runner,
  searches: [Search],
  shots: [Shot],
  cameras: [Int],
  max_entries: Int,
  max_gap: Int,
) {
  spec (mats, bib) = (runner.mats(), runner.bib())

  require shots.size <= max_entries,
    are_ranked_shots(shots, mats, runner.declined(), bib, cameras, max_gap)
  require runner.are_searches(searches, cameras), runner.are_behind(searches, shots)
  require runner.miss_nothing(searches, shots, cameras, mats.size)

  claim if shots.size == max_entries or every search in searches { search.gap > max_gap } {
    is_shortlist(shots, mats, runner.declined(), bib, cameras, max_entries, max_gap)
  }

  prove every other: Bib {
    every leg in 0..mats.size {
      every mat in 0..mats.size {
        if is_shot(mats, runner.declined(), cameras, bib, other, leg, mat)
            and not has_as_good(shots, mats, bib, other, mat) {
          every shot in shots { is_better(mats, bib, shot.bib, shot.mat, other, mat) }
        }
      }
    }
  } by {
    unlisted_is_worse(runner, searches, shots, cameras, other, leg, mat)
  }
}

proof fn unlisted_is_worse(
  runner: Runner,
  searches: [Search],
  shots: [Shot],
  cameras: [Int],
  other: Bib,
  leg: Int,
  mat: Int,
) {
  spec (mats, bib) = (runner.mats(), runner.bib())

  require runner.are_searches(searches, cameras), runner.are_behind(searches, shots)
  require runner.miss_nothing_at(searches, shots, cameras, leg, mat)

  claim if is_shot(mats, runner.declined(), cameras, bib, other, leg, mat)
      and not has_as_good(shots, mats, bib, other, mat) {
    every shot in shots { is_better(mats, bib, shot.bib, shot.mat, other, mat) }
  }

  spec gap = gap_at(mats, mat, bib, other)
  if is_shot(mats, runner.declined(), cameras, bib, other, leg, mat)
      and searches.first_where(
        search => search.leg == leg and search.mat == mat and search.gap <= gap
      ) is some(search) {
    prove runner.is_search(search)
  }
}
