// The lemmas that tie a leg's graph to the orders at its two mats.

part of leg

// For each starter, it has her place among the finishers.
spec fn are_finishes(finishes: [u32], starters: [u32], finishers: [u32]) -> Bool {
  finishes.size == starters.size
    and every start in 0..finishes.size { finishes[start] == place_in(finishers, starters[start]) }
}

proof fn finishes_are_ranking(finishes: [u32], first: [u32], second: [u32]) {
  require has_no_repeats(first), has_no_repeats(second)
  require are_finishes(finishes, also_in(first, second), also_in(second, first))
  claim is_ranking(finishes)

  both_share_as_many(first, second)
}

proof fn finishes_by_bib(
  finishes: [u32],
  earlier: [u32],
  first: [u32],
  later: [u32],
  second: [u32],
  bibs: [u32],
) {
  require are_ids(earlier, first, bibs), are_ids(later, second, bibs), has_no_repeats(bibs)
  require are_finishes(finishes, also_in(earlier, later), also_in(later, earlier))
  claim are_finishes(finishes, also_in(first, second), also_in(second, first))

  shared_ids(later, second, earlier, first, bibs)
}

proof fn start_is_rank(leg: Leg, place: Int) {
  require 0 <= place < leg.first.size
  claim if leg.second.has(leg.first[place]) {
    members_below(leg.start_by_place.words, place)
      == place_in(also_in(leg.first, leg.second), leg.first[place])
  }

  shared_place(leg.first, leg.second, leg.first[place])
  rank_same(
    n => has_member(leg.start_by_place.words, n),
    at => is_shared(leg.first, leg.second, at),
    place,
  )
}

proof fn neighbors_are_met(leg: Leg, vertex: Vertex, bib: u32, side: Side) {
  spec starters = also_in(leg.first, leg.second)

  require leg.is_hers(vertex, bib)

  claim every other in 0..starters.size {
    is_neighbor(leg.graph.order, vertex.start, side, other)
      == is_met(leg.first, leg.second, bib, side, starters[other])
  }

  claim starters.filter(other => is_met(leg.first, leg.second, bib, side, other))
    == all_met(leg.first, leg.second, bib, side)

  filter_of_shared(leg.first, leg.second, other => is_met(leg.first, leg.second, bib, side, other))
  prove every other in 0..starters.size {
    is_neighbor(leg.graph.order, vertex.start, side, other)
      == is_met(leg.first, leg.second, bib, side, starters[other])
  } by {
    sharing_keeps_order(leg.first, leg.second, bib, starters[other])
    sharing_keeps_order(leg.second, leg.first, bib, starters[other])
  }
}

// A vertex's counts are the sizes of her lists, and it has the places that she gained.
pub proof fn vertex_is_right(leg: Leg, vertex: Vertex, bib: u32, side: Side) {
  require leg.is_hers(vertex, bib)
  claim vertex.neighbor_count(side) == all_met(leg.first, leg.second, bib, side).size
  claim vertex.places_gained() == gain(leg.first, leg.second, bib)

  neighbors_are_met(leg, vertex, bib, side)
  filter_has_ranks(
    also_in(leg.first, leg.second),
    other => is_met(leg.first, leg.second, bib, side, other),
    other => is_neighbor(leg.graph.order, vertex.start, side, other),
  )
}

pub proof fn she_is_at_her_start(leg: Leg, vertex: Vertex, bib: u32) {
  require leg.is_hers(vertex, bib)
  claim leg.bib_at(vertex.start) == bib and leg.can_step_from(bib, vertex.start)
}

proof fn passed_have_starts(leg: Leg, bib: u32) {
  spec starters = also_in(leg.first, leg.second)
  claim has_no_repeats(starters)
  claim every other: u32 {
    if overtakes(leg.first, leg.second, bib, other) {
      0 <= place_in(starters, other) < leg.graph.size
        and leg.bib_at(place_in(starters, other)) == other
    }
  }
}

// Those whom the other mat missed widen the gaps, but don't change their order.
proof fn gaps_grow_outward(leg: Leg, vertex: Vertex, bib: u32, end: End) {
  require leg.is_hers(vertex, bib)
  claim every a in 0..leg.graph.size {
    every b in 0..leg.graph.size {
      if leg.can_step_from(bib, a) and leg.can_step_from(bib, b) {
        is_farther(leg.graph.order, end, a, b)
          == (leg.gap(end, bib, leg.bib_at(a)) > leg.gap(end, bib, leg.bib_at(b)))
      }
    }
  } by {
    gap_grows_outward(leg, bib, end, a, b)
  }
}

proof fn gap_grows_outward(leg: Leg, bib: u32, end: End, a: Int, b: Int) {
  require 0 <= a < leg.graph.size, 0 <= b < leg.graph.size
  claim if leg.can_step_from(bib, a) and leg.can_step_from(bib, b) {
    is_farther(leg.graph.order, end, a, b)
      == (leg.gap(end, bib, leg.bib_at(a)) > leg.gap(end, bib, leg.bib_at(b)))
  }

  passed_have_starts(leg, bib)
  sharing_keeps_order(leg.second, leg.first, leg.bib_at(b), leg.bib_at(a))
}
