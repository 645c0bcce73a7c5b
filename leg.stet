// The stretch between two neighboring mats. It holds just the runners who were recorded at both,
// which is why a missed mat can't create an overtake. Here a runner is known by her id, which is
// her position among all of the race's bibs.

part proofs/leg

import ./mat_order { MatOrder }
import ./numbering { Selection, has_ids_of }
import ./proofs/bits { has_member, members_below }
import ./proofs/counting { rank_same }
import ./proofs/orders {
  are_ids, both_share_as_many, filter_has_ranks, filter_of_shared, ids_repeat_as_bibs_do, is_shared,
  ranks_make_filter, shared_before, shared_ids, shared_place, sharing_keeps_order,
}
import ./rules { also_in, gain, gap_between, has_no_repeats, overtakes, place_in }
import ./scratch { LegScratch, refill, resize }
import ./succinct/bit_set
import ./succinct/column { Column }
import ./succinct/packed { Packed }
import ./succinct/permutation_graph {
  End, PermutationGraph, Side, Vertex, is_farther, is_neighbor, max_rows,
}
import ./succinct/proofs/ranking { is_ranking }
import ./succinct/ranks { Ranks }
import ./succinct/rows { row_count_for, row_size }

pub type Leg {
  graph: PermutationGraph,
  // The ids of the leg's runners, as a bit set.
  pub readonly runners: List<u64>,
  // The set of their places at the earlier mat, in which a place's rank is that runner's start.
  start_by_place: Ranks,
  // The bib of the runner at each start, in whole rows, so that lists are copied straight from it.
  padded_bibs: List<u32>,
  // The id of the runner at each start.
  ids: Packed,
  // The order of bibs at its earlier mat and at its later one.
  pub readonly first: ProofOnly<List<u32>>,
  pub readonly second: ProofOnly<List<u32>>,
  // The bibs of those who declined pictures, whom the graph hides.
  pub readonly declined: ProofOnly<List<u32>>,
}
  claim has_no_repeats(@first) and has_no_repeats(@second)
  claim @start_by_place.words.size == row_count_for(@first.size)
    and @start_by_place.words.size <= @runners.size <= 1 << 26
  claim are_finishes(@graph.order, also_in(@first, @second), also_in(@second, @first))
  claim @padded_bibs.size == row_count_for(@graph.size) * row_size
    and @padded_bibs[..@graph.size] == also_in(@first, @second)
  claim @ids.numbers.size == @graph.size
  claim every start in 0..@graph.size { @graph.hidden[start] == @declined.has(@padded_bibs[start]) }
  claim every place in 0..@first.size {
    has_member(@start_by_place.words, place) == @second.has(@first[place])
  }

// The bit set has the ids of just those runners whom both mats recorded.
pub spec fn has_shared_ids(set: [u64], first: [u32], second: [u32], all_bibs: [u32]) -> Bool {
  set.size == row_count_for(all_bibs.size) and every id in 0..set.size * 64 {
    has_member(set, id)
      == (id < all_bibs.size and first.has(all_bibs[id]) and second.has(all_bibs[id]))
  }
}

// The bib of the runner at a start.
pub spec fn Leg.bib_at(self, start: Int) -> u32 { also_in(@first, @second).get(start) else 0 }

// Its ids are positions among these bibs.
pub spec fn Leg.has_ids(self, all_bibs: [u32]) -> Bool {
  every start in 0..@graph.size {
    @id_at(start) < all_bibs.size and all_bibs[@id_at(start)] == @bib_at(start)
  }
}

pub fn Leg.new(
  earlier: MatOrder,
  later: MatOrder,
  all_bibs: [u32],
  declined: Selection,
  edit scratch: LegScratch,
) -> Leg {
  spec first = earlier.bibs
  spec second = later.bibs
  proved require all_bibs.size <= u32.max_value(), has_no_repeats(all_bibs)
  proved require earlier.is_numbered_by(all_bibs), later.is_numbered_by(all_bibs)
  proved require has_ids_of(declined.id_set, declined.bibs, all_bibs)
  claim result.first == first and result.second == second and result.declined == declined.bibs
  claim has_shared_ids(result.runners, first, second, all_bibs) and result.has_ids(all_bibs)

  proof ids_repeat_as_bibs_do(earlier.ids, first, all_bibs)
  proof ids_repeat_as_bibs_do(later.ids, second, all_bibs)
  places =
    give_starts(earlier, later, all_bibs.size, edit scratch.id_by_start, edit scratch.start_by_id)
  ids = scratch.id_by_start[..]
  proof shared_ids(earlier.ids, first, later.ids, second, all_bibs)

  list_finishes(earlier, later, scratch.start_by_id, ids.size, edit scratch.finish_by_start)
  finishes = scratch.finish_by_start[..]
  proof finishes_are_ranking(finishes, earlier.ids, later.ids)
  proof finishes_by_bib(finishes, earlier.ids, first, later.ids, second, all_bibs)

  var padded_bibs = List.filled(ids.size.round_up(row_size), u32(0))
  refill(edit scratch.declined_by_start, ids.size, false)
  for start, id in ids {
    padded_bibs[start] = all_bibs[id]
    scratch.declined_by_start[start] = bit_set.has(declined.id_set, id)
  }

  Leg {
    graph: PermutationGraph.new(finishes, scratch.declined_by_start),
    runners: bit_set.where_both(earlier.is_recorded, later.is_recorded),
    start_by_place: Ranks.new(places),
    padded_bibs,
    ids: Packed.new(ids, all_bibs.size - 1),
    first: earlier.bibs,
    second: later.bibs,
    declined: declined.bibs,
  }
}

// Gives a start to each runner whom both mats recorded, in the earlier order, and returns a bit set
// of their places there. The other items of start_by_id are left over from earlier legs.
fn give_starts(
  earlier: MatOrder,
  later: MatOrder,
  id_count: Size,
  edit id_by_start: List<u32>,
  edit start_by_id: List<u32>,
) -> List<u64> {
  proved require earlier.has_ids_below(id_count),
    later.has_ids_below(id_count),
    earlier.ids.size <= id_count
  claim id_by_start == also_in(earlier.ids, later.ids)
  claim start_by_id.size == id_count and every start, id in id_by_start { start_by_id[id] == start }
  claim result.size == row_count_for(earlier.ids.size)
  claim every place, id in earlier.ids { has_member(result, place) == later.ids.has(id) }

  id_by_start.clear()
  id_by_start.reserve(earlier.ids.size)
  resize(edit start_by_id, id_count)

  // Few runners miss a mat, so it's quicker to take those out than to add the rest.
  var places = bit_set.full(earlier.ids.size)
  for place, id in earlier.ids {
    // Of the places so far, just those of runners whom the later mat missed have been taken out.
    invariant places.size == row_count_for(earlier.ids.size) and every at, other in earlier.ids {
      has_member(places, at) == (at >= place or later.ids.has(other))
    }

    if not later.is_recorded[id] {
      bit_set.toggle(edit places, u32(place))
      continue
    }

    start_by_id[id] = u32(id_by_start.size)
    id_by_start.push(id)
  }

  places
}

// Takes the starts of the `size` runners whom both mats recorded.
fn list_finishes(
  earlier: MatOrder,
  later: MatOrder,
  start_by_id: [u32],
  size: Size,
  edit finish_by_start: List<u32>,
) {
  spec ids = also_in(earlier.ids, later.ids)
  proved require earlier.has_ids_below(start_by_id.size), later.has_ids_below(start_by_id.size)
  proved require later.ids.size <= start_by_id.size, size == ids.size
  proved require every start, id in ids { start_by_id[id] == start }
  claim are_finishes(finish_by_start, ids, also_in(later.ids, earlier.ids))

  resize(edit finish_by_start, size)
  var finish = 0
  for place, id in later.ids {
    invariant finish_by_start.size == size
      and finish == shared_before(later.ids, earlier.ids, place)
    invariant every start in 0..size {
      place_in(later.ids, ids[start]) >= place
        or finish_by_start[start] == place_in(also_in(later.ids, earlier.ids), ids[start])
    }

    proof shared_place(later.ids, earlier.ids, id)
    if not earlier.is_recorded[id] { continue }
    finish_by_start[start_by_id[id]] = u32(finish)
    finish += 1
  }
}

// Whether this is the vertex of the runner who has this bib.
pub spec fn Leg.is_hers(self, vertex: Vertex, bib: u32) -> Bool {
  @graph.has(vertex) and vertex.start == place_in(also_in(@first, @second), bib)
}

// Takes a place at the earlier mat. Returns none if that runner missed the later one.
pub inline fn Leg.vertex(self, place: u32) -> Vertex? {
  proved require place < @first.size
  claim (result is not none) == @second.has(@first[place])
  claim if result is some(vertex) { @is_hers(vertex, @first[place]) }

  proof start_is_rank(self, place)
  @graph.vertex(try @start_by_place.of(place))
}

// Whether she passed the other runner between two mats, or was passed by her.
pub spec fn is_met(first: [u32], second: [u32], bib: u32, side: Side, other: u32) -> Bool {
  match side {
    :passed => overtakes(first, second, bib, other)
    :passed_by => overtakes(first, second, other, bib)
  }
}

// Everyone whom she passed between two mats, or who passed her, in their order at the first.
pub spec fn all_met(first: [u32], second: [u32], bib: u32, side: Side) -> List<u32> {
  first.filter(other => is_met(first, second, bib, side, other))
}

// Returns the bibs of the neighbors on one side, in their order at the earlier mat.
pub fn Leg.neighbors(self, vertex: Vertex, side: Side, bib: ProofOnly<u32>) -> List<u32> {
  proved require @is_hers(vertex, bib)
  claim result == all_met(@first, @second, bib, side)
  claim Column.below.calls.size <= max_rows * (result.size + 1)

  bibs = @graph.neighbors(vertex, side, @padded_bibs)
  proof neighbors_are_met(self, vertex, bib, side)
  proof ranks_make_filter(
    bibs,
    also_in(@first, @second),
    other => is_met(@first, @second, bib, side, other),
    other => is_neighbor(@graph.order, vertex.start, side, other),
  )
  bibs
}

// Whether the runner at a start is she, or someone whom she passed.
pub spec fn Leg.can_step_from(self, bib: u32, start: Int) -> Bool {
  0 <= start < @graph.size
    and (@bib_at(start) == bib or overtakes(@first, @second, bib, @bib_at(start)))
}

pub spec fn Leg.gap(self, end: End, a: u32, b: u32) -> Int {
  if end is :first { gap_between(@first, a, b) } else { gap_between(@second, a, b) }
}

pub spec fn Leg.id_at(self, start: Int) -> Int { @ids.numbers.get(start) else 0 }

// Of those whom she passed and who didn't decline, finds who's next farther from her at one of the
// leg's mats. It takes the start of the last one that was found, or her own to begin with, and
// returns a start and an id.
pub fn Leg.next_passed(
  self,
  vertex: Vertex,
  end: End,
  last: Size,
  bib: ProofOnly<u32>,
) -> (Size, u32)? {
  spec last_gap = @gap(end, bib, @bib_at(last))
  proved require @is_hers(vertex, bib), @can_step_from(bib, last)
  claim if result is some((start, id)) {
    start < @graph.size
      and id == @id_at(start)
      and overtakes(@first, @second, bib, @bib_at(start))
      and not @declined.has(@bib_at(start))
      and @gap(end, bib, @bib_at(start)) > last_gap
  }

  // It skips nobody else.
  claim every other: u32 {
    if overtakes(@first, @second, bib, other)
        and not @declined.has(other)
        and @gap(end, bib, other) > last_gap {
      result is some((start, _)) and @gap(end, bib, @bib_at(start)) <= @gap(end, bib, other)
    }
  }

  claim Column.below.calls.size <= max_rows + 1

  proof neighbors_are_met(self, vertex, bib, :passed)
  proof gaps_grow_outward(self, vertex, bib, end)
  proof passed_have_starts(self, bib)
  start = try @graph.next_passed(vertex, end, last)
  (start, @ids.get(start))
}

pub fn Leg.byte_count(self) -> Int {
  claim 0 <= result <= 1340 * @runners.size + 1024

  @graph.byte_count()
    + @padded_bibs.size * 4
    + @ids.byte_count()
    + @runners.size * 8
    + @start_by_place.byte_count()
}
