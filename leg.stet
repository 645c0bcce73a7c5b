// The stretch between two neighboring mats. It holds just the runners who were recorded at both,
// which is why a missed mat can't create an overtake. Here a runner is known by her id, which is
// her position among all of the race's bibs.

import ./succinct/column { Column }
import ./succinct/marked { in_whole_rows }
import ./succinct/permutation_graph { PermutationGraph, Side }

pub type Leg {
  pub readonly graph: PermutationGraph,
  // The bib of the runner at each start, in whole rows, so that lists are copied straight from it.
  bibs: List<u32>,
  // Her id, likewise.
  ids: List<u32>,
  // For each id, 1 more than its start, or 0 if that runner missed either mat.
  starts: Column,
}

// Takes the order of ids at each mat. All index all_bibs, and neither order has one twice.
pub fn Leg.new(earlier: [u32], later: [u32], all_bibs: [u32]) -> Leg {
  id_count = all_bibs.size
  ids = recorded_at_both(earlier, later, id_count)
  var starts = List.filled(id_count, u32(0))
  for start, id in ids { starts[id] = u32(start + 1) }

  var finishes = List.filled(ids.size, u32(0)), finish = 0
  for id in later {
    if starts[id] == 0 { continue }
    finishes[starts[id] - 1] = u32(finish)
    finish += 1
  }

  Leg {
    graph: PermutationGraph.new(finishes),
    bibs: in_whole_rows(ids.map(id => all_bibs[id])),
    ids: in_whole_rows(ids),
    starts: Column.new(starts, ids.size),
  }
}

// Returns the ids that both orders have, in the earlier order.
fn recorded_at_both(earlier: [u32], later: [u32], id_count: Size) -> List<u32> {
  claim result == earlier.filter(id => later.has(id))

  var is_in_later = List.filled(id_count, false)
  for at, id in later {
    invariant every other in 0..id_count {
      is_in_later[other] == any j in 0..at { later[j] == other }
    }

    is_in_later[id] = true
  }

  earlier.filter(id => is_in_later[id])
}

// Returns none if the runner missed either mat.
pub fn Leg.start_of(self, id: u32) -> Size? { Size.of(Int(@starts.get(id)) - 1) }

// Returns the neighbors on one side, in their order at the earlier mat.
pub fn Leg.neighbor_bibs(self, start: Size, side: Side) -> List<u32> {
  @graph.neighbors(start, side, @bibs)
}

pub fn Leg.neighbor_ids(self, start: Size, side: Side) -> List<u32> {
  @graph.neighbors(start, side, @ids)
}

pub fn Leg.byte_count(self) -> Int {
  @graph.byte_count() + (@bibs.size + @ids.size) * 4 + @starts.byte_count()
}
