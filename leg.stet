// The stretch between two neighboring mats. It holds just the runners who were recorded at both,
// which is why a missed mat can't create an overtake. Here a runner is known by her id, which is
// her position among all of the race's bibs.

import ./succinct/column { Column }
import ./succinct/permutation_graph { PermutationGraph, Side }

pub type Leg {
  pub readonly graph: PermutationGraph,
  // The id of the runner at each start.
  ids: Column,
  // For each id, 1 more than its start, or 0 if that runner missed either mat.
  starts: Column,
}

// Takes the order of ids at each mat. All are below id_count, and neither order has one twice.
pub fn Leg.new(earlier: [u32], later: [u32], id_count: Size) -> Leg {
  ids = recorded_at_both(earlier, later, id_count)
  var starts = List.filled(id_count, u32(0))
  for start, id in ids { starts[id] = u32(start + 1) }

  var finishes = List.filled(ids.size, u32(0)), finish = 0
  for id in later {
    if starts[id] == 0 { continue }
    finishes[starts[id] - 1] = u32(finish)
    finish += 1
  }

  Leg {
    graph: PermutationGraph.new(finishes),
    ids: Column.new(ids, id_count - 1),
    starts: Column.new(starts, ids.size),
  }
}

// Returns the ids that both orders have, in the earlier order.
fn recorded_at_both(earlier: [u32], later: [u32], id_count: Size) -> List<u32> {
  claim result == earlier.filter(id => later.has(id))

  var is_in_later = List.filled(id_count, false)
  for at, id in later {
    invariant every other in 0..id_count {
      is_in_later[other] == any j in 0..at { later[j] == other }
    }

    is_in_later[id] = true
  }

  earlier.filter(id => is_in_later[id])
}

// Returns none if the runner missed either mat.
pub fn Leg.start_of(self, id: u32) -> Size? { Size.of(Int(@starts.get(id)) - 1) }

// Calls visit with the id of each neighbor on one side, in their order at the earlier mat.
pub fn Leg.each_neighbor<E>(self, start: Size, side: Side, visit: fn(u32) fails E) fails E {
  @graph.each_neighbor(start, side, other => visit(@ids.get(other)))
}

pub fn Leg.byte_count(self) -> Int {
  @graph.byte_count() + @ids.byte_count() + @starts.byte_count()
}
