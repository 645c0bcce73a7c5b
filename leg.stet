// The stretch between two neighboring mats. It holds just the runners who were recorded at both,
// which is why a missed mat can't create an overtake. Here a runner is known by her id, which is
// her position among all of the race's bibs.

import ./succinct/marked { in_whole_rows }
import ./succinct/permutation_graph { PermutationGraph, Side, Vertex }
import ./succinct/ranks { Ranks }

pub type Leg {
  graph: PermutationGraph,
  // The ids of the leg's runners, as a bit set.
  pub readonly runners: List<u64>,
  // Their places at the earlier mat. A place's rank among these is that runner's start.
  places: Ranks,
  // The bib of the runner at each start, in whole rows, so that lists are copied straight from it.
  bibs: List<u32>,
}

// Takes the order of ids at each mat. All index all_bibs, and neither order has one twice.
pub fn Leg.new(earlier: [u32], later: [u32], all_bibs: [u32]) -> Leg {
  id_count = all_bibs.size
  ids = recorded_at_both(earlier, later, id_count)

  // For each id, 1 more than its start, or 0 if that runner missed either mat.
  var starts = List.filled(id_count, u32(0))
  for start, id in ids { starts[id] = u32(start + 1) }

  var finishes = List.filled(ids.size, u32(0)), finish = 0
  for id in later {
    if starts[id] == 0 { continue }
    finishes[starts[id] - 1] = u32(finish)
    finish += 1
  }

  Leg {
    graph: PermutationGraph.new(finishes),
    runners: bit_set(id_count, id => starts[id] != 0),
    places: Ranks.new(bit_set(earlier.size, place => starts[earlier[place]] != 0)),
    bibs: in_whole_rows(ids.map(id => all_bibs[id])),
  }
}

fn bit_set(size: Size, has: fn(Size) -> Bool) -> List<u64> {
  List.filled_by(size.ceil_div(64), at => {
    var word: u64 = 0
    for bit in 0..min(size - at * 64, 64) { word |= u64(Int(has(at * 64 + bit))) << bit }
    word
  })
}

// Returns the ids that both orders have, in the earlier order.
fn recorded_at_both(earlier: [u32], later: [u32], id_count: Size) -> List<u32> {
  claim result == earlier.filter(id => later.has(id))

  var is_in_later = List.filled(id_count, false)
  for at, id in later {
    invariant every other in 0..id_count {
      is_in_later[other] == any j in 0..at { later[j] == other }
    }

    is_in_later[id] = true
  }

  earlier.filter(id => is_in_later[id])
}

// Takes a place at the earlier mat. Returns none if that runner missed the later one.
pub inline fn Leg.vertex(self, place: u32) -> Vertex? { @graph.vertex(try @places.of(place)) }

// Returns the bibs of the neighbors on one side, in their order at the earlier mat.
pub fn Leg.neighbors(self, vertex: Vertex, side: Side) -> List<u32> {
  @graph.neighbors(vertex, side, @bibs)
}

pub fn Leg.byte_count(self) -> Int {
  @graph.byte_count() + @bibs.size * 4 + @runners.size * 8 + @places.byte_count()
}
