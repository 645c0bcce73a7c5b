// The graph of who passed whom between two orders of the same runners. A runner is known by her
// start, which is her place in the first order, and her finish is her place in the second. Both
// count from 0. Two runners are joined if their starts and their finishes are in opposite orders.
//
// The finishes are stored in blocks of 64 starts, with range-minimum indexes over them. A runner
// may be hidden. She's still a neighbor, but a search that steps outward never stops at her.
//
// This file has what a graph stores. Its three jobs are in graph/.

part graph/building, graph/neighbors, graph/outward, proofs/count_passed, proofs/search

import masks
import ../proofs/bits {
  has_member, highest_bit, highest_bit_is_cleared, lowest_bit, ones_below, ones_from, ones_rise,
  ones_step, word_counts,
}
import ../proofs/counting { rank }
import ./bit_set
import ./column { Column }
import ./marked { copy_marked }
import ./minimum_pair { MinimumPair }
import ./proofs/ranking { count_ahead, is_ranking }
import ./range_minimum {
  MarkedRow, RangeMinimum, are_minimums, is_in_row, last_marked, marks_row, max_height,
  row_minimums,
}
import ./rows { row_count_for, row_size }
import ./shown_starts { ShownStarts }

// A block is a row of the finishes.
const block_size = row_size

// For each neighbor, a search compares at most this many rows of 64 numbers: her block, and the
// rows of the index on the way up and down to it.
pub const max_rows = 2 * max_height

// Which of a runner's neighbors to look for: those whom she passed, or those who passed her.
pub type Side = passed | passed_by

// One of the two orders: that of the starts, or that of the finishes.
pub type End = first | second

pub type PermutationGraph {
  finishes: Column,
  // For each start, how many runners she passed. The number who passed her follows from it.
  passed_counts: Column,
  // For each block, how many runners finish ahead of the first of its runners to finish.
  fewest_ahead: RangeMinimum,
  // For each block, how many runners finish behind the last of its runners to finish. The first
  // index goes by all of its runners, and the second by those who aren't hidden.
  fewest_behind: MinimumPair,
  // The inverse permutation, for searches in the order of finishes.
  starts: ShownStarts,
  // How many runners it has, and for each start, her finish and whether she's hidden.
  pub readonly size: ProofOnly<Size>,
  pub readonly order: ProofOnly<List<u32>>,
  pub readonly hidden: ProofOnly<List<Bool>>,
}
  claim @size == @order.size and @size <= u32.max_value() and is_ranking(@order)
  claim @finishes.holds(@order, max(@size - 1, 0))
  claim @passed_counts.size() == @finishes.size()
  claim every start in 0..@size {
    @passed_counts.at(start) == neighbors_before(@order, start, :passed, @size)
  }
  claim are_minimums(@fewest_ahead.keys, @order) and @fewest_ahead.largest == max(@size - 1, 0)
  claim @hidden.size == @size and @fewest_behind.largest == max(@size - 1, 0)
  claim are_minimums(@fewest_behind.first(), from_the_back(@order))
  claim are_minimums(@fewest_behind.second(), shown_from_the_back(@order, @hidden))
  claim @starts.finishes == @order and @starts.hidden == @hidden

// Whether the runner at `start` passed the one at `other`, or was passed by her.
pub spec fn is_neighbor(finishes: [u32], start: Int, side: Side, other: Int) -> Bool {
  0 <= start < finishes.size and 0 <= other < finishes.size and match side {
    :passed => other < start and finishes[other] > finishes[start]
    :passed_by => other > start and finishes[other] < finishes[start]
  }
}

// How many of a runner's neighbors on one side start before `end`.
pub spec fn neighbors_before(finishes: [u32], start: Int, side: Side, end: Int) -> Int {
  claim 0 <= result <= max(end, 0)

  rank(other => is_neighbor(finishes, start, side, other), end)
}

// A runner of the graph, with all that's stored about her.
pub type Vertex { pub readonly start: u32, pub readonly finish: u32, passed_count: u32 }
  claim @passed_count >= Int(@start) - @finish

// Whether the vertex is one of this graph's.
pub spec fn PermutationGraph.has(self, vertex: Vertex) -> Bool {
  vertex.start < @order.size
    and vertex.finish == @order[vertex.start]
    and vertex.neighbor_count(:passed) == neighbors_before(@order, vertex.start, :passed, @size)
    and vertex.neighbor_count(:passed_by)
      == neighbors_before(@order, vertex.start, :passed_by, @size)
}

pub inline fn PermutationGraph.vertex(self, start: Size) -> Vertex {
  proved require start < @size
  claim result.start == start and @has(result)

  proof gain_is_balance(@order, start)
  Vertex {
    start: u32(start),
    finish: @finishes.get(start),
    passed_count: @passed_counts.get(start),
  }
}

// How many runners finish behind her. It's the most for the one who finishes first.
inline fn PermutationGraph.count_behind(self, vertex: Vertex) -> u32 {
  proved require @has(vertex)
  claim result == @size - 1 - vertex.finish

  @fewest_behind.largest - vertex.finish
}

pub fn Vertex.places_gained(self) -> Int { Int(@start) - @finish }

pub fn Vertex.neighbor_count(self, side: Side) -> Size {
  match side {
    :passed => @passed_count
    // Those whom she passed, less those who passed her, are the places that she gained.
    :passed_by => @passed_count - @places_gained()
  }
}

pub fn PermutationGraph.byte_count(self) -> Int {
  claim 0 <= result <= 808 * row_count_for(@size) + 1024

  @finishes.byte_count()
    + @passed_counts.byte_count()
    + @fewest_ahead.byte_count()
    + @fewest_behind.byte_count()
    + @starts.byte_count()
}
