// Why a search finds every neighbor, and why the count at which it stops is right.

part of permutation_graph

// For each runner, how many finish behind her.
spec fn from_the_back(finishes: [u32]) -> List<u32> {
  claim result.size == finishes.size
  claim every at, count in result {
    count == (finishes.size - 1 - finishes[at]).clamp(0, u32.max_value())
  }

  finishes.map(finish => u32(min(max(finishes.size - 1 - finish, 0), u32.max_value())))
}

// The same, but a hidden runner has the largest number that there can be.
spec fn shown_from_the_back(finishes: [u32], hidden: [Bool]) -> List<u32> {
  claim result.size == finishes.size
  claim every at, count in result {
    count
      == if hidden.get(at) == true {
        min(finishes.size - 1, u32.max_value())
      } else {
        from_the_back(finishes)[at]
      }
  }

  range_list(0, finishes.size).map(at => {
    if hidden.get(at) == true {
      u32((finishes.size - 1).clamp(0, u32.max_value()))
    } else {
      from_the_back(finishes).get(at) else 0
    }
  })
}

proof fn neighbors_rise(finishes: [u32], start: Int, side: Side, low: Int, high: Int) {
  require 0 <= low <= high
  claim neighbors_before(finishes, start, side, low)
    <= neighbors_before(finishes, start, side, high)
  claim if low < high and is_neighbor(finishes, start, side, low) {
    neighbors_before(finishes, start, side, low) < neighbors_before(finishes, start, side, high)
  }
}

proof fn neighbors_stay(finishes: [u32], start: Int, side: Side, low: Int, high: Int) {
  require 0 <= low <= high,
    every other in low..high { not is_neighbor(finishes, start, side, other) }
  claim neighbors_before(finishes, start, side, low)
    == neighbors_before(finishes, start, side, high)
}

proof fn none_after_last(finishes: [u32], start: Int, side: Side, end: Int) {
  require 0 <= end
  claim neighbors_before(finishes, start, side, end)
    <= neighbors_before(finishes, start, side, finishes.size)
  claim if end >= finishes.size {
    neighbors_before(finishes, start, side, end)
      == neighbors_before(finishes, start, side, finishes.size)
  }
}

proof fn balance_so_far(finishes: [u32], start: Int, end: Int) {
  require is_ranking(finishes), 0 <= start < finishes.size, 0 <= end <= finishes.size
  decreases end
  claim neighbors_before(finishes, start, :passed, end)
      - neighbors_before(finishes, start, :passed_by, end)
    == finishes[..end].count(finish => finishes[start] <= finish < finishes.size)
      - max(end - start, 0)

  if end > 0 { balance_so_far(finishes, start, end - 1) }
}

proof fn gain_is_balance(finishes: [u32], start: Int) {
  require is_ranking(finishes), 0 <= start < finishes.size
  claim neighbors_before(finishes, start, :passed, finishes.size)
      - neighbors_before(finishes, start, :passed_by, finishes.size)
    == start - finishes[start]

  balance_so_far(finishes, start, finishes.size)
  count_ahead(finishes, finishes[start])
}

// Each block that has a neighbor has a key below the limit.
spec fn leads_to_neighbors(
  keys: [u32],
  limit: Int,
  finishes: [u32],
  start: Int,
  side: Side,
) -> Bool {
  keys.size >= row_count_for(finishes.size) and every other in 0..finishes.size {
    if is_neighbor(finishes, start, side, other) { keys[other / block_size] < limit }
  }
}

proof fn search_starts(graph: PermutationGraph, vertex: Vertex, side: Side, limit: Int, from: Int) {
  require graph.has(vertex)
  require match side {
    :passed => limit == graph.size - 1 - vertex.finish and from == 0
    :passed_by => limit == vertex.finish and from == vertex.start
  }

  claim leads_to_neighbors(graph.block_keys(side), limit, graph.order, vertex.start, side)
  claim neighbors_before(graph.order, vertex.start, side, from / block_size * block_size) == 0
}

proof fn blocks_are_skipped(
  finishes: [u32],
  start: Int,
  side: Side,
  keys: [u32],
  limit: Int,
  low: Int,
  high: Int,
) {
  require leads_to_neighbors(keys, limit, finishes, start, side), 0 <= low <= high
  require every block in low..min(high, keys.size) { keys[block] >= limit }
  claim neighbors_before(finishes, start, side, low * block_size)
    == neighbors_before(finishes, start, side, high * block_size)
}

proof fn next_marked(keys: [u32], marks: u64, row: Int, from: Int, limit: Int) {
  require 0 <= row, 0 <= from, marks_row(keys, marks, row, from, limit)

  spec block = row * row_size + marks.trailing_zeros()
  claim if marks != 0 {
    from <= block < min(keys.size, row * row_size + row_size) and keys[block] < limit
  } else {
    block == row * row_size + row_size
  }

  claim every other in max(from, row * row_size)..min(block, keys.size) { keys[other] >= limit }

  claim marks_row(keys, masks.clear_first_set_bit(marks), row, block + 1, limit)
  claim marks_row(keys, marks, row, max(from, row * row_size), limit)

  lowest_bit(marks)
}

proof fn row_is_finished(
  finishes: [u32],
  start: Int,
  side: Side,
  keys: [u32],
  limit: Int,
  marks: u64,
  row: Int,
  from: Int,
) {
  spec end = row * row_size + row_size

  require leads_to_neighbors(keys, limit, finishes, start, side)
  require 0 <= row, row * row_size <= from <= end, marks_row(keys, marks, row, from, limit)
  require marks == 0
    or neighbors_before(finishes, start, side, from * block_size)
      == neighbors_before(finishes, start, side, finishes.size)

  claim neighbors_before(finishes, start, side, end * block_size)
    == neighbors_before(finishes, start, side, from * block_size)

  if marks != 0 { none_after_last(finishes, start, side, end * block_size) }
}

// The word marks the block's starts from `from` on.
spec fn are_lanes_from(lanes: u64, block: Int, from: Int) -> Bool {
  every lane in 0..block_size { has_bit(lanes, lane) == (block * block_size + lane >= from) }
}

// How many of a block's lanes a search reads rightly. Those from her own on count as passed.
spec fn exact_lanes(start: Int, side: Side, block: Int) -> Int {
  if side is :passed { min(max(start - block * block_size, 0), block_size) } else { block_size }
}

spec fn marks_block(matches: u64, finishes: [u32], start: Int, side: Side, block: Int) -> Bool {
  every lane in 0..exact_lanes(start, side, block) {
    has_bit(matches, lane) == is_neighbor(finishes, start, side, block * block_size + lane)
  }
}

proof fn block_is_marked(
  graph: PermutationGraph,
  vertex: Vertex,
  side: Side,
  block: Int,
  ahead: u64,
  flip: u64,
  lanes: u64,
  from: Int,
) {
  require graph.has(vertex),
    0 <= block < row_count_for(graph.size),
    are_lanes_from(lanes, block, from)
  require every lane in 0..block_size {
    has_bit(ahead, lane) == (graph.finishes.at(block * block_size + lane) < vertex.finish)
  }

  require if side is :passed {
    flip == u64.max_value() and from == 0
  } else {
    flip == 0 and from == vertex.start
  }

  claim marks_block((ahead ^ flip) & lanes, graph.order, vertex.start, side, block)
}

// The word's set bits are her next neighbors, after the first `count`.
spec fn marks_next(
  matches: u64,
  finishes: [u32],
  start: Int,
  side: Side,
  block: Int,
  count: Int,
) -> Bool {
  every other in 0..finishes.size {
    at = neighbors_before(finishes, start, side, other)
    if is_neighbor(finishes, start, side, other) and count <= at < count + matches.count_ones() {
      other / block_size == block
        and has_bit(matches, other % block_size)
        and ones_below(matches, other % block_size) == at - count
    }
  }
}

proof fn block_is_counted(finishes: [u32], start: Int, side: Side, block: Int, matches: u64) {
  spec base = block * block_size
  spec count = neighbors_before(finishes, start, side, base)

  require 0 <= block, 0 <= start < finishes.size, marks_block(matches, finishes, start, side, block)

  claim neighbors_before(finishes, start, side, base + block_size)
    == min(count + matches.count_ones(), neighbors_before(finishes, start, side, finishes.size))
  claim marks_next(matches, finishes, start, side, block, count)

  spec exact = exact_lanes(start, side, block)
  word_counts(matches, other => is_neighbor(finishes, start, side, other), base, exact)
  ones_rise(matches, exact, block_size)
  none_after_last(finishes, start, side, base + block_size)
  if exact < block_size {
    neighbors_stay(finishes, start, side, base + exact, base + block_size)
    neighbors_stay(finishes, start, side, base + exact, max(finishes.size, base + exact))
    none_after_last(finishes, start, side, max(finishes.size, base + exact))
  }

  prove every other in 0..finishes.size {
    at = neighbors_before(finishes, start, side, other)
    if is_neighbor(finishes, start, side, other) and count <= at < count + matches.count_ones() {
      other / block_size == block
        and has_bit(matches, other % block_size)
        and ones_below(matches, other % block_size) == at - count
    }
  } by {
    neighbors_rise(finishes, start, side, other, finishes.size)
    if other < base {
      neighbors_rise(finishes, start, side, other, base)
    } else if other >= base + block_size {
      neighbors_rise(finishes, start, side, base + block_size, other)
    } else if other - base < exact {
      word_counts(matches, n => is_neighbor(finishes, start, side, n), base, other - base)
    }
  }
}

// A block to which the index leads has a match, unless the search starts partway through it.
proof fn block_has_match(
  graph: PermutationGraph,
  vertex: Vertex,
  side: Side,
  block: Int,
  ahead: u64,
  flip: u64,
  lanes: u64,
  from: Int,
) {
  require graph.has(vertex),
    0 <= block < row_count_for(graph.size),
    are_lanes_from(lanes, block, from)
  require every lane in 0..block_size {
    has_bit(ahead, lane) == (graph.finishes.at(block * block_size + lane) < vertex.finish)
  }

  require match side {
    :passed => flip == u64.max_value()
      and graph.fewest_behind.first()[block] < graph.size - 1 - vertex.finish
    :passed_by => flip == 0 and graph.fewest_ahead.keys[block] < vertex.finish
  }

  claim if block * block_size >= from { ((ahead ^ flip) & lanes).count_ones() > 0 }

  spec keys = if side is :passed { from_the_back(graph.order) } else { graph.order }
  spec key = if side is :passed {
    graph.fewest_behind.first()[block]
  } else {
    graph.fewest_ahead.keys[block]
  }

  prove is_in_row(keys, block, key)
  prove every at in block * block_size..min(block * block_size + block_size, keys.size) {
    if keys[at] == key and block * block_size >= from { ((ahead ^ flip) & lanes).count_ones() > 0 }
  } by {
    spec lane = at - block * block_size
    prove has_bit((ahead ^ flip) & lanes, lane)
  }
}

// Of the blocks before hers, the index of shown runners leads to just those with someone to stop
// at.
proof fn shown_index_leads(graph: PermutationGraph, vertex: Vertex, near: Int) {
  spec keys = graph.fewest_behind.second()
  spec limit = graph.size - 1 - vertex.finish

  require graph.has(vertex), 0 <= near * block_size <= vertex.start

  claim every other in 0..graph.size {
    if graph.shows(vertex, other) { keys[other / block_size] < limit }
  }

  claim every block in 0..near {
    if keys[block] < limit {
      any other in block * block_size..block * block_size + block_size {
        graph.shows(vertex, other)
      }
    }
  } by {
    prove is_in_row(shown_from_the_back(graph.order, graph.hidden), block, keys[block])
  }
}
