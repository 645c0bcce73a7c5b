// Lists all of a runner's neighbors on one side. An index leads the search to just the blocks that
// have a match, and a block's matches come out together, as the bits of a word.

part of permutation_graph

// How many blocks ahead a search asks for memory. It skips too many for the processor to guess.
const prefetch_distance = 3

// Returns the labels of the neighbors on one side, in the order of their starts. There's a label
// for each start, in whole rows.
pub simd fn PermutationGraph.neighbors(
  self,
  vertex: Vertex,
  side: Side,
  labels: [u32],
) -> List<u32> {
  proved require @has(vertex), labels.size == row_count_for(@size) * row_size
  claim result.size == neighbors_before(@order, vertex.start, side, @size)
  claim lists_neighbors(result, @order, vertex.start, side, labels, result.size)
  claim Column.below.calls.size <= max_rows * (result.size + 1)
  claim never panics
  claim terminates

  if vertex.neighbor_count(side) == 0 { return [] }

  // Each side gets its own copy of the search, which then never has to ask which side it's on.
  match side {
    :passed => @copy_neighbors(vertex, :passed, labels)
    :passed_by => @copy_neighbors(vertex, :passed_by, labels)
  }
}

inline fn PermutationGraph.copy_neighbors(
  self,
  vertex: Vertex,
  side: Side,
  labels: [u32],
) -> List<u32> {
  proved require @has(vertex), labels.size == row_count_for(@size) * row_size
  claim result.size == neighbors_before(@order, vertex.start, side, @size)
  claim lists_neighbors(result, @order, vertex.start, side, labels, result.size)
  claim Column.below.calls.size <= max_rows * (result.size + 1)

  // A block's matches are copied with a block's worth of room after them.
  count = vertex.neighbor_count(side)
  var found = List.filled(count + block_size, u32(0))
  @each_block(vertex, side, labels, (block, matches, count_before) => {
    invariant found.size == count + block_size
    invariant lists_neighbors(found, @order, vertex.start, side, labels, min(count_before, count))

    copy_marked(labels.chunk(block, block_size), matches, edit found[count_before..][..block_size])
  })

  found.truncate(count)
  found
}

// The first `count` of her neighbors have their labels in the list, in the order of their starts.
pub spec fn lists_neighbors(
  list: [u32],
  finishes: [u32],
  start: Int,
  side: Side,
  labels: [u32],
  count: Int,
) -> Bool {
  count <= list.size and finishes.size <= labels.size and every other in 0..finishes.size {
    at = neighbors_before(finishes, start, side, other)
    if is_neighbor(finishes, start, side, other) and at < count { list[at] == labels[other] }
  }
}

// Calls visit, in order, with each block that has some of a runner's neighbors on one side, a word
// that marks them, and how many came before. Only her own block's word can be 0. The last word may
// also mark others after them. The labels are only prefetched.
inline fn PermutationGraph.each_block<E>(
  self,
  vertex: Vertex,
  side: Side,
  labels: [u32],
  visit: fn(Size, u64, Int) fails E,
) fails E {
  proved require @has(vertex)

  // Those whom she passed are the first `count` starters to finish behind her. Those who passed her
  // are the starters after her who finish ahead.
  count = vertex.neighbor_count(side)
  spec keys = @block_keys(side)
  (limit, from, flip) = match side {
    :passed => (@count_behind(vertex), 0, u64.max_value())
    :passed_by => (vertex.finish, Int(vertex.start), u64(0))
  }

  proof search_starts(self, vertex, side, limit, from)
  var next_block: Size = from / block_size, found: Size = 0
  spec var opened = 0
  while found < count {
    // It opens no block in vain, apart from the one that it starts in.
    invariant 0 <= opened <= min(found, count) + Int(next_block > from / block_size)
    invariant Column.below.calls.size <= max_rows * opened
    invariant from / block_size <= next_block <= keys.size + row_size
      and found <= count + block_size
    invariant min(found, count)
      == neighbors_before(@order, vertex.start, side, next_block * block_size)
    decreases keys.size + row_size - next_block

    // Some neighbors are still to come, and the index leads to every one.
    blocks = @next_blocks(side, next_block, limit) else never

    first = blocks.row * row_size
    spec var searched = max(next_block, first)
    proof blocks_are_skipped(@order, vertex.start, side, keys, limit, next_block, searched)
    var lanes =
      u64.max_value() <<% max(from - (first + blocks.marks.trailing_zeros()) * block_size, 0)
    var rest = blocks.marks, upcoming = rest
    for _ in 0..prefetch_distance { upcoming = masks.clear_first_set_bit(upcoming) }
    spec opened_before = opened
    while rest != 0 and found < count {
      invariant opened_before <= opened <= min(found, count) + Int(searched > from / block_size)
      invariant opened > opened_before or (rest != 0 and found < count)
      invariant Column.below.calls.size
        <= max_rows * opened + if opened == opened_before { max_rows - 1 } else { 0 }
      invariant max(from / block_size, first) <= searched <= first + row_size
        and found <= count + block_size

      // What's left of the marks is just the blocks that still have to be opened.
      invariant marks_row(keys, rest, blocks.row, searched, limit)
      invariant min(found, count)
        == neighbors_before(@order, vertex.start, side, searched * block_size)
      invariant rest == 0 or are_lanes_from(lanes, first + rest.trailing_zeros(), from)

      @prefetch(first + upcoming.trailing_zeros(), labels)
      block = first + rest.trailing_zeros()
      proof next_marked(keys, rest, blocks.row, searched, limit)
      proof blocks_are_skipped(@order, vertex.start, side, keys, limit, searched, block)
      ahead = @finishes.below(block, vertex.finish)
      matches = (ahead ^ flip) & lanes
      proof block_is_marked(self, vertex, side, block, ahead, flip, lanes, from)
      proof block_is_counted(@order, vertex.start, side, block, matches)
      proof block_has_match(self, vertex, side, block, ahead, flip, lanes, from)
      visit(block, matches, found)
      spec opened += 1
      found += matches.count_ones()
      lanes = u64.max_value()
      rest = masks.clear_first_set_bit(rest)
      upcoming = masks.clear_first_set_bit(upcoming)
      spec searched = block + 1
    }

    proof row_is_finished(@order, vertex.start, side, keys, limit, rest, blocks.row, searched)
    next_block = first + row_size
  }
}

// The keys of the index that leads to the neighbors on one side.
spec fn PermutationGraph.block_keys(self, side: Side) -> [u32] {
  if side is :passed { @fewest_behind.first() } else { @fewest_ahead.keys[..] }
}

// Searches that index from a block on.
inline fn PermutationGraph.next_blocks(self, side: Side, from: Size, limit: u32) -> MarkedRow? {
  proved require limit < @size

  match side {
    :passed => @fewest_behind.next_in_first(from, limit)
    :passed_by => @fewest_ahead.next_below(from, limit)
  }
}

// A block's labels fill four cache lines, and its finishes at least two.
inline fn PermutationGraph.prefetch(self, block: Size, labels: [u32]) {
  for at in 0..block_size by 32 { @finishes.prefetch(block * block_size + at) }
  for at in 0..block_size by 16 { labels.prefetch(block * block_size + at) }
}
