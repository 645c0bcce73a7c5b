// The graph of who passed whom between two orders of the same runners. A runner is known by her
// start, which is her place in the first order, and her finish is her place in the second. Both
// count from 0. Two runners are joined if their starts and their finishes are in opposite orders.
//
// The finishes are stored in blocks of 64 starts. Two range-minimum indexes lead a search to just
// the blocks that have a match, and a block's matches come out together, as the bits of a word.
// A third index has the inverse permutation, for searches in the order of finishes.
//
// A runner may be hidden. She's still a neighbor, but a search that steps outward never stops at
// her, and the indexes lead it past any number like her.

part proofs/count_passed, proofs/search

import masks
import ../proofs/bits {
  has_member, highest_bit, highest_bit_is_cleared, lowest_bit, member_is_added, ones_below,
  ones_from, ones_rise, ones_step, word_counts,
}
import ../proofs/counting { rank }
import ./column { Column, row_count_for, row_size }
import ./marked { copy_marked }
import ./range_minimum {
  RangeMinimum, are_minimums, is_in_row, last_marked, max_height, row_minimums,
}
import ./scratch { refill }

// A block is a row of the finishes.
const block_size = row_size

// How many blocks ahead a search asks for memory. It skips too many for the processor to guess.
const prefetch_distance = 3

// For each neighbor, a search compares at most this many rows of 64 numbers: her block, and the
// rows of the index on the way up and down to it.
pub const max_rows = 2 * max_height

// Which of a runner's neighbors to look for: those whom she passed, or those who passed her.
pub type Side = passed | passed_by

// One of the two orders: that of the starts, or that of the finishes.
pub type End = first | second

pub type PermutationGraph {
  pub readonly size: Size,
  finishes: Column,
  // For each start, how many runners she passed. The number who passed her follows from it.
  passed_counts: Column,
  // For each block, how many runners finish ahead of the first of its runners to finish.
  fewest_ahead: RangeMinimum,
  // For each block, how many runners finish behind the last of its runners to finish. Then it has
  // each block again, without its hidden runners. A tree of their own would cost a small graph too
  // much, since the least that one takes is a row.
  fewest_behind: RangeMinimum,
  // The start of the runner at each finish. A hidden runner has the last start, which is before
  // nobody's.
  starts: RangeMinimum,
  // The finishes that it was made from, and whether the runner at each start is hidden.
  pub readonly order: ProofOnly<List<u32>>,
  pub readonly hidden: ProofOnly<List<Bool>>,
}
  claim @size == @order.size and @size <= u32.max_value() and is_ranking(@order)
  claim @finishes.holds(@order, max(@size - 1, 0))
  claim @passed_counts.size() == @finishes.size()
  claim every start in 0..@size {
    @passed_counts.at(start) == neighbors_before(@order, start, :passed, @size)
  }
  claim are_minimums(@fewest_ahead.keys, @order) and @fewest_ahead.largest == max(@size - 1, 0)
  claim @hidden.size == @size and @fewest_behind.keys.size == 2 * row_count_for(@size)
  claim are_minimums(@fewest_behind.keys[..row_count_for(@size)], from_the_back(@order))
    and @fewest_behind.largest == max(@size - 1, 0)
  claim are_minimums(
    @fewest_behind.keys[row_count_for(@size)..],
    shown_from_the_back(@order, @hidden),
  )
  claim is_inverse(@starts.keys, @order, @hidden) and @starts.largest == max(@size - 1, 0)

// Whether the runner at `start` passed the one at `other`, or was passed by her.
pub spec fn is_neighbor(finishes: [u32], start: Int, side: Side, other: Int) -> Bool {
  0 <= start < finishes.size and 0 <= other < finishes.size and match side {
    :passed => other < start and finishes[other] > finishes[start]
    :passed_by => other > start and finishes[other] < finishes[start]
  }
}

// How many of a runner's neighbors on one side start before `end`.
pub spec fn neighbors_before(finishes: [u32], start: Int, side: Side, end: Int) -> Int {
  claim 0 <= result <= max(end, 0)

  rank(other => is_neighbor(finishes, start, side, other), end)
}

// Takes the finish of each runner, and whether she's hidden, in the order of their starts. It
// works in `scratch`.
pub fn PermutationGraph.new(
  finishes: [u32],
  hidden: [Bool],
  edit scratch: List<u32>,
) -> PermutationGraph {
  proved require finishes.size <= u32.max_value(),
    is_ranking(finishes),
    hidden.size == finishes.size
  claim result.order == finishes and result.hidden == hidden

  size = finishes.size
  count_passed(finishes, edit scratch)
  prove every start, count in scratch {
    count == neighbors_before(finishes, start, :passed, size) and count <= start
  }

  passed_counts = Column.new(scratch, size - 1)

  for start, finish in finishes { scratch[start] = u32(size - 1 - finish) }
  prove scratch == from_the_back(finishes)
  fewest_behind = row_minimums(scratch)
  hide(edit scratch, hidden)
  fewest_shown_behind = row_minimums(scratch)

  invert(finishes, hidden, edit scratch)
  PermutationGraph {
    size,
    finishes: Column.new(finishes, size - 1),
    passed_counts,
    fewest_ahead: RangeMinimum.new(row_minimums(finishes), size - 1),
    fewest_behind: RangeMinimum.new(fewest_behind + fewest_shown_behind, size - 1),
    starts: RangeMinimum.new(scratch, size - 1),
    order: proof_only(finishes),
    hidden: proof_only(hidden),
  }
}

// Gives each hidden runner the largest key, which is below no limit.
simd fn hide(edit keys: [u32], hidden: [Bool]) {
  proved require keys.size <= u32.max_value(), hidden.size == keys.size
  claim every at, key in keys {
    key == if hidden[at] { keys.size - 1 } else { (old keys)[at] }
  }

  for at in 0..keys.size {
    keys[at] = if hidden[at] { u32(keys.size - 1) } else { keys[at] }
  }
}

fn invert(finishes: [u32], hidden: [Bool], edit starts: List<u32>) {
  proved require finishes.size <= u32.max_value(),
    is_ranking(finishes),
    hidden.size == finishes.size
  claim is_inverse(starts, finishes, hidden)

  refill(edit starts, finishes.size, 0)
  for start, finish in finishes {
    starts[finish] = u32(if hidden[start] { finishes.size - 1 } else { start })
  }

  prove every finish, start in starts {
    start == finishes.size - 1
      or (start < finishes.size and finishes[start] == finish and not hidden[start])
  } by {
    finish_is_taken(finishes, finish)
  }
}

// For each runner, counts the earlier starters with a later finish.
simd fn count_passed(finishes: [u32], edit counts: List<u32>) {
  proved require finishes.size <= u32.max_value(), is_ranking(finishes)
  claim counts.size == finishes.size
  claim every start, count in counts {
    count == finishes[..start].count(other => other > finishes[start])
  }

  // The finishes so far are a bit set. Its words are the leaves of a binary tree, whose root is
  // node 1, and each node counts the finishes under it.
  var seen = List.filled(finishes.size.ceil_div(64), u64(0))
  height = seen.size.bit_width()
  first_leaf = 1 << height
  var totals = List.filled(2 * first_leaf, u32(0))
  refill(edit counts, finishes.size, 0)
  for start, finish in finishes {
    spec earlier = finishes[..start]

    // The bit set and the tree have just the earlier starters, whose counts are right.
    invariant every other in 0..seen.size * 64 {
      has_member(seen, other) == any at in 0..start { finishes[at] == other }
    }

    invariant every node in 2..totals.size {
      totals[node] == count_under(earlier, first_leaf, node)
    }

    invariant every done in 0..start {
      counts[done] == finishes[..done].count(other => other > finishes[done])
    }

    spec leaf = first_leaf + finish / 64
    spec seen_before = seen
    word = seen[finish / 64]
    proof word_has_later(earlier, seen, first_leaf, finish)
    var count = u32((word >> (finish % 64)).count_ones()), node = first_leaf + Int(finish / 64)
    seen[finish / 64] = word | (u64(1) << (finish % 64))
    proof member_is_added(seen_before, seen, finish)
    for climbed in 0..height {
      invariant node == parent(leaf, climbed) and totals.size == 2 * first_leaf
      invariant count == count_later(earlier, first_leaf, finish, climbed)
      invariant every other in 2..totals.size {
        totals[other] + Int(is_under(node, other))
          == count_under(earlier, first_leaf, other) + Int(is_under(leaf, other))
      }

      proof climb(earlier, height, finish, climbed)

      // A left child's sibling has later finishes. Multiplying saves a branch that's a toss-up.
      count += totals[node ^ 1] * u32(~node & 1)
      totals[node] += 1
      node /= 2
    }

    proof reach_root(earlier, height, finish)
    prove finishes[..start + 1] == earlier + [finish]
    prove every other in 2..totals.size {
      totals[other] == count_under(finishes[..start + 1], first_leaf, other)
    } by {
      one_more_under(earlier, finish, first_leaf, other)
    }

    counts[start] = count
  }
}

// Each of the numbers from 0 up to its size comes once.
pub spec fn is_ranking(finishes: [u32]) -> Bool {
  (every finish in finishes { finish < finishes.size }) and finishes.all_distinct(finish => finish)
}

// A runner of the graph, with all that's stored about her.
pub type Vertex { pub readonly start: u32, pub readonly finish: u32, passed_count: u32 }
  claim @passed_count >= Int(@start) - @finish

// Whether the vertex is one of this graph's.
pub spec fn PermutationGraph.has(self, vertex: Vertex) -> Bool {
  vertex.start < @order.size
    and vertex.finish == @order[vertex.start]
    and vertex.neighbor_count(:passed) == neighbors_before(@order, vertex.start, :passed, @size)
    and vertex.neighbor_count(:passed_by)
      == neighbors_before(@order, vertex.start, :passed_by, @size)
}

pub inline fn PermutationGraph.vertex(self, start: Size) -> Vertex {
  proved require start < @size
  claim result.start == start and @has(result)

  proof gain_is_balance(@order, start)
  Vertex {
    start: u32(start),
    finish: @finishes.get(start),
    passed_count: @passed_counts.get(start),
  }
}

pub fn Vertex.places_gained(self) -> Int { Int(@start) - @finish }

pub fn Vertex.neighbor_count(self, side: Side) -> Size {
  match side {
    :passed => @passed_count
    // Those whom she passed, less those who passed her, are the places that she gained.
    :passed_by => @passed_count - @places_gained()
  }
}

// Returns the labels of the neighbors on one side, in the order of their starts. There's a label
// for each start, in whole rows.
pub simd fn PermutationGraph.neighbors(
  self,
  vertex: Vertex,
  side: Side,
  labels: [u32],
) -> List<u32> {
  proved require @has(vertex), labels.size == row_count_for(@size) * row_size
  claim result.size == neighbors_before(@order, vertex.start, side, @size)
  claim lists_neighbors(result, @order, vertex.start, side, labels, result.size)
  claim Column.below.calls.size <= max_rows * (result.size + 1)
  claim never panics
  claim terminates

  count = vertex.neighbor_count(side)
  if count == 0 { return [] }

  // A block's matches are copied with a block's worth of room after them.
  var found = List.filled(count + block_size, u32(0))
  @each_block(vertex, side, labels, (block, matches, count_before) => {
    invariant found.size == count + block_size
    invariant lists_neighbors(found, @order, vertex.start, side, labels, min(count_before, count))

    copy_marked(labels.chunk(block, block_size), matches, edit found[count_before..][..block_size])
  })

  found.truncate(count)
  found
}

// The first `count` of her neighbors have their labels in the list, in the order of their starts.
pub spec fn lists_neighbors(
  list: [u32],
  finishes: [u32],
  start: Int,
  side: Side,
  labels: [u32],
  count: Int,
) -> Bool {
  count <= list.size and finishes.size <= labels.size and every other in 0..finishes.size {
    at = neighbors_before(finishes, start, side, other)
    if is_neighbor(finishes, start, side, other) and at < count { list[at] == labels[other] }
  }
}

// Of two runners whom someone passed, whether the first is farther from her in one of the orders.
pub spec fn is_farther(finishes: [u32], end: End, start: Int, other: Int) -> Bool {
  0 <= start < finishes.size and 0 <= other < finishes.size and match end {
    :first => start < other
    :second => finishes[start] > finishes[other]
  }
}

// Whether she passed the runner at `other`, and that runner isn't hidden.
pub spec fn PermutationGraph.shows(self, vertex: Vertex, other: Int) -> Bool {
  is_neighbor(@order, vertex.start, :passed, other) and not @hidden[other]
}

// Steps outward from a runner through those whom she passed, who are ahead of her in the first
// order and behind her in the second. It takes the start of the last one that was found, or her own
// to begin with, and returns the start of the next who isn't hidden.
pub simd fn PermutationGraph.next_passed(self, vertex: Vertex, end: End, last: Size) -> Size? {
  proved require @has(vertex),
    last == vertex.start or is_neighbor(@order, vertex.start, :passed, last)
  claim if result is some(next) { @shows(vertex, next) and is_farther(@order, end, next, last) }

  // It skips nobody else.
  claim every other in 0..@size {
    if @shows(vertex, other) and is_farther(@order, end, other, last) {
      result is some(next) and not is_farther(@order, end, next, other)
    }
  }

  claim Column.below.calls.size <= max_rows + 1

  match end {
    :first => @passed_before(vertex, last)
    :second => {
      found = try @starts.next_below(Int(@finishes.get(last)) + 1, vertex.start)
      Int(@starts.get(found.row * row_size + found.marks.trailing_zeros()))
    }
  }
}

// Returns the last start before `end` of a runner whom she passed, and who isn't hidden.
inline fn PermutationGraph.passed_before(self, vertex: Vertex, end: Size) -> Size? {
  proved require @has(vertex), end <= vertex.start
  claim if result is some(last) { last < end and @shows(vertex, last) }

  claim every other in 0..end {
    if @shows(vertex, other) { result is some(last) and other <= last }
  }

  claim Column.below.calls.size <= max_rows + 1

  near = end / block_size
  matches = ~@finishes.below(near, vertex.finish) & ((u64(1) << (end % block_size)) - 1)
  if @last_shown(near, matches) is some(last) { return last }

  // This searches the second half of the index, so a key in the first half means that nobody's
  // left.
  half = @finishes.row_count()
  limit = u32(@size - 1 - vertex.finish)
  proof second_half_leads(self, vertex, near)
  far = try Size.of((try @fewest_behind.last_below(half + near, limit)) - half)
  @last_shown(far, ~@finishes.below(far, vertex.finish))
}

// Returns the last start that a word marks in a block, leaving out the hidden runners. The inverse
// permutation tells who they are, except at the graph's last start, which mustn't be marked.
inline fn PermutationGraph.last_shown(self, block: Size, marks: u64) -> Size? {
  spec first = block * block_size
  proved require first < @size,
    every lane in 0..block_size {
      if has_bit(marks, lane) { first + lane < @size - 1 }
    }

  claim if result is some(last) {
    first <= last < first + block_size and has_bit(marks, last - first) and not @hidden[last]
  }

  claim every lane in 0..block_size {
    if has_bit(marks, lane) and not @hidden[first + lane] {
      result is some(last) and first + lane <= last
    }
  }

  var rest = marks
  while rest != 0 {
    // What's left of the marks is those below some lane, and the runners above it were hidden.
    invariant every lane in 0..block_size {
      if lane < rest.bit_width() {
        has_bit(rest, lane) == has_bit(marks, lane)
      } else {
        not has_bit(marks, lane) or @hidden[first + lane]
      }
    }

    decreases rest

    proof highest_bit(rest)
    proof highest_bit_is_cleared(rest)
    start = last_marked(block, rest)
    if @starts.get(@finishes.get(start)) == start { return start }
    rest ^= u64(1) << (rest.bit_width() - 1)
  }

  none
}

pub fn PermutationGraph.byte_count(self) -> Int {
  claim 0 <= result <= 808 * row_count_for(@size) + 1024

  @finishes.byte_count()
    + @passed_counts.byte_count()
    + @fewest_ahead.byte_count()
    + @fewest_behind.byte_count()
    + @starts.byte_count()
}

// Calls visit, in order, with each block that has some of a runner's neighbors on one side, a word
// that marks them, and how many came before. Only her own block's word can be 0. The last word may
// also mark others after them. The labels are only prefetched.
inline fn PermutationGraph.each_block<E>(
  self,
  vertex: Vertex,
  side: Side,
  labels: [u32],
  visit: fn(Size, u64, Int) fails E,
) fails E {
  proved require @has(vertex)

  // Those whom she passed are the first `count` starters to finish behind her. Those who passed her
  // are the starters after her who finish ahead. The count is reached before an index's second
  // half.
  count = vertex.neighbor_count(side)
  index = if side is :passed { @fewest_behind } else { @fewest_ahead }
  (limit, from, flip) = match side {
    :passed => (u32(@size - 1 - vertex.finish), 0, u64.max_value())
    :passed_by => (vertex.finish, Int(vertex.start), u64(0))
  }

  proof search_starts(self, vertex, side, index, limit, from)
  var next_block: Size = from / block_size, found: Size = 0
  spec var opened = 0
  while found < count {
    // It opens no block in vain, apart from the one that it starts in.
    invariant 0 <= opened <= min(found, count) + Int(next_block > from / block_size)
    invariant Column.below.calls.size <= max_rows * opened
    invariant from / block_size <= next_block <= index.keys.size + row_size
      and found <= count + block_size
    invariant min(found, count)
      == neighbors_before(@order, vertex.start, side, next_block * block_size)
    decreases 2 * @size + row_size - next_block

    // Some neighbors are still to come, and the index leads to every one.
    blocks = index.next_below(next_block, limit) else never

    first = blocks.row * row_size
    spec var searched = max(next_block, first)
    proof blocks_are_skipped(@order, vertex.start, side, index.keys, limit, next_block, searched)
    var lanes =
      u64.max_value() <<% max(from - (first + blocks.marks.trailing_zeros()) * block_size, 0)
    var rest = blocks.marks, upcoming = rest
    for _ in 0..prefetch_distance { upcoming = masks.clear_first_set_bit(upcoming) }
    spec opened_before = opened
    while rest != 0 and found < count {
      invariant opened_before <= opened <= min(found, count) + Int(searched > from / block_size)
      invariant opened > opened_before or (rest != 0 and found < count)
      invariant Column.below.calls.size
        <= max_rows * opened + if opened == opened_before { max_rows - 1 } else { 0 }
      invariant max(from / block_size, first) <= searched <= first + row_size
        and found <= count + block_size

      // What's left of the marks is just the blocks that still have to be opened.
      invariant index.marks_row(rest, blocks.row, searched, limit)
      invariant min(found, count)
        == neighbors_before(@order, vertex.start, side, searched * block_size)
      invariant rest == 0 or are_lanes_from(lanes, first + rest.trailing_zeros(), from)

      @prefetch(first + upcoming.trailing_zeros(), labels)
      block = first + rest.trailing_zeros()
      proof next_marked(index, rest, blocks.row, searched, limit)
      proof blocks_are_skipped(@order, vertex.start, side, index.keys, limit, searched, block)
      ahead = @finishes.below(block, vertex.finish)
      matches = (ahead ^ flip) & lanes
      proof block_is_marked(self, vertex, side, block, ahead, flip, lanes, from)
      proof block_is_counted(@order, vertex.start, side, block, matches)
      proof block_has_match(self, vertex, side, block, ahead, flip, lanes, from)
      visit(block, matches, found)
      spec opened += 1
      found += matches.count_ones()
      lanes = u64.max_value()
      rest = masks.clear_first_set_bit(rest)
      upcoming = masks.clear_first_set_bit(upcoming)
      spec searched = block + 1
    }

    proof row_is_finished(@order, vertex.start, side, index, limit, rest, blocks.row, searched)
    next_block = first + row_size
  }
}

// A block's labels fill four cache lines, and its finishes at least two.
inline fn PermutationGraph.prefetch(self, block: Size, labels: [u32]) {
  for at in 0..block_size by 32 { @finishes.prefetch(block * block_size + at) }
  for at in 0..block_size by 16 { labels.prefetch(block * block_size + at) }
}
