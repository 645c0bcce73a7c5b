// Why the binary tree in count_passed gives the right counts.

part of permutation_graph

// The node that's this many steps above another.
spec fn parent(node: Int, steps: Int) -> Int {
  decreases steps
  claim if node >= 0 { 0 <= result <= node }

  if steps <= 0 { node } else { parent(node, steps - 1) / 2 }
}

// A node counts as being under itself.
spec fn is_under(node: Int, top: Int) -> Bool {
  decreases node
  claim if result { node >= top }

  node == top or (node > top and node > 0 and is_under(node / 2, top))
}

spec fn count_under(finishes: [u32], first_leaf: Int, node: Int) -> Int {
  claim 0 <= result <= finishes.size

  finishes.count(finish => is_under(first_leaf + finish / 64, node))
}

// Counts the later finishes under the node that's this many steps above a finish's own leaf.
spec fn count_later(finishes: [u32], first_leaf: Int, own: u32, steps: Int) -> Int {
  claim 0 <= result <= finishes.size

  finishes.count(
    finish => finish > own
      and parent(first_leaf + finish / 64, steps) == parent(first_leaf + own / 64, steps)
  )
}

proof fn parents_rise(low: Int, high: Int, steps: Int) {
  require 0 <= low <= high
  decreases steps
  claim parent(low, steps) <= parent(high, steps)

  if steps > 0 { parents_rise(low, high, steps - 1) }
}

proof fn parent_level(leaf: Int, height: Int, steps: Int) {
  require 0 <= steps <= height, 1 << height <= leaf < 2 * (1 << height)
  decreases steps
  claim 1 << (height - steps) <= parent(leaf, steps) < 2 * (1 << (height - steps))

  if steps > 0 { parent_level(leaf, height, steps - 1) }
}

proof fn under_parent(leaf: Int, steps: Int, top: Int) {
  require 0 <= steps, 0 <= leaf, 0 < top < 2 * parent(leaf, steps)
  decreases steps
  claim is_under(leaf, top) == is_under(parent(leaf, steps), top)

  if steps > 0 { under_parent(leaf, steps - 1, top) }
}

proof fn under_level(leaf: Int, height: Int, steps: Int, top: Int) {
  require 0 <= steps <= height, 1 << height <= leaf < 2 * (1 << height)
  require 1 << (height - steps) <= top < 2 * (1 << (height - steps))
  claim is_under(leaf, top) == (parent(leaf, steps) == top)

  parent_level(leaf, height, steps)
  under_parent(leaf, steps, top)
}

proof fn sibling_adds(finishes: [u32], height: Int, own: u32, steps: Int) {
  spec node = parent((1 << height) + own / 64, steps)

  require 0 <= steps < height,
    own / 64 < 1 << height,
    every finish in finishes { finish / 64 < 1 << height }
  decreases finishes.size

  claim count_later(finishes, 1 << height, own, steps + 1)
    == count_later(finishes, 1 << height, own, steps)
      + if node % 2 == 0 { count_under(finishes, 1 << height, node + 1) } else { 0 }

  if finishes.last() is some(last) {
    spec (leaf, own_leaf) = ((1 << height) + last / 64, (1 << height) + own / 64)
    sibling_adds(finishes[..finishes.size - 1], height, own, steps)
    parent_level(own_leaf, height, steps)
    parents_rise(min(leaf, own_leaf), max(leaf, own_leaf), steps)
    if node % 2 == 0 { under_level(leaf, height, steps, node + 1) }
  }
}

proof fn climb(finishes: [u32], height: Int, own: u32, steps: Int) {
  spec leaf = (1 << height) + own / 64
  spec node = parent(leaf, steps)

  require 0 <= steps < height <= 27,
    own / 64 < 1 << height,
    every finish in finishes { finish / 64 < 1 << height }

  claim 2 <= node < 2 * (1 << height)
  claim node ^ 1 == if node % 2 == 0 { node + 1 } else { node - 1 }
  claim ~node & 1 == 1 - node % 2
  claim is_under(leaf, node) and is_under(leaf, node ^ 1) == is_under(node, node ^ 1)
  claim count_later(finishes, 1 << height, own, steps + 1)
    == count_later(finishes, 1 << height, own, steps)
      + if node % 2 == 0 { count_under(finishes, 1 << height, node + 1) } else { 0 }

  parent_level(leaf, height, steps)
  sibling_adds(finishes, height, own, steps)
  under_parent(leaf, steps, node)
}

proof fn reach_root(finishes: [u32], height: Int, own: u32) {
  require 0 <= height,
    own / 64 < 1 << height,
    every finish in finishes { finish / 64 < 1 << height }
  claim parent((1 << height) + own / 64, height) == 1
  claim count_later(finishes, 1 << height, own, height) == finishes.count(other => other > own)

  parent_level((1 << height) + own / 64, height, height)
  prove every finish in finishes { parent((1 << height) + finish / 64, height) == 1 } by {
    parent_level((1 << height) + finish / 64, height, height)
  }
}

// A word's bits from `bit` on count the finishes in that part of its range.
proof fn word_counts_from(finishes: [u32], word: u64, base: Int, bit: Int) {
  require 0 <= bit <= 64, finishes.all_distinct(finish => finish)
  require every lane in 0..64 {
    has_bit(word, lane) == any finish in finishes { finish == base + lane }
  }

  decreases 64 - bit
  claim word.count_ones() - ones_below(word, bit)
    == finishes.count(finish => base + bit <= finish < base + 64)

  if bit < 64 {
    word_counts_from(finishes, word, base, bit + 1)
    ones_step(word, bit)
    count_from(finishes, base + bit, base + 64)
  }
}

proof fn count_from(finishes: [u32], low: Int, high: Int) {
  require low < high, finishes.all_distinct(finish => finish)
  decreases finishes.size
  claim finishes.count(finish => low <= finish < high)
    == finishes.count(finish => low + 1 <= finish < high)
      + Int(any finish in finishes { finish == low })

  if finishes.size > 0 { count_from(finishes[..finishes.size - 1], low, high) }
}

proof fn word_has_later(finishes: [u32], seen: [u64], first_leaf: Int, own: u32) {
  require own / 64 < seen.size, finishes.all_distinct(finish => finish), not finishes.has(own)
  require every other in 0..seen.size * 64 {
    has_member(seen, other) == any finish in finishes { finish == other }
  }

  claim (seen[own / 64] >> (own % 64)).count_ones() == count_later(finishes, first_leaf, own, 0)

  spec (word, base) = (seen[own / 64], Int(own / 64) * 64)
  word_counts_from(finishes, word, base, own % 64)
  ones_from(word, own % 64)
  count_same(
    finishes,
    finish => base + own % 64 <= finish < base + 64,
    finish => finish > own
      and parent(first_leaf + finish / 64, 0) == parent(first_leaf + own / 64, 0),
  )
}
