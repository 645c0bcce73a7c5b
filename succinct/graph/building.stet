// Builds a graph from the finish of each runner.

part of permutation_graph

// Takes the finish of each runner, and whether she's hidden, in the order of their starts. Every
// list with an item for each runner is built where it's kept, since freeing one would leave a gap
// in the heap.
pub fn PermutationGraph.new(finishes: [u32], hidden: [Bool]) -> PermutationGraph {
  proved require finishes.size <= u32.max_value(),
    is_ranking(finishes),
    hidden.size == finishes.size
  claim result.order == finishes and result.hidden == hidden

  size = finishes.size
  PermutationGraph {
    finishes: Column.new(finishes, size - 1),
    passed_counts: count_passed(finishes),
    fewest_ahead: RangeMinimum.new(row_minimums(finishes), size - 1),
    fewest_behind: MinimumPair.new(
      fewest_behind(finishes),
      fewest_shown_behind(finishes, hidden),
      size - 1,
    ),
    starts: ShownStarts.new(finishes, hidden),
    size: proof_only(size),
    order: proof_only(finishes),
    hidden: proof_only(hidden),
  }
}

// For each block, counts the runners who finish behind the last of its own to finish.
fn fewest_behind(finishes: [u32]) -> List<u32> {
  proved require finishes.size <= u32.max_value(), is_ranking(finishes)
  claim are_minimums(result, from_the_back(finishes))

  var counts = List.filled(finishes.size.ceil_div(block_size), u32(0))
  for block in 0..counts.size {
    latest = finishes.chunk_up_to(block, block_size).max() else never
    counts[block] = u32(finishes.size - 1 - latest)
  }

  counts
}

// The same, but a hidden runner counts as finishing first, so that no search is led to her.
simd fn fewest_shown_behind(finishes: [u32], hidden: [Bool]) -> List<u32> {
  proved require finishes.size <= u32.max_value(),
    is_ranking(finishes),
    hidden.size == finishes.size
  claim are_minimums(result, shown_from_the_back(finishes, hidden))

  spec keys = shown_from_the_back(finishes, hidden)
  var counts = List.filled(finishes.size.ceil_div(block_size), u32(0))
  for block in 0..counts.size {
    first = block * block_size
    var latest: u32 = 0
    for start in first..min(first + block_size, finishes.size) {
      spec count = finishes.size - 1 - latest

      invariant latest < finishes.size and every other in first..start { count <= keys[other] }
      invariant (start == first and latest == 0) or is_in_row(keys, block, count)

      finish = finishes[start]
      latest = max(latest, if hidden[start] { 0 } else { finish })
    }

    counts[block] = u32(finishes.size - 1 - latest)
  }

  counts
}

// For each runner, counts the earlier starters with a later finish.
simd fn count_passed(finishes: [u32]) -> Column {
  proved require finishes.size <= u32.max_value(), is_ranking(finishes)
  claim result.size() == row_count_for(finishes.size) * row_size
  claim every start in 0..finishes.size {
    result.at(start) == finishes[..start].count(other => other > finishes[start])
  }

  // This is made first, so that the two lists below leave no gap under it when they're freed.
  var counts = Column.filled(finishes.size, u32(max(finishes.size - 1, 0)))

  // The finishes so far are a bit set. Its words are the leaves of a binary tree, whose root is
  // node 1, and each node counts the finishes under it.
  var seen = bit_set.empty(finishes.size)
  height = seen.size.bit_width()
  first_leaf = 1 << height
  var totals = List.filled(2 * first_leaf, u32(0))
  for start, finish in finishes {
    spec earlier = finishes[..start]

    // The bit set and the tree have just the earlier starters, whose counts are right.
    invariant every other in 0..seen.size * 64 {
      has_member(seen, other) == any at in 0..start { finishes[at] == other }
    }

    invariant every node in 2..totals.size {
      totals[node] == count_under(earlier, first_leaf, node)
    }

    invariant counts.size() == row_count_for(finishes.size) * row_size
      and counts.fits(finishes.size - 1)
    invariant every done in 0..start {
      counts.at(done) == finishes[..done].count(other => other > finishes[done])
    }

    spec leaf = first_leaf + finish / 64
    word = seen[finish / 64]
    proof word_has_later(earlier, seen, first_leaf, finish)
    var count = u32((word >> (finish % 64)).count_ones()), node = first_leaf + Int(finish / 64)
    bit_set.add(edit seen, finish)
    for climbed in 0..height {
      invariant node == parent(leaf, climbed) and totals.size == 2 * first_leaf
      invariant count == count_later(earlier, first_leaf, finish, climbed)
      invariant every other in 2..totals.size {
        totals[other] + Int(is_under(node, other))
          == count_under(earlier, first_leaf, other) + Int(is_under(leaf, other))
      }

      proof climb(earlier, height, finish, climbed)

      // A left child's sibling has later finishes. Multiplying saves a branch that's a toss-up.
      count += totals[node ^ 1] * u32(~node & 1)
      totals[node] += 1
      node /= 2
    }

    proof reach_root(earlier, height, finish)

    counts.set(start, count)
  }

  counts
}
