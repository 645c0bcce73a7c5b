// The graph of who passed whom between two orders of the same runners. A runner is known by her
// start, which is her place in the first order, and her finish is her place in the second. Both
// count from 0. Two runners are joined if their starts and their finishes are in opposite orders.
//
// Only the finishes are stored, in blocks of 64 starts. Two range-minimum indexes lead a search to
// just the blocks that have a match, and a block's matches come out together, as the bits of a
// word.

import ./column { Column, row_size }
import ./range_minimum { RangeMinimum }

// A block is a row of the finishes.
const block_size = row_size

// Which of a runner's neighbors to look for: those whom she passed, or those who passed her.
pub type Side = passed | passed_by

pub type PermutationGraph {
  pub readonly size: Size,
  finishes: Column,
  // For each block, how many runners finish ahead of the first of its runners to finish.
  fewest_ahead: RangeMinimum,
  // For each block, how many runners finish behind the last of its runners to finish.
  fewest_behind: RangeMinimum,
}

// Takes the finish of each runner, in the order of their starts. They have to be a permutation.
pub fn PermutationGraph.new(finishes: [u32]) -> PermutationGraph {
  size = finishes.size
  var fewest_ahead = List<u32>(), fewest_behind = List<u32>()
  for block in finishes.chunks(block_size) {
    fewest_ahead.push(block.min() else panic("a chunk isn't empty"))
    fewest_behind.push(u32(size - 1 - (block.max() else panic("a chunk isn't empty"))))
  }

  PermutationGraph {
    size,
    finishes: Column.new(finishes, size - 1),
    fewest_ahead: RangeMinimum.new(fewest_ahead, size - 1),
    fewest_behind: RangeMinimum.new(fewest_behind, size - 1),
  }
}

pub fn PermutationGraph.finish(self, start: Size) -> u32 {
  require start < @size

  @finishes.get(start)
}

// Calls visit with the start of each neighbor on one side, in order.
pub fn PermutationGraph.each_neighbor<E>(self, start: Size, side: Side, visit: fn(Size) fails E)
    fails E {
  @each_block(start, side, (block, matches) => {
    var rest = matches
    while rest != 0 {
      visit(block * block_size + rest.trailing_zeros())
      rest &= rest - 1
    }
  })
}

pub fn PermutationGraph.neighbor_count(self, start: Size, side: Side) -> Size {
  var count = 0
  @each_block(start, side, (_, matches) => { count += matches.count_ones() })
  count
}

pub fn PermutationGraph.byte_count(self) -> Int {
  @finishes.byte_count() + @fewest_ahead.byte_count() + @fewest_behind.byte_count()
}

// Calls visit, in order, with each block that has neighbors on one side, and a word that marks
// them. The runner's own block is always visited, and is the only one whose word can be 0.
simd fn PermutationGraph.each_block<E>(self, start: Size, side: Side, visit: fn(Size, u64) fails E)
    fails E {
  finish = @finish(start)
  own_block = start / block_size
  earlier_lanes = (u64(1) << (start % block_size)) - 1
  match side {
    // These started ahead of her. No two finishes are equal, so "not ahead of her" means "behind".
    :passed => {
      each_below(@fewest_behind, 0, own_block, u32(@size - 1 - finish), block => {
        visit(block, ~@finishes.below(block, finish))
      })

      visit(own_block, ~@finishes.below(own_block, finish) & earlier_lanes)
    }
    :passed_by => {
      visit(own_block, @finishes.below(own_block, finish) & ~earlier_lanes)
      each_below(@fewest_ahead, own_block + 1, @size.ceil_div(block_size), finish, block => {
        visit(block, @finishes.below(block, finish))
      })
    }
  }
}

inline fn each_below<E>(
  index: RangeMinimum,
  from: Size,
  to: Size,
  limit: u32,
  visit: fn(Size) fails E,
) fails E {
  var at = from
  while at < to and index.next_below(at, limit) is some(found) {
    var marks = found.marks
    while marks != 0 {
      block = found.row * row_size + marks.trailing_zeros()
      if block >= to { return }
      visit(block)
      marks &= marks - 1
    }

    at = (found.row + 1) * row_size
  }
}
