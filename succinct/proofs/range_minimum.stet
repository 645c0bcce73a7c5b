// The lemmas behind the claims of range_minimum.stet.

part of range_minimum

spec fn row_has(level: Column, row: Int, key: Int) -> Bool {
  row < level.size() / row_size
    and any at in row * row_size..row * row_size + row_size { level.at(at) == key }
}

// The upper level has the smallest key of each of the lower one's rows, and then its filling.
spec fn has_minimums(upper: Column, lower: Column, filling: Int) -> Bool {
  lower.size() <= upper.size() * row_size
    and (every at in 0..lower.size() { upper.at(at / row_size) <= lower.at(at) })
    and every row in 0..upper.size() {
      upper.at(row) == filling or row_has(lower, row, upper.at(row))
    }
}

proof fn columns_have_minimums(
  upper: Column,
  minimums: [u32],
  lower: Column,
  keys: [u32],
  filling: Int,
) {
  require upper.holds(minimums, filling), lower.holds(keys, filling), are_minimums(minimums, keys)
  require every key in keys { key <= filling }
  claim has_minimums(upper, lower, filling)
}

// The position, at some height, of the key that stands for the one at `at`.
spec fn above(at: Int, height: Int) -> Int {
  decreases height
  claim if at >= 0 { 0 <= result <= at }

  if height <= 0 { at } else { above(at, height - 1) / row_size }
}

proof fn key_is_covered(tree: RangeMinimum, at: Int, height: Int) {
  require 0 <= at < tree.keys.size, 0 <= height < tree.levels.size
  decreases height
  claim above(at, height) < tree.levels[height].size()
  claim tree.levels[height].at(above(at, height)) <= tree.keys[at]

  if height > 0 { key_is_covered(tree, at, height - 1) }
}

// At this height, no position before `end` stands for a key that's below the limit, from `from` on.
spec fn RangeMinimum.is_clear(self, from: Int, limit: Int, height: Int, end: Int) -> Bool {
  every at in max(from, 0)..@keys.size { @keys[at] >= limit or above(at, height) >= end }
}

proof fn stays_clear(tree: RangeMinimum, from: Int, limit: Int, height: Int, start: Int, end: Int) {
  require 0 <= height < tree.levels.size, tree.is_clear(from, limit, height, start)
  require every at in start..min(end, tree.levels[height].size()) {
    tree.levels[height].at(at) >= limit
  }

  claim tree.is_clear(from, limit, height, end)

  prove every at in max(from, 0)..tree.keys.size {
    tree.keys[at] >= limit or above(at, height) >= end
  } by {
    key_is_covered(tree, at, height)
  }
}

proof fn clear_between_levels(tree: RangeMinimum, from: Int, limit: Int, height: Int, row: Int) {
  require 0 <= height
  claim tree.is_clear(from, limit, height, row * row_size)
    == tree.is_clear(from, limit, height + 1, row)
}

spec fn RangeMinimum.marks_level(
  self,
  marks: u64,
  height: Int,
  row: Int,
  start: Int,
  limit: Int,
) -> Bool {
  0 <= height < @levels.size and every lane in 0..row_size {
    has_bit(marks, lane)
      == (row * row_size + lane >= start and @levels[height].at(row * row_size + lane) < limit)
  }
}

proof fn first_mark(
  tree: RangeMinimum,
  from: Int,
  limit: Int,
  height: Int,
  start: Int,
  row: Int,
  marks: u64,
) {
  require 0 <= start, start / row_size == row, tree.marks_level(marks, height, row, start, limit)
  require tree.is_clear(from, limit, height, start)

  spec first = row * row_size + marks.trailing_zeros()
  claim tree.is_clear(from, limit, height, first)
  claim if marks != 0 {
    start <= first < row * row_size + row_size and tree.levels[height].at(first) < limit
  } else {
    first == row * row_size + row_size
  }

  stays_clear(tree, from, limit, height, start, first)
}

// At this height, no position from `from` on stands for a key that's below the limit, before `end`.
spec fn RangeMinimum.is_clear_after(self, end: Int, limit: Int, height: Int, from: Int) -> Bool {
  every at in 0..min(end, @keys.size) { @keys[at] >= limit or above(at, height) < from }
}

proof fn clear_after_between_levels(
  tree: RangeMinimum,
  end: Int,
  limit: Int,
  height: Int,
  row: Int,
) {
  require 0 <= height
  claim tree.is_clear_after(end, limit, height, row * row_size)
    == tree.is_clear_after(end, limit, height + 1, row)
}

proof fn last_mark(
  tree: RangeMinimum,
  end: Int,
  limit: Int,
  height: Int,
  level_end: Int,
  row: Int,
  marks: u64,
) {
  require 0 <= height < tree.levels.size,
    0 <= row * row_size < level_end <= row * row_size + row_size
  require tree.is_clear_after(end, limit, height, level_end)
  require every lane in 0..row_size {
    has_bit(marks, lane)
      == (row * row_size + lane < level_end
        and tree.levels[height].at(row * row_size + lane) < limit)
  }

  spec after = row * row_size + marks.bit_width()
  claim tree.is_clear_after(end, limit, height, after)
  claim if marks != 0 {
    row * row_size < after <= level_end and tree.levels[height].at(after - 1) < limit
  } else {
    after == row * row_size
  }

  highest_bit(marks)

  prove every at in 0..min(end, tree.keys.size) {
    tree.keys[at] >= limit or above(at, height) < after
  } by {
    key_is_covered(tree, at, height)
  }
}
