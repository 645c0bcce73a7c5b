// An index that finds the smallest key in any range in constant time, and with that lists the keys
// below a limit in time proportional to their number.
//
// The keys are cut into groups of 64. One word for each key answers the ranges inside a group, and
// a sparse table answers runs of whole groups.

const group_size = 64

pub type RangeMinimum {
  keys: List<u32>,
  // Word i marks the keys of i's group, up to i, that have no smaller key between them and i.
  candidates: List<u64>,
  // Item g of level n is the position of the smallest key in the 2^n groups from group g on.
  levels: List<List<u32>>,
}

pub fn RangeMinimum.new(take keys: List<u32>) -> RangeMinimum {
  require keys.size <= 1 << 32

  candidates = mark_candidates(keys)
  var index = RangeMinimum { keys, candidates, levels: [] }
  group_count = index.keys.size / group_size
  var level = List.filled_by(group_count, group => {
    u32(index.smallest_in_group(group * group_size, (group + 1) * group_size - 1))
  })

  var span = 1
  while not level.is_empty() {
    next = List.filled_by(max(level.size - span, 0), group => {
      u32(index.smaller_of(level[group], level[group + span]))
    })

    index.levels.push(replace(edit level, next))
    span *= 2
  }

  index
}

fn mark_candidates(keys: [u32]) -> List<u64> {
  var candidates = List<u64>()
  candidates.reserve_exact(keys.size)
  for group in keys.chunks(group_size) {
    var marks: u64 = 0
    for lane, key in group {
      while marks != 0 and group[marks.bit_width() - 1] > key {
        marks ^= u64(1) << (marks.bit_width() - 1)
      }

      marks |= u64(1) << lane
      candidates.push(marks)
    }
  }

  candidates
}

// Returns the position of a smallest key in from..to.
pub fn RangeMinimum.smallest(self, from: Size, to: Size) -> Size {
  require from < to <= @keys.size

  last = to - 1
  first_group = from / group_size
  last_group = last / group_size
  if first_group == last_group { return @smallest_in_group(from, last) }

  at_ends = @smaller_of(
    @smallest_in_group(from, (first_group + 1) * group_size - 1),
    @smallest_in_group(last_group * group_size, last),
  )

  groups_between = last_group - first_group - 1
  if groups_between == 0 { return at_ends }

  // Two runs of 2^depth groups cover those in between, and may overlap.
  depth = groups_between.bit_width() - 1
  level = @levels[depth]
  @smaller_of(at_ends, @smaller_of(level[first_group + 1], level[last_group - (1 << depth)]))
}

// Calls visit with the position of each key in from..to that's less than the limit, in order.
pub fn RangeMinimum.each_below<E>(self, from: Size, to: Size, limit: u32, visit: fn(Size) fails E)
    fails E {
  require from <= to <= @keys.size

  // The range at..end is being searched, and later_ends has the ends of the ranges that follow it.
  // Each of those starts with a key that's below the limit, which pays for searching it.
  var at = from, end = to, later_ends = List<Size>()
  loop {
    // Matches tend to come in runs, which need no search.
    while at < end and @keys[at] < limit {
      visit(at)
      at += 1
    }

    if at < end {
      found = @smallest(at, end)
      if @keys[found] < limit {
        later_ends.push(end)
        end = found
        continue
      }
    }

    at = end
    end = later_ends.pop() else return
  }
}

pub fn RangeMinimum.byte_count(self) -> Int {
  @keys.size * 4 + @candidates.size * 8 + @levels.sum(level => level.size * 4)
}

// Both positions are included, and they're in the same group.
fn RangeMinimum.smallest_in_group(self, first: Size, last: Size) -> Size {
  first + (@candidates[last] >> (first % group_size)).trailing_zeros()
}

fn RangeMinimum.smaller_of(self, a: Size, b: Size) -> Size {
  if @keys[b] < @keys[a] { b } else { a }
}
