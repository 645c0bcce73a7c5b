// The memory that a race held at 718328a, the last commit before shortlists, which their limit is
// measured from. It's a record of that layout, so it mustn't follow the package's.

pub data Memory { counted: Int, held: Int }

// What the heap held beside the numbers: a mat's record, a leg's, and one for each level of a tree.
const mat_record = 80
const leg_record = 256
const level_record = 32

fn column_bytes(size: Int, largest: Int) -> Int {
  size.round_up(64) * if largest < 65_536 { 2 } else { 4 }
}

// The sizes of the levels in either of a leg's two trees.
fn tree_levels(runner_count: Int) -> List<Int> {
  var levels: List<Int> = [runner_count.ceil_div(64)]
  while levels.last() is some(size) and size > 64 { levels.push(size.ceil_div(64)) }
  levels
}

pub fn memory_of(mats: [List<u32>]) -> Memory {
  var everyone = Set<u32>()
  for order in mats { everyone.extend(order) }

  word_count = everyone.size.ceil_div(64)
  var counted = 256 * word_count + column_bytes(everyone.size * mats.size + 16, everyone.size)
  var records = if mats.is_empty() { 0 } else { 8 + mat_record * mats.size }
  for order in mats {
    set_count = order.size / max(everyone.size / 64 + 1, 32) + 1
    counted += column_bytes(order.size, everyone.size - 1) + 8 * word_count * set_count
  }

  for leg in 0..mats.size - 1 {
    later = Set.of(mats[leg + 1])
    size = mats[leg].count(bib => later.has(bib))
    levels = tree_levels(size)
    counted += 2 * column_bytes(size, size - 1)
      + 2 * levels.sum(level => column_bytes(level, size - 1))
    counted += 4 * size.round_up(64) + 8 * word_count + 12 * mats[leg].size.ceil_div(64)
    records += leg_record + 2 * level_record * levels.size
  }

  Memory { counted, held: counted + records }
}
