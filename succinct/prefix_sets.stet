// An order of ids that can give any of its prefixes as a bit set. It stores up to 64 evenly spaced
// prefixes, and corrects a copy of the nearest, an id at a time.

import ./column { Column }

// Each stored prefix takes a bit for every id. Half as many make a marathon's job 3% slower, and
// twice as many make it only 1% faster.
const max_set_count = 64

// Correcting a set by this few ids is too quick to be worth another set.
const min_spacing = 32

pub type PrefixSets {
  size: Size,
  order: Column,
  spacing: Size,
  // How many words each set has.
  word_count: Size,
  // Set i has the first i * spacing ids.
  sets: List<u64>,
}

// The ids are below id_count, and none comes twice.
pub fn PrefixSets.new(order: [u32], id_count: Size) -> PrefixSets {
  word_count = id_count.ceil_div(64)
  spacing = max(id_count / max_set_count + 1, min_spacing)
  set_count = order.size / spacing + 1
  var sets = List.filled(set_count * word_count, u64(0))
  for at in 1..set_count {
    sets.copy_items((at - 1) * word_count, at * word_count, word_count)
    edit set = sets.chunk(at, word_count)
    for id in order.chunk(at - 1, spacing) { toggle(edit set, id) }
  }

  PrefixSets { size: order.size, order: Column.new(order, id_count - 1), spacing, word_count, sets }
}

// Makes `set` hold just the ids that come before a position.
pub inline fn PrefixSets.write_prefix(self, end: Size, edit set: [u64]) {
  require end < @size, set.size == @word_count

  nearest = min(end + @spacing / 2, @size) / @spacing
  stored = @sets.chunk(nearest, set.size)
  set.copy_from(stored)

  stored_end = nearest * @spacing
  @order.each_in(min(end, stored_end), max(end, stored_end), id => toggle(edit set, id))
}

pub fn PrefixSets.byte_count(self) -> Int { @order.byte_count() + @sets.size * 8 }

inline fn toggle(edit set: [u64], id: u32) { set[id / 64] ^= u64(1) << (id % 64) }
