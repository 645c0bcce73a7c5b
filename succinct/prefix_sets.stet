// An order of ids that can give any of its prefixes as a bit set. It stores up to 64 evenly spaced
// prefixes, and corrects a copy of the nearest, an id at a time.

import ../proofs/bits { has_member }
import ../rules { has_no_repeats, place_in }
import ./bit_set
import ./column { Column }
import ./rows { row_count_for }

// Each stored prefix takes a bit for every id. Half as many make a marathon's job 3% slower, and
// twice as many make it only 1% faster.
const max_set_count = 64

// Correcting a set by this few ids is too quick to be worth another set.
const min_spacing = 32

pub type PrefixSets {
  size: Size,
  order: Column,
  spacing: Size,
  // How many words each set has.
  pub readonly word_count: Size,
  // Set i has the first i * spacing ids.
  sets: List<u64>,
  // The ids that it was made from.
  pub readonly ids: ProofOnly<List<u32>>,
}
  claim @size == @ids.size and @size <= u32.max_value() and @word_count <= 1 << 26
  claim has_no_repeats(@ids) and every id in @ids { id < @word_count * 64 }
  claim @size <= @order.size() <= @word_count * 64
    and every at in 0..@size { @order.at(at) == @ids[at] }
  claim @spacing > 0
    and @size / @spacing < max_set_count
    and @sets.size == (@size / @spacing + 1) * @word_count
  claim every at in 0..@size / @spacing + 1 {
    stores_prefix(@sets, @word_count, at, @ids, at * @spacing)
  }

// The bit set has just the ids that come before a position.
pub spec fn is_prefix(set: [u64], ids: [u32], end: Int) -> Bool {
  every id in 0..min(set.size * 64, 1 << 32) {
    has_member(set, id) == (0 <= place_in(ids, u32(id)) < end)
  }
}

spec fn stores_prefix(sets: [u64], word_count: Int, at: Int, ids: [u32], end: Int) -> Bool {
  0 <= word_count
    and 0 <= at * word_count
    and at * word_count + word_count <= sets.size
    and is_prefix(sets[at * word_count..at * word_count + word_count], ids, end)
}

pub fn PrefixSets.new(order: [u32], id_count: Size) -> PrefixSets {
  proved require order.size <= id_count <= u32.max_value(),
    has_no_repeats(order),
    every id in order { id < id_count }
  claim result.ids == order and result.word_count == row_count_for(id_count)

  word_count = id_count.ceil_div(64)
  spacing = max(id_count / max_set_count + 1, min_spacing)
  set_count = order.size / spacing + 1
  var sets = List.filled(set_count * word_count, u64(0))
  for at in 1..set_count {
    invariant every done in 0..at { stores_prefix(sets, word_count, done, order, done * spacing) }

    spec before = sets
    sets.copy_items((at - 1) * word_count, at * word_count, word_count)
    edit set = sets.chunk(at, word_count)
    for place in (at - 1) * spacing..at * spacing {
      invariant is_prefix(set, order, place)
      invariant sets.size == before.size and sets[..at * word_count] == before[..at * word_count]

      bit_set.toggle(edit set, order[place])
    }
  }

  PrefixSets {
    size: order.size,
    order: Column.new(order, id_count - 1),
    spacing,
    word_count,
    sets,
    ids: proof_only(order),
  }
}

// Makes `set` hold just the ids that come before a position.
pub inline fn PrefixSets.write_prefix(self, end: Size, edit set: [u64]) {
  proved require end < @ids.size
  require set.size == @word_count
  claim is_prefix(set, @ids, end)

  nearest = min(end + @spacing / 2, @size) / @spacing
  prove nearest <= @size / @spacing
    and stores_prefix(@sets, @word_count, nearest, @ids, nearest * @spacing)
  stored = @sets.chunk(nearest, set.size)
  set.copy_from(stored)

  stored_end = nearest * @spacing
  from = min(end, stored_end)
  @order.each_in(from, max(end, stored_end), (at, id) => {
    invariant every other in 0..set.size * 64 {
      place = place_in(@ids, u32(other))
      has_member(set, other) == ((0 <= place < stored_end) != (from <= place < at))
    }

    bit_set.toggle(edit set, id)
  })
}

pub fn PrefixSets.byte_count(self) -> Int {
  claim 0 <= result <= 768 * @word_count

  @order.byte_count() + @sets.size * 8
}
