// An order of ids that can give any of its prefixes as a bit set, with a few word operations for
// every 64 ids.
//
// The order is cut into at most 16 stretches, and each of those into 16 steps. A prefix that ends
// on a step is the stretches before its own, and the part of its own that's in an earlier step. So
// about 32 stored sets give 256 prefixes, and any other differs from one of those by half a step.

import ./column { Column }

const steps_per_stretch = 16
const max_stretch_count = 16

pub type PrefixSets {
  size: Size,
  order: Column,
  step_size: Size,
  // How many words each set has.
  word_count: Size,
  // Set i has the ids of the first i stretches.
  earlier_stretches: List<u64>,
  // Set i has the ids that are in the first i steps of any stretch.
  earlier_steps: List<u64>,
}

// The ids are below id_count, and none comes twice.
pub fn PrefixSets.new(order: [u32], id_count: Size) -> PrefixSets {
  word_count = id_count.ceil_div(64)
  step_size = max(id_count.ceil_div(steps_per_stretch * max_stretch_count), 8)
  stretch_count = order.size / step_size / steps_per_stretch + 1
  var earlier_stretches = List.filled((stretch_count + 1) * word_count, u64(0))
  var earlier_steps = List.filled(steps_per_stretch * word_count, u64(0))
  for step in 0..order.size.ceil_div(step_size) {
    ids = order.chunk_up_to(step, step_size)
    toggle(edit earlier_stretches.chunk(step / steps_per_stretch + 1, word_count), ids)
    next_step = step % steps_per_stretch + 1
    if next_step < steps_per_stretch {
      toggle(edit earlier_steps.chunk(next_step, word_count), ids)
    }
  }

  accumulate(edit earlier_stretches, word_count)
  accumulate(edit earlier_steps, word_count)
  PrefixSets {
    size: order.size,
    order: Column.new(order, id_count - 1),
    step_size,
    word_count,
    earlier_stretches,
    earlier_steps,
  }
}

fn toggle(edit set: [u64], ids: [u32]) {
  for id in ids { set[id / 64] ^= u64(1) << (id % 64) }
}

// Adds to each set all those before it.
fn accumulate(edit sets: [u64], word_count: Size) {
  for at in word_count..sets.size { sets[at] |= sets[at - word_count] }
}

// Makes `set` hold just the ids that come before a position.
pub inline fn PrefixSets.write_prefix(self, end: Size, edit set: [u64]) {
  require end < @size, set.size == @word_count

  step = min(end + @step_size / 2, @size) / @step_size
  stretch = step / steps_per_stretch
  before = @earlier_stretches.chunk(stretch, set.size)
  through = @earlier_stretches.chunk(stretch + 1, set.size)
  steps = @earlier_steps.chunk(step % steps_per_stretch, set.size)
  for at in 0..set.size { set[at] = before[at] | (through[at] & steps[at]) }

  boundary = step * @step_size
  @order.each_in(min(end, boundary), max(end, boundary), id => {
    set[id / 64] ^= u64(1) << (id % 64)
  })
}

pub fn PrefixSets.byte_count(self) -> Int {
  @order.byte_count() + (@earlier_stretches.size + @earlier_steps.size) * 8
}
