// The lists that a race is worked out in. Each holds one thing, and is filled again for every mat
// or leg in the room that it already has. A new one would be freed between lists that the race
// keeps, and leave a gap in the heap that's just too small for the next of those.

import ./mat_order { MatOrder }

pub data Scratch {
  // The two mats of the leg that's being built. The later one becomes the next leg's earlier one.
  earlier: MatOrder = MatOrder.new(),
  later: MatOrder = MatOrder.new(),
  leg: LegScratch = LegScratch {},
}

// These are about the runners whom both mats recorded. Nothing passes from one leg to the next.
pub data LegScratch {
  id_by_start: List<u32> = [],
  start_by_id: List<u32> = [],
  finish_by_start: List<u32> = [],
  declined_by_start: List<Bool> = [],
}

// The same as `list = List.filled(size, item)`.
pub inline fn refill<T: Plain>(edit list: List<T>, size: Size, item: T) {
  claim list.size == size and every at in 0..size { identical(list[at], item) }

  list.clear()
  list.grow_to(size, item)
}

// For a caller who will write every item. Until then, they may be left over from an earlier use.
pub inline fn resize(edit list: List<u32>, size: Size) {
  claim list.size == size

  list.truncate(size)
  list.grow_to(size, 0)
}
