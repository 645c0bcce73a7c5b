// Fills a list again in the room that it already has.
//
// Each leg is worked out in the same few lists. A new one would be freed between lists that the
// race keeps, and leave a gap in the heap that's just too small for the next of those.

// The same as `list = List.filled(size, item)`.
pub inline fn refill<T: Plain>(edit list: List<T>, size: Size, item: T) {
  claim list.size == size and every at in 0..size { identical(list[at], item) }

  list.clear()
  list.grow_to(size, item)
}

// The same as `list = items.map(f)`.
pub inline fn refill_from(edit list: List<u32>, items: [u32], f: fn(u32) -> u32) {
  claim list.size == items.size and every at, item in items { list[at] == f(item) }

  list.truncate(items.size)
  list.grow_to(items.size, 0)
  for at, item in items { list[at] = f(item) }
}
