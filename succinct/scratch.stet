// Fills a list again in the room that it already has.
//
// Each leg is worked out in the same few lists. A new one would be freed between lists that the
// race keeps, and leave a gap in the heap that's just too small for the next of those.

// The same as `list = List.filled(size, item)`.
pub inline fn refill<T: Plain>(edit list: List<T>, size: Size, item: T) {
  claim list.size == size and every at in 0..size { identical(list[at], item) }

  list.clear()
  list.grow_to(size, item)
}

// For a caller who will write every item. Until then, they may be left over from an earlier use.
pub inline fn resize(edit list: List<u32>, size: Size) {
  claim list.size == size

  list.truncate(size)
  list.grow_to(size, 0)
}
