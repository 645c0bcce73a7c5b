// Numbers are compared and copied a row at a time, so a list of them is padded to whole rows.

pub const row_size = 64

pub spec fn row_count_for(size: Int) -> Int { (size + row_size - 1) / row_size }

// Returns a copy of the items, with zeros after them to make up whole rows.
pub fn in_whole_rows(items: [u32]) -> List<u32> {
  claim result.size == items.size.round_up(row_size) and result[..items.size] == items

  var rows = List.filled(items.size.round_up(row_size), u32(0))
  rows[..items.size].copy_from(items)
  rows
}
