test "whole rows have the items first, and less than a row after them" {
  items = List.filled(each(0, 1, 63, 64, 65), u32(7))
  rows = in_whole_rows(items)
  expect rows.starts_with(items) and rows.size % 64 == 0 and rows.size < items.size + 64
}
