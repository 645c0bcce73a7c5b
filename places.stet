// Each runner's place at each mat, counted from 0 among all whom that mat recorded.

import ./succinct/column { Column }

// A runner's places are side by side in the table. At a mat that missed her, it has `missed`.
pub type Places { table: Column, mat_count: Size, missed: u32 }

// Starts with every mat having missed everyone.
pub fn Places.new(id_count: Size, mat_count: Size) -> Places {
  missed = u32(id_count)
  Places { table: Column.filled(id_count * mat_count, missed), mat_count, missed }
}

pub fn Places.record(edit self, mat: Size, order: [u32]) {
  for place, id in order { @table.set(Int(id) * @mat_count + mat, u32(place)) }
}

pub inline fn Places.get(self, id: u32, mat: Size) -> u32? {
  place = @table.get(Int(id) * @mat_count + mat)
  if place == @missed { none } else { place }
}

pub fn Places.byte_count(self) -> Int { @table.byte_count() }
