// Each runner's place at each mat, counted from 0 among all whom that mat recorded.

import ./succinct/column { Column, run_size }

// A runner's places are side by side in the table. At a mat that missed her, it has `missed`.
pub type Places { table: Column, mat_count: Size, missed: u32 }

// Starts with every mat having missed everyone.
pub fn Places.new(id_count: Size, mat_count: Size) -> Places {
  missed = u32(id_count)
  Places { table: Column.filled(id_count * mat_count + run_size, missed), mat_count, missed }
}

pub fn Places.record(edit self, mat: Size, order: [u32]) {
  for place, id in order { @table.set(Int(id) * @mat_count + mat, u32(place)) }
}

pub inline fn Places.get(self, id: u32, mat: Size) -> u32? {
  place = @table.get(Int(id) * @mat_count + mat)
  if place == @missed { none } else { place }
}

// Counts the legs on which a runner passed each of some others, and on which they passed her. The
// counts for others[at] come in parts, as visit(at, passed, passed_by), for the caller to add up.
pub inline fn Places.each_trade_count(self, id: u32, others: [u32], visit: fn(Size, Int, Int)) {
  // A run of 16 mats has 15 legs, and the next run starts at its last mat.
  for first_mat in 0..@mat_count - 1 by run_size - 1 {
    her_run = Int(id) * @mat_count + first_mat
    var her_mats: u32 = 0
    for lane in 0..min(run_size, @mat_count - first_mat) {
      her_mats |= u32(Int(@table.get(her_run + lane) != @missed)) << lane
    }

    for at, other in others {
      (less, greater) = @table.compare_runs(Int(other) * @mat_count + first_mat, her_run, @missed)
      (ahead, behind) = (less & her_mats, greater & her_mats)
      visit(at, (ahead & (behind >> 1)).count_ones(), (behind & (ahead >> 1)).count_ones())
    }
  }
}

pub fn Places.byte_count(self) -> Int { @table.byte_count() }
