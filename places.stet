// Each runner's place at each mat, counted from 0 among all whom that mat recorded.

import ./succinct/column { Column, run_size }

// A runner's places are side by side in the table. At a mat that missed her, it has `missed`.
pub type Places { table: Column, mat_count: Size, missed: u32 }

// Starts with every mat having missed everyone.
pub fn Places.new(id_count: Size, mat_count: Size) -> Places {
  missed = u32(id_count)
  Places { table: Column.filled(id_count * mat_count + run_size, missed), mat_count, missed }
}

pub fn Places.record(edit self, mat: Size, order: [u32]) {
  for place, id in order { @table.set(Int(id) * @mat_count + mat, u32(place)) }
}

pub inline fn Places.get(self, id: u32, mat: Size) -> u32? {
  place = @table.get(Int(id) * @mat_count + mat)
  if place == @missed { none } else { place }
}

// A run of 16 mats has 15 legs, and the next run starts at its last mat.
pub const legs_per_run = run_size - 1

// Counts how often a runner passed each of some others, and how often they passed her, over the 15
// legs from first_leg on. It maps each other runner's id and those two counts.
pub inline fn Places.count_trades<R>(
  self,
  id: u32,
  others: [u32],
  first_leg: Size,
  f: fn(u32, Int, Int) -> R,
) -> List<R> {
  var her_mats: u32 = 0
  for lane in 0..min(run_size, @mat_count - first_leg) {
    her_mats |= u32(Int(@get(id, first_leg + lane) is not none)) << lane
  }

  her_legs = her_mats & (her_mats >> 1)
  @table.compare_runs(
    u32(@mat_count),
    u32(first_leg),
    id,
    others,
    @missed,
    (other, ahead, behind) => {
      passed = ahead & (behind >> 1) & her_legs
      passed_by = behind & (ahead >> 1) & her_legs
      f(other, passed.count_ones(), passed_by.count_ones())
    },
  )
}

pub fn Places.byte_count(self) -> Int { @table.byte_count() }
