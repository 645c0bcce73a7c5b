// Each runner's place at each mat, counted from 0 among all whom that mat recorded.

part proofs/places

import ./proofs/bits { ones_stay, word_counts }
import ./proofs/counting { rank }
import ./rules { has_no_repeats, place_in }
import ./succinct/column { Column, run_size }
import ./succinct/rows { row_size }

// A runner's places are side by side in the table.
pub type Places { table: Column, pub readonly mat_count: Size, pub readonly id_count: u32 }
  claim @mat_count <= u32.max_value()
    and 0 <= @table.size() - (@id_count * @mat_count + run_size) < row_size
  claim @table.fits(@missed()) and every at in 0..@table.size() { @table.at(at) <= @missed() }

// What the table has for a runner at a mat that missed her. It's one more than any place can be.
inline fn Places.missed(self) -> u32 { @id_count }

// A runner's place at a mat, or -1 if she has none.
pub spec fn Places.at(self, id: Int, mat: Int) -> Int {
  place = @table.at(id * @mat_count + mat)
  if 0 <= mat < @mat_count and place != @missed() { place } else { -1 }
}

// Whether a table for this many runners and mats could be made at all.
pub fn is_small_enough(id_count: Size, mat_count: Size) -> Bool {
  id_count <= u32.max_value()
    and mat_count <= u32.max_value()
    and i128(id_count) * mat_count <= 1 << 47
}

// Starts with every mat having missed everyone.
pub fn Places.new(id_count: Size, mat_count: Size) -> Places {
  proved require is_small_enough(id_count, mat_count)
  claim result.id_count == id_count and result.mat_count == mat_count
  claim every id in 0..id_count {
    every mat in 0..mat_count { result.at(id, mat) == -1 }
  }

  table = Column.filled(id_count * mat_count + run_size, u32(id_count))
  Places { table, mat_count, id_count: u32(id_count) }
}

pub fn Places.record(edit self, mat: Size, order: [u32]) {
  proved require mat < @mat_count, has_no_repeats(order), order.size <= @id_count
  proved require every id in order { id < @id_count }
  claim @id_count == old @id_count and @mat_count == old @mat_count
  claim every id in 0..@id_count {
    every other_mat in 0..@mat_count {
      @at(id, other_mat)
        == if other_mat == mat and order.has(u32(id)) {
          place_in(order, u32(id))
        } else {
          (old self).at(id, other_mat)
        }
    }
  }

  for place, id in order {
    invariant every other in 0..Int(@id_count) {
      every other_mat in 0..@mat_count {
        cell = other * @mat_count + other_mat
        @table.at(cell)
          == if other_mat == mat and 0 <= place_in(order, u32(other)) < place {
            place_in(order, u32(other))
          } else {
            (old @table).at(cell)
          }
      }
    }

    @table.set(Int(id) * @mat_count + mat, u32(place))
  }
}

pub inline fn Places.get(self, id: u32, mat: Size) -> u32? {
  proved require id < @id_count, mat < @mat_count
  claim if result is some(place) { place == @at(id, mat) } else { @at(id, mat) == -1 }

  place = @table.get(Int(id) * @mat_count + mat)
  if place == @missed() { none } else { place }
}

// Whether the table has a behind b at a leg's first mat, and ahead of her at its second.
pub spec fn Places.has_pass(self, a: Int, b: Int, leg: Int) -> Bool {
  0 <= @at(b, leg) < @at(a, leg) and 0 <= @at(a, leg + 1) < @at(b, leg + 1)
}

// How often a passed b on the run of legs from first_leg on.
pub spec fn Places.passes_in_run(self, a: Int, b: Int, first_leg: Int) -> Int {
  claim 0 <= result <= legs_per_run

  rank(lane => @has_pass(a, b, first_leg + lane), legs_per_run)
}

// A run of 16 mats has 15 legs, and the next run starts at its last mat.
pub const legs_per_run = run_size - 1

// Counts how often a runner passed each of some others, and how often they passed her, over the 15
// legs from first_leg on. It maps each other runner's bib and those two counts.
pub inline fn Places.count_trades<R>(
  self,
  id: u32,
  others: [u32],
  bibs: [u32],
  first_leg: Size,
  f: fn(u32, Int, Int) -> R,
) -> List<R> {
  proved require id < @id_count,
    first_leg < @mat_count,
    every other in others { other < @id_count },
    @id_count <= bibs.size
  claim result.size == others.size
  claim every n, other in others {
    identical(
      result[n],
      f(bibs[other], @passes_in_run(id, other, first_leg), @passes_in_run(other, id, first_leg)),
    )
  }

  var her_mats: u32 = 0
  for lane in 0..min(run_size, @mat_count - first_leg) {
    is_recorded = @get(id, first_leg + lane) is not none
    her_mats |= u32(Int(is_recorded)) << lane
  }

  her_legs = her_mats & (her_mats >> 1)

  prove every other in others {
    ahead = @table.less_mask(@mat_count, first_leg, id, other)
    behind = @table.greater_mask(@mat_count, first_leg, id, other, @missed())
    (ahead & (behind >> 1) & her_legs).count_ones() == @passes_in_run(id, other, first_leg)
      and (behind & (ahead >> 1) & her_legs).count_ones() == @passes_in_run(other, id, first_leg)
  } by {
    masks_count_passes(
      self,
      id,
      other,
      first_leg,
      her_mats,
      @table.less_mask(@mat_count, first_leg, id, other),
      @table.greater_mask(@mat_count, first_leg, id, other, @missed()),
    )
  }

  @table.compare_runs(
    u32(@mat_count),
    u32(first_leg),
    id,
    others,
    bibs,
    @missed(),
    (bib, ahead, behind) => {
      passed = ahead & (behind >> 1) & her_legs
      passed_by = behind & (ahead >> 1) & her_legs
      f(bib, passed.count_ones(), passed_by.count_ones())
    },
  )
}

pub fn Places.byte_count(self) -> Int {
  claim 0 <= result <= 4 * @id_count * @mat_count + 320

  @table.byte_count()
}
