// The lemmas behind the claims of places.stet.

part of places

proof fn cell_is_inside(id: Int, mat: Int, id_count: Int, mat_count: Int) {
  require 0 <= id < id_count, 0 <= mat < mat_count
  claim 0 <= id * mat_count <= id * mat_count + mat < id_count * mat_count
}

proof fn cells_differ(id: Int, mat: Int, other_id: Int, other_mat: Int, mat_count: Int) {
  require 0 <= mat < mat_count, 0 <= other_mat < mat_count, id != other_id or mat != other_mat
  claim id * mat_count + mat != other_id * mat_count + other_mat

  cases id < other_id, id > other_id
}

proof fn reversals_are_counted(before: u32, after: u32, mats: u32, passes: fn(Int) -> Bool) {
  require every lane in 0..legs_per_run {
    passes(lane)
      == (has_bit(before, lane)
        and has_bit(after, lane + 1)
        and has_bit(mats, lane)
        and has_bit(mats, lane + 1))
  }

  require every bit in run_size..32 { not has_bit(mats, bit) }

  spec word = before & (after >> 1) & (mats & (mats >> 1))
  claim word.count_ones() == rank(passes, legs_per_run)

  prove every lane in 0..64 {
    has_bit(word, lane)
      == (has_bit(before, lane)
        and has_bit(after, lane + 1)
        and has_bit(mats, lane)
        and has_bit(mats, lane + 1))
  }

  prove every lane in 32..64 { not has_bit(mats, lane) }
  word_counts(word, passes, 0, legs_per_run)
  ones_stay(word, legs_per_run, 64)
  prove ones_below(word, 64) == word.count_ones()
}

proof fn masks_count_passes(
  places: Places,
  id: Int,
  other: Int,
  first_leg: Int,
  her_mats: u32,
  ahead: u32,
  behind: u32,
) {
  require 0 <= first_leg
  require every bit in 0..32 {
    has_bit(her_mats, bit) == (bit < run_size and places.at(id, first_leg + bit) >= 0)
  }

  require ahead == places.table.less_mask(places.mat_count, first_leg, id, other)
  require behind == places.table.greater_mask(places.mat_count, first_leg, id, other, places.missed)

  spec her_legs = her_mats & (her_mats >> 1)
  claim (ahead & (behind >> 1) & her_legs).count_ones()
    == places.passes_in_run(id, other, first_leg)
  claim (behind & (ahead >> 1) & her_legs).count_ones()
    == places.passes_in_run(other, id, first_leg)

  prove every lane in 0..run_size {
    mat = first_leg + lane
    if has_bit(her_mats, lane) {
      has_bit(ahead, lane) == (0 <= places.at(other, mat) < places.at(id, mat))
        and has_bit(behind, lane) == (places.at(id, mat) < places.at(other, mat))
    }
  }

  reversals_are_counted(
    ahead,
    behind,
    her_mats,
    lane => places.has_pass(id, other, first_leg + lane),
  )
  reversals_are_counted(
    behind,
    ahead,
    her_mats,
    lane => places.has_pass(other, id, first_leg + lane),
  )
}
