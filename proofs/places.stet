// The lemmas behind the claims of places.stet.

part of places

proof fn reversals_are_counted(before: u32, after: u32, mats: u32, passes: fn(Int) -> Bool) {
  require every lane in 0..legs_per_run {
    passes(lane)
      == (has_bit(before, lane)
        and has_bit(after, lane + 1)
        and has_bit(mats, lane)
        and has_bit(mats, lane + 1))
  }

  require every bit in run_size..32 { not has_bit(mats, bit) }

  spec word = before & (after >> 1) & (mats & (mats >> 1))
  claim word.count_ones() == rank(passes, legs_per_run)

  word_counts(word, passes, 0, legs_per_run)
  ones_stay(word, legs_per_run, 64)
}

proof fn masks_count_passes(
  places: Places,
  id: Int,
  other: Int,
  first_leg: Int,
  her_mats: u32,
  ahead: u32,
  behind: u32,
) {
  require 0 <= first_leg
  require every bit in 0..32 {
    has_bit(her_mats, bit) == (bit < run_size and places.at(id, first_leg + bit) >= 0)
  }

  require ahead == places.table.less_mask(places.mat_count, first_leg, id, other)
  require behind
    == places.table.greater_mask(places.mat_count, first_leg, id, other, places.missed())

  spec her_legs = her_mats & (her_mats >> 1)
  claim (ahead & (behind >> 1) & her_legs).count_ones()
    == places.passes_in_run(id, other, first_leg)
  claim (behind & (ahead >> 1) & her_legs).count_ones()
    == places.passes_in_run(other, id, first_leg)

  reversals_are_counted(
    ahead,
    behind,
    her_mats,
    lane => places.has_pass(id, other, first_leg + lane),
  )
  reversals_are_counted(
    behind,
    ahead,
    her_mats,
    lane => places.has_pass(other, id, first_leg + lane),
  )
}
