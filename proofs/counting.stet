// Words and lemmas for counting the numbers that pass a test. Nothing here is ever built.

// How many of the numbers from 0 up to `end` pass. For one that passes, it's its position among
// those that do.
pub spec fn rank(passes: fn(Int) -> Bool, end: Int) -> Int {
  decreases end
  claim 0 <= result <= max(end, 0)

  if end <= 0 { 0 } else { rank(passes, end - 1) + Int(passes(end - 1)) }
}

pub proof fn rank_stays(passes: fn(Int) -> Bool, low: Int, high: Int) {
  require 0 <= low <= high, every n in low..high { not passes(n) }
  decreases high
  claim rank(passes, low) == rank(passes, high)

  if low < high { rank_stays(passes, low, high - 1) }
}

// Returns the number below `end` that passes and has this rank.
pub spec fn select(passes: fn(Int) -> Bool, end: Int, position: Int) -> Int {
  require 0 <= position < rank(passes, end)
  decreases end
  claim 0 <= result < end and passes(result) and rank(passes, result) == position

  if position < rank(passes, end - 1) { select(passes, end - 1, position) } else { end - 1 }
}

pub proof fn rank_same(passes: fn(Int) -> Bool, also_passes: fn(Int) -> Bool, end: Int) {
  require every n in 0..end { passes(n) == also_passes(n) }
  decreases end
  claim rank(passes, end) == rank(also_passes, end)

  if end > 0 { rank_same(passes, also_passes, end - 1) }
}
