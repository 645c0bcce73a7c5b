// Words and lemmas for a list of the finish at each start.

// Each of the numbers from 0 up to its size comes once.
pub spec fn is_ranking(finishes: [u32]) -> Bool {
  (every finish in finishes { finish < finishes.size }) and finishes.all_distinct(finish => finish)
}

// As many runners finish ahead of a place as its number says.
pub proof fn count_ahead(finishes: [u32], place: Int) {
  require is_ranking(finishes), 0 <= place <= finishes.size
  decreases finishes.size - place
  claim finishes.count(finish => place <= finish < finishes.size) == finishes.size - place

  if place < finishes.size {
    count_ahead(finishes, place + 1)
    pigeonhole_in_range(finishes, finish => Int(finish), 0, finishes.size)
  }
}

pub proof fn finish_is_taken(finishes: [u32], finish: Int) {
  require is_ranking(finishes), 0 <= finish < finishes.size
  claim any start in 0..finishes.size { finishes[start] == finish }

  count_ahead(finishes, finish)
  count_ahead(finishes, finish + 1)
}
