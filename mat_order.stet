// The order at one mat, in the form that a race is built from.

import ./numbering { Numbering }
import ./proofs/orders { are_ids }
import ./rules { has_no_repeats, is_repeated }
import ./scratch { refill }

pub type MatOrder {
  // The runners as they crossed, by id, and for proofs by bib.
  pub readonly ids: List<u32>,
  pub readonly bibs: ProofOnly<List<u32>>,
  // For each id, whether the mat recorded her. A bit set would be slower to fill.
  pub readonly is_recorded: List<Bool>,
}

// Its three fields are the same runners, once each, with ids that are positions among these bibs.
pub spec fn MatOrder.is_numbered_by(self, all_bibs: [u32]) -> Bool {
  are_ids(@ids, @bibs, all_bibs) and @has_ids_below(all_bibs.size)
}

// The same, of just the two fields that code can read.
pub spec fn MatOrder.has_ids_below(self, id_count: Int) -> Bool {
  @is_recorded.size == id_count
    and id_count <= u32.max_value()
    and has_no_repeats(@ids)
    and (every id in @ids { id < id_count })
    and every id in 0..id_count { @is_recorded[id] == @ids.has(u32(id)) }
}

pub fn MatOrder.new() -> MatOrder { MatOrder { ids: [], bibs: proof_only([]), is_recorded: [] } }

// Replaces it with another mat's order, in the room that it has. If that reads a bib twice, it
// returns the first that's read again, and the order is of no use.
pub fn MatOrder.read(edit self, bibs: [u32], numbering: Numbering) -> u32? {
  proved require numbering.bibs.size <= u32.max_value(),
    every bib in bibs { numbering.bibs.has(bib) }
  claim if result is some(bib) {
    is_repeated(bibs, bib)
  } else {
    has_no_repeats(bibs) and @bibs == bibs and @is_numbered_by(numbering.bibs)
  }

  @bibs = proof_only(bibs)
  numbering.write_ids(bibs, edit @ids)
  numbering.bibs[try first_repeat(@ids, numbering.bibs.size, edit @is_recorded)]
}

// If there's no repeat, it leaves is_recorded true for just these ids.
fn first_repeat(ids: [u32], id_count: Size, edit is_recorded: List<Bool>) -> u32? {
  proved require id_count <= u32.max_value(), every id in ids { id < id_count }
  claim if result is some(id) {
    is_repeated(ids, id)
  } else {
    has_no_repeats(ids)
      and is_recorded.size == id_count
      and every id in 0..id_count { is_recorded[id] == ids.has(u32(id)) }
  }

  refill(edit is_recorded, id_count, false)
  for at, id in ids {
    invariant every other in 0..id_count {
      is_recorded[other] == any before in 0..at { ids[before] == other }
    }

    if replace(edit is_recorded[id], true) { return id }
  }

  none
}
