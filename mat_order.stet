// The order at one mat, in the form that a race is built from.

import ./numbering { Numbering }
import ./proofs/bits { has_member }
import ./proofs/orders { are_ids }
import ./rules { has_no_repeats, is_repeated }
import ./scratch { refill }
import ./succinct/bit_set
import ./succinct/rows { row_count_for }

pub type MatOrder {
  // The runners as they crossed, by id, and for proofs by bib.
  pub readonly ids: List<u32>,
  pub readonly bibs: ProofOnly<List<u32>>,
  // The same ids, as a bit set.
  pub readonly id_set: List<u64>,
}

// Its three fields are the same runners, once each, with ids that are positions among these bibs.
pub spec fn MatOrder.is_numbered_by(self, all_bibs: [u32]) -> Bool {
  are_ids(@ids, @bibs, all_bibs)
    and has_no_repeats(@ids)
    and @id_set.size == row_count_for(all_bibs.size)
    and @has_id_set()
}

pub spec fn MatOrder.has_id_set(self) -> Bool {
  @id_set.size <= 1 << 26
    and every id in 0..@id_set.size * 64 { has_member(@id_set, id) == @ids.has(u32(id)) }
}

pub fn MatOrder.new() -> MatOrder { MatOrder { ids: [], bibs: proof_only([]), id_set: [] } }

// Replaces it with another mat's order, in the room that it has. If that reads a bib twice, it
// returns the first that's read again, and the order is of no use.
pub fn MatOrder.read(edit self, bibs: [u32], numbering: Numbering) -> u32? {
  proved require numbering.bibs.size <= u32.max_value(),
    every bib in bibs { numbering.bibs.has(bib) }
  claim if result is some(bib) {
    is_repeated(bibs, bib)
  } else {
    has_no_repeats(bibs) and @bibs == bibs and @is_numbered_by(numbering.bibs)
  }

  @bibs = proof_only(bibs)
  numbering.write_ids(bibs, edit @ids)
  refill(edit @id_set, numbering.bibs.size.ceil_div(64), 0)
  numbering.bibs[try add_until_repeat(@ids, edit @id_set)]
}

// Whether the mat recorded a runner.
pub inline fn MatOrder.has(self, id: u32) -> Bool {
  proved require @has_id_set(), id < @id_set.size * 64
  claim result == @ids.has(id)

  bit_set.has(@id_set, id)
}

// Adds ids to an empty bit set, and returns the first that it already has.
fn add_until_repeat(ids: [u32], edit set: [u64]) -> u32? {
  proved require set.size <= 1 << 26, every id in ids { id < set.size * 64 }
  proved require every id in 0..set.size * 64 { not has_member(set, id) }
  claim if result is some(id) {
    is_repeated(ids, id)
  } else {
    has_no_repeats(ids) and every id in 0..set.size * 64 { has_member(set, id) == ids.has(u32(id)) }
  }

  for at, id in ids {
    invariant every other in 0..set.size * 64 {
      has_member(set, other) == any before in 0..at { ids[before] == other }
    }

    if bit_set.has(set, id) { return id }
    bit_set.add(edit set, id)
  }

  none
}
