// What SPEC.md and NOTES.md mean, in words for claims. Nothing here is built, and none of it calls
// the package's code. An order is a mat's list of runners, and `mats` has one for each mat.
// shortlist_rules.stet goes on to say what a shortlist is.

// A runner's place in an order, counted from 0, or -1 if she isn't in it.
pub spec fn place_in(order: [u32], runner: u32) -> Int {
  opaque

  claim -1 <= result < order.size and (result >= 0) == order.has(runner)
  claim result < 0 or order[result] == runner
  claim every at in 0..order.size { order[at] != runner or 0 <= result <= at }

  order.find(runner) else -1
}

pub spec fn has_no_repeats(order: [u32]) -> Bool {
  every at in 0..order.size {
    every before in 0..at { order[at] != order[before] }
  }
}

pub spec fn is_repeated(order: [u32], runner: u32) -> Bool {
  any at in 0..order.size { order[at] == runner and order[..at].has(runner) }
}

pub spec fn is_rising(bibs: [u32]) -> Bool {
  every at in 0..bibs.size {
    every before in 0..at { bibs[before] < bibs[at] }
  }
}

// Whether a mat recorded both runners, and a before b.
pub spec fn is_ahead(order: [u32], a: u32, b: u32) -> Bool {
  0 <= place_in(order, a) < place_in(order, b)
}

// How many runners an order has between two of its own.
pub spec fn gap_between(order: [u32], a: u32, b: u32) -> Int {
  (place_in(order, a) - place_in(order, b)).abs() - 1
}

// Whether a went from behind b at one mat to ahead of her at another.
pub spec fn overtakes(first: [u32], second: [u32], a: u32, b: u32) -> Bool {
  is_ahead(first, b, a) and is_ahead(second, a, b)
}

// The runners of an order whom another mat also recorded.
pub spec fn also_in(order: [u32], other: [u32]) -> List<u32> {
  order.filter(runner => other.has(runner))
}

// Her gain from one mat to another, among those who were recorded at both.
pub spec fn gain(first: [u32], second: [u32], runner: u32) -> Int {
  place_in(also_in(first, second), runner) - place_in(also_in(second, first), runner)
}

// Whether any mat recorded this bib.
pub spec fn is_recorded(mats: [List<u32>], bib: Int) -> Bool {
  any order in mats {
    any runner in order { runner == bib }
  }
}

// Whether both of a leg's mats recorded her.
pub spec fn has_split(mats: [List<u32>], leg: Int, bib: u32) -> Bool {
  0 <= leg < mats.size - 1 and mats[leg].has(bib) and mats[leg + 1].has(bib)
}

// Whether a passed b on a leg.
pub spec fn has_passed(mats: [List<u32>], leg: Int, a: u32, b: u32) -> Bool {
  0 <= leg < mats.size - 1 and overtakes(mats[leg], mats[leg + 1], a, b)
}

// The places that she gained on a leg, or 0 if either mat missed her.
pub spec fn leg_gain(mats: [List<u32>], leg: Int, bib: u32) -> Int {
  if has_split(mats, leg, bib) { gain(mats[leg], mats[leg + 1], bib) } else { 0 }
}

// Everyone whom she passed on a leg, in their order at its first mat.
pub spec fn passed_on(mats: [List<u32>], leg: Int, bib: u32) -> List<u32> {
  require 0 <= leg < mats.size

  mats[leg].filter(other => has_passed(mats, leg, bib, other))
}

// Everyone who passed her on a leg, in their order at its first mat.
pub spec fn passed_by_on(mats: [List<u32>], leg: Int, bib: u32) -> List<u32> {
  require 0 <= leg < mats.size

  mats[leg].filter(other => has_passed(mats, leg, other, bib))
}

// On how many legs a passed b.
pub spec fn times_passed(mats: [List<u32>], a: u32, b: u32) -> Int {
  claim result >= 0

  range_list(0, mats.size - 1).count(leg => has_passed(mats, leg, a, b))
}
