// Lemmas about the order of runners at a mat.

import ../rules { also_in, has_no_repeats, is_ahead, place_in }
import ./counting { rank, select }

// The two lists are one order, by id and by bib.
pub spec fn are_ids(ids: [u32], order: [u32], bibs: [u32]) -> Bool {
  ids.size == order.size
    and every at in 0..ids.size { ids[at] < bibs.size and bibs[ids[at]] == order[at] }
}

pub proof fn ids_repeat_as_bibs_do(ids: [u32], order: [u32], bibs: [u32]) {
  require are_ids(ids, order, bibs), has_no_repeats(bibs)
  claim has_no_repeats(ids) == has_no_repeats(order)
  claim if has_no_repeats(ids) { ids.size <= bibs.size }

  if has_no_repeats(ids) { pigeonhole_in_range(ids, id => Int(id), 0, bibs.size) }
}

// A filter puts each item that it keeps at its rank.
pub proof fn filter_has_ranks(items: [u32], keeps: fn(u32) -> Bool, passes: fn(Int) -> Bool) {
  require every at in 0..items.size { passes(at) == keeps(items[at]) }
  decreases items.size
  claim items.filter(keeps).size == rank(passes, items.size)
  claim every at in 0..items.size {
    if passes(at) {
      rank(passes, at) < items.filter(keeps).size
        and items.filter(keeps)[rank(passes, at)] == items[at]
    }
  }

  if items.last() is some(last) {
    spec front = items[..items.size - 1]
    filter_has_ranks(front, keeps, passes)
  }
}

pub proof fn ranks_make_filter(
  list: [u32],
  items: [u32],
  keeps: fn(u32) -> Bool,
  passes: fn(Int) -> Bool,
) {
  require every at in 0..items.size { passes(at) == keeps(items[at]) }
  require list.size == rank(passes, items.size)
  require every at in 0..items.size {
    if passes(at) and rank(passes, at) < list.size { list[rank(passes, at)] == items[at] }
  }

  claim list == items.filter(keeps)

  filter_has_ranks(items, keeps, passes)
  prove every at in 0..list.size { list[at] == items.filter(keeps)[at] } by {
    prove passes(select(passes, items.size, at))
  }
}

pub spec fn is_shared(order: [u32], other: [u32], at: Int) -> Bool {
  0 <= at < order.size and other.has(order[at])
}

// How many of an order's first runners another mat also recorded.
pub spec fn shared_before(order: [u32], other: [u32], end: Int) -> Int {
  claim 0 <= result <= max(end, 0)

  rank(at => is_shared(order, other, at), end)
}

pub proof fn shared_place(order: [u32], other: [u32], runner: u32) {
  require has_no_repeats(order)
  claim place_in(also_in(order, other), runner)
    == if order.has(runner) and other.has(runner) {
      shared_before(order, other, place_in(order, runner))
    } else {
      -1
    }

  filter_has_ranks(order, each => other.has(each), at => is_shared(order, other, at))
}

// Leaving out those whom another mat missed doesn't change who's ahead.
pub proof fn sharing_keeps_order(order: [u32], other: [u32], a: u32, b: u32) {
  require has_no_repeats(order)
  claim is_ahead(also_in(order, other), a, b)
    == (is_ahead(order, a, b) and other.has(a) and other.has(b))
}

pub proof fn both_share_as_many(first: [u32], second: [u32]) {
  require has_no_repeats(first), has_no_repeats(second)
  claim also_in(first, second).size == also_in(second, first).size

  pigeonhole(also_in(first, second), runner => runner, also_in(second, first))
  pigeonhole(also_in(second, first), runner => runner, also_in(first, second))
}

pub proof fn shared_ids(ids: [u32], order: [u32], other_ids: [u32], other: [u32], bibs: [u32]) {
  require are_ids(ids, order, bibs), are_ids(other_ids, other, bibs), has_no_repeats(bibs)
  decreases ids.size
  claim are_ids(also_in(ids, other_ids), also_in(order, other), bibs)

  if ids.last() is some(last) {
    spec end = ids.size - 1
    shared_ids(ids[..end], order[..end], other_ids, other, bibs)
  }
}

pub proof fn filter_of_shared(order: [u32], other: [u32], keeps: fn(u32) -> Bool) {
  require every runner in order {
    if keeps(runner) { other.has(runner) }
  }

  decreases order.size
  claim also_in(order, other).filter(keeps) == order.filter(keeps)

  if order.last() is some(last) {
    spec front = order[..order.size - 1]
    filter_of_shared(front, other, keeps)
  }
}
