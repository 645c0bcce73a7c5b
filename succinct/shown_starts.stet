// The inverse of a permutation: the start of the runner at each finish, in a range-minimum tree.
// Its searches leave out the runners who are hidden.
//
// It only answers about those who started before someone, so it never needs the last start. That
// number stands for a hidden runner, which saves a bit set of them. Only this file knows that.

import ./column { Column }
import ./proofs/ranking { finish_is_taken, is_ranking }
import ./range_minimum { RangeMinimum, max_height, room_for }
import ./rows { row_size }

pub type ShownStarts {
  tree: RangeMinimum,
  // The finish at each start, and whether that runner is hidden.
  pub readonly finishes: ProofOnly<List<u32>>,
  pub readonly hidden: ProofOnly<List<Bool>>,
}
  claim is_inverse(@tree.keys, @finishes, @hidden) and @tree.largest == max(@finishes.size - 1, 0)

spec fn is_inverse(starts: [u32], finishes: [u32], hidden: [Bool]) -> Bool {
  starts.size == finishes.size
    and hidden.size == finishes.size
    and (every start, finish in finishes {
      finish < starts.size
        and starts[finish] == if hidden[start] { finishes.size - 1 } else { start }
    })
    and every finish, start in starts {
      start == finishes.size - 1
        or (start < finishes.size and finishes[start] == finish and not hidden[start])
    }
}

pub fn ShownStarts.new(finishes: [u32], hidden: [Bool]) -> ShownStarts {
  proved require finishes.size <= u32.max_value(),
    is_ranking(finishes),
    hidden.size == finishes.size
  claim result.finishes == finishes and result.hidden == hidden

  last_start = u32(max(finishes.size - 1, 0))
  var starts = Column.filled(finishes.size, last_start)
  for start, finish in finishes {
    starts.set(finish, if hidden[start] { last_start } else { u32(start) })
  }

  spec keys = starts.numbers(finishes.size)

  // Someone has each finish, so every key is now a runner's start or stands for a hidden one.
  prove every finish, start in keys {
    start == last_start
      or (start < finishes.size and finishes[start] == finish and not hidden[start])
  } by {
    finish_is_taken(finishes, finish)
  }

  ShownStarts {
    tree: RangeMinimum.over(starts, last_start, proof_only(keys)),
    finishes: proof_only(finishes),
    hidden: proof_only(hidden),
  }
}

// Whether a runner isn't hidden. Someone has to have started after her.
pub inline fn ShownStarts.shows(self, start: Size, finish: u32) -> Bool {
  proved require start + 1 < @finishes.size, finish == @finishes[start]
  claim result == not @hidden[start]

  @tree.get(finish) == start
}

// Of those who started before `end` and aren't hidden, finds the first to finish from a place on.
// It returns her start.
pub inline fn ShownStarts.next_before(self, from: Size, end: u32) -> Size? {
  proved require end < @finishes.size
  claim if result is some(start) {
    start < end and not @hidden[start] and @finishes[start] >= from
  }

  claim every other in 0..end {
    if not @hidden[other] and @finishes[other] >= from {
      result is some(start) and @finishes[start] <= @finishes[other]
    }
  }

  claim Column.below.calls.size < 2 * max_height

  found = try @tree.next_below(from, end)
  Int(@tree.get(found.row * row_size + found.marks.trailing_zeros()))
}

pub fn ShownStarts.byte_count(self) -> Int {
  claim 0 <= result <= 4 * room_for(@finishes.size) and result <= 8 * @finishes.size + 256

  @tree.byte_count()
}
