// Steps outward from a runner through those whom she passed, one at a time, in either order. A step
// never stops at a hidden runner, and the indexes lead it past any number of them at once.

part of permutation_graph

// Of two runners whom someone passed, whether the first is farther from her in one of the orders.
pub spec fn is_farther(finishes: [u32], end: End, start: Int, other: Int) -> Bool {
  0 <= start < finishes.size and 0 <= other < finishes.size and match end {
    :first => start < other
    :second => finishes[start] > finishes[other]
  }
}

// Whether she passed the runner at `other`, and that runner isn't hidden.
pub spec fn PermutationGraph.shows(self, vertex: Vertex, other: Int) -> Bool {
  is_neighbor(@order, vertex.start, :passed, other) and not @hidden[other]
}

// Steps outward from a runner through those whom she passed, who are ahead of her in the first
// order and behind her in the second. It takes the start of the last one that was found, or her own
// to begin with, and returns the start of the next who isn't hidden.
pub simd fn PermutationGraph.next_passed(self, vertex: Vertex, end: End, last: Size) -> Size? {
  proved require @has(vertex),
    last == vertex.start or is_neighbor(@order, vertex.start, :passed, last)
  claim if result is some(next) { @shows(vertex, next) and is_farther(@order, end, next, last) }

  // It skips nobody else.
  claim every other in 0..@size {
    if @shows(vertex, other) and is_farther(@order, end, other, last) {
      result is some(next) and not is_farther(@order, end, next, other)
    }
  }

  claim Column.below.calls.size <= max_rows + 1

  match end {
    :first => @passed_before(vertex, last)
    :second => @starts.next_before(Int(@finishes.get(last)) + 1, vertex.start)
  }
}

// Returns the last start before `end` of a runner whom she passed, and who isn't hidden.
inline fn PermutationGraph.passed_before(self, vertex: Vertex, end: Size) -> Size? {
  proved require @has(vertex), end <= vertex.start
  claim if result is some(last) { last < end and @shows(vertex, last) }

  claim every other in 0..end {
    if @shows(vertex, other) { result is some(last) and other <= last }
  }

  claim Column.below.calls.size <= max_rows + 1

  near = end / block_size
  matches = ~@finishes.below(near, vertex.finish) & ((u64(1) << (end % block_size)) - 1)
  if @last_shown(vertex, near, matches) is some(last) { return last }

  limit = @count_behind(vertex)
  proof shown_index_leads(self, vertex, near)
  far = try @fewest_behind.last_in_second(near, limit)
  @last_shown(vertex, far, ~@finishes.below(far, vertex.finish))
}

// Takes a word that marks some of a block's starts before hers. Returns the last that isn't hidden.
inline fn PermutationGraph.last_shown(self, vertex: Vertex, block: Size, marks: u64) -> Size? {
  spec first = block * block_size
  proved require @has(vertex),
    first < @size,
    every lane in 0..block_size {
      if has_bit(marks, lane) { first + lane < vertex.start }
    }

  claim if result is some(last) {
    first <= last < first + block_size and has_bit(marks, last - first) and not @hidden[last]
  }

  claim every lane in 0..block_size {
    if has_bit(marks, lane) and not @hidden[first + lane] {
      result is some(last) and first + lane <= last
    }
  }

  var rest = marks
  while rest != 0 {
    // What's left of the marks is those below some lane, and the runners above it were hidden.
    invariant every lane in 0..block_size {
      if lane < rest.bit_width() {
        has_bit(rest, lane) == has_bit(marks, lane)
      } else {
        not has_bit(marks, lane) or @hidden[first + lane]
      }
    }

    decreases rest

    proof highest_bit(rest)
    proof highest_bit_is_cleared(rest)
    start = last_marked(block, rest)
    if @starts.shows(start, @finishes.get(start)) { return start }
    rest ^= u64(1) << (rest.bit_width() - 1)
  }

  none
}
