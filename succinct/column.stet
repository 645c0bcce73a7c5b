// A list of numbers that are stored in 16 bits each if they all fit, and otherwise in 32. It's cut
// into rows of 64, which a few vector instructions compare with a limit.

import masks
import ./rows { row_count_for, row_size }

pub const run_size = 16

const prefetch_distance = 16

// Both kinds hold whole rows. The last is filled up with the largest number that the column may
// hold, which is below no limit.
pub type Column = narrow(List<u16>) | wide(List<u32>)

// How many numbers it holds, with those that fill up the last row.
pub spec fn Column.size(self) -> Int {
  match self {
    :narrow(items) => items.size
    :wide(items) => items.size
  }
}

// The number at a position, or 0 outside the column.
pub spec fn Column.at(self, at: Int) -> Int {
  claim 0 <= result <= u32.max_value()

  match self {
    :narrow(items) => items.get(at) else 0
    :wide(items) => items.get(at) else 0
  }
}

// Its first `size` numbers.
pub spec fn Column.numbers(self, size: Int) -> List<u32> {
  claim result.size == max(size, 0) and every at, number in result { number == @at(at) }

  range_list(0, size).map(at => u32(@at(at)))
}

// Whether a number is small enough to be stored, or to be a limit.
pub spec fn Column.fits(self, number: Int) -> Bool { self is :wide(_) or number <= u16.max_value() }

// It has these numbers, and then `filling` up to the end of the row.
pub spec fn Column.holds(self, numbers: [u32], filling: Int) -> Bool {
  @size() == row_count_for(numbers.size) * row_size
    and @fits(filling)
    and (every at in 0..numbers.size { @at(at) == numbers[at] })
    and every at in numbers.size..@size() { @at(at) == filling }
}

// Every number starts as `largest`, which alone decides the width.
pub fn Column.filled(size: Size, largest: u32) -> Column {
  proved require size <= 1 << 48
  claim result.size() == size.round_up(row_size) and result.fits(largest)
  claim every at in 0..result.size() { result.at(at) == largest }

  if u16.of(largest) is some(narrow_largest) {
    :narrow(List.filled(size.round_up(row_size), narrow_largest))
  } else {
    :wide(List.filled(size.round_up(row_size), largest))
  }
}

pub simd fn Column.new(numbers: [u32], largest: Int) -> Column {
  proved require largest <= u32.max_value(), every number in numbers { number <= largest }
  claim result.holds(numbers, max(largest, 0))

  var column = Column.filled(numbers.size, u32(max(largest, 0)))
  match edit column {
    :narrow(items) => for at, number in numbers { items[at] = u16(number) }
    :wide(items) => items[..numbers.size].copy_from(numbers)
  }

  column
}

pub inline fn Column.row_count(self) -> Size {
  claim result == @size() / row_size

  match self {
    :narrow(items) => items.size / row_size
    :wide(items) => items.size / row_size
  }
}

pub inline fn Column.get(self, at: Size) -> u32 {
  proved require at < @size()
  claim result == @at(at)

  match self {
    :narrow(items) => items[at]
    :wide(items) => items[at]
  }
}

pub inline fn Column.set(edit self, at: Size, number: u32) {
  proved require at < @size(), @fits(number)
  claim @size() == (old self).size() and (self is :wide(_)) == (old self is :wide(_))
  claim every other in 0..@size() {
    @at(other) == if other == at { number } else { (old self).at(other) }
  }

  match edit self {
    :narrow(items) => items[at] = u16(number)
    :wide(items) => items[at] = number
  }
}

pub inline fn Column.each_in(self, from: Size, to: Size, visit: fn(Int, u32)) {
  proved require from <= to <= @size()

  match self {
    :narrow(items) => for at, number in items[from..to] { visit(from + at, number) }
    :wide(items) => for at, number in items[from..to] { visit(from + at, number) }
  }
}

// Returns a word with a bit for each number of the row, which is set if it's less than the limit.
pub inline fn Column.below(self, row: Size, limit: u32) -> u64 {
  proved require row < @size() / row_size, @fits(limit)
  claim every lane in 0..row_size {
    has_bit(result, lane) == (@at(row * row_size + lane) < limit)
  }

  match self {
    :narrow(items) => {
      numbers = items.chunk(row, row_size)
      narrow_limit = u16(limit)
      masks.bitmask_x64(lane => numbers[lane] < narrow_limit)
    }
    :wide(items) => {
      numbers = items.chunk(row, row_size)
      masks.bitmask_x64(lane => numbers[lane] < limit)
    }
  }
}

// Returns the smallest number of each row.
pub fn Column.row_minimums(self) -> List<u32> {
  claim @has_row_minimums(result)

  var minimums = List.filled(@row_count(), u32(0))
  for row in 0..minimums.size {
    minimums[row] = match self {
      :narrow(items) => u32(items.chunk(row, row_size).min() else never)
      :wide(items) => items.chunk(row, row_size).min() else never
    }
  }

  minimums
}

pub spec fn Column.has_row_minimums(self, minimums: [u32]) -> Bool {
  minimums.size == @size() / row_size
    and (every at in 0..minimums.size * row_size { minimums[at / row_size] <= @at(at) })
    and every row in 0..minimums.size {
      any at in row * row_size..row * row_size + row_size { @at(at) == minimums[row] }
    }
}

// Sees the column as a table with `stride` numbers to a line, and compares a run of 16 from one
// line with the same run from each of some others, pair by pair. It maps each other line's label, a
// mask of its numbers that are less, and a mask of those that are greater but below the limit.
pub inline fn Column.compare_runs<R>(
  self,
  stride: u32,
  offset: u32,
  line: u32,
  others: [u32],
  labels: [u32],
  limit: u32,
  f: fn(u32, u32, u32) -> R,
) -> List<R> {
  proved require @has_run(stride, offset, line),
    every other in others { @has_run(stride, offset, other) and other < labels.size }
  proved require @fits(limit)
  claim result.size == others.size
  claim every n, other in others {
    identical(
      result[n],
      f(
        labels[other],
        @less_mask(stride, offset, line, other),
        @greater_mask(stride, offset, line, other, limit),
      ),
    )
  }

  match self {
    :narrow(items) => compare(items[offset..], stride, line, others, labels, u16(limit), f)
    :wide(items) => compare(items[offset..], stride, line, others, labels, limit, f)
  }
}

pub spec fn Column.has_run(self, stride: Int, offset: Int, line: Int) -> Bool {
  line * stride + offset + run_size <= @size()
}

pub spec fn Column.less_mask(self, stride: Int, offset: Int, line: Int, other: Int) -> u32 {
  claim every lane in 0..32 {
    has_bit(result, lane)
      == (lane < run_size
        and @at(other * stride + offset + lane) < @at(line * stride + offset + lane))
  }

  masks.bitmask_x16(
    lane => @at(other * stride + offset + lane) < @at(line * stride + offset + lane)
  )
}

pub spec fn Column.greater_mask(
  self,
  stride: Int,
  offset: Int,
  line: Int,
  other: Int,
  limit: Int,
) -> u32 {
  claim every lane in 0..32 {
    has_bit(result, lane)
      == (lane < run_size
        and @at(line * stride + offset + lane) < @at(other * stride + offset + lane) < limit)
  }

  masks.bitmask_x16(
    lane => @at(line * stride + offset + lane) < @at(other * stride + offset + lane) < limit
  )
}

inline fn compare<T: Ordered + Plain, R>(
  items: [T],
  stride: u32,
  line: u32,
  others: [u32],
  labels: [u32],
  limit: T,
  f: fn(u32, u32, u32) -> R,
) -> List<R> {
  var own = [limit; run_size]
  own.copy_from(items[Int(line) * stride..][..run_size])
  List.filled_by(others.size, n => {
    // The lines are scattered over a table that's too large for the nearer caches.
    if others.get(n + prefetch_distance) is some(upcoming) {
      items.prefetch(Int(upcoming) * stride)
      items.prefetch(Int(upcoming) * stride + run_size - 1)
    }

    other = others[n]
    at = Int(other) * stride
    run = items[at..at + run_size]
    less = masks.bitmask_x16(lane => run[lane] < own[lane])
    greater = masks.bitmask_x16(lane => (run[lane] > own[lane]) & (run[lane] < limit))
    f(labels[other], less, greater)
  })
}

pub fn Column.byte_count(self) -> Int {
  claim 0 <= result <= 4 * @size()

  match self {
    :narrow(items) => items.size * 2
    :wide(items) => items.size * 4
  }
}

// A hint that a number will be read soon. The position may be out of range.
pub inline fn Column.prefetch(self, at: Int) {
  match self {
    :narrow(items) => items.prefetch(at)
    :wide(items) => items.prefetch(at)
  }
}
