import random

test "it shows just those who aren't hidden, and leads to them in the order of their finishes" {
  size = each(1, 2, 64, 65, 200)
  var rng = random.new(size), finishes = List.filled_by(size, start => u32(start))
  rng.shuffle(edit finishes)
  hidden_rate = each(0.0, 0.5, 1.0)
  hidden = List.filled_by(size, _ => rng.chance(hidden_rate))
  starts = ShownStarts.new(finishes, hidden)

  for start in 0..size - 1 {
    expect starts.shows(start, finishes[start]) == not hidden[start]
  }

  end = each(0, size / 2, size - 1)
  shown = List.filled_by(end, start => start).filter(start => not hidden[start])
  for from in 0..=size {
    expect starts.next_before(from, u32(end))
      == shown.filter(start => finishes[start] >= from).min_by(start => finishes[start])
  }
}
