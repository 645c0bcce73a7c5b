import random
import ./rows { in_whole_rows }

type Shape = unchanged | reversed | shuffled | jostled | few_far_swaps | last_to_first

fn permutation(shape: Shape, size: Size) -> List<u32> {
  var rng = random.new(size), finishes = List.filled_by(size, start => u32(start))
  if size == 0 { return finishes }
  match shape {
    :unchanged => {}
    :reversed => finishes.reverse()
    :shuffled => rng.shuffle(edit finishes)
    :jostled => for at in 0..size { finishes.swap(at, min(at + rng.below(20), size - 1)) }
    :few_far_swaps => for _ in 0..8 { finishes.swap(rng.below(size), rng.below(size)) }
    :last_to_first => finishes.rotate_left(1)
  }

  finishes
}

type Hiding = nobody | every_other | all_but_a_few | everyone

fn hidden_starts(hiding: Hiding, size: Size) -> List<Bool> {
  List.filled_by(size, start => match hiding {
    :nobody => false
    :every_other => start % 2 == 1
    :all_but_a_few => start % 191 != 0
    :everyone => true
  })
}

fn plain_neighbors(finishes: [u32], start: Size, side: Side) -> List<Int> {
  var found = List<Int>()
  for other, finish in finishes {
    is_neighbor = match side {
      :passed => other < start and finish > finishes[start]
      :passed_by => other > start and finish < finishes[start]
    }

    if is_neighbor { found.push(other) }
  }

  found
}

fn expect_plain_answers(graph: PermutationGraph, finishes: [u32], hidden: [Bool], start: Size) {
  starts = in_whole_rows(List.filled_by(finishes.size, at => u32(at)))
  vertex = graph.vertex(start)
  expect vertex.finish == finishes[start]
  for side in Side.all {
    listed = graph.neighbors(vertex, side, starts).map(other => Int(other))
    expect listed == plain_neighbors(finishes, start, side)
    expect vertex.neighbor_count(side) == listed.size
  }

  passed = plain_neighbors(finishes, start, :passed).filter(other => not hidden[other])
  expect nearest_first(graph, vertex, :first) == passed.reversed()
  expect nearest_first(graph, vertex, :second) == passed.sorted_by(other => finishes[other])
}

fn nearest_first(graph: PermutationGraph, vertex: Vertex, end: End) -> List<Int> {
  var found = List<Int>()
  while graph.next_passed(vertex, end, found.last() else vertex.start) is some(start) {
    found.push(start)
  }

  found
}

test "every runner's neighbors are those that a plain search finds" {
  finishes = permutation(each(Shape.all), each(0, 1, 2, 3, 63, 64, 65, 127, 128, 129, 256, 257))
  hidden = hidden_starts(each(Hiding.all), finishes.size)
  graph = PermutationGraph.new(finishes, hidden)
  for start in 0..finishes.size { expect_plain_answers(graph, finishes, hidden, start) }
}

test "they are in a field that needs a second level in each index too" {
  finishes = permutation(each(Shape.all), 25_000)
  hidden = hidden_starts(each(Hiding.all), finishes.size)
  graph = PermutationGraph.new(finishes, hidden)
  for start in [0, 63, 4095, 4096, 12_345, 20_480, 24_960, 24_999] {
    expect_plain_answers(graph, finishes, hidden, start)
  }
}

test "a search opens no block in vain, apart from the runner's own" {
  finishes = permutation(each(Shape.all), 5000)
  graph = PermutationGraph.new(finishes, hidden_starts(:every_other, finishes.size))
  side = each(Side.all)
  for start in 0..finishes.size by 13 {
    graph.each_block(graph.vertex(start), side, [], (block, matches, _) => {
      expect matches != 0 or block == start / 64
    })
  }
}

test "65,536 runners take 48 bits each, and about a bit more for the indexes, in any order" {
  graph = PermutationGraph.new(
    permutation(each(Shape.all), 65_536),
    hidden_starts(each(Hiding.all), 65_536),
  )
  expect graph.byte_count() == 65_536 * (48 + 1) / 8 + 384
}
