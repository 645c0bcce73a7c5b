// Prints how many bytes of real memory some races take: the program's peak once it has built and
// kept them, less its peak with just the mats. Give it the numbers of runners, mats and races, and
// a shape.
//
// It starts no tasks or programs, since that would give it another allocator, with fewer gaps.

import overtakes { Bib, Race }
import unix { Process }

// A plain race has every mat read bibs 1 to n in order, and nobody declines.
type Shape = plain | reversing | declining | reversing_and_declining

// It edits the list in place, since memory that's freed here would hide some of a race's.
fn read_mat(shape: Shape, runner_count: Size, mat: Int) -> List<Bib> {
  var order = List.filled_by(runner_count, n => u32(n + 1))
  match shape {
    :plain | :declining => {}
    :reversing | :reversing_and_declining => if mat % 2 == 1 { order.reverse() }
  }

  order
}

fn declined_bibs(shape: Shape, runner_count: Size) -> List<Bib> {
  count = if shape is :declining | :reversing_and_declining { runner_count / 50 } else { 0 }
  List.filled_by(count, n => u32(50 * (n + 1)))
}

fn peak_bytes() -> Int {
  :ok(_, _, peak) = Process.resource_usage() else panic("a process can read its own usage")
  peak
}

fn measure(shape: Shape, runner_count: Size, mat_count: Size, race_count: Size) -> Int {
  mats = List.filled_by(mat_count, mat => read_mat(shape, runner_count, mat))
  declined = declined_bibs(shape, runner_count)
  before = peak_bytes()
  var races = List<Race>()
  for _ in 0..race_count { races.push(Race.new(mats, declined)) }
  peak_bytes() - before
}

fn main() -> u8 {
  args = Env.args()
  if args is [_, _, _, name]
      and args[..3].filter_map(word => Size.of(try word.to_int())) is [runners, mats, races]
      and Shape.from_name(name) is some(shape) {
    Console.print("{measure(shape, runners, mats, races)}")
    return 0
  }

  Log.line("give the numbers of runners, mats and races, and one of {Shape.all}")
  2
}
