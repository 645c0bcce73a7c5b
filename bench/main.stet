// Times each call on the made-up city marathon. Give it a number of runners, or nothing for 50,000.

import overtakes { Race, Runner }
import ./city

// A larger field is sampled, since its runners each have more overtakes.
const full_size = 50_000

// Asks one question of each runner, and prints the total so that the work can't be dropped.
fn time(name: Str, runners: [Runner], ask: fn(Runner) -> Int) {
  start = Clock.monotonic()
  total = runners.sum(runner => ask(runner))
  elapsed = Clock.monotonic() - start
  each_ns = elapsed.float_seconds() * 1e9 / F64(runners.size)
  Console.print("{name.pad_end(26)}{each_ns.to_fixed(0).pad_start(9)} ns a runner, total {total}")
}

fn main() -> u8 {
  runner_count = match Env.args() {
    [] => 50_000
    [word] if word.to_int() is some(count) and 1 <= count <= 500_000_000 => count
    else => {
      Log.line("give a number of runners, or nothing")
      return 2
    }
  }

  mats = city.simulate_mats(runner_count, :by_entry)
  start = Clock.monotonic()
  race = Race.new(mats)
  Console.print("built {race.byte_count()} bytes in {Clock.monotonic() - start}")

  stride = runner_count.ceil_div(full_size).pow(2)
  runners = race.bibs().chunks(stride).filter_map(bibs => race.runner(bibs[0]))
  time("places_gained", runners, runner => runner.places_gained())
  time("each split's passed_count", runners, runner => {
    runner.splits().sum(split => split.passed_count())
  })

  time("each split's passed", runners, runner => runner.splits().sum(split => split.passed().size))
  time("each split's passed_by", runners, runner => {
    runner.splits().sum(split => split.passed_by().size)
  })

  time("passed", runners, runner => runner.passed().size)
  time("passed_by", runners, runner => runner.passed_by().size)
  time("rivals", runners, runner => runner.rivals().size)
  time("shortlist of 20", runners, runner => {
    (runner.shortlist([2, 4, 7, 9], 20, runner_count) catch _ {
      panic("the race has 10 mats")
    }).size
  })

  0
}
