// Times each call on a made-up marathon. Give it a number of runners, or nothing for 50,000.

import overtakes { Race, Runner }
import /demo/marathon

// A larger field is sampled, since its runners each have more overtakes.
const full_size = 50_000

// Asks one question of each runner, and prints the total so that the work can't be dropped.
fn time(name: Str, runners: [Runner], ask: fn(Runner) -> Int) {
  start = Clock.monotonic()
  total = runners.sum(runner => ask(runner))
  elapsed = Clock.monotonic() - start
  each_ns = elapsed.float_seconds() * 1e9 / F64(runners.size)
  Console.print("{name.pad_end(26)}{each_ns.to_fixed(0).pad_start(9)} ns a runner, total {total}")
}

fn main() -> u8 {
  runner_count = match Env.args() {
    [] => 50_000
    [word] if word.to_int() is some(count) and 1 <= count <= u32.max_value() => count
    else => {
      Log.line("give a number of runners, or nothing")
      return 2
    }
  }

  mats = marathon.simulate_mats(runner_count)
  start = Clock.monotonic()
  race = Race.new(mats)
  Console.print("built {race.byte_count()} bytes in {Clock.monotonic() - start}")

  stride = runner_count.ceil_div(full_size).pow(2)
  runners = race.bibs().filter(bib => (bib - 1) % stride == 0).filter_map(bib => race.runner(bib))
  time("places_gained", runners, runner => runner.places_gained())
  time("each split's passed_count", runners, runner => {
    runner.splits().sum(split => split.passed_count())
  })

  time("each split's passed", runners, runner => runner.splits().sum(split => split.passed().size))
  time("passed", runners, runner => runner.passed().size)
  time("rivals", runners, runner => runner.rivals().size)
  0
}
