// How scripts and benchmarks time their runs, and report what's wrong.

import loopnest { Machine }

// The codes take turns, and each keeps its best time, so that other work slows them alike.
pub fn best_times(edit machine: Machine, codes: [List<u8>], rounds: Int) -> List<Duration> {
  var best = List.filled(codes.size, 1h)
  for _ in 0..rounds {
    for i, code in codes {
      start = Clock.monotonic()
      machine.run(code)
      best[i] = min(best[i], Clock.monotonic() - start)
    }
  }

  best
}

// Prints the title of each check that failed, and returns the script's exit code.
pub fn report(checks: [(Str, Bool)]) -> u8 {
  for (title, is_right) in checks {
    if not is_right { Console.print("Wrong: {title}") }
  }

  if checks.all(((_, is_right)) => is_right) { 0 } else { 1 }
}
