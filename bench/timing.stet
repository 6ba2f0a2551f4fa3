// What the benchmarks share.

// The package and the code that it's timed beside gave different answers.
pub data Disagreement { name: Text }

// The shortest of a few runs.
pub fn best_time<E>(runs: Size, work: fn() fails E) -> Duration fails E {
  var best = 1h
  for _ in 0..runs {
    start = Clock.monotonic()
    work()
    best = min(best, Clock.monotonic() - start)
  }

  best
}
