// Times calls, for the programs in test/.

pub fn time_of<E>(work: fn() fails E) -> Duration fails E {
  start = Clock.monotonic()
  work()
  Clock.monotonic() - start
}

// Prints how long some work takes.
pub fn timed<E>(what: Str, work: fn() fails E) -> ignorable Duration fails E {
  taken = time_of(work)
  Console.print("{what}: {taken}")
  taken
}

// Prints how long some work takes, and fails the test if that's over the limit.
pub fn limited<E>(what: Str, limit: Duration, work: fn() fails E) fails E {
  if timed(what, work) > limit { panic("that took too long") }
}

// Returns the least time that any round gives, so that a busy machine doesn't fail a test. It stops
// early once a round gives no time at all.
pub fn best_of<E>(round_count: Size, round: fn() -> Duration fails E) -> Duration fails E {
  require round_count > 0

  var best = round()
  for _ in 1..round_count {
    if best <= 0s { break }
    best = min(best, round())
  }

  best
}
