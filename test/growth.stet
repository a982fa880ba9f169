// Checks that a call which is about one case doesn't slow down as more cases are approved.

import ripple { Case, Rules }

const few = 50
const many = 50_000

// A search of the approved cases would be about `many / few` times slower.
const max_slowdown = 30

fn numbered(n: Int) -> Case { Case.of([("n", :number(F64(n)))]) }

// Takes the best of several rounds, so that a busy machine doesn't fail the test.
fn time_refusal(approved_count: Size) -> Duration {
  var rules = Rules("usual")
  for n in 0..approved_count { rules.approve(numbered(n), "usual") }

  var best = 1h
  for _ in 0..5 {
    start = Clock.monotonic()
    for _ in 0..200 {
      rules.approve(numbered(-1), "odd") catch :misjudged(_) {}
    }

    best = min(best, Clock.monotonic() - start)
  }

  best
}

fn main() -> u8 {
  (small, large) = (time_refusal(few), time_refusal(many))
  Console.print("a refused approval: {small} with {few} approved cases, {large} with {many}")
  if large > small * max_slowdown { 1 } else { 0 }
}
