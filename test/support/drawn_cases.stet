// Draws many cases of 20 features, for the programs in test/.

import random
import ripple { Case }

// Returns the same cases on every run.
pub fn draw_cases(count: Size) -> List<Case> {
  var rng = random.new(1), cases = List<Case>()
  for _ in 0..count { cases.push(draw_case(edit rng)) }

  cases
}

// Cases share their first features, which makes them slow to tell apart, and each has one of many
// rare features, as the words of a message would be.
fn draw_case(edit rng: random.Rng) -> Case {
  var case = Case { features: Map() }
  for column in 0..8 { case.features["same {column}"] = :text("usual") }
  for column in 0..11 {
    case.features["level {column}"] = :number(F64(rng.below(10)))
  }

  case.features["word {rng.below(20_000)}"] = :flag(true)
  case
}
