// Teaches the rules far more cases than an expert would review, and checks that each keeps its
// outcome, even once they're saved and loaded. It prints how long each part takes.

import ripple { Case, Condition, Rules }
import ./support/drawn_cases { draw_cases }
import ./support/timing { timed }

const case_count = 100_000

// The expert's own rule, which the package has to learn.
fn right_outcome(case: Case) -> Text {
  high = [0, 1, 2].map(column => case.meets(Condition("level {column}", :at_least(5.0))))
  "{high}"
}

// Approves a case, or corrects it by the fewest of the first offers that are accepted.
fn teach(edit rules: Rules, case: Case, outcome: Str) {
  if rules.judge(case) == outcome { return rules.approve(case, outcome) }

  var picked = List<Condition>()
  for offer in rules.offers(case, outcome) {
    picked.push(offer.condition)
    _ = rules.correct(case, outcome, picked) catch :disturbs(_) { continue }
    return
  }

  panic("all of the offers together are always accepted")
}

fn main() {
  cases = draw_cases(case_count)

  var crowded = Rules("usual")
  timed("approve all at one rule", () => for case in cases { crowded.approve(case, "usual") })
  timed("correct one case there", () => {
    var odd = copy cases[0]
    odd.features["same 0"] = :text("odd")
    teach(edit crowded, odd, "odd")
  })

  var grown = Rules("usual")
  timed("teach all", () => for case in cases { teach(edit grown, case, right_outcome(case)) })
  timed("judge all by {grown.all().size} rules", () => {
    if not cases.all(case => grown.judge(case) == right_outcome(case)) { panic("a case changed") }
  })

  timed("print", () => if "{grown}".lines().size != grown.all().size { panic("a rule is missing") })
  timed("save and load both", () => {
    if Rules.from_json(crowded.to_json()) != crowded or Rules.from_json(grown.to_json()) != grown {
      panic("the rules didn't read back")
    }
  })
}
