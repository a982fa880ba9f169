// Checks that no call's work is a case's features times the approved cases. A call may read all of
// both, but not one of them once for each of the other.

import ripple { Case, Rules, Value }
import ./support/timing { best_of, time_of }

const approved_count = 20_000
const few = 5
const many = 5_000

// Such a call would be over a hundred times slower for a long case than for a short one.
const max_slowdown = 20

type Kind = numbers | texts | flags

fn Kind.value(self, n: Int) -> Value {
  match self {
    :numbers => :number(F64(n % 3))
    :texts => :text("{n % 3}")
    :flags => :flag(n % 3 == 0)
  }
}

// Returns a case with this many words, from the `first` on.
fn message(kind: Kind, first: Int, size: Size) -> Case {
  var case = Case { features: Map() }
  for word in first..first + size { case.features["w{word}"] = kind.value(word + first) }

  case
}

// Makes each call that takes a case.
fn make_calls(edit rules: Rules, case: Case) {
  rules.approve(case, Text(rules.judge(case)))
  rules.take_back(case)
  offers = rules.offers(case, "spam")
  id = rules.correct(case, "spam", offers.map(offer => offer.condition))
  if rules.explain(case) != [0, id] { panic("the case wasn't corrected") }
}

fn time_calls(approved: Rules, case: Case) -> Duration {
  best_of(3, () => {
    var rules = copy approved
    time_of(() => make_calls(edit rules, case))
  })
}

fn main() -> u8 {
  var code: u8 = 0
  for kind in Kind.all {
    var rules = Rules("ham")
    for first in 1..=approved_count { rules.approve(message(kind, first, few), "ham") }

    short = time_calls(rules, message(kind, 0, few))
    long = time_calls(rules, message(kind, 0, many))
    if long > short * max_slowdown {
      Console.print("a case of {few} {kind.name} took {short}, and one of {many} took {long}")
      code = 1
    }
  }

  code
}
