// Checks that a call which is about one case doesn't slow down as more ordinary cases are
// approved. Only finding offers, and testing a correction's conditions, have to look at the others.

import ripple { Case, Condition, Rules }
import ./support/refusals { refusal_of }
import ./support/timing { best_of, time_of }
import ./support/trees { numbered }

const few = 50
const many = 50_000

// A search of the approved cases would be about `many / few` times slower.
const max_slowdown = 30

type Call =
  | judge
  | explain
  | approve_new
  | approve_again
  | approve_misjudged
  | approve_conflict
  | offers_already_right
  | offers_conflict
  | correct_already_right
  | correct_conflict
  | correct_no_conditions
  | correct_not_met

// Makes a call, and returns whether it ended as it should. `known` is an approved case, and `new`
// isn't.
fn Call.make(self, edit rules: Rules, known: Case, new: Case) -> Bool {
  unmet = [Condition("n", :missing)]
  match self {
    :judge => rules.judge(new) == "usual"
    :explain => rules.explain(new) == [0]
    :approve_new => refusal_of(() => rules.approve(new, "usual")) is none
    :approve_again => refusal_of(() => rules.approve(known, "usual")) is none
    :approve_misjudged => refusal_of(() => rules.approve(new, "odd")) is some(:misjudged(_))
    :approve_conflict => refusal_of(() => rules.approve(known, "odd")) is some(:conflict(_))
    :offers_already_right => refusal_of(() => _ = rules.offers(new, "usual")) == :already_right
    :offers_conflict => refusal_of(() => _ = rules.offers(known, "odd")) is some(:conflict(_))
    :correct_already_right => {
      refusal_of(() => _ = rules.correct(new, "usual", unmet)) == :already_right
    }
    :correct_conflict => {
      refusal_of(() => _ = rules.correct(known, "odd", unmet)) is some(:conflict(_))
    }
    :correct_no_conditions => refusal_of(() => _ = rules.correct(new, "odd", [])) == :no_conditions
    :correct_not_met => {
      refusal_of(() => _ = rules.correct(new, "odd", unmet)) is some(:not_met(_))
    }
  }
}

fn Call.time(self, approved_count: Size) -> Duration {
  var rules = Rules("usual")
  for n in 0..approved_count { rules.approve(numbered(n), "usual") }

  // A search from either end would have far to go to find this one.
  known = numbered(approved_count / 2)
  var next = approved_count
  best_of(
    5,
    () => time_of(
      () => for _ in 0..200 {
        if not @make(edit rules, known, numbered(next)) { panic("a call ended the wrong way") }
        next += 1
      }
    ),
  )
}

fn main() -> u8 {
  var code: u8 = 0
  for call in Call.all {
    (small, large) = (call.time(few), call.time(many))
    if large > small * max_slowdown {
      Console.print("{call.name} took {small} with {few} approved cases, and {large} with {many}")
      code = 1
    }
  }

  code
}
