// Times moving 100,000 cases past 5,000 exceptions that share nine of their ten conditions.

import ripple { Case, Change, Condition, Rules }
import ./support/timing { limited }

const case_count = 100_000
const rule_count = 5_000

// NOTES.md allows a few seconds. This leaves room for a slow machine, and still catches testing the
// shared conditions again for each rule, which takes most of a minute.
const time_limit = 10s

fn unrecorded(n: Int) -> Case {
  var case = Case { features: Map() }
  for column in 0..18 { case.features["f{column}"] = :text("same") }

  case.features["n"] = :number(F64(n))
  case
}

fn recorded(i: Int) -> Case {
  var case = unrecorded(-i)
  case.features["record"] = :text("R-{i}")
  case
}

// Rule 1 has the cases, and those that leave it have to get past every later rule.
fn wide_rules() -> Rules {
  var rules = Rules("0")
  _ = rules.correct(recorded(0), "odd", [Condition("record", :present)])
  for i in 1..case_count { rules.approve(recorded(i), "odd") }

  shared = List.filled_by(9, column => Condition("f{column}", :equals(:text("same"))))
  for k in 1..=rule_count {
    _ = rules.correct(
      unrecorded(k),
      "{k}",
      copy shared + [Condition("n", :equals(:number(F64(k))))],
    )
  }

  rules
}

fn withdraw_and_load(take rules: Rules) {
  var changes = List<Change>()
  limited("preview", time_limit, () => changes = rules.preview_withdrawal(1))
  expected = List.filled_by(case_count, i => Change {
    case: recorded(i),
    approved_outcome: "odd",
    new_outcome: "0",
  })

  if changes != expected { panic("those are the wrong changes") }

  limited("withdraw", time_limit, () => rules.withdraw(1, changes.map(change => change.consent())))
  saved = rules.to_json()
  var loaded = Rules("")
  limited("load", time_limit, () => loaded = Rules.from_json(saved))
  if loaded != rules { panic("the rules didn't read back") }
}

fn forget_records(take rules: Rules) {
  last = rules.correct(unrecorded(0), "odd", [Condition("n", :at_most(0.0))])
  limited("forget", time_limit, () => rules.forget("record"))
  if last != rule_count + 2
      or rules.approved_at(last) != List.filled_by(case_count, i => unrecorded(-i)) {
    panic("the cases didn't all move, in order")
  }
}

fn main() {
  rules = wide_rules()
  withdraw_and_load(rules)
  forget_records(rules)
}
