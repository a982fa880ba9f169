// Times previewing, amending and withdrawing when 100,000 cases change, and taking back a thousand.

import ripple { Approval, Case, Change, Condition, Rules }
import ./support/drawn_cases { draw_cases }
import ./support/timing { limited }
import ./support/trees { grow }

const case_count = 100_000
const rule_count = 5_000

// NOTES.md allows these calls a few seconds. This leaves room for a slow machine, and still catches
// one that's quadratic, which would take minutes.
const time_limit = 10s

// Moves every case to rule 1 and back, and then takes back the approvals that cost the most.
fn change_every_case(cases: [Case]) {
  var rules = Rules("usual")
  _ = rules.correct(Case.of([]), "odd", [Condition("same 0", :missing)])
  rules.take_back(Case.of([]))
  for case in cases { rules.approve(case, "usual") }

  everything = [Condition("same 0", :present)]
  var changes = List<Change>()
  limited(
    "preview amending all",
    time_limit,
    () => changes = rules.preview_amendment(1, everything),
  )
  limited(
    "amend all",
    time_limit,
    () => rules.amend(1, everything, changes.reversed().map(each => each.consent())),
  )
  if rules.approved_at(1) != cases { panic("the cases didn't all move, in order") }

  limited("preview withdrawing all", time_limit, () => changes = rules.preview_withdrawal(1))
  limited("withdraw all", time_limit, () => rules.withdraw(1, changes.map(each => each.consent())))
  limited(
    "take back the oldest 1,000",
    time_limit,
    () => for case in cases[..1000] { rules.take_back(case) },
  )
  if rules.approved_at(0) != cases[1000..] { panic("the wrong cases are left") }
  if Rules.from_json(rules.to_json()) != rules { panic("the rules didn't read back") }
}

// Each case that leaves rule 1 has to try every later rule.
fn withdraw_from_wide_tree() {
  var rules = Rules("0")
  _ = rules.correct(Case.of([("m", :number(0.0))]), "m", [Condition("m", :present)])
  for n in 1..case_count { rules.approve(Case.of([("m", :number(F64(n)))]), "m") }

  grow(edit rules, :wide, rule_count)
  consent = rules.approved_at(1).map(case => Approval { case, outcome: "0" })
  limited("withdraw all, past {rule_count} rules", time_limit, () => rules.withdraw(1, consent))
  if rules.approved_at(0).size != case_count { panic("the cases didn't all move") }
}

fn main() {
  change_every_case(draw_cases(case_count))
  withdraw_from_wide_tree()
}
