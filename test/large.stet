// Runs the package on far more cases than an expert would review, and times each part.

import random
import ripple { Approval, Case, Change, Condition, Rules }
import ./support/timing { limited, timed }
import ./support/trees { Layout, grow, numbered }

const case_count = 100_000
const rule_count = 5_000

// Cases share their first features, which makes them slow to tell apart, and each has one of many
// rare features, as the words of a message would be.
fn draw_case(edit rng: random.Rng) -> Case {
  var case = Case { features: Map() }
  for column in 0..8 { case.features["same {column}"] = :text("usual") }
  for column in 0..11 {
    case.features["level {column}"] = :number(F64(rng.below(10)))
  }

  case.features["word {rng.below(20_000)}"] = :flag(true)
  case
}

// The expert's own rule, which the package has to learn.
fn right_outcome(case: Case) -> Text {
  high = [0, 1, 2].map(column => case.meets(Condition("level {column}", :at_least(5.0))))
  "{high}"
}

// Approves a case, or corrects it by the fewest of the first offers that are accepted.
fn teach(edit rules: Rules, case: Case, outcome: Str) {
  if rules.judge(case) == outcome { return rules.approve(case, outcome) }

  var picked = List<Condition>()
  for offer in rules.offers(case, outcome) {
    picked.push(offer.condition)
    _ = rules.correct(case, outcome, picked) catch :disturbs(_) { continue }
    return
  }

  panic("all of the offers together are always accepted")
}

fn grow_print_and_reload(layout: Layout) {
  var rules = Rules("0")
  grow(edit rules, layout, rule_count)
  depth = rules.explain(numbered(rule_count)).size - 1
  if depth != (if layout is :deep { rule_count } else { 1 }) {
    panic("the tree has the wrong shape")
  }

  if "{rules}".lines().size != rule_count + 1 { panic("a rule is missing") }
  if Rules.from_json(rules.to_json()) != rules { panic("the rules didn't read back") }
}

// NOTES.md allows these calls a few seconds. This leaves room for a slow machine, and still catches
// one that's quadratic, which would take minutes.
const time_limit = 10s

// Moves every case to rule 1 and back, and then takes back the approvals that cost the most.
fn change_every_case(cases: [Case]) {
  var rules = Rules("usual")
  _ = rules.correct(Case.of([]), "odd", [Condition("same 0", :missing)])
  rules.take_back(Case.of([]))
  for case in cases { rules.approve(case, "usual") }

  everything = [Condition("same 0", :present)]
  var changes = List<Change>()
  limited(
    "preview amending all",
    time_limit,
    () => changes = rules.preview_amendment(1, everything),
  )
  limited(
    "amend all",
    time_limit,
    () => rules.amend(1, everything, changes.reversed().map(each => each.consent())),
  )
  if rules.approved_at(1) != cases { panic("the cases didn't all move, in order") }

  limited("preview withdrawing all", time_limit, () => changes = rules.preview_withdrawal(1))
  limited("withdraw all", time_limit, () => rules.withdraw(1, changes.map(each => each.consent())))
  limited(
    "take back the oldest 1,000",
    time_limit,
    () => for case in cases[..1000] { rules.take_back(case) },
  )
  if rules.approved_at(0) != cases[1000..] { panic("the wrong cases are left") }
  if Rules.from_json(rules.to_json()) != rules { panic("the rules didn't read back") }
}

// The slowest kind of change, since each case that leaves rule 1 has to try every later rule.
fn withdraw_from_wide_tree() {
  var rules = Rules("0")
  _ = rules.correct(Case.of([("m", :number(0.0))]), "m", [Condition("m", :present)])
  for n in 1..case_count { rules.approve(Case.of([("m", :number(F64(n)))]), "m") }

  grow(edit rules, :wide, rule_count)
  consent = rules.approved_at(1).map(case => Approval { case, outcome: "0" })
  timed("withdraw all, past {rule_count} rules", () => rules.withdraw(1, consent))
  if rules.approved_at(0).size != case_count { panic("the cases didn't all move") }
}

fn main() {
  for layout in Layout.all {
    timed("grow, print and reload a {layout.name} tree", () => grow_print_and_reload(layout))
  }

  withdraw_from_wide_tree()

  var rng = random.new(1), cases = List<Case>()
  for _ in 0..case_count { cases.push(draw_case(edit rng)) }

  change_every_case(cases)

  var crowded = Rules("usual")
  timed("approve all at one rule", () => for case in cases { crowded.approve(case, "usual") })
  timed("correct one case there", () => {
    var odd = copy cases[0]
    odd.features["same 0"] = :text("odd")
    teach(edit crowded, odd, "odd")
  })

  var grown = Rules("usual")
  timed("teach all", () => for case in cases { teach(edit grown, case, right_outcome(case)) })
  timed("judge all by {grown.all().size} rules", () => {
    if not cases.all(case => grown.judge(case) == right_outcome(case)) { panic("a case changed") }
  })

  timed("print", () => if "{grown}".lines().size != grown.all().size { panic("a rule is missing") })
  timed("save and load both", () => {
    if Rules.from_json(crowded.to_json()) != crowded or Rules.from_json(grown.to_json()) != grown {
      panic("the rules didn't read back")
    }
  })
}
