// Times forgetting a feature of 100,000 cases that each take long to judge.

import ripple { Case, Condition, Rules }
import ./support/timing { limited }
import ./support/trees { Layout, grow }

const case_count = 100_000
const rule_count = 5_000

// NOTES.md allows a few seconds. This is about ten times what it takes, and still catches judging
// every case again.
const time_limit = 5s

// Returns a case with 20 features, which passes through every rule of the deep tree, and has to try
// every rule of the wide one.
fn nth_case(at: Int) -> Case {
  var case = Case { features: Map() }
  for column in 0..18 { case.features["same {column}"] = :text("usual") }

  case.features["n"] = :number(F64(rule_count + 1))
  case.features["level"] = :number(F64(at))
  case
}

// The oldest rule tests a record number, but its case is taken back.
fn grown_rules(layout: Layout) -> Rules {
  var rules = Rules("usual")
  odd = Case.of([("record", :text("odd")), ("odd", :flag(true))])
  _ = rules.correct(odd, "odd", [Condition("record", :present), Condition("odd", :present)])
  rules.take_back(odd)
  grow(edit rules, layout, rule_count)
  rules
}

fn forget_records(layout: Layout) {
  var rules = grown_rules(layout)
  (spot, outcome) = if layout is :deep { (rule_count + 1, "{rule_count}") } else { (0, "usual") }
  var expected = copy rules.approved_at(spot)
  for at in 0..case_count {
    var case = nth_case(at)
    case.features["record"] = :text("R-{at}")
    rules.approve(case, outcome)
    expected.push(nth_case(at))
  }

  limited("forget a feature in a {layout.name} tree", time_limit, () => rules.forget("record"))
  if rules.approved_at(spot) != expected { panic("the cases weren't all shortened, in order") }
}

fn main() {
  for layout in Layout.all { forget_records(layout) }
}
