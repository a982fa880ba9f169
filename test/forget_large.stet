// Times forgetting a feature of 100,000 cases that each take long to judge.

import ripple { Case, Condition, Rules, Test }

const case_count = 100_000
const rule_count = 5_000

// NOTES.md allows a few seconds. This is about ten times what it takes, and still catches judging
// every case again.
const time_limit = 5s

// Returns a case with 20 features, which passes through every rule of the deep tree, and has to try
// every rule of the wide one.
fn nth_case(at: Int) -> Case {
  var case = Case { features: Map() }
  for column in 0..18 { case.features["same {column}"] = :text("usual") }

  case.features["n"] = :number(F64(rule_count + 1))
  case.features["level"] = :number(F64(at))
  case
}

// By `at_least` every rule is an exception to the one before it, and by `equals` they're all
// exceptions to the default. The oldest rule tests a record number, but its case is taken back.
fn grown_rules(is_deep: Bool) -> Rules {
  var rules = Rules("usual")
  odd = Case.of([("record", :text("odd")), ("odd", :flag(true))])
  _ = rules.correct(odd, "odd", [Condition("record", :present), Condition("odd", :present)])
  rules.take_back(odd)
  for n in 1..=rule_count {
    test: Test = if is_deep { :at_least(F64(n)) } else { :equals(:number(F64(n))) }
    _ = rules.correct(Case.of([("n", :number(F64(n)))]), "{n}", [Condition("n", test)])
  }

  rules
}

fn forget_records(is_deep: Bool) {
  var rules = grown_rules(is_deep)
  (spot, outcome) = if is_deep { (rule_count + 1, "{rule_count}") } else { (0, "usual") }
  var expected = copy rules.approved_at(spot)
  for at in 0..case_count {
    var case = nth_case(at)
    case.features["record"] = :text("R-{at}")
    rules.approve(case, outcome)
    expected.push(nth_case(at))
  }

  start = Clock.monotonic()
  rules.forget("record")
  taken = Clock.monotonic() - start
  Console.print("forget a feature in a {if is_deep { "deep" } else { "wide" }} tree: {taken}")
  if taken > time_limit { panic("that took too long") }
  if rules.approved_at(spot) != expected { panic("the cases weren't all shortened, in order") }
}

fn main() {
  forget_records(is_deep: true)
  forget_records(is_deep: false)
}
