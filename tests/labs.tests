// Lab results, rules about them, and small helpers that several files of tests share.

import ripple { Approval, Case, Change, Condition, Rules, Test }

pub fn lab(tsh: ripple.Number, treated: Bool) -> Case {
  Case.of([("tsh", :number(tsh)), ("treated", :flag(treated))])
}

pub fn tsh_only(tsh: ripple.Number) -> Case { Case.of([("tsh", :number(tsh))]) }

// Returns the same results, with a record number as their first feature.
pub fn patient(record: Str, results: Case) -> Case {
  var case = Case.of([("record", :text(record))])
  for name, value in results.features { case.features[name] = value }

  case
}

// Each name gives the whole case, so `treated_4_3` is treated and has a tsh of 4.3.
pub const untreated_2: Case = lab(2.0, false)
pub const untreated_4_2: Case = lab(4.2, false)
pub const untreated_6: Case = lab(6.0, false)
pub const treated_7: Case = lab(7.0, true)
pub const treated_4_3: Case = lab(4.3, true)
pub const treated_9: Case = lab(9.0, true)
pub const untreated_5: Case = lab(5.0, false)

pub fn tsh(test: Test) -> Condition { Condition("tsh", test) }
pub fn record(test: Test) -> Condition { Condition("record", test) }
pub fn is_treated() -> Condition { Condition("treated", :equals(:flag(true))) }

// Rules 1 and 3 are under the default, 2 is under 1, and 4 is under 2.
pub fn lab_rules() -> Rules {
  var rules = Rules("normal")
  rules.approve(untreated_2, "normal")
  rules.approve(untreated_4_2, "normal")
  _ = rules.correct(untreated_6, "high", [tsh(:above(4.5))])
  _ = rules.correct(treated_7, "raise dose", [is_treated()])
  _ = rules.correct(treated_4_3, "recheck", [tsh(:at_least(4.3))])
  _ = rules.correct(treated_9, "high", [tsh(:at_least(9.0))])
  rules.approve(untreated_5, "high")
  rules
}

pub fn reloaded(rules: Rules) -> Rules { Rules.from_json(rules.to_json()) }

pub fn change(case: Case, approved_outcome: Str, new_outcome: Str) -> Change {
  Change { case, approved_outcome, new_outcome }
}

pub fn approval(case: Case, outcome: Str) -> Approval { Approval { case, outcome } }
