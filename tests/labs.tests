// Lab results, rules about them, and small helpers that several files of tests share.

import ripple { Approval, Case, Change, Condition, Rules, Test }

pub fn lab(tsh: ripple.Number, treated: Bool) -> Case {
  Case.of([("tsh", :number(tsh)), ("treated", :flag(treated))])
}

pub fn tsh_only(tsh: ripple.Number) -> Case { Case.of([("tsh", :number(tsh))]) }

// Returns the same results, with a record number as their first feature.
pub fn patient(record: Str, results: Case) -> Case {
  var case = Case.of([("record", :text(record))])
  for name, value in results.features { case.features[name] = value }

  case
}

pub const a: Case = lab(2.0, false)
pub const b: Case = lab(4.2, false)
pub const c: Case = lab(6.0, false)
pub const d: Case = lab(7.0, true)
pub const e: Case = lab(4.3, true)
pub const f: Case = lab(9.0, true)
pub const g: Case = lab(5.0, false)

pub fn tsh(test: Test) -> Condition { Condition("tsh", test) }
pub fn record(test: Test) -> Condition { Condition("record", test) }
pub fn is_treated() -> Condition { Condition("treated", :equals(:flag(true))) }

// Rules 1 and 3 are under the default, 2 is under 1, and 4 is under 2.
pub fn lab_rules() -> Rules {
  var rules = Rules("normal")
  rules.approve(a, "normal")
  rules.approve(b, "normal")
  _ = rules.correct(c, "high", [tsh(:above(4.5))])
  _ = rules.correct(d, "raise dose", [is_treated()])
  _ = rules.correct(e, "recheck", [tsh(:at_least(4.3))])
  _ = rules.correct(f, "high", [tsh(:at_least(9.0))])
  rules.approve(g, "high")
  rules
}

pub fn reloaded(rules: Rules) -> Rules { Rules.from_json(rules.to_json()) }

pub fn change(case: Case, approved_outcome: Str, new_outcome: Str) -> Change {
  Change { case, approved_outcome, new_outcome }
}

pub fn approval(case: Case, outcome: Str) -> Approval { Approval { case, outcome } }
