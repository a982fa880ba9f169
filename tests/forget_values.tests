// Forgetting a feature whose values are in the rules' conditions.

import ripple { Case, Condition, Rules, Test }
import ./labs { approval, reloaded }

fn patient(record: Str, level: ripple.Number) -> Case {
  Case.of([("record", :text(record)), ("tsh", :number(level))])
}

fn anonymous(level: ripple.Number) -> Case { Case.of([("tsh", :number(level))]) }
fn record(test: Test) -> Condition { Condition("record", test) }

const a: Case = patient("R-101", 2.0)
const b: Case = patient("R-102", 6.0)

// Rule 1 holds B's record number.
fn numbered_rules() -> Rules {
  var rules = Rules("normal")
  rules.approve(a, "normal")
  _ = rules.correct(b, "high", [record(:equals(:text("R-102")))])
  rules
}

fn expect_no_numbers(forgotten: Rules) {
  var rules = each(copy forgotten, reloaded(forgotten))
  expect not rules.to_json().contains("R-1")
  expect rules.all()[1].is_withdrawn and rules.all()[1].cornerstone == anonymous(6.0)
  expect rules.all()[1].conditions == [record(:present)]
  expect rules.approved_at(0) == [anonymous(2.0), anonymous(6.0)]
  expect rules.forget("record") fails :no_such_feature("record")
}

test "a record number is forgotten in a withdrawn rule's condition too" {
  var rules = numbered_rules()
  expect rules.forget("record") fails :disturbs(approval(b, "high"))
  rules.withdraw(1, [approval(b, "normal")])
  rules.forget("record")
  expect_no_numbers(rules)
}

test "a saved file can be cleaned, though only a condition has the number" {
  var rules = Rules.from_json(
    `{"default_outcome":"normal","exceptions":[{"parent":0,"case":{"tsh":6},"outcome":"high",`
      + `"conditions":[{"feature":"record","test":{"equals":"R-102"}}],"is_withdrawn":true}],`
      + `"approvals":[{"case":{"tsh":2},"outcome":"normal"},{"case":{"tsh":6},"outcome":"normal"}]}`
  )
  expect rules.all()[1].conditions == [record(:equals(:text("R-102")))]
  rules.forget("record")
  expect_no_numbers(rules)
}
