// Forgetting a feature whose values are in the rules' conditions.

import ripple { Case, Condition, Rules, Test }
import ./labs { approval, patient, record, reloaded, tsh, tsh_only }

const r101_tsh_2: Case = patient("R-101", tsh_only(2.0))
const r102_tsh_6: Case = patient("R-102", tsh_only(6.0))
const r103_tsh_0_1: Case = patient("R-103", tsh_only(0.1))

// Rule 1 holds the record number R-102.
fn numbered_rules() -> Rules {
  var rules = Rules("normal")
  rules.approve(r101_tsh_2, "normal")
  _ = rules.correct(r102_tsh_6, "high", [record(:equals(:text("R-102")))])
  rules
}

fn expect_no_numbers(forgotten: Rules) {
  var rules = each(copy forgotten, reloaded(forgotten))
  expect not rules.to_json().contains("R-1")
  expect rules.all()[1].is_withdrawn and rules.all()[1].cornerstone == tsh_only(6.0)
  expect rules.all()[1].conditions == [record(:present)]
  expect rules.approved_at(0) == [tsh_only(2.0), tsh_only(6.0)]
  expect rules.forget("record") fails :no_such_feature("record")
}

test "a record number is forgotten in a withdrawn rule's condition too" {
  var rules = numbered_rules()
  expect rules.forget("record") fails :disturbs(approval(r102_tsh_6, "high"))
  rules.withdraw(1, [approval(r102_tsh_6, "normal")])
  rules.forget("record")
  expect_no_numbers(rules)
}

test "a saved file can be cleaned, though only a condition has the number" {
  var rules = Rules.from_json(
    `{"default_outcome":"normal","exceptions":[{"parent":0,"case":{"tsh":6},"outcome":"high",`
      + `"conditions":[{"feature":"record","test":{"equals":"R-102"}}],"is_withdrawn":true}],`
      + `"approvals":[{"case":{"tsh":2},"outcome":"normal"},{"case":{"tsh":6},"outcome":"normal"}]}`
  )
  expect rules.all()[1].conditions == [record(:equals(:text("R-102")))]
  rules.forget("record")
  expect_no_numbers(rules)
}

test "it's refused while a rule that isn't withdrawn holds a value, and shows the oldest" {
  var rules = numbered_rules()
  conditions = [tsh(:below(0.4)), record(:differs(:text("R-101"))), record(:equals(:text("R-103")))]
  _ = rules.correct(r103_tsh_0_1, "low", conditions)
  rules.take_back(r102_tsh_6)
  rules.take_back(r103_tsh_0_1)
  saved = rules.to_json()
  expect rules.forget("record") fails :holds_value(1)
  expect rules.to_json() == saved

  rules.amend(1, [tsh(:above(4.5))], [])
  expect rules.forget("record") fails :holds_value(2)
  rules.withdraw(2, [])
  rules.forget("record")
  expect rules.all()[2].conditions == [tsh(:below(0.4)), record(:present), record(:present)]
  expect not rules.to_json().contains("R-1")
}

test "a rule that only asks for the feature to be present keeps its conditions" {
  var rules = numbered_rules()
  rules.take_back(r102_tsh_6)
  rules.amend(1, [tsh(:above(4.5)), record(:present)], [])
  rules.forget("record")
  expect rules.all()[1].conditions == [tsh(:above(4.5)), record(:present)]
  expect rules.judge(r102_tsh_6) == "high"
  expect rules.forget("record") fails :no_such_feature("record")
}

test "every comparison holds a value, even of a feature that no stored case has" {
  test: Test = each(
    :equals(:flag(true)),
    :differs(:number(1.0)),
    :below(1.0),
    :at_most(1.0),
    :at_least(1.0),
    :above(1.0),
  )
  var rules = numbered_rules()
  rules.take_back(r102_tsh_6)
  rules.amend(1, [Condition("ward", :missing), Condition("ward", test)], [])
  expect rules.forget("ward") fails :holds_value(1)
  rules.withdraw(1, [])
  rules.forget("ward")
  expect rules.all()[1].conditions == [Condition("ward", :missing), Condition("ward", :present)]
}

test "only the exact name is forgotten, and one that just looks like it prints differently" {
  marked = Case.of([("\u{feff}record", :text("R-104")), ("tsh", :number(3.0))])
  var rules = Rules("normal")
  rules.approve(r101_tsh_2, "normal")
  rules.approve(marked, "normal")
  rules.forget("record")
  expect reloaded(rules).approved_at(0) == [tsh_only(2.0), marked]
  expect rules.to_json().contains("\"\u{feff}record\":\"R-104\"")
  expect "{rules.approved_at(0)[1]}" == `("\ufeffrecord" = "R-104", tsh = 3)`

  rules.forget("\u{feff}record")
  expect not rules.to_json().contains("R-1")
}

test "a value in a rule that's beneath a withdrawn one is forgotten" {
  var rules = Rules("normal")
  urgent = patient("R-104", tsh_only(9.0))
  expect rules.correct(r102_tsh_6, "high", [tsh(:above(4.5))]) == 1
  expect rules.correct(urgent, "urgent", [record(:equals(:text("R-104")))]) == 2
  expect rules.all()[2].parent == 1
  rules.take_back(urgent)
  expect rules.forget("record") fails :holds_value(2)

  rules.withdraw(1, [approval(r102_tsh_6, "normal")])
  rules.forget("record")
  expect rules.all()[1].conditions == [tsh(:above(4.5))]
  expect rules.all()[2].conditions == [record(:present)]
  expect rules.all()[2].cornerstone == tsh_only(9.0)
  expect not rules.to_json().contains("R-1")
}
