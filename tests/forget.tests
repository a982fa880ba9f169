import ripple { Case, Condition, Offer, Refusal, Rules }
import ./labs {
  approval, change, is_treated, lab, patient, record, reloaded, tsh, tsh_only, untreated_5,
}

const r101_untreated_2: Case = patient("R-101", lab(2.0, false))
const r102_untreated_6: Case = patient("R-102", lab(6.0, false))
const r103_treated_7: Case = patient("R-103", lab(7.0, true))
const r104_untreated_3: Case = patient("R-104", lab(3.0, false))
const r105_untreated_2: Case = patient("R-105", lab(2.0, false))

// Rule 1 is under the default, and 2 is under 1.
fn patient_rules() -> Rules {
  var rules = Rules("normal")
  rules.approve(r101_untreated_2, "normal")
  _ = rules.correct(r102_untreated_6, "high", [tsh(:above(4.5))])
  _ = rules.correct(r103_treated_7, "raise dose", [is_treated()])
  rules.approve(r104_untreated_3, "normal")
  rules.approve(r105_untreated_2, "normal")
  rules.approve(untreated_5, "high")
  rules
}

fn anonymous_rules() -> Rules {
  var rules = patient_rules()
  rules.forget("record")
  rules
}

test "a forgotten feature is gone from every list, and from the saved text" {
  rules = each(anonymous_rules(), reloaded(anonymous_rules()))
  expect rules.approved_at(0) == [lab(2.0, false), lab(3.0, false)]
  expect rules.approved_at(1) == [lab(6.0, false), untreated_5]
  expect rules.approved_at(2) == [lab(7.0, true)]
  expect rules.all().map(rule => rule.cornerstone) == [none, lab(6.0, false), lab(7.0, true)]
  expect "{rules}" == "{patient_rules()}"
  expect not rules.to_json().contains("record") and not rules.to_json().contains("R-1")
}

test "a name that no stored case has is refused" {
  var rules = patient_rules()
  expect rules.forget("Record") fails :no_such_feature("Record")
  expect rules.to_json() == patient_rules().to_json()
  rules.forget("record")
  expect rules.forget("record") fails :no_such_feature("record")
}

test "the case that prompted a rule is shortened, even if it's taken back or the rule withdrawn" {
  var rules = patient_rules()
  rules.take_back(r103_treated_7)
  rules.withdraw(2, [])
  for case in [r101_untreated_2, r102_untreated_6, r104_untreated_3, r105_untreated_2] {
    rules.take_back(case)
  }

  rules.forget("record")
  expect rules.all()[1].cornerstone == lab(6.0, false) and rules.approved_at(1) == [untreated_5]
  expect rules.all()[2].cornerstone == lab(7.0, true) and rules.all()[2].is_withdrawn
}

test "it's the shorter case that can be taken back, and its repeats go with it" {
  var rules = anonymous_rules()
  expect rules.take_back(r101_untreated_2) fails :not_approved
  rules.take_back(lab(2.0, false))
  expect rules.approved_at(0) == [lab(3.0, false)]
}

test "a later case is taken as it's given, and the feature can be forgotten again" {
  var rules = anonymous_rules()
  rules.approve(r101_untreated_2, "normal")
  expect rules.approved_at(0) == [lab(2.0, false), lab(3.0, false), r101_untreated_2]
  rules.forget("record")
  expect rules.approved_at(0) == [lab(2.0, false), lab(3.0, false)]
}

test "previews, offers and refusals go by the shorter cases" {
  var rules = anonymous_rules()
  expect rules.preview_amendment(1, [tsh(:above(1.0))])
    == [change(lab(2.0, false), "normal", "high"), change(lab(3.0, false), "normal", "high")]

  low = lab(0.1, false)
  expect rules.offers(low, "low")
    == [Offer { condition: tsh(:at_most(0.1)), rules_out: 2, is_enough: true }]
  untreated = Condition("treated", :equals(:flag(false)))
  expect rules.correct(low, "low", [untreated]) fails :disturbs(approval(lab(2.0, false), "normal"))
}

test "the other features keep their order, which for repeats is the oldest one's" {
  var rules = Rules("normal")
  rules.approve(r101_untreated_2, "normal")
  rules.approve(Case.of([("treated", :flag(false)), ("tsh", :number(2.0))]), "normal")
  rules.forget("record")
  expect "{rules.approved_at(0)}" == "[(tsh = 2, treated = false)]"
}

test "it's refused if an approved case needs the feature for its outcome, and shows the oldest" {
  var rules = patient_rules()
  expect rules.forget("tsh") fails :disturbs(approval(r102_untreated_6, "high"))
  expect rules.forget("treated") fails :disturbs(approval(r103_treated_7, "raise dose"))
  expect rules.to_json() == patient_rules().to_json()
}

test "it's refused if lacking the feature would give an approved case another outcome" {
  var rules = patient_rules()
  _ = rules.correct(lab(1.0, false), "unlabeled", [record(:missing)])
  expect rules.forget("record") fails :disturbs(approval(r101_untreated_2, "normal"))
}

test "cases with different outcomes can't be made identical" {
  var rules = patient_rules()
  twin = patient("R-106", lab(2.0, false))
  _ = rules.correct(twin, "recheck", [record(:equals(:text("R-106")))])
  expect rules.forget("record") fails :disturbs(approval(twin, "recheck"))

  // Once the case is taken back, its rule's condition still has the number.
  rules.take_back(twin)
  expect rules.forget("record") fails :holds_value(3)
  rules.withdraw(3, [])
  rules.forget("record")
  expect rules.all()[3].conditions == [record(:present)]
  expect rules.all()[3].cornerstone == lab(2.0, false)
  expect rules.forget("record") fails :no_such_feature("record")
  expect reloaded(rules) == rules
}

test "a case that keeps its outcome may move to another rule, and is protected there" {
  var rules = Rules("normal")
  _ = rules.correct(r102_untreated_6, "high", [record(:present), tsh(:at_most(6.0))])
  _ = rules.correct(r103_treated_7, "high", [tsh(:above(4.5))])
  rules.approve(lab(6.0, false), "high")
  rules.forget("record")
  expect rules.approved_at(1).is_empty()
  expect rules.approved_at(2) == [lab(6.0, false), lab(7.0, true)]
  expect rules.correct(untreated_5, "normal", [tsh(:at_most(6.0))]) fails :disturbs(
    approval(lab(6.0, false), "high")
  )
  expect reloaded(rules) == rules
}

test "cases that lose their only feature become one with no features, which is still protected" {
  blank = Case.of([])
  var rules = Rules("normal")
  for number in ["R-101", "R-102"] { rules.approve(patient(number, blank), "normal") }
  rules.forget("record")
  expect rules.to_json()
    == `{"default_outcome":"normal","exceptions":[],"approvals":[{"case":{},"outcome":"normal"}]}`
  expect rules.approved_at(0).map(case => "{case}") == ["()"]
  expect rules.offers(tsh_only(6.0), "high") == [
    Offer { condition: tsh(:at_least(6.0)), rules_out: 1, is_enough: true },
    Offer { condition: tsh(:at_most(6.0)), rules_out: 1, is_enough: true },
  ]
  expect rules.correct(blank, "unknown", [tsh(:missing)]) fails :conflict(approval(blank, "normal"))
}

expect "{Refusal.no_such_feature("Record")}" == "no stored case has the feature Record"

expect "{Refusal.holds_value(2)}"
  == "rule 2 holds a value of that feature, so amend or withdraw it first"
