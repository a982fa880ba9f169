import ripple { Inconsistent, Refusal, Rules }
import ./labs {
  approval, change, lab, lab_rules, reloaded, treated_4_3, treated_7, treated_9, tsh, untreated_5,
  untreated_6,
}

fn without_rule_2() -> Rules {
  var rules = lab_rules()
  rules.withdraw(2, [approval(treated_7, "high")])
  rules
}

test "a withdrawn rule and all beneath it stop applying, and keep their ids" {
  expect lab_rules().preview_withdrawal(2) == [change(treated_7, "raise dose", "high")]
  var rules = without_rule_2()
  expect rules.all().map(rule => rule.is_withdrawn) == [false, false, true, false, true]
  expect rules.approved_at(1) == [untreated_6, treated_7, treated_9, untreated_5]
    and rules.explain(treated_9) == [0, 1]
  expect rules.correct(lab(8.0, false), "urgent", [tsh(:at_least(8.0))]) fails Refusal.disturbs(
    approval(treated_9, "high")
  )

  rules = reloaded(rules)
  expect rules == without_rule_2()
  expect rules.correct(lab(50.0, false), "urgent", [tsh(:at_least(50.0))]) == 5
}

test "a withdrawn rule is left out of the outline, and is marked if it's printed by itself" {
  rules = without_rule_2()
  expect "{rules}" == """
    0: by default normal
      1: if tsh > 4.5 then high
      3: if tsh >= 4.3 then recheck
    """
  expect "{rules.all()[2]}" == "withdrawn: if treated = true then raise dose"
}

test "a case that was taken back needs no consent, and isn't approved again" {
  var rules = lab_rules()
  rules.take_back(treated_9)
  rules.withdraw(4, [])
  expect rules.judge(treated_9) == "raise dose"
  expect rules.take_back(treated_9) fails :not_approved
  expect rules.withdraw(4, []) fails :withdrawn(4)
  expect rules.amend(4, [tsh(:present)], []) fails :withdrawn(4)
}

test "the id can't be the default's, a withdrawn rule's or no rule's" {
  var rules = without_rule_2()
  (id, refusal) = each(
    (0, Refusal.default_rule),
    (2, Refusal.withdrawn(2)),
    (4, Refusal.withdrawn(4)),
    (-1, Refusal.no_such_rule(-1)),
    (9, Refusal.no_such_rule(9)),
  )
  expect rules.preview_withdrawal(id) fails refusal
  expect rules.withdraw(id, [approval(untreated_6, "high")]) fails refusal
  expect rules.preview_amendment(id, []) fails refusal
  expect rules.amend(id, [], []) fails refusal
  expect rules == without_rule_2()
}

test "consent to an earlier preview doesn't cover a case that was approved since" {
  var rules = lab_rules()
  preview = rules.preview_withdrawal(3)
  expect preview == [change(treated_4_3, "recheck", "normal")]
  newer = lab(4.4, false)
  rules.approve(newer, "recheck")
  expect rules.withdraw(3, preview.map(each => each.consent())) fails Refusal.disturbs(
    approval(newer, "recheck")
  )
  expect rules.approved_at(3) == [treated_4_3, newer]
}

test "a file that was edited to withdraw a rule can't change an approved outcome" {
  edited = lab_rules().to_json().replace(`"is_withdrawn":false`, `"is_withdrawn":true`)
  expect Rules.from_json(edited) fails Inconsistent {
    case: untreated_6,
    refusal: :misjudged("normal"),
  }
}

test "a file can't have a rule in force beneath a withdrawn one" {
  edited = without_rule_2().to_json().replace(`"is_withdrawn":true}]`, `"is_withdrawn":false}]`)
  expect Rules.from_json(edited) fails Inconsistent { case: treated_9, refusal: :withdrawn(2) }
}

expect "{Refusal.withdrawn(4)}" == "rule 4 has been withdrawn"
