import ripple { Case, Condition, Offer, Refusal, Rules }
import ./labs {
  is_treated, lab_rules, reloaded, treated_7, treated_9, tsh, untreated_2, untreated_4_2,
}

test "a case that's taken back can be approved again as the newest, or corrected" {
  var rules = lab_rules()
  rules.take_back(untreated_2)
  expect rules.judge(untreated_2) == "normal" and rules.approved_at(0) == [untreated_4_2]
  expect rules.all() == lab_rules().all()
  expect rules.take_back(untreated_2) fails :not_approved
  rules.approve(untreated_2, "normal")
  expect rules.approved_at(0) == [untreated_4_2, untreated_2]
  rules.take_back(untreated_4_2)
  expect rules.correct(untreated_4_2, "high", [tsh(:at_least(4.2))]) == 5
}

test "a rule still shows the case that prompted it, which no longer protects anything" {
  var rules = lab_rules()
  rules.take_back(treated_7)
  rules = reloaded(rules)
  expect rules.all()[2].cornerstone == treated_7 and rules.approved_at(2).is_empty()
  expect rules.judge(treated_7) == "raise dose"
  expect rules.offers(treated_7, "normal")
    == [tsh(:at_least(7.0)), tsh(:at_most(7.0)), is_treated()].map(condition => Offer {
      condition,
      rules_out: 0,
      is_enough: true,
    })

  expect rules.correct(treated_7, "normal", [is_treated()]) == 5
  expect rules.all()[5].parent == 2 and rules.judge(treated_9) == "high"
  expect reloaded(rules) == rules
}

test "an identical case takes the approval back" {
  var rules = lab_rules()
  rules.take_back(Case.of([("treated", :flag(false)), ("tsh", :number(2.0))]))
  expect rules.approved_at(0) == [untreated_4_2]
}

test "a case with no features has no offers at any rule with no approved case" {
  blank = Case.of([])
  var rules = Rules("normal")
  _ = rules.correct(blank, "unknown", [tsh(:missing)])
  rules.take_back(blank)
  expect rules.offers(blank, "lost") == []
  expect rules.correct(blank, "lost", [Condition("treated", :missing)]) == 2
}

expect "{Refusal.not_approved}" == "the case isn't approved"
