import ripple { Case, Refusal, Rule }
import ./labs {
  approval, change, is_treated, lab, lab_rules, reloaded, treated_4_3, treated_7, treated_9, tsh,
  untreated_2, untreated_4_2, untreated_5, untreated_6,
}

test "a preview lists the approved cases whose outcome would change, oldest first" {
  rules = lab_rules()
  expect rules.preview_amendment(1, [tsh(:above(4.0))])
    == [change(untreated_4_2, "normal", "high"), change(treated_4_3, "recheck", "raise dose")]
  expect rules.preview_amendment(1, [tsh(:above(6.5))])
    == [change(untreated_6, "high", "recheck"), change(untreated_5, "high", "recheck")]
  expect rules.preview_amendment(1, [tsh(:above(4.5))]) == []
}

test "an amendment is accepted only with consent to exactly its changes" {
  var rules = lab_rules()
  lower = [tsh(:above(4.0))]
  consent = rules.preview_amendment(1, lower).map(each => each.consent())
  expect rules.amend(1, lower, []) fails Refusal.disturbs(approval(untreated_4_2, "normal"))
  mistaken = [approval(untreated_4_2, "high"), approval(treated_4_3, "high")]
  expect rules.amend(1, lower, mistaken) fails Refusal.disturbs(approval(treated_4_3, "recheck"))
  extra = approval(untreated_2, "high")
  expect rules.amend(1, lower, consent + [extra]) fails Refusal.not_a_change(extra)
  expect rules == lab_rules()

  rules.amend(1, lower, consent)
  expect rules.all()[1] == Rule { ..lab_rules().all()[1], conditions: lower }
  expect rules.approved_at(1) == [untreated_4_2, untreated_6, untreated_5]
    and rules.approved_at(2) == [treated_7, treated_4_3]
  expect rules.approved_at(3).is_empty()
  expect rules.approve(untreated_4_2, "normal") fails Refusal.conflict(
    approval(untreated_4_2, "high")
  )
}

test "a case keeps its place when it moves, and a rule keeps the case that prompted it" {
  var rules = lab_rules()
  rules.amend(
    1,
    [tsh(:above(6.5))],
    [untreated_5, untreated_6, untreated_5].map(case => approval(case, "recheck")),
  )
  if each(false, true) { rules = reloaded(rules) }
  expect rules.approved_at(3) == [untreated_6, treated_4_3, untreated_5]
    and rules.approved_at(1).is_empty()
  expect rules.all()[1].cornerstone == untreated_6

  // Corrections protect the cases where they are now.
  expect rules.correct(lab(5.5, false), "odd", [tsh(:above(4.9))]) fails Refusal.disturbs(
    approval(untreated_6, "recheck")
  )
  expect rules.correct(lab(7.0, false), "odd", [tsh(:above(4.9))]) == 5
}

test "a case that moves but keeps its outcome needs no consent, and can't be listed" {
  var rules = lab_rules()
  rules.take_back(treated_7)
  unchanged = approval(treated_9, "high")
  expect rules.amend(2, [tsh(:below(0.0))], [unchanged]) fails Refusal.not_a_change(unchanged)
  rules.amend(2, [tsh(:below(0.0))], [])
  expect rules.approved_at(1) == [untreated_6, treated_9, untreated_5]
}

test "of several listed changes that wouldn't be made, the first is shown" {
  var rules = lab_rules()
  extra = each(
    approval(untreated_4_2, "low"),
    approval(untreated_4_2, "normal"),
    approval(lab(4.1, false), "high"),
  )
  consent = [
    extra,
    approval(treated_4_3, "raise dose"),
    approval(untreated_2, "high"),
    approval(untreated_4_2, "high"),
  ]
  expect rules.amend(1, [tsh(:above(4.0))], consent) fails Refusal.not_a_change(extra)
}

test "consent can name an identical case, and the approved one is kept as it was" {
  var rules = lab_rules()
  same = Case.of([("treated", :flag(false)), ("tsh", :number(4.2))])
  rules.amend(3, [tsh(:above(4.0))], [approval(same, "recheck")])
  expect "{rules.approved_at(3)[0]}" == "{untreated_4_2}"
}

test "an amended rule keeps its place, so it takes no case from an older one beside it" {
  var rules = lab_rules()
  rules.amend(3, [is_treated()], [])
  expect rules.explain(treated_7) == [0, 1, 2] and rules.explain(lab(1.0, true)) == [0, 3]
}

test "an amendment or its preview is refused for its id, and then for having no conditions" {
  var rules = lab_rules()
  (id, refusal) = each(
    (0, Refusal.default_rule),
    (-1, Refusal.no_such_rule(-1)),
    (5, Refusal.no_such_rule(5)),
    (9, Refusal.no_such_rule(9)),
  )
  expect rules.preview_amendment(id, [tsh(:present)]) fails refusal
  expect rules.preview_amendment(id, []) fails refusal
  expect rules.amend(id, [tsh(:present)], []) fails refusal
  expect rules.amend(id, [], []) fails refusal
  expect rules.preview_amendment(1, []) fails :no_conditions
  expect rules.amend(1, [], [approval(untreated_2, "high")]) fails :no_conditions
  expect rules == lab_rules()
}

expect "{Refusal.not_a_change(approval(untreated_2, "high"))}"
  == "that wouldn't change (tsh = 2, treated = false) to high"

expect "{Refusal.default_rule}" == "the default rule can't be amended or withdrawn"
expect "{Refusal.no_such_rule(9)}" == "there's no rule 9"
