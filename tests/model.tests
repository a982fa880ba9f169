// Compares the package with a slow model of the spec, which calls none of the package's logic.

import random
import ripple { Approval, Case, Change, Condition, Offer, Refusal, Rules, Test, Value }
import /test/support/refusals { refusal_of }

// A rule is known by the ids on the way to it, and all approved cases are in one list.
data ModelRule {
  above: List<Int>,
  conditions: List<Condition>,
  outcome: Text,
  cornerstone: Case? = none,
  is_withdrawn: Bool = false,
}

data Model { rules: List<ModelRule>, approvals: List<Approval> = [] }

fn is_true(condition: Condition, case: Case) -> Bool {
  match (condition.test, case.features.get(condition.feature)) {
    (:missing, none) | (:present, some(_)) => true
    (:equals(wanted), some(value)) => value == wanted
    (:differs(unwanted), some(value)) => value != unwanted
    (:below(limit), some(:number(number))) => limit > number
    (:at_most(limit), some(:number(number))) => not (number > limit)
    (:at_least(limit), some(:number(number))) => not (limit > number)
    (:above(limit), some(:number(number))) => limit < number
    else => false
  }
}

fn Model.path(self, case: Case) -> List<Int> {
  var path = List<Int>()
  for id, rule in @rules {
    if rule.is_withdrawn { continue }
    if rule.above == path and rule.conditions.all(each => is_true(each, case)) { path.push(id) }
  }

  path
}

fn Model.spot(self, case: Case) -> Int { @path(case).last() else panic("rule 0 always applies") }
fn Model.judge(self, case: Case) -> Text { @rules[@spot(case)].outcome }

fn Model.check_conflict(self, case: Case, outcome: Str) {
  for approval in @approvals {
    if approval.case == case and approval.outcome != outcome { fail Refusal.conflict(approval) }
  }
}

fn Model.approve(edit self, case: Case, outcome: Str) {
  @check_conflict(case, outcome)
  if @judge(case) != outcome { fail Refusal.misjudged(@judge(case)) }
  @approvals.push_unique(Approval { case, outcome })
}

fn Model.take_back(edit self, case: Case) {
  if not @approvals.any(approval => approval.case == case) { fail Refusal.not_approved }
  @approvals.retain(approval => approval.case != case)
}

// Tries the exception on a copy, and judges every approved case again.
fn Model.correct(edit self, case: Case, outcome: Str, conditions: [Condition]) {
  @check_conflict(case, outcome)
  if @judge(case) == outcome { fail Refusal.already_right }
  if conditions.is_empty() { fail Refusal.no_conditions }
  for condition in conditions {
    if not is_true(condition, case) { fail Refusal.not_met(condition) }
  }

  var trial = copy self
  trial.rules.push(ModelRule { above: @path(case), conditions, outcome, cornerstone: case })
  for approval in @approvals {
    if trial.judge(approval.case) != approval.outcome { fail Refusal.disturbs(approval) }
  }

  trial.approvals.push(Approval { case, outcome })
  self = trial
}

type Revision = amend(Int, List<Condition>) | withdraw(Int)

// Returns a copy with the rule changed, and the approvals as they were.
fn Model.revised(self, revision: Revision) -> Model {
  id = match revision {
    :amend(id, _) | :withdraw(id) => id
  }

  if id == 0 { fail Refusal.default_rule }
  rule = @rules.get(id) else fail Refusal.no_such_rule(id)
  if rule.is_withdrawn { fail Refusal.withdrawn(id) }

  var trial = copy self
  match revision {
    :amend(_, []) => fail Refusal.no_conditions
    :amend(_, conditions) => trial.rules[id].conditions = conditions
    :withdraw(_) => for other, edit each in trial.rules {
      if other == id or each.above.has(id) { each.is_withdrawn = true }
    }
  }

  trial
}

fn Model.preview(self, revision: Revision) -> List<Change> {
  trial = @revised(revision)
  @approvals
    .filter(approval => trial.judge(approval.case) != approval.outcome)
    .map(approval => Change {
      case: approval.case,
      approved_outcome: approval.outcome,
      new_outcome: trial.judge(approval.case),
    })
}

fn Model.revise(edit self, revision: Revision, consent: [Approval]) {
  var trial = @revised(revision), made = List<Approval>()
  for at, approval in @approvals {
    now = Approval { case: approval.case, outcome: trial.judge(approval.case) }
    if now == approval { continue }
    if not consent.has(now) { fail Refusal.disturbs(approval) }
    trial.approvals[at] = now
    made.push(now)
  }

  for listed in consent {
    if not made.has(listed) { fail Refusal.not_a_change(listed) }
  }

  self = trial
}

fn without(case: Case, name: Str) -> Case {
  var shorter = Case { features: Map() }
  for other, value in case.features {
    if other != name { shorter.features[other] = value }
  }

  shorter
}

fn has_value(condition: Condition, name: Str) -> Bool {
  condition.feature == name and condition.test != :present and condition.test != :missing
}

fn Model.forget(edit self, name: Str) {
  stored = @approvals.map(approval => approval.case) + @rules.filter_map(rule => rule.cornerstone)
  conditions = @rules.flat_map(rule => rule.conditions)
  if not stored.any(case => case.features.has(name))
      and not conditions.any(each => has_value(each, name)) {
    fail Refusal.no_such_feature(name)
  }

  var approvals = List<Approval>()
  for approval in @approvals {
    case = without(approval.case, name)
    if @judge(case) != approval.outcome { fail Refusal.disturbs(approval) }
    approvals.push_unique(Approval { case, outcome: approval.outcome })
  }

  for id, rule in @rules {
    if rule.is_withdrawn { continue }
    if rule.conditions.any(each => has_value(each, name)) { fail Refusal.holds_value(id) }
  }

  @approvals = approvals
  for edit rule in @rules {
    rule.cornerstone = rule.cornerstone.map(case => without(case, name))
    for edit each in rule.conditions {
      if has_value(each, name) { each = Condition(name, :present) }
    }
  }
}

// Lists the candidates in the order that NOTES.md gives for ties, and takes the best first.
fn Model.offers(self, case: Case, outcome: Str) -> List<Offer> {
  @check_conflict(case, outcome)
  if @judge(case) == outcome { fail Refusal.already_right }

  others = @approvals.filter(approval => @spot(approval.case) == @spot(case))
  var candidates = List<Condition>()
  for name, value in case.features {
    tests: List<Test> = match value {
      :number(number) => [:at_least(number), :at_most(number)]
      else => [:equals(value)]
    }

    for test in tests { candidates.push(Condition(name, test)) }
  }

  for other in others {
    for name, _ in other.case.features {
      if not case.features.has(name) { candidates.push_unique(Condition(name, :missing)) }
    }
  }

  var offers = List<Offer>()
  for rules_out in reverse min(1, others.size)..=others.size {
    for condition in candidates {
      if others.count(other => not is_true(condition, other.case)) == rules_out {
        offers.push(Offer { condition, rules_out, is_enough: rules_out == others.size })
      }
    }
  }

  offers
}

// Sorting by the ids on the way to each rule puts it after its parent and its older siblings.
fn Model.outline(self) -> Text {
  var lines = List<(List<Int>, Text)>()
  for id, rule in @rules {
    if rule.is_withdrawn { continue }
    conditions = rule.conditions.map(condition => "{condition}").join(" and ")
    start = if id == 0 { "by default" } else { "if {conditions} then" }
    var path = copy rule.above
    path.push(id)
    lines.push((path, "{"  ".repeat(rule.above.size)}{id}: {start} {rule.outcome}"))
  }

  lines.sorted().map(line => line.1).join("\n")
}

// The world is small, so that cases are often identical and numbers often tie.
const names: List<Text> = ["a", "b", "c"]
const outcomes: List<Text> = ["red", "green", "blue"]
const values: List<Value> = [:number(-0.0), :number(0.0), :number(1.0), :text("1"), :flag(true)]

fn draw_case(edit rng: random.Rng) -> Case {
  var order = copy names, case = Case { features: Map() }
  rng.shuffle(edit order)
  for name in order {
    if values.get(rng.below(values.size + 1)) is some(value) { case.features[name] = value }
  }

  case
}

fn draw_condition(edit rng: random.Rng) -> Condition {
  value = values[rng.below(values.size)]
  limit = F64(rng.below(2))
  tests: List<Test> = [
    :equals(value),
    :differs(value),
    :present,
    :missing,
    :below(limit),
    :at_most(limit),
    :at_least(limit),
    :above(limit),
  ]
  Condition(names[rng.below(names.size)], tests[rng.below(tests.size)])
}

// Checks the offers for a case, and returns their conditions.
fn checked_offers(rules: Rules, model: Model, case: Case, outcome: Str) -> List<Condition> {
  offers = rules.offers(case, outcome) catch refusal {
    expect model.offers(case, outcome) fails refusal
    return []
  }

  expect offers == model.offers(case, outcome)
  others = model.approvals.filter(approval => model.spot(approval.case) == model.spot(case))
  for offer in offers {
    expect is_true(offer.condition, case)
    expect offer.rules_out == others.count(other => not is_true(offer.condition, other.case))
    expect offer.rules_out > 0 or others.is_empty()
    expect offer.is_enough == (offer.rules_out == others.size)
    expect offers.count(other => other.condition == offer.condition) == 1
  }

  // Every feature in which an approved case differs is offered against that case.
  for other in others {
    for name in names {
      expect other.case.features.get(name) == case.features.get(name)
        or offers.any(
          offer => offer.condition.feature == name and not is_true(offer.condition, other.case)
        )
    }
  }

  expect offers.map(offer => -offer.rules_out).is_sorted()
  offers.map(offer => offer.condition)
}

fn teach(edit rules: Rules, edit model: Model, edit rng: random.Rng) {
  case = draw_case(edit rng)
  outcome = outcomes[rng.below(outcomes.size)]
  before = copy rules
  var refusal: Refusal? = none
  if rng.below(2) == 0 {
    refusal = refusal_of(() => rules.approve(case, outcome))
    expect refusal == refusal_of(() => model.approve(case, outcome))
  } else {
    var conditions = checked_offers(rules, model, case, outcome)
    conditions.retain(_ => rng.below(3) > 0)
    if rng.below(3) == 0 { conditions.push(draw_condition(edit rng)) }
    refusal = refusal_of(() => _ = rules.correct(case, outcome, conditions))
    expect refusal == refusal_of(() => model.correct(case, outcome, conditions))
  }

  expect if refusal is none { rules.judge(case) == outcome } else { rules == before }
}

// Usually returns an approved case, with its features in another order.
fn draw_approved(model: Model, edit rng: random.Rng) -> Case {
  approval =
    model.approvals.get(rng.below(model.approvals.size + 1)) else return draw_case(edit rng)
  Case.of(approval.case.features.map((name, value) => (name[..], value)).reversed())
}

fn take_back(edit rules: Rules, edit model: Model, edit rng: random.Rng) {
  case = draw_approved(model, edit rng)
  before = copy rules
  refusal = refusal_of(() => rules.take_back(case))
  expect refusal == refusal_of(() => model.take_back(case))
  expect if refusal is none { rules.all() == before.all() } else { rules == before }
}

fn draw_revision(model: Model, edit rng: random.Rng) -> Revision {
  id = rng.below(model.rules.size + 2) - 1
  if rng.below(4) == 0 { return :withdraw(id) }
  var conditions = List<Condition>()
  for _ in 0..[0, 1, 1, 1, 2, 2][rng.below(6)] { conditions.push(draw_condition(edit rng)) }

  :amend(id, conditions)
}

// Shuffles the consent to some changes, and sometimes repeats one, drops one or adds others.
fn draw_consent(changes: [Change], model: Model, edit rng: random.Rng) -> List<Approval> {
  var consent = changes.map(change => Approval { case: change.case, outcome: change.new_outcome })
  if rng.below(2) == 0 and consent.first() is some(first) { consent.push(Approval { ..first }) }
  rng.shuffle(edit consent)
  if rng.below(5) == 0 { _ = consent.pop() }
  while rng.below(4) == 0 {
    outcome = outcomes[rng.below(outcomes.size)]
    consent.push(Approval { case: draw_approved(model, edit rng), outcome })
  }

  rng.shuffle(edit consent)
  consent
}

fn make_revision(edit rules: Rules, revision: Revision, consent: [Approval]) fails Refusal {
  match revision {
    :amend(id, conditions) => rules.amend(id, conditions, consent)
    :withdraw(id) => rules.withdraw(id, consent)
  }
}

fn revise(edit rules: Rules, edit model: Model, edit rng: random.Rng) {
  revision = draw_revision(model, edit rng)
  var changes = List<Change>(), expected = List<Change>()
  preview_refusal = refusal_of(() => changes = match revision {
    :amend(id, conditions) => rules.preview_amendment(id, conditions)
    :withdraw(id) => rules.preview_withdrawal(id)
  })

  expect preview_refusal == refusal_of(() => expected = model.preview(revision))
  expect changes == expected

  consent = draw_consent(changes, model, edit rng)
  before = copy rules
  refusal = refusal_of(() => make_revision(edit rules, revision, consent))
  expect refusal == refusal_of(() => model.revise(revision, consent))
  expect refusal is none or rules == before
  expect_same_rules(rules, model)
}

// Tries to forget a feature. The expert often takes back the case or changes the rule that's in the
// way and tries again, or it would seldom be accepted once a few rules test that feature.
fn forget(edit rules: Rules, edit model: Model, edit rng: random.Rng) {
  name = names[rng.below(names.size)]
  loop {
    before = copy rules
    refusal = refusal_of(() => rules.forget(name))
    expect refusal == refusal_of(() => model.forget(name))
    expect refusal is none or rules == before
    expect_same_rules(rules, model)
    if refusal is none { expect_no_value_is_saved(rules, name) }

    if rng.below(16) == 0 { return }
    match refusal {
      some(:disturbs(shown)) => {
        rules.take_back(shown.case)
        model.take_back(shown.case)
      }
      some(:holds_value(id)) => {
        conditions = [draw_condition(edit rng)]
        revision: Revision = if rng.below(4) == 0 { :withdraw(id) } else { :amend(id, conditions) }
        consent = model.preview(revision).map(change => change.consent())
        make_revision(edit rules, revision, consent)
        model.revise(revision, consent)
      }
      else => return
    }
  }
}

// In the saved text a value follows its feature's name, or is inside a condition's test.
fn expect_no_value_is_saved(rules: Rules, name: Str) {
  saved = rules.to_json()
  expect not saved.contains("\"{name}\":")
  expect not saved.contains("\"{name}\",\"test\":\{")
}

// Cases are compared as they're printed, since `==` ignores the order of their features.
fn expect_same_rules(rules: Rules, model: Model) {
  expect "{rules}" == model.outline()
  expect rules.all().size == model.rules.size
  spots = model.approvals.map(approval => (model.spot(approval.case), approval.case))
  for id, rule in model.rules {
    expect rules.all()[id].is_withdrawn == rule.is_withdrawn
    expect rules.all()[id].conditions == rule.conditions
    expect rules.all()[id].cornerstone.map(case => "{case}")
      == rule.cornerstone.map(case => "{case}")
    approved = spots.filter(each => each.0 == id).map(each => each.1)
    expect rules.approved_at(id) == approved and "{rules.approved_at(id)}" == "{approved}"
  }
}

// Takes the same steps in the package and in the model, and returns how many rules they grew.
fn compare_session(
  seed: u64,
  step_count: Size,
  reloads: Bool,
  changes_mind: Bool = false,
  forgets: Bool = false,
) -> Size {
  var rng = random.new(seed)
  var rules = Rules("red")
  var model = Model { rules: [ModelRule { above: [], conditions: [], outcome: "red" }] }
  for _ in 0..step_count {
    teach(edit rules, edit model, edit rng)
    if changes_mind and rng.below(6) == 0 { take_back(edit rules, edit model, edit rng) }
    if changes_mind and rng.below(4) == 0 { revise(edit rules, edit model, edit rng) }
    if forgets and rng.below(12) == 0 { forget(edit rules, edit model, edit rng) }
    if reloads { rules = Rules.from_json(rules.to_json()) }
    expect model.approvals.all(approval => rules.judge(approval.case) == approval.outcome)
    unseen = draw_case(edit rng)
    expect rules.judge(unseen) == model.judge(unseen)
    expect rules.explain(unseen).map(id => Int(id)) == model.path(unseen)
  }

  expect Rules.from_json(rules.to_json()) == rules
  expect_same_rules(rules, model)
  model.rules.size
}

test "a session of approvals and corrections agrees with the model" {
  expect compare_session(u64(each(0..40)), 150, reloads: false) > 5
}

test "so does one in which the expert changes their mind" {
  expect compare_session(u64(each(0..40)), 150, reloads: false, changes_mind: true) > 5
}

test "so does one in which they also forget features" {
  seed = u64(each(0..40))
  expect compare_session(seed, 150, reloads: false, changes_mind: true, forgets: true) > 5
}

// `==` ignores the order of a case's features, which the offers go by, so reading back equal rules
// isn't enough.
test "a session that's saved and loaded after each step agrees with the model" (seed: u64) {
  _ = compare_session(seed, 25, reloads: true, changes_mind: each(false, true))
}

test "so does one that forgets features between saves" (seed: u64) {
  _ = compare_session(seed, 25, reloads: true, changes_mind: true, forgets: true)
}
