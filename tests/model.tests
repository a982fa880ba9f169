// Compares the package with a slow model of the spec, which calls none of the package's logic.

import random
import ripple { Approval, Case, Condition, Refusal, Rules, Test, Value }

// A rule is known by the ids on the way to it, and all approved cases are in one list.
data ModelRule { above: List<Int>, conditions: List<Condition>, outcome: Text }
data Model { rules: List<ModelRule>, approvals: List<Approval> = [] }

fn is_true(condition: Condition, case: Case) -> Bool {
  match (condition.test, case.features.get(condition.feature)) {
    (:missing, none) | (:present, some(_)) => true
    (:equals(wanted), some(value)) => value == wanted
    (:differs(unwanted), some(value)) => value != unwanted
    (:below(limit), some(:number(number))) => limit > number
    (:at_most(limit), some(:number(number))) => not (number > limit)
    (:at_least(limit), some(:number(number))) => not (limit > number)
    (:above(limit), some(:number(number))) => limit < number
    else => false
  }
}

fn Model.path(self, case: Case) -> List<Int> {
  var path = List<Int>()
  for id, rule in @rules {
    if rule.above == path and rule.conditions.all(each => is_true(each, case)) { path.push(id) }
  }

  path
}

fn Model.spot(self, case: Case) -> Int { @path(case).last() else panic("rule 0 always applies") }
fn Model.judge(self, case: Case) -> Text { @rules[@spot(case)].outcome }

fn Model.check_conflict(self, case: Case, outcome: Str) {
  for approval in @approvals {
    if approval.case == case and approval.outcome != outcome { fail Refusal.conflict(approval) }
  }
}

fn Model.approve(edit self, case: Case, outcome: Str) {
  @check_conflict(case, outcome)
  if @judge(case) != outcome { fail Refusal.misjudged(@judge(case)) }
  @approvals.push_unique(Approval { case, outcome })
}

// Tries the exception on a copy, and judges every approved case again.
fn Model.correct(edit self, case: Case, outcome: Str, conditions: [Condition]) {
  @check_conflict(case, outcome)
  if @judge(case) == outcome { fail Refusal.already_right }
  if conditions.is_empty() { fail Refusal.no_conditions }
  for condition in conditions {
    if not is_true(condition, case) { fail Refusal.not_met(condition) }
  }

  var trial = copy self
  trial.rules.push(ModelRule { above: @path(case), conditions, outcome })
  for approval in @approvals {
    if trial.judge(approval.case) != approval.outcome { fail Refusal.disturbs(approval) }
  }

  trial.approvals.push(Approval { case, outcome })
  self = trial
}

// The world is small, so that cases are often identical and numbers often tie.
const names: List<Text> = ["a", "b", "c"]
const outcomes: List<Text> = ["red", "green", "blue"]
const values: List<Value> = [:number(-0.0), :number(0.0), :number(1.0), :text("1"), :flag(true)]

fn draw_case(edit rng: random.Rng) -> Case {
  var order = copy names, case = Case { features: Map() }
  rng.shuffle(edit order)
  for name in order {
    if values.get(rng.below(values.size + 1)) is some(value) { case.features[name] = value }
  }

  case
}

fn draw_condition(edit rng: random.Rng) -> Condition {
  value = values[rng.below(values.size)]
  limit = F64(rng.below(2))
  tests: List<Test> = [
    :equals(value),
    :differs(value),
    :present,
    :missing,
    :below(limit),
    :at_most(limit),
    :at_least(limit),
    :above(limit),
  ]
  Condition(names[rng.below(names.size)], tests[rng.below(tests.size)])
}

fn refusal_of(action: fn() fails Refusal) -> Refusal? {
  action() catch refusal { return refusal }
  none
}

// Checks the offers for a case, and returns their conditions.
fn checked_offers(rules: Rules, model: Model, case: Case, outcome: Str) -> List<Condition> {
  offers = rules.offers(case, outcome) catch _ {
    expect model.judge(case) == outcome or model.approvals.any(approval => approval.case == case)
    return []
  }

  others = model.approvals.filter(approval => model.spot(approval.case) == model.spot(case))
  for offer in offers {
    expect is_true(offer.condition, case)
    expect offer.rules_out == others.count(other => not is_true(offer.condition, other.case))
    expect offer.rules_out > 0 or others.is_empty()
    expect offer.is_enough == (offer.rules_out == others.size)
    expect offers.count(other => other.condition == offer.condition) == 1
  }

  // Every feature in which an approved case differs is offered against that case.
  for other in others {
    for name in names {
      expect other.case.features.get(name) == case.features.get(name)
        or offers.any(
          offer => offer.condition.feature == name and not is_true(offer.condition, other.case)
        )
    }
  }

  expect offers.map(offer => -offer.rules_out).is_sorted()
  offers.map(offer => offer.condition)
}

fn take_step(edit rules: Rules, edit model: Model, edit rng: random.Rng) {
  case = draw_case(edit rng)
  outcome = outcomes[rng.below(outcomes.size)]
  before = copy rules
  var refusal: Refusal? = none
  if rng.below(2) == 0 {
    refusal = refusal_of(() => rules.approve(case, outcome))
    expect refusal == refusal_of(() => model.approve(case, outcome))
  } else {
    var conditions = checked_offers(rules, model, case, outcome)
    conditions.retain(_ => rng.below(3) > 0)
    if rng.below(3) == 0 { conditions.push(draw_condition(edit rng)) }
    refusal = refusal_of(() => _ = rules.correct(case, outcome, conditions))
    expect refusal == refusal_of(() => model.correct(case, outcome, conditions))
  }

  expect if refusal is none { rules.judge(case) == outcome } else { rules == before }
}

test "a session of approvals and corrections agrees with the model" {
  var rng = random.new(each(0..40))
  var rules = Rules("red")
  var model = Model { rules: [ModelRule { above: [], conditions: [], outcome: "red" }] }
  for _ in 0..150 {
    take_step(edit rules, edit model, edit rng)
    expect model.approvals.all(approval => rules.judge(approval.case) == approval.outcome)
    unseen = draw_case(edit rng)
    expect rules.judge(unseen) == model.judge(unseen)
    expect rules.explain(unseen).map(id => Int(id)) == model.path(unseen)
  }

  expect Rules.from_json(rules.to_json()) == rules
  expect rules.all().size == model.rules.size and model.rules.size > 5
  for id in 0..model.rules.size {
    at_rule = model.approvals.filter(approval => model.spot(approval.case) == id)
    expect rules.approved_at(id) == at_rule.map(approval => approval.case)
  }
}
