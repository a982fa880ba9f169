// Checks that every call which judges all of the approved cases stays fast past thousands of
// exceptions that share most of their conditions, whichever conditions the cases fail.

import random
import ripple { Case, Condition, Rules }
import ./support/timing { best_of, time_of }

const case_count = 10_000
const rule_count = 2_500

// What keeps the approved cases from meeting the exceptions.
type Shape =
  | number
  | text
  | two_bounds
  | own_feature
  | shared_condition
  | one_of_two_shared
  | number_with_no_record

fn Shape.exception(self, k: Int) -> List<Condition> {
  n = F64(k)
  own: List<Condition> = match self {
    :number => [Condition("n", :equals(:number(n)))]
    :text => [Condition("code", :equals(:text("code {k}")))]
    :two_bounds => [Condition("n", :at_least(n)), Condition("n", :at_most(n))]
    :own_feature => [Condition("w{k}", :present)]
    :shared_condition | :one_of_two_shared => [Condition("n", :at_most(n))]
    :number_with_no_record => [Condition("n", :equals(:number(n))), Condition("record", :missing)]
  }

  List.filled_by(10 - own.size, column => Condition("f{column}", :equals(:text("same")))) + own
}

fn coded(n: ripple.Number) -> Case {
  var case = Case { features: Map() }
  for column in 0..9 { case.features["f{column}"] = :text("same") }

  case.features["n"] = :number(n)
  case.features["code"] = :text("code {n}")
  case
}

// Its number falls between those of the exceptions.
fn Shape.approved(self, i: Int) -> Case {
  var case = coded(F64(i * 7 % rule_count) + 0.5)
  case.features["i"] = :number(F64(i))
  case.features["record"] = :text("R-{i}")
  if self is :shared_condition { case.features["f8"] = :text("other") }
  if self is :one_of_two_shared { case.features["f{7 + i % 2}"] = :text("other") }
  case
}

// Rule 1 has the cases, and the last rule takes those that get past the others. Each exception has
// its conditions in an order of its own.
fn Shape.rules(self) -> Rules {
  var rules = Rules("usual"), rng = random.new(1)
  _ = rules.correct(@approved(0), "odd", [Condition("record", :present)])
  for i in 1..case_count { rules.approve(@approved(i), "odd") }

  for k in 1..=rule_count {
    var case = coded(F64(k)), conditions = @exception(k)
    case.features["w{k}"] = :flag(true)
    rng.shuffle(edit conditions)
    _ = rules.correct(case, "{k}", conditions)
  }

  _ = rules.correct(Case.of([("i", :number(-1.0))]), "odd", [Condition("i", :present)])
  rules
}

// Returns half of what it takes to ask every rule about every case, going by a twentieth of them.
// The calls take from a tenth to a third of that, whatever the machine.
fn time_limit(rules: Rules) -> Duration {
  spot = if rules.all()[1].is_withdrawn { rule_count + 2 } else { 1 }
  sample = rules.approved_at(spot)[..case_count / 20]
  taken = time_of(
    () => for case in sample {
      if rules.all().count(rule => case.meets_all(rule.conditions)) != 3 {
        panic("a case should meet just the default, rule 1 and the last rule")
      }
    }
  )

  taken * 10
}

// Each round has a fresh limit, since the machine may have become busier.
fn is_fast<E>(rules: Rules, call: fn(edit Rules) fails E) -> Bool fails E {
  overrun = best_of(3, () => {
    var trial = copy rules
    limit = time_limit(rules)
    max(time_of(() => call(edit trial)) - limit, 0s)
  })

  overrun == 0s
}

fn main() -> u8 {
  var code: u8 = 0
  for shape in Shape.all {
    rules = shape.rules()
    var withdrawn = copy rules
    withdrawn.withdraw(1, [])
    saved = withdrawn.to_json()
    nothing = [Condition("i", :missing), Condition("record", :present)]
    results = [
      ("amend", is_fast(rules, (edit trial) => trial.amend(1, nothing, []))),
      ("withdraw", is_fast(rules, (edit trial) => trial.withdraw(1, []))),
      ("load", is_fast(rules, (edit trial) => trial = Rules.from_json(saved))),
      ("forget", is_fast(rules, (edit trial) => trial.forget("record"))),
      ("forget later", is_fast(withdrawn, (edit trial) => trial.forget("record"))),
    ]
    slow = results.filter(each => not each.1).map(each => each.0)
    if not slow.is_empty() {
      Console.print("{shape.name}: too slow to {slow.join(", ")}")
      code = 1
    }
  }

  code
}
