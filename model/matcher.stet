// Finds which rules apply to one case after another, faster than asking each rule does.

import ./cases { Case, Condition, Test, Value, passes }
import ./tree { Rule, RuleId }

// A condition, with the slot of its feature in place of the name.
data Check { slot: Size, test: Test }

// A case's features are looked up once, and not for each condition. Each rule also learns which of
// its conditions the cases tend to fail, and tries those first. So the conditions that thousands of
// exceptions share, and that most cases meet, are seldom tried.
pub type Matcher {
  // A slot for each feature that a rule tests.
  slots: Map<Text, Size>,
  // Each rule's conditions, or none if it's withdrawn.
  checks: List<List<Check>?>,
  // The case's value for each slot.
  values: List<Value?>,
  // The slots that have a value, so that a short case is quick however many slots there are.
  filled: List<Size>,
  rules: ProofOnly<List<Rule>>,
  case: ProofOnly<Case>,
}
  claim @checks.size == @rules.size and @values.size == @slots.size
  claim every id, rule in @rules { are_checks_of(@checks[id], rule, @slots) }
  claim are_numbered(@slots)
  claim every name, slot in @slots { identical(@values[slot], @case.features.get(name)) }
  claim every slot in @filled { slot < @values.size }
  claim every slot, value in @values { value is none or @filled.has(slot) }

pub spec fn Matcher.is_for(self, rules: [Rule]) -> Bool { identical(@rules, rules) }
pub spec fn Matcher.is_on(self, case: Case) -> Bool { identical(@case, case) }

// Whether each feature has a slot of its own.
spec fn are_numbered(slots: Map<Text, Size>) -> Bool {
  every name, slot in slots {
    slot < slots.size and every other, other_slot in slots { other_slot != slot or other == name }
  }
}

// Whether these are the rule's conditions, in any order.
spec fn are_checks_of(found: List<Check>?, rule: Rule, slots: Map<Text, Size>) -> Bool {
  checks = found else return rule.is_withdrawn
  not rule.is_withdrawn
    and (every check in checks {
      any each in rule.conditions { check.stands_for(each, slots) }
    })
    and every each in rule.conditions {
      any check in checks { check.stands_for(each, slots) }
    }
}

spec fn Check.stands_for(self, condition: Condition, slots: Map<Text, Size>) -> Bool {
  slots.get(condition.feature) == @slot and identical(@test, condition.test)
}

pub fn Matcher.new(rules: [Rule]) -> Matcher {
  claim result.is_for(rules)

  slots = slots_for(rules)
  checks = rules.map(rule => if rule.is_withdrawn {
    none
  } else {
    some(rule.conditions.map(condition => Check {
      slot: slots[condition.feature],
      test: condition.test,
    }))
  })

  Matcher {
    values: List.filled(slots.size, none),
    slots,
    checks,
    filled: [],
    rules: proof_only(rules),
    case: proof_only(Case { features: Map() }),
  }
}

fn slots_for(rules: [Rule]) -> Map<Text, Size> {
  claim are_numbered(result)
  claim every rule in rules {
    every each in rule.conditions { result.has(each.feature) }
  }

  var slots = Map<Text, Size>()
  for id, rule in rules {
    for at, condition in rule.conditions {
      invariant every done in rules[..id] {
        every each in done.conditions { slots.has(each.feature) }
      }

      invariant every each in rule.conditions[..at] { slots.has(each.feature) }

      _ = slots.get_or_insert(condition.feature, slots.size)
    }
  }

  slots
}

// Makes this the case that `first_applying` is about.
pub fn Matcher.turn_to(edit self, case: Case) {
  claim @is_on(case) and identical(@rules, old @rules)

  for at, slot in @filled {
    invariant @values.size == @slots.size
    invariant every each, value in @values { value is none or @filled[at..].has(each) }

    @values[slot] = none
  }

  @filled.clear()
  for name, value in case.features {
    invariant @values.size == @slots.size
    invariant every each in @filled { each < @values.size }
    invariant every each, found in @values { found is none or @filled.has(each) }
    invariant every key, each in @slots {
      identical(@values[each], if _rest.has(key) { none } else { case.features.get(key) })
    }

    slot = @slots.get(name) else continue
    @values[slot] = value
    @filled.push(slot)
  }

  @case = proof_only(case)
}

// Returns the first of these rules that applies to the case.
pub fn Matcher.first_applying(edit self, ids: [RuleId]) -> RuleId? {
  proved require every id in ids { id < @rules.size }
  claim identical(@rules, old @rules) and identical(@case, old @case)
  claim result == ids.first_where(id => @rules[id].applies_to(@case))

  for at, id in ids {
    invariant @checks.size == @rules.size
    invariant every each, rule in @rules { are_checks_of(@checks[each], rule, @slots) }
    invariant every done in ids[..at] { not @rules[done].applies_to(@case) }

    edit checks = @checks[id] else continue
    failed = checks.find_where(check => not passes(@values[check.slot], check.test)) else return id

    // Moving it just one place keeps two that fail by turns from pushing each other to the back.
    if failed > 0 { checks.swap(failed - 1, failed) }
  }

  none
}
