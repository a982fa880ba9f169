// Removes a feature from the stored cases, which are those that are approved and those that
// prompted rules, and leaves no value of it in a condition.

part of ripple

// Whether any stored case has this feature, or any condition holds a value of it.
pub spec fn Rules.has_something_to_forget(self, name: Str) -> Bool {
  (any case in @approved_cases() { case.features.has(name) })
    or (any rule in @all() { rule.cornerstone is some(case) and case.features.has(name) })
    or any rule in @all() { holds_value(rule, name) }
}

// Why this feature can't be forgotten.
pub spec fn Rules.forgetting_refusal(self, name: Str) -> Refusal? {
  if not @has_something_to_forget(name) { return :no_such_feature(name) }
  if @approved_cases().first_where(each => needs(@all(), each, name)) is some(case) {
    return :disturbs(Approval { case, outcome: outcome_by(@all(), case) })
  }

  :holds_value(try @all().find_where(rule => not rule.is_withdrawn and holds_value(rule, name)))
}

// Whether a case would get another outcome without this feature.
pub spec fn needs(rules: [Rule], case: Case, name: Str) -> Bool {
  outcome_by(rules, shortened(case, name)) != outcome_by(rules, case)
}

// The same cases without a feature, and with only the first of those that are then identical.
pub spec fn merged(cases: [Case], name: Str) -> [Case] {
  require is_real_name(name)

  case = cases.last() else return []
  earlier = merged(cases[..cases.size - 1], name)
  shorter = shortened(case, name)
  if earlier.has(shorter) { earlier } else { earlier + [shorter] }
}

// Removes a feature from every stored case, unless that would change an approved outcome, or a rule
// that isn't withdrawn holds a value of it. Approved cases that become identical count as one, in
// the oldest one's place. In a withdrawn rule, a condition that holds a value becomes `is present`.
pub fn Rules.forget(edit self, name: Str) fails Refusal {
  spec before = old self

  claim succeeds == (before.forgetting_refusal(name) is none)
  claim if fails refusal {
    identical(before.forgetting_refusal(name), refusal) and identical(self, before)
  }

  claim if succeeds { identical(@all(), forgotten(before.all(), name)) }
  claim if succeeds {
    identical(@approved_cases(), merged(before.approved_cases(), name))
  }

  // The feature is gone.
  claim if succeeds { not @has_something_to_forget(name) }

  // This isn't a repeat. The claims above share `holds_value` with the code, so they'd still hold
  // if it overlooked a test such as `:differs`. This one spells out the tests that may be left.
  claim if succeeds {
    every rule in @all() {
      every condition in rule.conditions {
        condition.feature != name or condition.test is :present | :missing
      }
    }
  }

  // No approval is lost or made up, and no case is judged differently.
  claim if succeeds {
    every case in before.approved_cases() {
      @is_approved(shortened(case, name), before.judge(case))
    }
  }

  claim if succeeds {
    every case in @approved_cases() {
      any was in before.approved_cases() { identical(case, shortened(was, name)) }
    }
  }

  claim every id, rule in before.all() {
    rule.is_withdrawn or identical(@all()[id].conditions, rule.conditions)
  }

  claim every case: Case {
    @spot(case) == before.spot(case) and @judge(case) == before.judge(case)
  }

  if not @finds_something_to_forget(name) { fail :no_such_feature(name) }
  approved = @approved_without(name)
  if @tree.rules.find_where(rule => not rule.is_withdrawn and holds_value(rule, name)) is some(id) {
    fail :holds_value(id)
  }

  proof merged_cases(@approved_cases(), name)

  // The case that prompted a rule plays no part in judging, and nor does a withdrawn rule.
  prove every case: Case {
    tree.spot_among(forgotten(@all(), name), @all().size, case) == @spot(case)
  }

  @tree.forget(name)
  @approved = approved
}

fn Rules.finds_something_to_forget(self, name: Str) -> Bool {
  claim result == @has_something_to_forget(name)

  @tree.rules.any(rule => rule.cornerstone is some(case) and case.features.has(name))
    or @tree.rules.any(rule => holds_value(rule, name))
    or @approved.has_feature(name)
}

// Returns the approved cases without a feature, each at the rule where it then ends.
fn Rules.approved_without(self, name: Str) -> Ledger fails Refusal {
  spec all = @approved_cases()

  claim succeeds == every case in all { not needs(@all(), case, name) }
  claim if fails refusal {
    refusal is :disturbs(shown)
      and identical(all.first_where(case => needs(@all(), case, name)), shown.case)
      and shown.outcome == outcome_by(@all(), shown.case)
  }

  claim if succeeds {
    result.at_rule.size == @all().size
      and identical(result.cases(), merged(all, name))
      and every at, case in result.cases() { @spot(case) == result.spots[at] }
  }

  watches = @tree.watches(name)
  var approved = Ledger(@tree.rules.size), matcher = Matcher(@tree.rules)
  for at, case in take @approved.oldest_first() {
    invariant approved.at_rule.size == @all().size and matcher.is_for(@all())
    invariant identical(approved.cases(), merged(all[..at], name))
    invariant every done, each in approved.cases() { @spot(each) == approved.spots[done] }
    invariant every each in all[..at] { not needs(@all(), each, name) }

    shorter = shortened(case, name)
    was = @approved.spots[at]
    spot = if case.features.has(name) {
      @tree.spot_without(edit matcher, name, watches, was, shorter)
    } else {
      was
    }

    proof if not case.features.has(name) {
      tree.identical_cases_have_one_spot(@all(), @all().size, case, shorter)
    }

    prove spot == @spot(shorter)
    outcome = @tree.rules[was].outcome
    if @tree.rules[spot].outcome != outcome { fail :disturbs(Approval { case, outcome }) }
    proof identical_cases_share_a_spot(self)
    proof ledger.kept_cases(approved.cases(), approved.spots, spot, shorter)
    approved.add(spot, shorter)
  }

  approved
}

proof fn merged_cases(all: [Case], name: Str) {
  spec rest = merged(all, name)

  require is_real_name(name)

  claim every at, case in rest { not rest[..at].has(case) }
  claim every case in all { rest.has(shortened(case, name)) }
  claim every case in rest {
    any was in all { identical(case, shortened(was, name)) }
  }

  decreases all.size

  if all.size > 0 { merged_cases(all[..all.size - 1], name) }
}
