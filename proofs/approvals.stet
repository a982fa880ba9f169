// Lemmas about where the approved cases are kept, and about adding or removing one.

part of ripple

proof fn approved_at_its_spot(rules: Rules, case: Case) {
  claim every id, set in rules.approved.at_rule {
    set.cases.has(case) == (rules.approved_cases().has(case) and id == rules.spot(case))
  }

  prove every other: Case {
    if other == case { rules.spot(other) == rules.spot(case) }
  } by {
    tree.identical_cases_have_one_spot(rules.tree.rules, rules.tree.rules.size, other, case)
  }

  prove every id, set in rules.approved.at_rule {
    set.cases.has(case) == (rules.approved_cases().has(case) and id == rules.spot(case))
  } by {
    ledger.kept_cases(rules.approved_cases(), rules.approved.spots, id, case)
  }
}

// If the approved cases gain a case, and the others keep their outcomes, that's the only new
// approval.
proof fn one_case_added(before: Rules, after: Rules, case: Case) {
  require every other: Case {
    after.approved_cases().has(other) == (before.approved_cases().has(other) or other == case)
  }

  require every other in before.approved_cases() {
    outcome_by(after.tree.rules, other) == outcome_by(before.tree.rules, other)
  }

  claim after.adds_only(before, case, after.tree.rules[after.spot(case)].outcome)

  identical_cases_share_a_spot(before)
}

proof fn identical_cases_share_a_spot(rules: Rules) {
  claim every a: Case {
    every b: Case {
      if a == b { rules.spot(a) == rules.spot(b) }
    }
  }

  prove every a: Case {
    every b: Case {
      if a == b { rules.spot(a) == rules.spot(b) }
    }
  } by {
    tree.identical_cases_have_one_spot(rules.tree.rules, rules.tree.rules.size, a, b)
  }
}

proof fn kept_at_their_spots(rules: [Rule], cases: [Case], spots: [RuleId], id: Int) {
  require cases.size == spots.size
  require every at, case in cases { tree.spot_among(rules, rules.size, case) == spots[at] }
  claim identical(
    ledger.kept_at(cases, spots, id),
    cases.filter(case => tree.spot_among(rules, rules.size, case) == id),
  )
  decreases cases.size

  if cases.size > 0 {
    kept_at_their_spots(rules, cases[..cases.size - 1], spots[..spots.size - 1], id)
  }
}

// Whether `rest` has the cases of `all`, in order, apart from any that's identical to this one.
spec fn is_without(rest: [Case], all: [Case], case: Case) -> Bool {
  identical(rest, all.filter(other => other != case))
    and every other: Case { rest.has(other) == (all.has(other) and other != case) }
}

// Where no case is there twice, removing the one at a position removes every identical one.
proof fn one_case_removed(all: [Case], at: Int, case: Case) {
  require 0 <= at < all.size and all[at] == case
  require every later, other in all { not all[..later].has(other) }
  claim is_without(all.without(at), all, case)

  cases.identical_to(case)
}
