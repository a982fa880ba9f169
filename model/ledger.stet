// The approved cases, both by the rule where each one ends and in the order of approval.

import ./case_set { CaseSet }
import ./cases { Case }
import ./tree { RuleId }

// Each case is stored once, in `at_rule`. The nth time that `spots` names a rule, it stands for
// that rule's nth case.
pub type Ledger {
  // For each rule, the cases that end there, oldest first.
  pub readonly at_rule: List<CaseSet>,
  // For each case, oldest first, the rule where it ends.
  pub readonly spots: List<RuleId>,
  history: ProofOnly<List<Case>>,
}
  claim @history.size == @spots.size
  claim every spot in @spots { spot < @at_rule.size }
  claim every id, set in @at_rule { identical(set.cases, kept_at(@history, @spots, id)) }

// The other fields decide `history`, which can't be compared.
pub Ledger is Equal {
  fn equals(self, other: Ledger) -> Bool { @at_rule == other.at_rule and @spots == other.spots }
}

// Every case, oldest first. Code gets these from `oldest_first`.
pub spec fn Ledger.cases(self) -> [Case] { @history }

// The cases whose spot is this rule, in order.
pub spec fn kept_at(cases: [Case], spots: [RuleId], id: Int) -> [Case] {
  case = cases.last() else return []
  spot = spots.last() else return []
  earlier = kept_at(cases[..cases.size - 1], spots[..spots.size - 1], id)
  if spot == id { earlier + [case] } else { earlier }
}

pub fn Ledger.new(rule_count: Size) -> Ledger {
  claim result.at_rule.size == rule_count and result.cases().is_empty()

  Ledger { at_rule: List.filled(rule_count, CaseSet()), spots: [], history: proof_only([]) }
}

// Puts each of these cases, oldest first, at its spot.
pub fn Ledger.of(rule_count: Size, take cases: List<Case>, spots: [RuleId]) -> Ledger {
  proved require cases.size == spots.size and every spot in spots { spot < rule_count }
  proved require every at, case in cases { not cases[..at].has(case) }
  claim result.at_rule.size == rule_count
  claim identical(result.cases(), old cases) and result.spots == spots

  var ledger = Ledger(rule_count)
  for at, case in take cases { ledger.add(spots[at], case) }

  ledger
}

pub fn Ledger.add_rule(edit self) {
  claim @at_rule.size == old @at_rule.size + 1 and @at_rule[@at_rule.size - 1].cases.is_empty()
  claim identical(@cases(), (old self).cases()) and @spots == old @spots

  @at_rule.push(CaseSet())
}

// Adds a case as the newest, unless the rule already has an identical one.
pub fn Ledger.add(edit self, spot: RuleId, case: Case) {
  require spot < @at_rule.size
  claim @at_rule.size == old @at_rule.size
  claim if (old @at_rule)[spot].cases.has(case) {
    identical(self, old self)
  } else {
    identical(@cases(), (old self).cases() + [case]) and @spots == old @spots + [spot]
  }

  if @at_rule[spot].add(case) {
    @spots.push(spot)
    @history = proof_only(@history + [case])
  }
}

// Removes the case at this position among a rule's.
pub fn Ledger.remove(edit self, spot: RuleId, position: Size) {
  require spot < @at_rule.size and position < @at_rule[spot].cases.size
  claim @at_rule.size == old @at_rule.size
  claim any at, case in (old self).cases() {
    identical(case, (old @at_rule)[spot].cases[position])
      and identical(@cases(), (old self).cases().without(at))
      and @spots == (old @spots).without(at)
  }

  at = @place_of(spot, position)
  @at_rule[spot].remove(position)
  @spots.remove(at)
  @history = proof_only(@history.without(at))
}

// Returns where one of a rule's cases comes in the order of approval.
fn Ledger.place_of(self, spot: RuleId, position: Size) -> Size {
  var older = 0
  for at, other in @spots {
    if other != spot { continue }
    if older == position { return at }
    older += 1
  }

  panic("every case has a place")
}

// Returns a copy of every case, oldest first.
pub fn Ledger.oldest_first(self) -> List<Case> {
  claim identical(result, @cases())

  var cases = List<Case>(), listed = List.filled(@at_rule.size, Size(0))
  for spot in @spots {
    cases.push(@at_rule[spot].cases[listed[spot]])
    listed[spot] += 1
  }

  cases
}
