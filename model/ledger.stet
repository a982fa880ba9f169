// The approved cases, both by the rule where each one ends and in the order of approval.

import ./case_set { CaseSet }
import ./cases { Case }
import ./tree { RuleId }

// Each case is stored once, in `at_rule`. The nth time that `spots` names a rule, it stands for
// that rule's nth case.
pub type Ledger {
  // For each rule, the cases that end there, oldest first.
  pub readonly at_rule: List<CaseSet>,
  // For each case, oldest first, the rule where it ends.
  pub readonly spots: List<RuleId>,
  history: ProofOnly<List<Case>>,
}
  claim @history.size == @spots.size
  claim every spot in @spots { spot < @at_rule.size }
  claim every id, set in @at_rule { identical(set.cases, kept_at(@history, @spots, id)) }

// The other fields decide `history`, which can't be compared.
pub Ledger is Equal {
  fn equals(self, other: Ledger) -> Bool { @at_rule == other.at_rule and @spots == other.spots }
}

// Every case, oldest first. Code gets these from `oldest_first`.
pub spec fn Ledger.cases(self) -> [Case] { @history }

// The cases whose spot is this rule, in order.
pub spec fn kept_at(cases: [Case], spots: [RuleId], id: Int) -> [Case] {
  case = cases.last() else return []
  spot = spots.last() else return []
  earlier = kept_at(cases[..cases.size - 1], spots[..spots.size - 1], id)
  if spot == id { earlier + [case] } else { earlier }
}

pub fn Ledger.new(rule_count: Size) -> Ledger {
  claim result.at_rule.size == rule_count and result.cases().is_empty()

  Ledger { at_rule: List.filled(rule_count, CaseSet()), spots: [], history: proof_only([]) }
}

// Puts each of these cases, oldest first, at its spot.
pub fn Ledger.of(rule_count: Size, take cases: List<Case>, spots: [RuleId]) -> Ledger {
  proved require cases.size == spots.size and every spot in spots { spot < rule_count }
  proved require every at, case in cases { not cases[..at].has(case) }
  claim result.at_rule.size == rule_count
  claim identical(result.cases(), old cases) and result.spots == spots

  var ledger = Ledger(rule_count)
  for at, case in take cases {
    invariant identical(ledger.cases(), (old cases)[..at]) and ledger.spots == spots[..at]

    proof kept_cases(ledger.history, ledger.spots, spots[at], case)
    ledger.add(spots[at], case)
  }

  ledger
}

pub fn Ledger.add_rule(edit self) {
  claim @at_rule.size == old @at_rule.size + 1 and @at_rule[@at_rule.size - 1].cases.is_empty()
  claim identical(@cases(), (old self).cases()) and @spots == old @spots

  proof none_kept(@history, @spots, @at_rule.size)
  @at_rule.push(CaseSet())
}

// Adds a case as the newest, unless the rule already has an identical one.
pub fn Ledger.add(edit self, spot: RuleId, case: Case) {
  require spot < @at_rule.size
  claim @at_rule.size == old @at_rule.size
  claim if (old @at_rule)[spot].cases.has(case) {
    identical(self, old self)
  } else {
    identical(@cases(), (old self).cases() + [case]) and @spots == old @spots + [spot]
  }

  if @at_rule[spot].add(case) {
    @spots.push(spot)
    @history = proof_only(@history + [case])
  }
}

// Removes the case at this position among a rule's.
pub fn Ledger.remove(edit self, spot: RuleId, position: Size) {
  require spot < @at_rule.size and position < @at_rule[spot].cases.size
  claim @at_rule.size == old @at_rule.size
  claim any at, case in (old self).cases() {
    identical(case, (old @at_rule)[spot].cases[position])
      and identical(@cases(), (old self).cases().without(at))
      and @spots == (old @spots).without(at)
  }

  at = @place_of(spot, position)
  prove every id in 0..@at_rule.size { is_split(@history, @spots, id, at) } by {
    split(@history, @spots, id, at)
  }

  @at_rule[spot].remove(position)
  @spots.remove(at)
  @history = proof_only(@history.without(at))
}

// Returns where one of a rule's cases comes in the order of approval.
fn Ledger.place_of(self, spot: RuleId, position: Size) -> Size {
  claim result < @spots.size and @spots[result] == spot
  claim kept_at(@history[..result], @spots[..result], spot).size == position

  var older = 0
  for at, other in @spots {
    invariant older == kept_at(@history[..at], @spots[..at], spot).size

    if other != spot { continue }
    if older == position { return at }
    older += 1
  }

  panic("every case has a place")
}

// Returns a copy of every case, oldest first.
pub fn Ledger.oldest_first(self) -> List<Case> {
  claim identical(result, @cases())

  var cases = List<Case>(), listed = List.filled(@at_rule.size, Size(0))
  for at, spot in @spots {
    // The oldest are listed so far, and `listed` says how many came from each rule.
    invariant identical(cases, @history[..at]) and listed.size == @at_rule.size
    invariant every id, count in listed { count == kept_at(@history[..at], @spots[..at], id).size }

    proof split(@history, @spots, spot, at)
    cases.push(@at_rule[spot].cases[listed[spot]])
    listed[spot] += 1
  }

  cases
}

// Whether any of the cases has this feature.
pub fn Ledger.has_feature(self, name: Str) -> Bool {
  claim result == any case in @cases() { case.features.has(name) }

  prove every id, set in @at_rule {
    (any case in set.cases { case.features.has(name) })
      == any at, case in @history { case.features.has(name) and @spots[at] == id }
  } by {
    kept_features(@history, @spots, id, name)
  }

  prove every at, case in @history {
    if case.features.has(name) {
      @at_rule[@spots[at]].cases.any(other => other.features.has(name))
    }
  }

  @at_rule.any(set => set.cases.any(case => case.features.has(name)))
}

proof fn kept_features(cases: [Case], spots: [RuleId], id: Int, name: Str) {
  require cases.size == spots.size
  claim (any case in kept_at(cases, spots, id) { case.features.has(name) })
    == any at, case in cases { case.features.has(name) and spots[at] == id }
  decreases cases.size

  if cases.size > 0 {
    kept_features(cases[..cases.size - 1], spots[..spots.size - 1], id, name)
  }
}

// A rule has a case exactly when that's the case's spot.
pub proof fn kept_cases(cases: [Case], spots: [RuleId], id: Int, case: Case) {
  require cases.size == spots.size
  claim kept_at(cases, spots, id).has(case)
    == any at, other in cases { other == case and spots[at] == id }
  decreases cases.size

  if cases.size > 0 {
    kept_cases(cases[..cases.size - 1], spots[..spots.size - 1], id, case)
  }
}

proof fn none_kept(cases: [Case], spots: [RuleId], id: Int) {
  require every spot in spots { spot != id }
  claim kept_at(cases, spots, id).is_empty()
  decreases cases.size

  if cases.size > 0 and spots.size > 0 {
    none_kept(cases[..cases.size - 1], spots[..spots.size - 1], id)
  }
}

// Whether a rule has its cases from before the place `at`, any that's there, and then the later
// ones.
spec fn is_split(cases: [Case], spots: [RuleId], id: Int, at: Int) -> Bool {
  require 0 <= at < cases.size and cases.size == spots.size

  older = kept_at(cases[..at], spots[..at], id)
  newer = kept_at(cases[at + 1..], spots[at + 1..], id)
  identical(
    kept_at(cases, spots, id),
    if spots[at] == id { older + [cases[at]] + newer } else { older + newer },
  ) and identical(kept_at(cases.without(at), spots.without(at), id), older + newer)
}

proof fn split(cases: [Case], spots: [RuleId], id: Int, at: Int) {
  require 0 <= at < cases.size and cases.size == spots.size
  claim is_split(cases, spots, id, at)

  // Both lists end with the newer cases, and only the first has the one at `at` before those.
  joined(cases[..at + 1], spots[..at + 1], cases[at + 1..], spots[at + 1..], id)
  joined(cases[..at], spots[..at], cases[at + 1..], spots[at + 1..], id)
}

proof fn joined(cases: [Case], spots: [RuleId], more: [Case], more_spots: [RuleId], id: Int) {
  require cases.size == spots.size and more.size == more_spots.size
  claim identical(
    kept_at(cases + more, spots + more_spots, id),
    kept_at(cases, spots, id) + kept_at(more, more_spots, id),
  )
  decreases more.size

  if more.size > 0 {
    joined(cases, spots, more[..more.size - 1], more_spots[..more.size - 1], id)
  }
}
