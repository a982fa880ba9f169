// Claims about several calls. This file is only here for its proofs, and can't be imported.

import ./ripple { Case, Condition, Refusal, Rules }

// The expert is never stuck: picking everything that's offered is accepted.
pub fn correct_by_all_offers(edit rules: Rules, case: Case, outcome: Str) fails Refusal {
  claim succeeds
    == ((old rules).is_correctable(case, outcome) and not (old rules).has_nothing_to_offer(case))
  claim if succeeds { rules.judge(case) == outcome }

  _ = rules.correct(case, outcome, rules.offers(case, outcome).map(offer => offer.condition))
}

// Nor are they stuck when there's nothing to offer, since lacking any feature at all is accepted.
pub fn correct_by_lacking(edit rules: Rules, case: Case, outcome: Str, name: Str) fails Refusal {
  claim if (old rules).has_nothing_to_offer(case) and (old rules).judge(case) != outcome {
    succeeds and rules.judge(case) == outcome
  }

  _ = rules.correct(case, outcome, [Condition(name, :missing)])
}

// An offer is marked as enough exactly when it would be accepted by itself.
pub fn correct_by_one_offer(edit rules: Rules, case: Case, outcome: Str, pick: Size) -> Bool {
  claim result

  offers = rules.offers(case, outcome) catch _ { return true }
  offer = offers.get(pick) else return true
  spec near = rules.approved_near(case)
  prove offer.is_sound(case, near)
  prove offer.is_enough == every other in near { not other.meets(offer.condition) }
  _ = rules.correct(case, outcome, [offer.condition]) catch _ { return not offer.is_enough }
  offer.is_enough
}
