// Claims about several calls. This file is only here for its proofs, and can't be imported.

import ./ripple { Case, Refusal, Rules }

// The expert is never stuck: picking everything that's offered is accepted.
pub fn correct_by_all_offers(edit rules: Rules, case: Case, outcome: Str) fails Refusal {
  claim if (old rules).is_correctable(case, outcome) {
    succeeds or (case.features.is_empty() and (old rules).approved_near(case).is_empty())
  }

  _ = rules.correct(case, outcome, rules.offers(case, outcome).map(offer => offer.condition))
}

// An offer is marked as enough exactly when it would be accepted by itself.
pub fn correct_by_one_offer(edit rules: Rules, case: Case, outcome: Str, pick: Size) -> Bool {
  claim result

  offers = rules.offers(case, outcome) catch _ { return true }
  offer = offers.get(pick) else return true
  _ = rules.correct(case, outcome, [offer.condition]) catch _ { return not offer.is_enough }
  offer.is_enough
}
