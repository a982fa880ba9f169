// Claims about several calls. This file is only here for its proofs, and can't be imported.

import ./ripple { Approval, Case, Change, Condition, Refusal, Rules }

// The expert is never stuck: picking everything that's offered is accepted.
pub fn correct_by_all_offers(edit rules: Rules, case: Case, outcome: Str) fails Refusal {
  claim succeeds
    == ((old rules).is_correctable(case, outcome) and not (old rules).has_nothing_to_offer(case))
  claim if succeeds { rules.judge(case) == outcome }

  _ = rules.correct(case, outcome, rules.offers(case, outcome).map(offer => offer.condition))
}

// Nor are they stuck when there's nothing to offer, since lacking any feature at all is accepted.
pub fn correct_by_lacking(edit rules: Rules, case: Case, outcome: Str, name: Str) fails Refusal {
  claim if (old rules).has_nothing_to_offer(case) and (old rules).judge(case) != outcome {
    succeeds and rules.judge(case) == outcome
  }

  _ = rules.correct(case, outcome, [Condition(name, :missing)])
}

// An offer is marked as enough exactly when it would be accepted by itself.
pub fn correct_by_one_offer(edit rules: Rules, case: Case, outcome: Str, pick: Size) -> Bool {
  claim result

  offers = rules.offers(case, outcome) catch _ { return true }
  offer = offers.get(pick) else return true
  spec near = rules.approved_near(case)
  prove offer.is_sound(case, near)
  prove offer.is_enough == every other in near { not other.meets(offer.condition) }
  _ = rules.correct(case, outcome, [offer.condition]) catch _ { return not offer.is_enough }
  offer.is_enough
}

// Consenting to a preview straight away is always accepted, and it listed just what then changes.
pub fn amend_as_previewed(edit rules: Rules, id: Int, conditions: [Condition]) -> List<Change>
    fails Refusal {
  claim succeeds == ((old rules).amendment_refusal(id, conditions) is none)
  claim if succeeds { are_what_changed(result, old rules, rules) }

  spec before = rules
  changes = rules.preview_amendment(id, conditions)
  consent = changes.map(change => change.consent())
  proof consent_is_exact(changes, consent)
  rules.amend(id, conditions, consent)
  proof changes_were_made(before, rules)
  changes
}

pub fn withdraw_as_previewed(edit rules: Rules, id: Int) -> List<Change> fails Refusal {
  claim succeeds == ((old rules).id_refusal(id) is none)
  claim if succeeds { are_what_changed(result, old rules, rules) }

  spec before = rules
  changes = rules.preview_withdrawal(id)
  consent = changes.map(change => change.consent())
  proof consent_is_exact(changes, consent)
  rules.withdraw(id, consent)
  proof changes_were_made(before, rules)
  changes
}

// Whether each listed case went from the one outcome to the other, and every other kept its own.
spec fn are_what_changed(changes: [Change], before: Rules, after: Rules) -> Bool {
  (every change in changes {
    before.is_approved(change.case, change.approved_outcome)
      and after.is_approved(change.case, change.new_outcome)
      and change.new_outcome != change.approved_outcome
  })
    and every case in before.approved_cases() {
      after.is_approved(case, before.judge(case))
        or any change in changes { identical(change.case, case) }
    }
}

proof fn consent_is_exact(changes: [Change], consent: [Approval]) {
  require consent.size == changes.size and every at, change in changes {
    identical(consent[at].case, change.case) and consent[at].outcome == change.new_outcome
  }

  claim ripple.consent_refusal(changes, consent) is none
}

proof fn changes_were_made(before: Rules, after: Rules) {
  require identical(after.approved_cases(), before.approved_cases())
  claim are_what_changed(before.changes_under(after.all()), before, after)

  ripple.changes_are_exact(before.all(), after.all(), before.approved_cases())
}
