// Changes a rule that's already there, if the expert consents to what that does to approved cases.

part of ripple

// An approved case whose outcome would change.
pub data Change { case: Case, approved_outcome: Text, new_outcome: Text }

// Returns what to list in order to accept this change.
pub fn Change.consent(self) -> Approval { Approval { case: @case, outcome: @new_outcome } }

// The changes to approved outcomes if these took the place of the rules, oldest approval first.
pub spec fn Rules.changes_under(self, rules: [Rule]) -> [Change] {
  changes_between(@tree.rules, rules, @approved_cases())
}

pub spec fn changes_between(before: [Rule], after: [Rule], cases: [Case]) -> [Change] {
  case = cases.last() else return []
  earlier = changes_between(before, after, cases[..cases.size - 1])
  approved_outcome = outcome_by(before, case)
  new_outcome = outcome_by(after, case)
  if new_outcome == approved_outcome { return earlier }
  earlier + [Change { case, approved_outcome, new_outcome }]
}

// Why this id isn't that of an exception which can be changed.
pub spec fn Rules.id_refusal(self, id: Int) -> Refusal? {
  if not (0 <= id < @tree.rules.size) { return :no_such_rule(id) }
  if id == 0 { return :default_rule }
  if @tree.rules[id].is_withdrawn { :withdrawn(id) } else { none }
}

pub spec fn Rules.amendment_refusal(self, id: Int, conditions: [Condition]) -> Refusal? {
  @id_refusal(id) else if conditions.is_empty() { :no_conditions } else { none }
}

// Why this isn't consent to exactly these changes.
pub spec fn consent_refusal(changes: [Change], consent: [Approval]) -> Refusal? {
  if changes.first_where(each => not approves(consent, each.case, each.new_outcome)) is some(each) {
    return :disturbs(Approval { case: each.case, outcome: each.approved_outcome })
  }

  :not_a_change(try consent.first_where(listed => not is_among(listed, changes)))
}

pub spec fn is_among(listed: Approval, changes: [Change]) -> Bool {
  any each in changes {
    each.case == listed.case and each.new_outcome == listed.outcome
  }
}

// Whether each case that was approved `before` still is, with its outcome or one that was accepted.
pub spec fn Rules.keeps_approvals(self, before: Rules, consent: [Approval]) -> Bool {
  identical(@approved_cases(), before.approved_cases()) and every case in @approved_cases() {
    @judge(case) == before.judge(case) or approves(consent, case, @judge(case))
  }
}

// Lists the approved cases whose outcome `amend` would change, oldest approval first.
pub fn Rules.preview_amendment(self, id: Int, conditions: [Condition]) -> List<Change>
    fails Refusal {
  claim succeeds == (@amendment_refusal(id, conditions) is none)
  claim if fails refusal { identical(@amendment_refusal(id, conditions), refusal) }
  claim if succeeds {
    identical(result, @changes_under(amended(@all(), id, conditions)))
  }

  @amendment(id, conditions).changes
}

// Gives an exception new conditions, if `consent` has exactly the changes that this makes to
// approved outcomes, in any order. Those cases are then approved with their new outcomes.
pub fn Rules.amend(edit self, id: Int, conditions: [Condition], consent: [Approval]) fails Refusal {
  spec before = old self
  spec rules = amended(before.all(), id, conditions)
  spec reason = before.amendment_refusal(id, conditions)
    else consent_refusal(before.changes_under(rules), consent)

  claim succeeds == (reason is none)
  claim if fails refusal { identical(reason, refusal) and identical(self, before) }
  claim if succeeds { identical(@all(), rules) }
  claim @keeps_approvals(before, consent)

  @carry_out(@amendment(id, conditions), consent)
}

// Lists the approved cases whose outcome `withdraw` would change, oldest approval first.
pub fn Rules.preview_withdrawal(self, id: Int) -> List<Change> fails Refusal {
  claim succeeds == (@id_refusal(id) is none)
  claim if fails refusal { identical(@id_refusal(id), refusal) }
  claim if succeeds { identical(result, @changes_under(withdrawn(@all(), id))) }

  @withdrawal(id).changes
}

// Stops an exception and all beneath it from applying, for good. It takes `consent` as `amend`
// does.
pub fn Rules.withdraw(edit self, id: Int, consent: [Approval]) fails Refusal {
  spec before = old self
  spec rules = withdrawn(before.all(), id)
  spec reason = before.id_refusal(id) else consent_refusal(before.changes_under(rules), consent)

  claim succeeds == (reason is none)
  claim if fails refusal { identical(reason, refusal) and identical(self, before) }
  claim if succeeds { identical(@all(), rules) }
  claim @keeps_approvals(before, consent)

  @carry_out(@withdrawal(id), consent)
}

// What an amendment or a withdrawal would do. `spots` has the rule where each of the approved
// `cases` would end.
data Revision { tree: Tree, cases: List<Case>, spots: List<RuleId>, changes: List<Change> }

// Whether this is what it would do to give `rules` this tree.
spec fn Revision.is_of(self, rules: Rules) -> Bool {
  identical(@cases, rules.approved_cases())
    and @spots.size == @cases.size
    and (every at, case in @cases { @spots[at] == @tree.spot(case) })
    and identical(@changes, rules.changes_under(@tree.rules))
}

fn Rules.amendment(self, id: Int, conditions: [Condition]) -> Revision fails Refusal {
  claim succeeds == (@amendment_refusal(id, conditions) is none)
  claim if fails refusal { identical(@amendment_refusal(id, conditions), refusal) }
  claim if succeeds {
    result.is_of(self) and identical(result.tree.rules, amended(@all(), id, conditions))
  }

  exception = @changeable(id)
  if conditions.is_empty() { fail :no_conditions }
  var revised = copy @tree
  revised.amend(exception, conditions)
  @revision(revised, exception)
}

fn Rules.withdrawal(self, id: Int) -> Revision fails Refusal {
  claim succeeds == (@id_refusal(id) is none)
  claim if fails refusal { identical(@id_refusal(id), refusal) }
  claim if succeeds {
    result.is_of(self) and identical(result.tree.rules, withdrawn(@all(), id))
  }

  exception = @changeable(id)
  var revised = copy @tree
  revised.withdraw(exception)
  @revision(revised, exception)
}

fn Rules.changeable(self, id: Int) -> RuleId fails Refusal {
  if id == 0 { fail :default_rule }
  if id < 0 or id >= @tree.rules.size { fail :no_such_rule(id) }
  if @tree.rules[id].is_withdrawn { fail :withdrawn(id) }
  id
}

fn Rules.revision(self, take revised: Tree, id: RuleId) -> Revision {
  proved require tree.is_revision(@tree.rules, revised.rules, id)
  claim result.is_of(self) and identical(result.tree, old revised)

  cases = @approved.oldest_first()
  spots = @tree.spots_after(revised, id, cases, @approved.spots)
  var changes = List<Change>()
  for at, case in cases {
    invariant identical(changes, changes_between(@tree.rules, revised.rules, cases[..at]))

    approved_outcome = @tree.rules[@approved.spots[at]].outcome
    new_outcome = revised.rules[spots[at]].outcome
    if new_outcome != approved_outcome {
      changes.push(Change { case, approved_outcome, new_outcome })
    }
  }

  Revision { tree: revised, cases, spots, changes }
}

fn Rules.carry_out(edit self, take revision: Revision, consent: [Approval]) fails Refusal {
  spec before = old self
  spec rules = (old revision).tree.rules
  spec reason = consent_refusal(before.changes_under(rules), consent)

  proved require revision.is_of(self) and are_proper(revision.tree.rules)
  claim succeeds == (reason is none)
  claim if fails refusal { identical(reason, refusal) and identical(self, before) }
  claim if succeeds { identical(@all(), rules) }
  claim @keeps_approvals(before, consent)

  proof changes_are_distinct(@tree.rules, rules, @approved_cases())
  proof changes_are_exact(@tree.rules, rules, @approved_cases())
  check_consent(revision.changes, consent)
  approved = Ledger.of(revision.tree.rules.size, take revision.cases, revision.spots)
  self = Rules { tree: take revision.tree, approved }
}

// Fails unless `consent` has each of the changes, and nothing else.
fn check_consent(changes: [Change], consent: [Approval]) fails Refusal {
  proved require changes.all_distinct(change => change.case)
  claim succeeds == (consent_refusal(changes, consent) is none)
  claim if fails refusal { identical(consent_refusal(changes, consent), refusal) }

  var changed = CaseSet()
  for at, change in changes {
    invariant changed.cases.size == at
      and every done in 0..at { identical(changed.cases[done], changes[done].case) }

    changed.add(change.case)
  }

  var is_accepted = List.filled(changes.size, false), first_extra: Approval? = none
  for done, listed in consent {
    invariant is_accepted.size == changes.size and every at, change in changes {
      is_accepted[at] == approves(consent[..done], change.case, change.new_outcome)
    }

    invariant identical(
      first_extra,
      consent[..done].first_where(each => not is_among(each, changes)),
    )

    proof cases.identical_to(listed.case)
    if changed.find(listed.case) is some(at) and changes[at].new_outcome == listed.outcome {
      is_accepted[at] = true
    } else if first_extra is none {
      first_extra = listed
    }
  }

  if is_accepted.find(false) is some(at) {
    fail :disturbs(Approval { case: changes[at].case, outcome: changes[at].approved_outcome })
  }

  if first_extra is some(listed) { fail :not_a_change(listed) }
}

// The changes are those of just the cases that get another outcome.
pub proof fn changes_are_exact(before: [Rule], after: [Rule], cases: [Case]) {
  claim every change in changes_between(before, after, cases) {
    (any case in cases { identical(case, change.case) })
      and change.approved_outcome == outcome_by(before, change.case)
      and change.new_outcome == outcome_by(after, change.case)
      and change.new_outcome != change.approved_outcome
  }

  claim every case in cases {
    outcome_by(before, case) == outcome_by(after, case)
      or any change in changes_between(before, after, cases) { identical(change.case, case) }
  }

  decreases cases.size

  if cases.size > 0 { changes_are_exact(before, after, cases[..cases.size - 1]) }
}

proof fn changes_are_distinct(before: [Rule], after: [Rule], cases: [Case]) {
  require every at, case in cases { not cases[..at].has(case) }
  claim changes_between(before, after, cases).all_distinct(change => change.case)
  decreases cases.size

  if cases.size > 0 {
    changes_are_distinct(before, after, cases[..cases.size - 1])
    changes_are_exact(before, after, cases[..cases.size - 1])
  }
}
