// Ripple-down rules: a classifier that an expert builds by correcting its wrong answers.

pub module

part revising, forgetting, saving, old_files, file_forms, proofs/approvals

// A release proves that no index is out of range.
must only panic explicitly

import json { Json }
import ./model/case_set { CaseSet }
import ./model/cases { is_real_name, shortened }
import ./model/ledger { Ledger }
import ./model/matcher { Matcher }
import ./model/offers { covers_differences, is_best_first, separating }
import ./model/printing { label }
import ./model/tree { Tree, amended, forgotten, holds_value, outcome_by, withdrawn }

pub type Number = cases.Number
pub type Value = cases.Value
pub type Case = cases.Case
pub type RepeatedFeature = cases.RepeatedFeature
pub type Test = cases.Test
pub type Condition = cases.Condition
pub type RuleId = tree.RuleId
pub type Rule = tree.Rule
pub type Offer = offers.Offer

// A case that the expert has approved, and the outcome that it has to keep.
pub data Approval { case: Case, outcome: Text }

// Whether a list has this case, or an identical one, with this outcome.
pub spec fn approves(approvals: [Approval], case: Case, outcome: Str) -> Bool {
  any each in approvals { each.case == case and each.outcome == outcome }
}

pub type Refusal =
  // An identical case was approved with another outcome.
  | conflict(Approval)
  // The rules give the case this other outcome, so it needs a correction and not an approval.
  | misjudged(Text)
  // The rules already give the case that outcome, so it needs an approval and not a correction.
  | already_right
  // An exception with no conditions would hide the rule that it's attached to.
  | no_conditions
  // This condition isn't true of the case that's being corrected.
  | not_met(Condition)
  // This approved case would lose its outcome, in a way that the expert hasn't consented to.
  | disturbs(Approval)
  // The expert consented to this case getting this outcome, which isn't among the changes.
  | not_a_change(Approval)
  // No identical case is approved, so there's nothing to take back.
  | not_approved
  // Only an exception can be amended or withdrawn.
  | default_rule
  // The rule with this id has been withdrawn, which is for good.
  | withdrawn(RuleId)
  // No rule has this id.
  | no_such_rule(Int)
  // No stored case has a feature with this name, and no condition holds a value of it, so there's
  // nothing to forget.
  | no_such_feature(Text)
  // The rule with this id holds a value of the feature, so it has to be amended or withdrawn first.
  | holds_value(RuleId)

pub Refusal is Shown {
  fn text(self) -> Text {
    match self {
      :conflict(approval) => "{approval.case} is already approved as {label(approval.outcome)}"
      :misjudged(outcome) => "the rules say {label(outcome)}, so the case needs a correction"
      :already_right => "the rules already give the case that outcome"
      :no_conditions => "an exception needs at least one condition"
      :not_met(condition) => "{condition} isn't true of the case"
      :disturbs(approval) =>
        "that would disturb {approval.case}, approved as {label(approval.outcome)}"
      :not_a_change(listed) => "that wouldn't change {listed.case} to {label(listed.outcome)}"
      :not_approved => "the case isn't approved"
      :default_rule => "the default rule can't be amended or withdrawn"
      :withdrawn(id) => "rule {id} has been withdrawn"
      :no_such_rule(id) => "there's no rule {id}"
      :no_such_feature(name) => "no stored case has the feature {label(name)}"
      :holds_value(id) => "rule {id} holds a value of that feature, so amend or withdraw it first"
    }
  }
}

pub type Rules { tree: Tree, approved: Ledger }
  claim @approved.at_rule.size == @tree.rules.size
  // Each approved case is kept once, at the rule where its reasoning ends.
  claim every at, case in @approved.cases() { @tree.spot(case) == @approved.spots[at] }
  claim every at, case in @approved.cases() { not @approved.cases()[..at].has(case) }
  claim are_proper(@tree.rules)
  // An id always means the same rule, and a withdrawal is for good.
  claim every pub method {
    every id, rule in old @tree.rules {
      id < @tree.rules.size
        and @tree.rules[id].parent == rule.parent
        and @tree.rules[id].outcome == rule.outcome
        and (@tree.rules[id].is_withdrawn or not rule.is_withdrawn)
    }
  }
  // Only forgetting a feature changes the case that prompted a rule.
  claim every pub method except [forget] {
    every id, rule in old @tree.rules {
      id < @tree.rules.size and identical(@tree.rules[id].cornerstone, rule.cornerstone)
    }
  }
  // The approved cases only grow at the end, so they're listed oldest first.
  claim every pub method except [take_back, forget] {
    (old self).approved_cases().size <= @approved_cases().size
      and identical(
        @approved_cases()[..(old self).approved_cases().size],
        (old self).approved_cases(),
      )
  }
  // No other call takes an approval away, and none changes its outcome without consent.
  claim every pub method except [take_back, amend, withdraw, forget] {
    every case: Case {
      every outcome: Text {
        if (old self).is_approved(case, outcome) { @is_approved(case, outcome) }
      }
    }
  }

// Whether each exception has a condition, and gives another outcome than its parent does.
spec fn are_proper(rules: [Rule]) -> Bool {
  every rule in rules {
    if rule.parent is some(parent) {
      not rule.conditions.is_empty()
        and parent < rules.size
        and rule.outcome != rules[parent].outcome
    }
  }
}

// Every approved case, oldest approval first.
pub spec fn Rules.approved_cases(self) -> [Case] { @approved.cases() }

// Whether this case, or an identical one, is approved and ends at a rule with this outcome.
pub spec fn Rules.is_approved(self, case: Case, outcome: Str) -> Bool {
  @approved_cases().has(case) and @tree.rules[@spot(case)].outcome == outcome
}

// Whether the approvals are those of `before` and this one, with none lost and no other added.
pub spec fn Rules.adds_only(self, before: Rules, case: Case, outcome: Str) -> Bool {
  every other: Case {
    every given: Text {
      @is_approved(other, given)
        == (before.is_approved(other, given) or (other == case and given == outcome))
    }
  }
}

// The rule where the reasoning about a case ends.
pub spec fn Rules.spot(self, case: Case) -> Int { @tree.spot(case) }

// The approved cases whose reasoning ends at the same rule as this case's.
pub spec fn Rules.approved_near(self, case: Case) -> [Case] { @approved.at_rule[@spot(case)].cases }

// Whether the case is misjudged, and no approval stands in the way of giving it this outcome.
pub spec fn Rules.is_correctable(self, case: Case, outcome: Str) -> Bool {
  @judge(case) != outcome and not @is_approved(case, @judge(case))
}

// Whether there's no feature to name: the case has none, and it ends at a rule where no case is
// approved.
pub spec fn Rules.has_nothing_to_offer(self, case: Case) -> Bool {
  case.features.is_empty() and @approved_near(case).is_empty()
}

// Whether this is the right reason why a case can't be corrected to this outcome.
pub spec fn Rules.is_obstacle(self, refusal: Refusal, case: Case, outcome: Str) -> Bool {
  match refusal {
    :already_right => @judge(case) == outcome
    :conflict(shown) => {
      shown.case == case and shown.outcome != outcome and @is_approved(case, shown.outcome)
    }
    else => false
  }
}

// An approved case has the outcome that it was approved with.
pub proof fn approved_case_has_its_outcome(rules: Rules, case: Case, outcome: Str) {
  require rules.is_approved(case, outcome)
  claim rules.judge(case) == outcome
}

// Identical cases are never approved with different outcomes.
pub proof fn identical_cases_have_one_outcome(rules: Rules, a: Approval, b: Approval) {
  require rules.is_approved(a.case, a.outcome) and rules.is_approved(b.case, b.outcome)
  claim if a.case == b.case { a.outcome == b.outcome }

  if a.case == b.case {
    tree.identical_cases_have_one_spot(rules.tree.rules, rules.tree.rules.size, a.case, b.case)
  }
}

// Returns rules that give every case the same outcome.
pub fn Rules.new(take default_outcome: Text) -> Rules {
  claim every case: Case { result.judge(case) == default_outcome }
  claim every case: Case {
    every outcome: Text { not result.is_approved(case, outcome) }
  }

  Rules { tree: Tree(default_outcome), approved: Ledger(1) }
}

// Returns the outcome that the rules give a case.
pub fn Rules.judge(self, case: Case) -> Str { @tree.rules[@tree.find_spot(case)].outcome }

// Returns the rules that applied to a case, from the default to the one that gave its outcome.
pub fn Rules.explain(self, case: Case) -> List<RuleId> {
  claim @tree.is_path(result) and result.last() == @spot(case)
  claim every id in result { case.meets_all(@all()[id].conditions) }
  claim every id in result { not @all()[id].is_withdrawn }

  @tree.path_to(@tree.find_spot(case))
}

// Records that a case was judged rightly, so that no later correction can change its outcome.
// Approving it again changes nothing.
pub fn Rules.approve(edit self, case: Case, outcome: Str) fails Refusal {
  claim succeeds == ((old self).judge(case) == outcome)
  claim if succeeds { @is_approved(case, outcome) } else { identical(self, old self) }
  claim if succeeds { @adds_only(old self, case, outcome) }
  claim if (old self).is_approved(case, outcome) {
    identical(self, old self)
  } else if succeeds {
    identical(@approved_cases(), (old self).approved_cases() + [case])
  }

  claim identical(@tree, old @tree)
  claim if fails refusal {
    if refusal is :misjudged(given) {
      given == @judge(case) and not @is_approved(case, given)
    } else {
      @is_obstacle(refusal, case, outcome)
    }
  }

  @approve_at(@tree.find_spot(case), case, outcome)
}

// Does what `approve` does, given the rule where the reasoning about the case ends.
fn Rules.approve_at(edit self, spot: RuleId, case: Case, outcome: Str) fails Refusal {
  proved require spot == @spot(case)
  claim if succeeds { @adds_only(old self, case, outcome) }
  claim if succeeds and not (old self).approved_cases().has(case) {
    identical(@approved_cases(), (old self).approved_cases() + [case])
  }

  proof approved_at_its_spot(self, case)
  given = @tree.rules[spot].outcome
  if given == outcome {
    @approved.add(spot, case)
    proof cases.identical_to(case)
    return
  }

  if @approved.at_rule[spot].has(case) { fail :conflict(Approval { case, outcome: given }) }
  fail :misjudged(given)
}

// Takes back a case's approval, so that it can be corrected, or approved again as the newest. No
// rule changes.
pub fn Rules.take_back(edit self, case: Case) fails Refusal {
  spec before = (old self).approved_cases()

  claim succeeds == before.has(case)
  claim if fails refusal { refusal is :not_approved and identical(self, old self) }
  claim identical(@tree, old @tree)
  claim if succeeds {
    identical(@approved_cases(), before.filter(other => other != case))
  }

  // Every other case keeps its approval and its outcome.
  claim every other: Case {
    every outcome: Text {
      @is_approved(other, outcome) == ((old self).is_approved(other, outcome) and other != case)
    }
  }

  proof approved_at_its_spot(self, case)
  proof cases.identical_to(case)
  spot = @tree.find_spot(case)
  position = @approved.at_rule[spot].find(case) else fail :not_approved
  @approved.remove(spot, position)
  prove every at, other in before {
    if other == case { is_without(before.without(at), before, case) }
  } by {
    one_case_removed(before, at, case)
  }
}

// Returns the features that separate a misjudged case from the approved cases at the rule where its
// reasoning ended, starting with those that rule out the most. Pass some of them to `correct`.
pub fn Rules.offers(self, case: Case, outcome: Str) -> List<Offer> fails Refusal {
  claim succeeds == @is_correctable(case, outcome)
  claim if fails refusal { @is_obstacle(refusal, case, outcome) }
  claim if succeeds {
    every offer in result { offer.is_sound(case, @approved_near(case)) }
  }

  claim if succeeds {
    every other in @approved_near(case) {
      any offer in result { not other.meets(offer.condition) }
    }
  }

  claim if succeeds {
    every other in @approved_near(case) { covers_differences(result, case, other) }
  }

  claim if succeeds { result.is_empty() == @has_nothing_to_offer(case) }
  claim if succeeds { is_best_first(result) }

  separating(case, @approved.at_rule[@spot_to_correct(case, outcome)].cases)
}

// Gives a misjudged case its right outcome, by a new exception to the rule where its reasoning
// ended, and approves it. The exception applies to cases that meet all of the conditions.
pub fn Rules.correct(edit self, case: Case, outcome: Str, conditions: [Condition]) -> RuleId
    fails Refusal {
  spec before = old self
  spec old_spot = before.spot(case)
  spec is_well_formed = before.is_correctable(case, outcome)
    and not conditions.is_empty()
    and case.meets_all(conditions)
  spec would_disturb = before.approved_near(case).any(other => other.meets_all(conditions))

  claim succeeds == (is_well_formed and not would_disturb)
  claim if succeeds { @judge(case) == outcome and @is_approved(case, outcome) }
  claim if succeeds { @adds_only(before, case, outcome) }
  claim if succeeds {
    identical(@approved_cases(), before.approved_cases() + [case])
  }

  claim if fails { identical(self, before) }

  // A refusal shows an approved case that the exception would have taken, with its own outcome.
  claim (fails :disturbs(_)) == (is_well_formed and would_disturb)
  claim if fails :disturbs(shown) {
    @is_approved(shown.case, shown.outcome)
      and shown.outcome != outcome
      and @spot(shown.case) == old_spot
      and shown.case.meets_all(conditions)
  }

  // Of several such cases, it shows the oldest.
  claim if fails :disturbs(shown) {
    identical(@approved_near(case).first_where(other => other.meets_all(conditions)), shown.case)
  }

  // Each other refusal is true too.
  claim if fails refusal {
    if not @is_correctable(case, outcome) {
      @is_obstacle(refusal, case, outcome)
    } else if conditions.is_empty() {
      refusal is :no_conditions
    } else if not case.meets_all(conditions) {
      refusal is :not_met(condition) and conditions.has(condition) and not case.meets(condition)
    } else {
      refusal is :disturbs(_)
    }
  }

  // One rule is added, where the reasoning ended, and the others stay as they were.
  claim if succeeds {
    result == before.all().size
      and @all().size == result + 1
      and identical(@all()[..result], before.all())
  }

  claim if succeeds {
    rule = @all()[result]
    rule.parent == old_spot
      and identical(rule.conditions, conditions)
      and rule.outcome == outcome
      and identical(rule.cornerstone, case)
      and not rule.is_withdrawn
  }

  // It takes the cases that ended there and meet its conditions, and changes no other.
  claim if succeeds {
    every other: Case {
      if before.spot(other) == old_spot and other.meets_all(conditions) {
        @spot(other) == result and @judge(other) == outcome
      } else {
        @spot(other) == before.spot(other) and @judge(other) == before.judge(other)
      }
    }
  }

  proof approved_at_its_spot(self, case)
  spot = @spot_to_correct(case, outcome)
  if conditions.is_empty() { fail :no_conditions }
  if conditions.first_where(condition => not case.meets(condition)) is some(condition) {
    fail :not_met(condition)
  }

  if @approved.at_rule[spot].cases.first_where(other => other.meets_all(conditions))
      is some(other) {
    proof approved_at_its_spot(self, other)
    fail :disturbs(Approval { case: other, outcome: @tree.rules[spot].outcome })
  }

  prove every other in @approved_cases() {
    not (@spot(other) == spot and other.meets_all(conditions))
  } by {
    approved_at_its_spot(self, other)
  }

  id = @tree.attach(spot, conditions, outcome, case)
  @approved.add_rule()
  @approved.add(id, case)
  proof one_case_added(before, self, case)
  id
}

// Returns the rule where the reasoning about a case ends, if the case may be given this outcome.
fn Rules.spot_to_correct(self, case: Case, outcome: Str) -> RuleId fails Refusal {
  claim succeeds == @is_correctable(case, outcome)
  claim if succeeds { result == @spot(case) }
  claim if fails refusal { @is_obstacle(refusal, case, outcome) }

  proof approved_at_its_spot(self, case)
  spot = @tree.find_spot(case)
  given = @tree.rules[spot].outcome
  if given == outcome { fail :already_right }
  if @approved.at_rule[spot].has(case) { fail :conflict(Approval { case, outcome: given }) }
  spot
}

// Returns every rule, including those that are withdrawn. A rule's id is its position.
pub fn Rules.all(self) -> [Rule] { @tree.rules }

// Returns the approved cases whose reasoning ends at a rule, oldest first.
pub fn Rules.approved_at(self, id: RuleId) -> [Case] {
  require id < @all().size
  claim every case: Case {
    result.has(case) == (@spot(case) == id and @is_approved(case, @all()[id].outcome))
  }

  claim every at, case in result { not result[..at].has(case) }

  // They're in the order of approval.
  claim identical(result, @approved_cases().filter(case => @spot(case) == id))

  proof kept_at_their_spots(@tree.rules, @approved_cases(), @approved.spots, id)
  prove every case: Case {
    @approved.at_rule[id].cases.has(case) == (@approved_cases().has(case) and id == @spot(case))
  } by {
    approved_at_its_spot(self, case)
  }

  @approved.at_rule[id].cases
}

// Prints as an outline, with a line for each rule that isn't withdrawn.
pub Rules is Shown {
  fn text(self) -> Text { @tree.outline() }
}
