// Loads a file from before rules could be amended. Its corrections are made again, and get the same
// checks as the expert did.

part of ripple

data OldDecisions {
  default_outcome: Text,
  corrections: List<Correction>,
  approvals: List<Approval>,
}

// It stands for an exception, whose parent is found by making it again, and for an approval.
data Correction { case: Case, outcome: Text, conditions: List<Condition> }

spec fn Correction.exception_to(self, parent: RuleId) -> Exception {
  Exception { parent, case: @case, outcome: @outcome, conditions: @conditions, is_withdrawn: false }
}

// Whether the rules after the default are these corrections, wherever each was attached.
spec fn are_corrections_of(corrections: [Correction], rules: [Rule]) -> Bool {
  rules.size == corrections.size + 1 and every at, each in corrections {
    rules[at + 1].parent is some(parent) and each.exception_to(parent).describes(rules[at + 1])
  }
}

// The approvals that these corrections make.
spec fn approvals_by(corrections: [Correction]) -> [Approval] {
  corrections.map(each => Approval { case: each.case, outcome: each.outcome })
}

// Whether these are the decisions behind the rules, with none left out and none made up.
spec fn OldDecisions.describes(self, rules: Rules) -> Bool {
  @default_outcome == rules.tree.rules[0].outcome
    and are_corrections_of(@corrections, rules.tree.rules)
    and rules.approves_just(approvals_by(@corrections) + @approvals)
}

fn OldDecisions.replay(take self) -> Rules fails Inconsistent {
  claim if succeeds { @describes(result) }

  // What was saved always loads, as the same tree.
  claim every original: Rules {
    if @describes(original) and original.is_as_corrected() {
      succeeds and identical(result.all(), original.all())
    }
  }

  var rules = replay_corrections(@default_outcome, @corrections)
  prove every original: Rules {
    if @describes(original) and original.is_as_corrected() {
      every each in @approvals { rules.judge(each.case) == each.outcome }
    }
  } by {
    saved_approvals_are_right(approvals_by(@corrections) + @approvals, original, rules)
  }

  rules.approve_all(take @approvals)
  rules
}

// Whether the case that prompted each exception still ends there, as it always did in those files.
spec fn Rules.is_as_corrected(self) -> Bool {
  every id in 1..@tree.rules.size {
    @tree.rules[id].cornerstone is some(case) and @spot(case) == id
  }
}

// Whether the rules are what this default and these corrections led to, with no other change.
spec fn Rules.was_built_by(self, default_outcome: Str, corrections: [Correction]) -> Bool {
  default_outcome == @tree.rules[0].outcome
    and are_corrections_of(corrections, @tree.rules)
    and @is_as_corrected()
}

fn replay_corrections(default_outcome: Str, corrections: [Correction]) -> Rules fails Inconsistent {
  claim if succeeds {
    result.all()[0].outcome == default_outcome and are_corrections_of(corrections, result.all())
  }

  claim if succeeds { result.approves_just(approvals_by(corrections)) }
  claim every original: Rules {
    if original.was_built_by(default_outcome, corrections) {
      succeeds and identical(result.tree.rules, original.tree.rules)
    }
  }

  var rules = Rules(default_outcome)
  for at, each in corrections {
    invariant rules.tree.rules[0].outcome == default_outcome
      and are_corrections_of(corrections[..at], rules.tree.rules)

    // So far, just the corrected cases are approved.
    invariant rules.approves_just(approvals_by(corrections[..at]))
    invariant every original: Rules {
      if original.was_built_by(default_outcome, corrections) { is_start_of(rules, original) }
    }

    prove every original: Rules {
      if original.was_built_by(default_outcome, corrections) { is_next(each, rules, original) }
    } by {
      next_correction_is_accepted(each, rules, original)
    }

    // This pass adds one correction to those made so far. Saying so keeps the search short.
    prove every case: Case {
      every outcome: Text {
        approves(approvals_by(corrections[..at + 1]), case, outcome)
          == (approves(approvals_by(corrections[..at]), case, outcome)
            or (case == each.case and outcome == each.outcome))
      }
    }

    _ = rules.correct(each.case, each.outcome, each.conditions) catch refusal {
      fail Inconsistent { case: each.case, refusal }
    }
  }

  rules
}

// Whether `rules` has the first rules of `original`, and no approved case that a later one takes.
spec fn is_start_of(rules: Rules, original: Rules) -> Bool {
  count = rules.tree.rules.size
  count <= original.tree.rules.size
    and identical(rules.tree.rules, original.tree.rules[..count])
    and every case in rules.approved_cases() { original.spot(case) < count }
}

// Whether a correction would be accepted, and attached where the next rule of `original` is.
spec fn is_next(next: Correction, rules: Rules, original: Rules) -> Bool {
  id = rules.tree.rules.size
  rules.is_correctable(next.case, next.outcome)
    and not next.conditions.is_empty()
    and next.case.meets_all(next.conditions)
    and not rules.approved_near(next.case).any(other => other.meets_all(next.conditions))
    and original.spot(next.case) == id
    and original.tree.rules[id].parent == rules.spot(next.case)
}

// If the rule had taken a case that's approved so far, that case would end at it or beyond it.
proof fn next_correction_is_accepted(next: Correction, rules: Rules, original: Rules) {
  spec id = rules.tree.rules.size
  spec all = original.tree.rules

  require original.is_as_corrected() and is_start_of(rules, original) and id < all.size
  require identical(all[id].cornerstone, next.case), all[id].outcome == next.outcome
  require identical(all[id].conditions, next.conditions)

  claim is_next(next, rules, original)

  tree.spot_is_reached(all, all.size, next.case)
  tree.later_rules_are_ignored(rules.tree.rules, all, id, next.case)
  prove every other in rules.approved_near(next.case) { not other.meets_all(next.conditions) } by {
    approved_at_its_spot(rules, other)
    cases.identical_to(other)
    prove rules.approved_near(next.case).has(other)
    prove rules.approved_cases().has(other) and rules.spot(other) == rules.spot(next.case)
    tree.later_rules_are_ignored(rules.tree.rules, all, id, other)
    tree.later_rules_only_go_further(all, id + 1, all.size, other)
  }

  approved_at_its_spot(rules, next.case)
}
