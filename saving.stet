// Saves and loads the rules.

part of ripple

// What's saved is the expert's decisions and not the tree. Loading makes them again, so a damaged
// or edited file gets the same checks as the expert did.
data Saved { default_outcome: Text, corrections: List<Correction>, approvals: List<Approval> }
data Correction { case: Case, outcome: Text, conditions: List<Condition> }
Saved is Json { is_saved = true }

// A saved decision about this case can't be made again, given the ones before it.
pub data Inconsistent { case: Case, refusal: Refusal }

pub Inconsistent is Shown {
  fn text(self) -> Text { "the saved decision about {@case} is refused: {@refusal}" }
}

// Returns the rules and all of their approved cases as JSON, which `from_json` reads.
pub fn Rules.to_json(self) -> Text { json.encode(@decisions()) }

pub fn Rules.from_json(source: [u8]) -> Rules fails json.Error | Inconsistent {
  json.decode_saved<Saved>(source).replay()
}

// The decisions that are saved always load, and give the same rules and the same approvals.
pub proof fn saved_rules_load_again(rules: Rules, case: Case, outcome: Str) {
  claim identical(rules.decisions().replay().all(), rules.all())
  claim rules.decisions().replay().is_approved(case, outcome) == rules.is_approved(case, outcome)
}

// Whether these are the decisions behind the rules, with none left out and none made up.
spec fn Saved.describes(self, rules: Rules) -> Bool {
  @has_tree_of(rules) and every case: Case {
    every outcome: Text {
      rules.is_approved(case, outcome)
        == (corrects(@corrections, case, outcome) or approves(@approvals, case, outcome))
    }
  }
}

spec fn Saved.has_tree_of(self, rules: Rules) -> Bool {
  @default_outcome == rules.tree.rules[0].outcome and made(@corrections, rules.tree.rules)
}

// Whether each rule after the default has the case, outcome and conditions of one correction.
spec fn made(corrections: [Correction], rules: [Rule]) -> Bool {
  rules.size == corrections.size + 1 and every at, each in corrections {
    identical(rules[at + 1].cornerstone, each.case)
      and rules[at + 1].outcome == each.outcome
      and identical(rules[at + 1].conditions, each.conditions)
  }
}

spec fn corrects(corrections: [Correction], case: Case, outcome: Str) -> Bool {
  any each in corrections { each.case == case and each.outcome == outcome }
}

spec fn approves(approvals: [Approval], case: Case, outcome: Str) -> Bool {
  any each in approvals { each.case == case and each.outcome == outcome }
}

fn Rules.decisions(self) -> Saved {
  claim result.describes(self)

  var saved = Saved { default_outcome: @all()[0].outcome, corrections: [], approvals: [] }
  for id, rule in @all() {
    invariant made(saved.corrections, @tree.rules[..max(id, 1)])
    invariant every case: Case {
      every outcome: Text {
        approves(saved.approvals, case, outcome) == any done in 0..id {
          @approved[done].cases.has(case) and @tree.rules[done].outcome == outcome
        }
      }
    }

    if rule.cornerstone is some(case) {
      saved.corrections.push(Correction {
        case,
        outcome: rule.outcome,
        conditions: rule.conditions,
      })
    }

    spec earlier = saved.approvals
    for at, case in @approved_at(id) {
      invariant every other: Case {
        every outcome: Text {
          approves(saved.approvals, other, outcome)
            == (approves(earlier, other, outcome)
              or (@approved[id].cases[..at].has(other) and rule.outcome == outcome))
        }
      }

      saved.approvals.push(Approval { case, outcome: rule.outcome })
    }
  }

  saved
}

fn Saved.replay(take self) -> Rules fails Inconsistent {
  claim if succeeds { @describes(result) }

  // What was saved always loads, as the same tree.
  claim every original: Rules {
    if @describes(original) { succeeds and identical(result.all(), original.all()) }
  }

  var rules = @replay_corrections()
  prove every original: Rules {
    if @describes(original) {
      every each in @approvals { rules.judge(each.case) == each.outcome }
    }
  } by {
    saved_approvals_are_right(self, original, rules)
  }

  rules.approve_all(take @approvals)
  rules
}

fn Saved.replay_corrections(self) -> Rules fails Inconsistent {
  claim if succeeds { @has_tree_of(result) }
  claim if succeeds {
    every case: Case {
      every outcome: Text {
        result.is_approved(case, outcome) == corrects(@corrections, case, outcome)
      }
    }
  }

  claim every original: Rules {
    if @has_tree_of(original) {
      succeeds and identical(result.tree.rules, original.tree.rules)
    }
  }

  var rules = Rules(@default_outcome)
  for at, each in @corrections {
    invariant rules.tree.rules[0].outcome == @default_outcome
      and made(@corrections[..at], rules.tree.rules)

    // So far, just the corrected cases are approved.
    invariant every case: Case {
      every outcome: Text {
        rules.is_approved(case, outcome) == corrects(@corrections[..at], case, outcome)
      }
    }

    invariant every original: Rules {
      if @has_tree_of(original) { is_start_of(rules, original) }
    }

    prove every original: Rules {
      if @has_tree_of(original) { is_next(each, rules, original) }
    } by {
      next_correction_is_accepted(each, rules, original)
    }

    // This pass adds one correction to those made so far. Saying so keeps the search short.
    prove every case: Case {
      every outcome: Text {
        corrects(@corrections[..at + 1], case, outcome)
          == (corrects(@corrections[..at], case, outcome)
            or (case == each.case and outcome == each.outcome))
      }
    }

    _ = rules.correct(each.case, each.outcome, each.conditions) catch refusal {
      fail Inconsistent { case: each.case, refusal }
    }
  }

  rules
}

// Takes the list so that each case is freed once it's stored, or loading would hold them all twice.
fn Rules.approve_all(edit self, take approvals: List<Approval>) fails Inconsistent {
  claim succeeds == every each in approvals { (old self).judge(each.case) == each.outcome }
  claim identical(@tree, old @tree)
  claim if succeeds {
    every case: Case {
      every outcome: Text {
        @is_approved(case, outcome)
          == ((old self).is_approved(case, outcome) or approves(approvals, case, outcome))
      }
    }
  }

  for at, each in take approvals {
    invariant identical(@tree, old @tree)
    invariant every done in (old approvals)[..at] { (old self).judge(done.case) == done.outcome }
    invariant every case: Case {
      every outcome: Text {
        @is_approved(case, outcome)
          == ((old self).is_approved(case, outcome)
            or approves((old approvals)[..at], case, outcome))
      }
    }

    prove every case: Case {
      every outcome: Text {
        approves((old approvals)[..at + 1], case, outcome)
          == (approves((old approvals)[..at], case, outcome)
            or (case == each.case and outcome == each.outcome))
      }
    }

    @approve(each.case, each.outcome) catch refusal {
      fail Inconsistent { case: each.case, refusal }
    }
  }
}

proof fn saved_approvals_are_right(saved: Saved, original: Rules, rules: Rules) {
  require saved.describes(original) and identical(rules.tree.rules, original.tree.rules)
  claim every each in saved.approvals { rules.judge(each.case) == each.outcome }

  prove every each in saved.approvals { rules.judge(each.case) == each.outcome } by {
    prove approves(saved.approvals, each.case, each.outcome)
    approved_case_has_its_outcome(original, each.case, each.outcome)
  }
}

// Whether `rules` has the first rules of `original`, and no approved case that a later one takes.
spec fn is_start_of(rules: Rules, original: Rules) -> Bool {
  count = rules.tree.rules.size
  count <= original.tree.rules.size
    and identical(rules.tree.rules, original.tree.rules[..count])
    and every set in rules.approved {
      every case in set.cases { original.spot(case) < count }
    }
}

// Whether a correction would be accepted, and attached where the next rule of `original` is.
spec fn is_next(next: Correction, rules: Rules, original: Rules) -> Bool {
  id = rules.tree.rules.size
  rules.is_correctable(next.case, next.outcome)
    and not next.conditions.is_empty()
    and next.case.meets_all(next.conditions)
    and not rules.approved_near(next.case).any(other => other.meets_all(next.conditions))
    and original.spot(next.case) == id
    and original.tree.rules[id].parent == rules.spot(next.case)
}

// If the rule had taken a case that's approved so far, that case would end at it or beyond it.
proof fn next_correction_is_accepted(next: Correction, rules: Rules, original: Rules) {
  spec id = rules.tree.rules.size
  spec all = original.tree.rules

  require is_start_of(rules, original) and id < all.size
  require identical(all[id].cornerstone, next.case), all[id].outcome == next.outcome
  require identical(all[id].conditions, next.conditions)

  claim is_next(next, rules, original)

  prove original.spot(next.case) == id
  tree.end_is_reached(all, all.size, next.case)
  tree.later_rules_are_ignored(rules.tree.rules, all, id, next.case)
  prove all[id].parent == rules.spot(next.case) and next.case.meets_all(next.conditions)
  prove every other in rules.approved_near(next.case) { not other.meets_all(next.conditions) } by {
    tree.later_rules_are_ignored(rules.tree.rules, all, id, other)
    tree.later_rules_only_go_further(all, id + 1, all.size, other)
  }

  approved_at_its_spot(rules, next.case)
}
