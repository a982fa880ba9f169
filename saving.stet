// Saves and loads the rules.

part of ripple

// What's saved is the expert's decisions and not the tree. Loading makes them again, so a damaged
// or edited file gets the same checks as the expert did.
data Saved { default_outcome: Text, corrections: List<Correction>, approvals: List<Approval> }
data Correction { case: Case, outcome: Text, conditions: List<Condition> }
Saved is Json { is_saved = true }

// A saved decision about this case can't be made again, given the ones before it.
pub data Inconsistent { case: Case, refusal: Refusal }

pub Inconsistent is Shown {
  fn text(self) -> Text { "the saved decision about {@case} is refused: {@refusal}" }
}

// Returns the rules and all of their approved cases as JSON, which `from_json` reads.
pub fn Rules.to_json(self) -> Text { json.encode(@decisions()) }

pub fn Rules.from_json(source: [u8]) -> Rules fails json.Error | Inconsistent {
  json.decode_saved<Saved>(source).replay()
}

// Whether these are the decisions behind the rules, with none left out and none made up.
spec fn Saved.describes(self, rules: Rules) -> Bool {
  @default_outcome == rules.tree.rules[0].outcome
    and made(@corrections, rules.tree.rules)
    and every case: Case {
      every outcome: Text {
        rules.is_approved(case, outcome)
          == (corrects(@corrections, case, outcome) or approves(@approvals, case, outcome))
      }
    }
}

// Whether each rule after the default has the case, outcome and conditions of one correction.
spec fn made(corrections: [Correction], rules: [Rule]) -> Bool {
  rules.size == corrections.size + 1 and every at, each in corrections {
    identical(rules[at + 1].cornerstone, each.case)
      and rules[at + 1].outcome == each.outcome
      and identical(rules[at + 1].conditions, each.conditions)
  }
}

spec fn corrects(corrections: [Correction], case: Case, outcome: Str) -> Bool {
  any each in corrections { each.case == case and each.outcome == outcome }
}

spec fn approves(approvals: [Approval], case: Case, outcome: Str) -> Bool {
  any each in approvals { each.case == case and each.outcome == outcome }
}

fn Rules.decisions(self) -> Saved {
  claim result.describes(self)

  var saved = Saved { default_outcome: @all()[0].outcome, corrections: [], approvals: [] }
  for id, rule in @all() {
    invariant made(saved.corrections, @tree.rules[..max(id, 1)])
    invariant every case: Case {
      every outcome: Text {
        approves(saved.approvals, case, outcome) == any done in 0..id {
          @approved[done].cases.has(case) and @tree.rules[done].outcome == outcome
        }
      }
    }

    if rule.cornerstone is some(case) {
      saved.corrections.push(Correction {
        case,
        outcome: rule.outcome,
        conditions: rule.conditions,
      })
    }

    spec earlier = saved.approvals
    for at, case in @approved_at(id) {
      invariant every other: Case {
        every outcome: Text {
          approves(saved.approvals, other, outcome)
            == (approves(earlier, other, outcome)
              or (@approved[id].cases[..at].has(other) and rule.outcome == outcome))
        }
      }

      saved.approvals.push(Approval { case, outcome: rule.outcome })
    }
  }

  saved
}

fn Saved.replay(self) -> Rules fails Inconsistent {
  claim if succeeds { @describes(result) }

  var rules = Rules(@default_outcome)
  for at, each in @corrections {
    invariant rules.tree.rules[0].outcome == @default_outcome
      and made(@corrections[..at], rules.tree.rules)
    invariant every case: Case {
      every outcome: Text {
        rules.is_approved(case, outcome) == corrects(@corrections[..at], case, outcome)
      }
    }

    prove every case: Case {
      every outcome: Text {
        corrects(@corrections[..at + 1], case, outcome)
          == (corrects(@corrections[..at], case, outcome)
            or (case == each.case and outcome == each.outcome))
      }
    }

    _ = rules.correct(each.case, each.outcome, each.conditions) catch refusal {
      fail Inconsistent { case: each.case, refusal }
    }
  }

  spec corrected = rules
  for at, each in @approvals {
    invariant identical(rules.tree, corrected.tree)
    invariant every case: Case {
      every outcome: Text {
        rules.is_approved(case, outcome)
          == (corrected.is_approved(case, outcome) or approves(@approvals[..at], case, outcome))
      }
    }

    rules.approve(each.case, each.outcome) catch refusal {
      fail Inconsistent { case: each.case, refusal }
    }
  }

  rules
}
