// Saves and loads the rules.

part of ripple

// What's saved. Loading attaches each exception and makes each approval again, so a damaged or
// edited file can't approve a case with an outcome that its rules don't give.
data Decisions {
  default_outcome: Text,
  exceptions: List<Exception>,
  // These are oldest first.
  approvals: List<Approval>,
}

// `case` is the one that prompted it.
data Exception {
  parent: RuleId,
  case: Case,
  outcome: Text,
  conditions: List<Condition>,
  is_withdrawn: Bool = false,
}

// A saved decision about this case can't be made again, given the ones before it.
pub data Inconsistent { case: Case, refusal: Refusal }

pub Inconsistent is Shown {
  fn text(self) -> Text { "the saved decision about {@case} is refused: {@refusal}" }
}

// Returns the rules and all of their approved cases as JSON, which `from_json` reads.
pub fn Rules.to_json(self) -> Text { json.encode(Saved.current(@decisions()).into_fields()) }

pub fn Rules.from_json(source: [u8]) -> Rules fails json.Error | Inconsistent {
  match json.decode_saved<Saved>(source) {
    :current(saved) => saved.replay()
    :older(saved) => saved.replay()
  }
}

// The decisions that are saved always load, and give the same rules and the same approvals, in
// the same order.
pub proof fn saved_rules_load_again(rules: Rules, case: Case, outcome: Str) {
  claim identical(rules.decisions().replay().all(), rules.all())
  claim identical(rules.decisions().replay().approved_cases(), rules.approved_cases())
  claim rules.decisions().replay().is_approved(case, outcome) == rules.is_approved(case, outcome)
}

// Whether these are the decisions behind the rules, with none left out and none made up.
spec fn Decisions.describes(self, rules: Rules) -> Bool {
  @default_outcome == rules.tree.rules[0].outcome
    and are_exceptions_of(@exceptions, rules.tree.rules)
    and rules.approves_just(@approvals)
}

// Whether these are all of the approvals, in any order.
spec fn Rules.approves_just(self, approvals: [Approval]) -> Bool {
  every case: Case {
    every outcome: Text {
      @is_approved(case, outcome) == approves(approvals, case, outcome)
    }
  }
}

// Whether the rules after the default are these exceptions.
spec fn are_exceptions_of(exceptions: [Exception], rules: [Rule]) -> Bool {
  rules.size == exceptions.size + 1
    and every at, each in exceptions { each.describes(rules[at + 1]) }
}

spec fn Exception.describes(self, rule: Rule) -> Bool {
  rule.parent == @parent
    and identical(rule.cornerstone, @case)
    and rule.outcome == @outcome
    and identical(rule.conditions, @conditions)
    and rule.is_withdrawn == @is_withdrawn
}

fn Rules.decisions(self) -> Decisions {
  claim result.describes(self)
  claim identical(result.approvals.map(each => each.case), @approved_cases())

  var approvals = List<Approval>()
  for at, case in take @approved.oldest_first() {
    invariant approvals.size == at and every done, each in approvals {
      identical(each.case, @approved_cases()[done])
        and each.outcome == outcome_by(@tree.rules, each.case)
    }

    approvals.push(Approval { case, outcome: @all()[@approved.spots[at]].outcome })
  }

  proof identical_cases_share_a_spot(self)
  exceptions = @all()[1..].map(rule => Exception {
    parent: rule.parent else panic("only the default has no parent"),
    case: rule.cornerstone else panic("only the default has no case"),
    outcome: rule.outcome,
    conditions: rule.conditions,
    is_withdrawn: rule.is_withdrawn,
  })

  Decisions { default_outcome: @all()[0].outcome, exceptions, approvals }
}

fn Decisions.replay(take self) -> Rules fails Inconsistent {
  claim if succeeds { @describes(result) }

  // What was saved always loads, as the same tree.
  claim every original: Rules {
    if @describes(original) { succeeds and identical(result.all(), original.all()) }
  }

  claim if succeeds and @approvals.all_distinct(each => each.case) {
    identical(result.approved_cases(), @approvals.map(each => each.case))
  }

  var rules = restore(@default_outcome, @exceptions)
  prove every original: Rules {
    if @describes(original) {
      every each in @approvals { rules.judge(each.case) == each.outcome }
    }
  } by {
    saved_approvals_are_right(@approvals, original, rules)
  }

  rules.approve_all(take @approvals)
  rules
}

// Returns rules with these exceptions, and no approved case.
fn restore(default_outcome: Str, exceptions: [Exception]) -> Rules fails Inconsistent {
  claim if succeeds {
    result.tree.rules[0].outcome == default_outcome
      and are_exceptions_of(exceptions, result.tree.rules)
  }

  claim if succeeds { result.approved_cases().is_empty() }
  claim every original: Rules {
    if original.tree.rules[0].outcome == default_outcome
        and are_exceptions_of(exceptions, original.tree.rules) {
      succeeds and identical(result.tree.rules, original.tree.rules)
    }
  }

  var restored = Tree(default_outcome)
  for at, each in exceptions {
    invariant restored.rules[0].outcome == default_outcome
      and are_exceptions_of(exceptions[..at], restored.rules)

    if each.refusal(restored.rules) is some(refusal) {
      fail Inconsistent { case: each.case, refusal }
    }

    _ = restored.attach(each.parent, each.conditions, each.outcome, each.case, each.is_withdrawn)
  }

  approved = Ledger(restored.rules.size)
  Rules { tree: restored, approved }
}

// Returns why no call could have added this exception to the rules before it.
fn Exception.refusal(self, earlier: [Rule]) -> Refusal? {
  parent = earlier.get(@parent) else return :no_such_rule(@parent)
  if parent.is_withdrawn and not @is_withdrawn { return :withdrawn(@parent) }
  if @outcome == parent.outcome { return :already_right }
  if @conditions.is_empty() { :no_conditions } else { none }
}

// Takes the list so that each case is freed once it's stored, or loading would hold them all twice.
fn Rules.approve_all(edit self, take approvals: List<Approval>) fails Inconsistent {
  claim succeeds == every each in approvals { (old self).judge(each.case) == each.outcome }
  claim identical(@tree, old @tree)
  claim if succeeds {
    @adds_all(old self, approvals) and @keeps_order(old self, approvals)
  }

  var matcher = Matcher(@tree.rules)
  for at, each in take approvals {
    // So far just the listed cases have been added, in order, and the rules are as they were.
    invariant @keeps_order(old self, (old approvals)[..at])
    invariant identical(@tree, old @tree) and @adds_all(old self, (old approvals)[..at])

    // Saying what this pass adds keeps the search short.
    proof next_approval(old approvals, at)
    proof next_case_is_new(self, old self, old approvals, at)
    spot = @tree.find_spot_with_matcher(edit matcher, each.case)
    @approve_at(spot, each.case, each.outcome) catch refusal {
      fail Inconsistent { case: each.case, refusal }
    }
  }
}

// Whether the approvals are those of `before` and these, with none lost and no other added.
spec fn Rules.adds_all(self, before: Rules, approvals: [Approval]) -> Bool {
  every case: Case {
    every outcome: Text {
      @is_approved(case, outcome)
        == (before.is_approved(case, outcome) or approves(approvals, case, outcome))
    }
  }
}

// Whether the approved cases are these, in order, if `before` had none and none is listed twice.
spec fn Rules.keeps_order(self, before: Rules, approvals: [Approval]) -> Bool {
  if before.approved_cases().is_empty() and approvals.all_distinct(each => each.case) {
    @approved_cases().size == approvals.size
      and every at, each in approvals { identical(@approved_cases()[at], each.case) }
  }
}

// Each item of a list adds one approval to those before it.
proof fn next_approval(approvals: [Approval], at: Int) {
  require 0 <= at < approvals.size
  claim every case: Case {
    every outcome: Text {
      approves(approvals[..at + 1], case, outcome)
        == (approves(approvals[..at], case, outcome)
          or (case == approvals[at].case and outcome == approvals[at].outcome))
    }
  }
}

proof fn next_case_is_new(rules: Rules, before: Rules, approvals: [Approval], at: Int) {
  require 0 <= at < approvals.size and rules.keeps_order(before, approvals[..at])
  claim if before.approved_cases().is_empty()
      and approvals[..at + 1].all_distinct(each => each.case) {
    approvals[..at].all_distinct(each => each.case)
      and not rules.approved_cases().has(approvals[at].case)
  }

  // `has` and `all_distinct` may compare two cases either way round.
  cases.identical_to(approvals[at].case)
}

proof fn saved_approvals_are_right(approvals: [Approval], original: Rules, rules: Rules) {
  require original.approves_just(approvals) and identical(rules.tree.rules, original.tree.rules)
  claim every each in approvals { rules.judge(each.case) == each.outcome }

  prove every each in approvals { rules.judge(each.case) == each.outcome } by {
    prove approves(approvals, each.case, each.outcome)
  }
}
