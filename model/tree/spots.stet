// How a case finds its way through the tree.

part of tree

// A case's spot is the rule where the reasoning about it ends. This is its spot if there are only
// the first `count` rules. A rule takes over a case if it's an exception to the one that had the
// case so far, and it applies.
pub spec fn spot_among(rules: [Rule], count: Int, case: Case) -> Int {
  claim result >= 0 and (result == 0 or result < min(count, rules.size))
  claim result == 0 or not rules[result].is_withdrawn
  decreases max(count, 0)

  if count <= 1 { return 0 }
  so_far = spot_among(rules, count - 1, case)
  newest = rules.get(count - 1) else return so_far
  if newest.parent == so_far and newest.applies_to(case) { count - 1 } else { so_far }
}

// Whether the reasoning about a case passes through a rule, or ends there.
pub spec fn reaches(rules: [Rule], case: Case, id: Int) -> Bool {
  spot_among(rules, id + 1, case) == id
}

pub spec fn Tree.spot(self, case: Case) -> Int { spot_among(@rules, @rules.size, case) }

// The outcome that some rules give a case.
pub spec fn outcome_by(rules: [Rule], case: Case) -> Text {
  rule = rules.get(spot_among(rules, rules.size, case)) else return ""
  rule.outcome
}

// Returns a case's spot: a rule that applies, while none of its exceptions does. The oldest
// exception that applies is followed, so a new rule can never take a case away from an older one
// beside it.
pub fn Tree.find_spot(self, case: Case) -> RuleId {
  claim result == @spot(case)
  claim terminates

  var at: RuleId = 0
  while @exceptions[at].first_where(id => @rules[id].applies_to(case)) is some(next) {
    invariant at < @rules.size and spot_among(@rules, at + 1, case) == at
    decreases @rules.size - at

    proof stays_at(@rules, case, at, at + 1, next)
    at = next
  }

  proof stays_at(@rules, case, at, at + 1, @rules.size)
  at
}

// Returns the same rule as `find_spot`. A Matcher takes a pass over all of the rules to make, so
// this is for a caller that has many cases to judge.
pub fn Tree.find_spot_with_matcher(self, edit matcher: Matcher, case: Case) -> RuleId {
  proved require matcher.is_for(@rules)
  claim result == @spot(case) and matcher.is_for(@rules)
  claim terminates

  @resume_finding_spot(edit matcher, 0, 1, case)
}

// Carries on with reasoning that has got to the rule `start`, and has tried every rule before
// `untried`.
fn Tree.resume_finding_spot(
  self,
  edit matcher: Matcher,
  start: RuleId,
  untried: RuleId,
  case: Case,
) -> RuleId {
  proved require matcher.is_for(@rules)
  proved require 1 <= untried <= @rules.size and spot_among(@rules, untried, case) == start
  claim result == @spot(case) and matcher.is_for(@rules)
  claim terminates

  matcher.turn_to(case)
  var at = start, tried = @exceptions[start].partition_point(id => id < untried)
  while matcher.first_applying(@exceptions[at][tried..]) is some(next) {
    invariant at < @rules.size and spot_among(@rules, max(at + 1, untried), case) == at
    invariant matcher.is_for(@rules) and matcher.is_on(case)
    invariant every i, id in @exceptions[at] { (id < untried) == (i < tried) }
    decreases @rules.size - at

    proof stays_at(@rules, case, at, max(at + 1, untried), next)
    at = next
    tried = 0
  }

  proof stays_at(@rules, case, at, max(at + 1, untried), @rules.size)
  at
}

proof fn stays_at(rules: [Rule], case: Case, at: Int, untried: Int, count: Int) {
  require 1 <= untried <= count <= rules.size and spot_among(rules, untried, case) == at
  require every id in untried..count { not (rules[id].parent == at and rules[id].applies_to(case)) }

  claim spot_among(rules, count, case) == at
  decreases count

  if count > untried { stays_at(rules, case, at, untried, count - 1) }
}

// Whether a path starts at the default, and each rule in it is an exception to the one before.
pub spec fn Tree.is_path(self, path: [RuleId]) -> Bool {
  path.first() == 0
    and (every id in path { id < @rules.size })
    and every at in 1..path.size { @rules[path[at]].parent == path[at - 1] }
}

// Returns the rules that lead from the default to this one, including both.
pub fn Tree.path_to(self, id: RuleId) -> List<RuleId> {
  require id < @rules.size
  claim @is_path(result) and result.last() == id
  claim every case: Case {
    if @spot(case) == id {
      every step in result { case.meets_all(@rules[step].conditions) }
    }
  }

  claim terminates

  prove every case: Case {
    if @spot(case) == id { reaches(@rules, case, id) }
  } by {
    spot_is_reached(@rules, @rules.size, case)
  }

  var path: List<RuleId> = [id], at = id
  while @rules[at].parent is some(parent) {
    invariant path.first() == id and path.last() == at and every step in path { step < @rules.size }

    // The path is built upward, so each rule is followed by its parent until it's reversed.
    invariant every i in 1..path.size { @rules[path[i - 1]].parent == path[i] }
    invariant every case: Case {
      if @spot(case) == id {
        every step in path { reaches(@rules, case, step) }
      }
    }

    decreases at

    prove every case: Case {
      if reaches(@rules, case, at) { reaches(@rules, case, parent) }
    }

    path.push(parent)
    at = parent
  }

  path.reverse()
  path
}

pub proof fn spot_is_reached(rules: [Rule], count: Int, case: Case) {
  claim reaches(rules, case, spot_among(rules, count, case))
  decreases max(count, 0)

  if count > 1 { spot_is_reached(rules, count - 1, case) }
}

pub proof fn later_rules_are_ignored(first: [Rule], rules: [Rule], count: Int, case: Case) {
  require count <= first.size <= rules.size and identical(first, rules[..first.size])
  claim spot_among(first, count, case) == spot_among(rules, count, case)
  decreases max(count, 0)

  if count > 1 { later_rules_are_ignored(first, rules, count - 1, case) }
}

pub proof fn later_rules_only_go_further(rules: [Rule], count: Int, more: Int, case: Case) {
  require 1 <= count <= more
  claim spot_among(rules, count, case) <= spot_among(rules, more, case)
  decreases more

  if more > count { later_rules_only_go_further(rules, count, more - 1, case) }
}

pub proof fn identical_cases_have_one_spot(rules: [Rule], count: Int, a: Case, b: Case) {
  require a == b
  claim spot_among(rules, count, a) == spot_among(rules, count, b)
  decreases max(count, 0)

  if count > 1 { identical_cases_have_one_spot(rules, count - 1, a, b) }
}
