// The tree of rules and exceptions, and how a case finds its way through it.

import ./cases { Case, Condition, shortened }
import ./matcher { Matcher }
import ./printing { label }

// Rules are numbered in the order that they were added. Rule 0 gives the default outcome.
pub type RuleId = Size

pub data Rule {
  // The rule that this one is an exception to. Only rule 0 has none.
  parent: RuleId?,
  conditions: List<Condition>,
  outcome: Text,
  // The case that prompted this rule, which needn't still be approved. Only rule 0 has none.
  cornerstone: Case?,
  // A withdrawn rule applies to no case, and every rule beneath it is withdrawn too.
  is_withdrawn: Bool = false,
}

internal fn Rule.applies_to(self, case: Case) -> Bool {
  not @is_withdrawn and case.meets_all(@conditions)
}

fn Rule.tests(self, name: Str) -> Bool { @conditions.any(condition => condition.feature == name) }

fn Rule.asks_to_lack(self, name: Str) -> Bool {
  @conditions.any(condition => condition.feature == name and condition.test is :missing)
}

// Whether a condition compares this feature with something, which is then saved with it.
fn compares(condition: Condition, name: Str) -> Bool {
  condition.feature == name and condition.test is not :present | :missing
}

pub fn holds_value(rule: Rule, name: Str) -> Bool {
  rule.conditions.any(condition => compares(condition, name))
}

// `exceptions[id]` lists the rules whose parent is `id`, oldest first. Both lists are flat, so a
// tree of any depth can be walked, copied and saved without recursion.
pub type Tree { pub readonly rules: List<Rule>, pub readonly exceptions: List<List<RuleId>> }
  claim @rules.size >= 1 and @exceptions.size == @rules.size
  claim every id, rule in @rules { (rule.parent is none) == (id == 0) }
  claim every id, rule in @rules { (rule.cornerstone is none) == (id == 0) }
  claim @rules[0].conditions.is_empty() and not @rules[0].is_withdrawn
  claim every id, rule in @rules {
    if rule.parent is some(parent) { parent < id and @exceptions[parent].has(id) }
  }
  claim every parent, ids in @exceptions {
    every id in ids { id < @rules.size and @rules[id].parent == parent }
  }
  claim every ids in @exceptions { ids.is_sorted() }
  claim every rule in @rules {
    if rule.parent is some(parent) and @rules[parent].is_withdrawn { rule.is_withdrawn }
  }

// A case's spot is the rule where the reasoning about it ends. This is its spot if there are only
// the first `count` rules. A rule takes over a case if it's an exception to the one that had the
// case so far, and it applies.
pub spec fn spot_among(rules: [Rule], count: Int, case: Case) -> Int {
  claim result >= 0 and (result == 0 or result < min(count, rules.size))
  claim result == 0 or not rules[result].is_withdrawn
  decreases max(count, 0)

  if count <= 1 { return 0 }
  so_far = spot_among(rules, count - 1, case)
  newest = rules.get(count - 1) else return so_far
  if newest.parent == so_far and newest.applies_to(case) { count - 1 } else { so_far }
}

// Whether the reasoning about a case passes through a rule, or ends there.
pub spec fn reaches(rules: [Rule], case: Case, id: Int) -> Bool {
  spot_among(rules, id + 1, case) == id
}

pub spec fn Tree.spot(self, case: Case) -> Int { spot_among(@rules, @rules.size, case) }

// The outcome that some rules give a case.
pub spec fn outcome_by(rules: [Rule], case: Case) -> Text {
  rule = rules.get(spot_among(rules, rules.size, case)) else return ""
  rule.outcome
}

// The same rules, with new conditions for one of them.
pub spec fn amended(rules: [Rule], id: Int, conditions: [Condition]) -> [Rule] {
  rule = rules.get(id) else return rules
  rules.with_item_at(id, Rule { ..rule, conditions })
}

// The same rules, with one of them and all beneath it withdrawn.
pub spec fn withdrawn(rules: [Rule], id: Int) -> [Rule] {
  range_list(0, rules.size).map(at => Rule {
    ..rules[at],
    is_withdrawn: rules[at].is_withdrawn or is_within(rules, at, id),
  })
}

// The same rules, without a feature in the cases that prompted them, and without its values in the
// conditions of those that are withdrawn.
pub spec fn forgotten(rules: [Rule], name: Str) -> [Rule] {
  rules.map(rule => Rule {
    ..rule,
    conditions: if rule.is_withdrawn { blanked(rule.conditions, name) } else { rule.conditions },
    cornerstone: rule.cornerstone.map(case => shortened(case, name)),
  })
}

// The same conditions, with `is present` for each one that holds a value of this feature.
pub spec fn blanked(conditions: [Condition], name: Str) -> [Condition] {
  conditions.map(condition => Condition {
    ..condition,
    test: if compares(condition, name) { :present } else { condition.test },
  })
}

// Whether a rule is `top`, or is beneath it.
pub spec fn is_within(rules: [Rule], id: Int, top: Int) -> Bool {
  claim if result { id >= top }
  decreases max(id, 0)

  id == top
    or (rules.get(id)?.parent is some(parent) and parent < id and is_within(rules, parent, top))
}

// Whether the rules differ only in which cases the exception `id` takes. One that's beneath a
// withdrawn rule may differ too, since no case gets that far.
pub spec fn is_revision(before: [Rule], after: [Rule], id: Int) -> Bool {
  0 < id < before.size
    and after.size == before.size
    and not after[0].is_withdrawn
    and every at, rule in after {
      rule.parent == before[at].parent
        and (at == id
          or identical(rule, before[at])
          or (rule.parent is some(parent) and parent < at and after[parent].is_withdrawn))
    }
}

pub fn Tree.new(take default_outcome: Text) -> Tree {
  claim result.rules.size == 1 and result.rules[0].outcome == default_outcome

  root = Rule { parent: none, conditions: [], outcome: default_outcome, cornerstone: none }
  Tree { rules: [root], exceptions: [[]] }
}

// Returns a case's spot: a rule that applies, while none of its exceptions does. The oldest
// exception that applies is followed, so a new rule can never take a case away from an older one
// beside it.
pub fn Tree.find_spot(self, case: Case) -> RuleId {
  claim result == @spot(case)
  claim terminates

  var at: RuleId = 0
  while @exceptions[at].first_where(id => @rules[id].applies_to(case)) is some(next) {
    invariant at < @rules.size and spot_among(@rules, at + 1, case) == at
    decreases @rules.size - at

    proof stays_at(@rules, case, at, at + 1, next)
    at = next
  }

  proof stays_at(@rules, case, at, at + 1, @rules.size)
  at
}

// Returns the same rule as `find_spot`. A Matcher takes a pass over all of the rules to make, so
// this is for a caller that has many cases to judge.
pub fn Tree.find_spot_with_matcher(self, edit matcher: Matcher, case: Case) -> RuleId {
  proved require matcher.is_for(@rules)
  claim result == @spot(case) and matcher.is_for(@rules)
  claim terminates

  @resume_finding_spot(edit matcher, 0, 1, case)
}

// Carries on with reasoning that has got to the rule `start`, and has tried every rule before
// `untried`.
fn Tree.resume_finding_spot(
  self,
  edit matcher: Matcher,
  start: RuleId,
  untried: RuleId,
  case: Case,
) -> RuleId {
  proved require matcher.is_for(@rules)
  proved require 1 <= untried <= @rules.size and spot_among(@rules, untried, case) == start
  claim result == @spot(case) and matcher.is_for(@rules)
  claim terminates

  matcher.turn_to(case)
  var at = start, tried = @exceptions[start].partition_point(id => id < untried)
  while matcher.first_applying(@exceptions[at][tried..]) is some(next) {
    invariant at < @rules.size and spot_among(@rules, max(at + 1, untried), case) == at
    invariant matcher.is_for(@rules) and matcher.is_on(case)
    invariant every i, id in @exceptions[at] { (id < untried) == (i < tried) }
    decreases @rules.size - at

    proof stays_at(@rules, case, at, max(at + 1, untried), next)
    at = next
    tried = 0
  }

  proof stays_at(@rules, case, at, max(at + 1, untried), @rules.size)
  at
}

// Returns each case's spot in `revised`, given their `spots` in this tree. The two differ only in
// which cases the rule `id` takes, so a case is judged again only if it gains or loses that rule,
// and only from there on.
pub fn Tree.spots_after(
  self,
  revised: Tree,
  id: RuleId,
  cases: [Case],
  spots: [RuleId],
) -> List<RuleId> {
  proved require is_revision(@rules, revised.rules, id)
  proved require spots.size == cases.size and every at, case in cases { spots[at] == @spot(case) }
  claim result.size == cases.size and every at, case in cases { result[at] == revised.spot(case) }

  parent = @rules[id].parent else panic("only the default has no parent")
  passed = @ancestors_among(id)
  var new_spots = List<RuleId>(), matcher = Matcher(revised.rules)
  for at, case in cases {
    invariant new_spots.size == at
      and every done in 0..at { new_spots[done] == revised.spot(cases[done]) }

    proof ancestor_was_reached(@rules, id, @rules.size, case)
    is_moved = passed[spots[at]] == parent
      and @rules[id].applies_to(case) != revised.rules[id].applies_to(case)
    proof revision_is_local(
      @rules,
      revised.rules,
      id,
      if is_moved { id } else { @rules.size },
      case,
    )
    new_spots.push(
      if is_moved { revised.resume_finding_spot(edit matcher, parent, id, case) } else { spots[at] }
    )
  }

  new_spots
}

// For each rule, returns the last one on the way to it that's among the first `count`. A case that
// ends at the rule was there when the rule `count` had its turn.
fn Tree.ancestors_among(self, count: Size) -> List<RuleId> {
  claim result.size == @rules.size
  claim every id, ancestor in result { ancestor == ancestor_among(@rules, count, id) }

  var ancestors = List<RuleId>()
  for id, rule in @rules {
    invariant ancestors.size == id
      and every done in 0..id { ancestors[done] == ancestor_among(@rules, count, done) }

    ancestors.push(if id >= count and rule.parent is some(parent) { ancestors[parent] } else { id })
  }

  ancestors
}

// What to look at, for a case that passes through one rule, when the case loses a feature.
pub data Watch {
  // The rule's exceptions that ask for the feature to be missing. No others can gain the case.
  lacking: List<RuleId>,
  // The nearest rule above it that tests the feature, or has such an exception.
  above: RuleId?,
}

// Whether these have every exception and every rule above that could move a case.
pub spec fn are_watches(watches: [Watch], rules: [Rule], name: Str) -> Bool {
  watches.size <= rules.size and every id, watch in watches {
    (every exception in watch.lacking { exception < rules.size })
      and (every exception, rule in rules {
        if rule.parent == id and rule.asks_to_lack(name) { watch.lacking.has(exception) }
      })
      and (if watch.above is some(above) { above < id })
      and every shorter: Case {
        if is_undisturbed(rules, name, shorter, watch.above) {
          is_undisturbed(rules, name, shorter, rules[id].parent)
        }
      }
  }
}

// Whether no rule on the way to `last` tests the feature, or has an exception that asks for it to
// be missing and applies to `shorter`.
pub spec fn is_undisturbed(rules: [Rule], name: Str, shorter: Case, last: RuleId?) -> Bool {
  // Every real name fits. An importer's release doesn't infer that through a recursion.
  require name.size <= Size.max_items()
  decreases if last is some(id) { id + 1 } else { 0 }

  id = last else return true
  rule = rules.get(id) else return false
  not rule.tests(name)
    and (every other in rules {
      not (other.parent == id and other.asks_to_lack(name) and other.applies_to(shorter))
    })
    and if rule.parent is some(parent) {
      parent < id and is_undisturbed(rules, name, shorter, parent)
    }
}

// Returns a Watch for each rule.
pub fn Tree.watches(self, name: Str) -> List<Watch> {
  claim result.size == @rules.size and are_watches(result, @rules, name)

  var watches = List<Watch>()
  for id, rule in @rules {
    invariant watches.size == id and are_watches(watches, @rules, name)

    lacking = @exceptions[id].filter(exception => @rules[exception].asks_to_lack(name))
    var above = rule.parent
    if above is some(parent)
        and not @rules[parent].tests(name)
        and watches[parent].lacking.is_empty() {
      above = watches[parent].above
    }

    watches.push(Watch { lacking, above })
  }

  watches
}

// Returns the new spot of a case that was at `spot`, once it's `shorter` by a feature. It's judged
// again only if a rule on its way tests that feature, or has an exception that lacking it
// satisfies.
pub fn Tree.spot_without(
  self,
  edit matcher: Matcher,
  name: Str,
  watches: [Watch],
  spot: RuleId,
  shorter: Case,
) -> RuleId {
  proved require spot < @rules.size == watches.size and are_watches(watches, @rules, name)
  proved require matcher.is_for(@rules)
  claim result < @rules.size and matcher.is_for(@rules)
  claim every case: Case {
    if @spot(case) == spot and identical(shorter, shortened(case, name)) {
      result == @spot(shorter)
    }
  }

  claim terminates

  prove every case: Case {
    if @spot(case) == spot
        and identical(shorter, shortened(case, name))
        and is_undisturbed(@rules, name, shorter, spot) {
      @spot(shorter) == spot
    }
  } by {
    undisturbed_case_stays(@rules, name, @rules.size, case)
  }

  matcher.turn_to(shorter)
  var at = spot
  loop {
    invariant at < @rules.size and matcher.is_for(@rules) and matcher.is_on(shorter)
    invariant if is_undisturbed(@rules, name, shorter, at) {
      is_undisturbed(@rules, name, shorter, spot)
    }

    decreases at

    if @rules[at].tests(name) or matcher.first_applying(watches[at].lacking) is not none {
      return @find_spot_with_matcher(edit matcher, shorter)
    }

    at = watches[at].above else return spot
  }
}

// Adds an exception to the rule `parent`, after those that it already has.
pub fn Tree.attach(
  edit self,
  parent: RuleId,
  take conditions: List<Condition>,
  take outcome: Text,
  take cornerstone: Case,
  is_withdrawn: Bool = false,
) -> RuleId {
  require parent < @rules.size and (is_withdrawn or not @rules[parent].is_withdrawn)
  claim result == old @rules.size
  claim identical(
    @rules,
    old @rules + [Rule { parent, conditions, outcome, cornerstone, is_withdrawn }],
  )
  claim every case: Case {
    was = (old self).spot(case)
    @spot(case) == if was == parent and @rules[result].applies_to(case) { result } else { was }
  }

  id = @rules.size
  @rules.push(Rule { parent, conditions, outcome, cornerstone, is_withdrawn })
  @exceptions.push([])
  @exceptions[parent].push(id)
  id
}

// Gives an exception new conditions.
pub fn Tree.amend(edit self, id: RuleId, take conditions: List<Condition>) {
  require 0 < id < @rules.size
  claim identical(@rules, amended(old @rules, id, conditions))
  claim is_revision(old @rules, @rules, id)

  @rules[id].conditions = conditions
}

// Withdraws an exception, and every rule beneath it.
pub fn Tree.withdraw(edit self, id: RuleId) {
  require 0 < id < @rules.size
  claim identical(@rules, withdrawn(old @rules, id))
  claim is_revision(old @rules, @rules, id)

  @rules[id].is_withdrawn = true
  for later in id + 1..@rules.size {
    invariant @rules.size == old @rules.size and every at, rule in old @rules {
      is_withdrawn = rule.is_withdrawn or (at < later and is_within(old @rules, at, id))
      identical(@rules[at], Rule { ..rule, is_withdrawn })
    }

    if @rules[later].parent is some(parent) and @rules[parent].is_withdrawn {
      @rules[later].is_withdrawn = true
    }
  }
}

// Removes a feature from the case that prompted each rule, and its values from the conditions of
// the withdrawn rules.
pub fn Tree.forget(edit self, name: Str) {
  claim identical(@rules, forgotten(old @rules, name))

  for edit rule in @rules {
    if rule.cornerstone is some(case) { rule.cornerstone = shortened(case, name) }
    if rule.is_withdrawn { blank(edit rule.conditions, name) }
  }
}

fn blank(edit conditions: List<Condition>, name: Str) {
  claim identical(conditions, blanked(old conditions, name))

  for edit condition in conditions {
    if compares(condition, name) { condition.test = :present }
  }
}

// Whether a path starts at the default, and each rule in it is an exception to the one before.
pub spec fn Tree.is_path(self, path: [RuleId]) -> Bool {
  path.first() == 0
    and (every id in path { id < @rules.size })
    and every at in 1..path.size { @rules[path[at]].parent == path[at - 1] }
}

// Returns the rules that lead from the default to this one, including both.
pub fn Tree.path_to(self, id: RuleId) -> List<RuleId> {
  require id < @rules.size
  claim @is_path(result) and result.last() == id
  claim every case: Case {
    if @spot(case) == id {
      every step in result { case.meets_all(@rules[step].conditions) }
    }
  }

  claim terminates

  prove every case: Case {
    if @spot(case) == id { reaches(@rules, case, id) }
  } by {
    spot_is_reached(@rules, @rules.size, case)
  }

  var path: List<RuleId> = [id], at = id
  while @rules[at].parent is some(parent) {
    invariant path.first() == id and path.last() == at and every step in path { step < @rules.size }

    // The path is built upward, so each rule is followed by its parent until it's reversed.
    invariant every i in 1..path.size { @rules[path[i - 1]].parent == path[i] }
    invariant every case: Case {
      if @spot(case) == id {
        every step in path { reaches(@rules, case, step) }
      }
    }

    decreases at

    prove every case: Case {
      if reaches(@rules, case, at) { reaches(@rules, case, parent) }
    }

    path.push(parent)
    at = parent
  }

  path.reverse()
  path
}

pub Rule is Shown {
  fn text(self) -> Text {
    if @parent is none { return "by default {label(@outcome)}" }
    start = if @is_withdrawn { "withdrawn: if" } else { "if" }
    "{start} {@conditions.map(condition => "{condition}").join(" and ")} then {label(@outcome)}"
  }
}

// Returns a line for each rule, with its exceptions indented below it in the order they're tried.
// Withdrawn rules are left out.
pub fn Tree.outline(self) -> Text {
  var lines = List<Text>(), pending: List<(RuleId, Size)> = [(0, 0)]
  while pending.pop() is some((id, depth)) {
    invariant every each in pending { each.0 < @rules.size }

    if @rules[id].is_withdrawn { continue }
    lines.push("{"  ".repeat(depth)}{id}: {@rules[id]}")
    for exception in reverse @exceptions[id] { pending.push((exception, depth + 1)) }
  }

  lines.join("\n")
}

proof fn stays_at(rules: [Rule], case: Case, at: Int, untried: Int, count: Int) {
  require 1 <= untried <= count <= rules.size and spot_among(rules, untried, case) == at
  require every id in untried..count { not (rules[id].parent == at and rules[id].applies_to(case)) }

  claim spot_among(rules, count, case) == at
  decreases count

  if count > untried { stays_at(rules, case, at, untried, count - 1) }
}

// The last rule on the way to `id` that's among the first `count`.
spec fn ancestor_among(rules: [Rule], count: Int, id: Int) -> Int {
  decreases max(id, 0)

  if id >= count and rules.get(id)?.parent is some(parent) and parent < id {
    ancestor_among(rules, count, parent)
  } else {
    id
  }
}

proof fn ancestor_was_reached(rules: [Rule], count: Int, more: Int, case: Case) {
  require 1 <= count <= more
  claim ancestor_among(rules, count, spot_among(rules, more, case))
    == spot_among(rules, count, case)
  decreases more

  if more > count { ancestor_was_reached(rules, count, more - 1, case) }
}

// A revision makes no difference to a case until the rule's turn, nor after it unless the case
// gains or loses that rule.
proof fn revision_is_local(before: [Rule], after: [Rule], id: Int, count: Int, case: Case) {
  require is_revision(before, after, id)
  require count <= id
    or before[id].parent != spot_among(before, id, case)
    or before[id].applies_to(case) == after[id].applies_to(case)

  claim spot_among(before, count, case) == spot_among(after, count, case)
  decreases max(count, 0)

  if count > 1 { revision_is_local(before, after, id, count - 1, case) }
}

proof fn undisturbed_case_stays(rules: [Rule], name: Str, count: Int, case: Case) {
  spec shorter = shortened(case, name)

  require count <= rules.size and name.size <= Size.max_items()
  require is_undisturbed(rules, name, shorter, spot_among(rules, count, case))

  claim spot_among(rules, count, shorter) == spot_among(rules, count, case)

  decreases max(count, 0)

  if count > 1 { undisturbed_case_stays(rules, name, count - 1, case) }
}

pub proof fn spot_is_reached(rules: [Rule], count: Int, case: Case) {
  claim reaches(rules, case, spot_among(rules, count, case))
  decreases max(count, 0)

  if count > 1 { spot_is_reached(rules, count - 1, case) }
}

pub proof fn later_rules_are_ignored(first: [Rule], rules: [Rule], count: Int, case: Case) {
  require count <= first.size <= rules.size and identical(first, rules[..first.size])
  claim spot_among(first, count, case) == spot_among(rules, count, case)
  decreases max(count, 0)

  if count > 1 { later_rules_are_ignored(first, rules, count - 1, case) }
}

pub proof fn later_rules_only_go_further(rules: [Rule], count: Int, more: Int, case: Case) {
  require 1 <= count <= more
  claim spot_among(rules, count, case) <= spot_among(rules, more, case)
  decreases more

  if more > count { later_rules_only_go_further(rules, count, more - 1, case) }
}

pub proof fn identical_cases_have_one_spot(rules: [Rule], count: Int, a: Case, b: Case) {
  require a == b
  claim spot_among(rules, count, a) == spot_among(rules, count, b)
  decreases max(count, 0)

  if count > 1 { identical_cases_have_one_spot(rules, count - 1, a, b) }
}
