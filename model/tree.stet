// The tree of rules and exceptions, and the changes that can be made to it.

part tree/spots, tree/revising_shortcut, tree/forgetting_shortcut, tree/outline

import ./cases { Case, Condition, is_real_name, shortened }
import ./matcher { Matcher }
import ./printing { label }

// Rules are numbered in the order that they were added. Rule 0 gives the default outcome.
pub type RuleId = Size

pub data Rule {
  // The rule that this one is an exception to. Only rule 0 has none.
  parent: RuleId?,
  conditions: List<Condition>,
  outcome: Text,
  // The case that prompted this rule, which needn't still be approved. Only rule 0 has none.
  cornerstone: Case?,
  // A withdrawn rule applies to no case, and every rule beneath it is withdrawn too.
  is_withdrawn: Bool = false,
}

internal fn Rule.applies_to(self, case: Case) -> Bool {
  not @is_withdrawn and case.meets_all(@conditions)
}

// Whether any of a rule's conditions holds a value of this feature. This isn't a method, since
// the package's users would then see it on a Rule.
pub fn holds_value(rule: Rule, name: Str) -> Bool {
  rule.conditions.any(condition => condition.holds_value(name))
}

// `exceptions[id]` lists the rules whose parent is `id`, oldest first. Both lists are flat, so a
// tree of any depth can be walked, copied and saved without recursion.
pub type Tree { pub readonly rules: List<Rule>, pub readonly exceptions: List<List<RuleId>> }
  claim @rules.size >= 1 and @exceptions.size == @rules.size
  claim every id, rule in @rules { (rule.parent is none) == (id == 0) }
  claim every id, rule in @rules { (rule.cornerstone is none) == (id == 0) }
  claim @rules[0].conditions.is_empty() and not @rules[0].is_withdrawn
  claim every id, rule in @rules {
    if rule.parent is some(parent) { parent < id and @exceptions[parent].has(id) }
  }
  claim every parent, ids in @exceptions {
    every id in ids { id < @rules.size and @rules[id].parent == parent }
  }
  claim every ids in @exceptions { ids.is_sorted() }
  claim every rule in @rules {
    if rule.parent is some(parent) and @rules[parent].is_withdrawn { rule.is_withdrawn }
  }

// The same rules, with new conditions for one of them.
pub spec fn amended(rules: [Rule], id: Int, conditions: [Condition]) -> [Rule] {
  rule = rules.get(id) else return rules
  rules.with_item_at(id, Rule { ..rule, conditions })
}

// The same rules, with one of them and all beneath it withdrawn.
pub spec fn withdrawn(rules: [Rule], id: Int) -> [Rule] {
  range_list(0, rules.size).map(at => Rule {
    ..rules[at],
    is_withdrawn: rules[at].is_withdrawn or is_within(rules, at, id),
  })
}

// The same rules, without a feature in the cases that prompted them, and without its values in the
// conditions of those that are withdrawn.
pub spec fn forgotten(rules: [Rule], name: Str) -> [Rule] {
  rules.map(rule => Rule {
    ..rule,
    conditions: if rule.is_withdrawn { blanked(rule.conditions, name) } else { rule.conditions },
    cornerstone: rule.cornerstone.map(case => shortened(case, name)),
  })
}

// The same conditions, with `is present` for each one that holds a value of this feature.
pub spec fn blanked(conditions: [Condition], name: Str) -> [Condition] {
  conditions.map(condition => Condition {
    ..condition,
    test: if condition.holds_value(name) { :present } else { condition.test },
  })
}

// Whether a rule is `top`, or is beneath it.
pub spec fn is_within(rules: [Rule], id: Int, top: Int) -> Bool {
  claim if result { id >= top }
  decreases max(id, 0)

  id == top
    or (rules.get(id)?.parent is some(parent) and parent < id and is_within(rules, parent, top))
}

pub fn Tree.new(take default_outcome: Text) -> Tree {
  claim result.rules.size == 1 and result.rules[0].outcome == default_outcome

  root = Rule { parent: none, conditions: [], outcome: default_outcome, cornerstone: none }
  Tree { rules: [root], exceptions: [[]] }
}

// Adds an exception to the rule `parent`, after those that it already has.
pub fn Tree.attach(
  edit self,
  parent: RuleId,
  take conditions: List<Condition>,
  take outcome: Text,
  take cornerstone: Case,
  is_withdrawn: Bool = false,
) -> RuleId {
  require parent < @rules.size and (is_withdrawn or not @rules[parent].is_withdrawn)
  claim result == old @rules.size
  claim identical(
    @rules,
    old @rules + [Rule { parent, conditions, outcome, cornerstone, is_withdrawn }],
  )
  claim every case: Case {
    was = (old self).spot(case)
    @spot(case) == if was == parent and @rules[result].applies_to(case) { result } else { was }
  }

  id = @rules.size
  @rules.push(Rule { parent, conditions, outcome, cornerstone, is_withdrawn })
  @exceptions.push([])
  @exceptions[parent].push(id)
  id
}

// Gives an exception new conditions.
pub fn Tree.amend(edit self, id: RuleId, take conditions: List<Condition>) {
  require 0 < id < @rules.size
  claim identical(@rules, amended(old @rules, id, conditions))
  claim is_revision(old @rules, @rules, id)

  @rules[id].conditions = conditions
}

// Withdraws an exception, and every rule beneath it.
pub fn Tree.withdraw(edit self, id: RuleId) {
  require 0 < id < @rules.size
  claim identical(@rules, withdrawn(old @rules, id))
  claim is_revision(old @rules, @rules, id)

  @rules[id].is_withdrawn = true
  for later in id + 1..@rules.size {
    invariant @rules.size == old @rules.size and every at, rule in old @rules {
      is_withdrawn = rule.is_withdrawn or (at < later and is_within(old @rules, at, id))
      identical(@rules[at], Rule { ..rule, is_withdrawn })
    }

    if @rules[later].parent is some(parent) and @rules[parent].is_withdrawn {
      @rules[later].is_withdrawn = true
    }
  }
}

// Removes a feature from the case that prompted each rule, and its values from the conditions of
// the withdrawn rules.
pub fn Tree.forget(edit self, name: Str) {
  claim identical(@rules, forgotten(old @rules, name))

  for edit rule in @rules {
    if rule.cornerstone is some(case) { rule.cornerstone = shortened(case, name) }
    if rule.is_withdrawn { blank(edit rule.conditions, name) }
  }
}

fn blank(edit conditions: List<Condition>, name: Str) {
  claim identical(conditions, blanked(old conditions, name))

  for edit condition in conditions {
    if condition.holds_value(name) { condition.test = :present }
  }
}
