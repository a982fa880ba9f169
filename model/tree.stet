// The tree of rules and exceptions, and how a case finds its way through it.

import ./cases { Case, Condition }

// Rules are numbered in the order that they were added. Rule 0 gives the default outcome.
pub type RuleId = Size

pub data Rule {
  // The rule that this one is an exception to. Only rule 0 has none.
  parent: RuleId?,
  conditions: List<Condition>,
  outcome: Text,
  // The case that prompted this rule. Only rule 0 has none.
  cornerstone: Case?,
}

// `exceptions[id]` lists the rules whose parent is `id`, oldest first. Both lists are flat, so a
// tree of any depth can be walked, copied and saved without recursion.
pub type Tree { pub readonly rules: List<Rule>, pub readonly exceptions: List<List<RuleId>> }

pub fn Tree.new(take default_outcome: Text) -> Tree {
  root = Rule { parent: none, conditions: [], outcome: default_outcome, cornerstone: none }
  Tree { rules: [root], exceptions: [[]] }
}

// Returns the rule where the reasoning about a case ends: one that applies, while none of its
// exceptions does. The oldest exception that applies is followed, so a new rule can never take a
// case away from an older one beside it.
pub fn Tree.last_rule(self, case: Case) -> RuleId {
  var at: RuleId = 0
  while @exceptions[at].first_where(id => case.meets_all(@rules[id].conditions)) is some(next) {
    at = next
  }

  at
}

// Adds an exception to the rule `parent`, after those that it already has.
pub fn Tree.attach(
  edit self,
  parent: RuleId,
  take conditions: List<Condition>,
  take outcome: Text,
  take cornerstone: Case,
) -> RuleId {
  require parent < @rules.size

  id = @rules.size
  @rules.push(Rule { parent, conditions, outcome, cornerstone })
  @exceptions.push([])
  @exceptions[parent].push(id)
  id
}

// Returns the rules that lead from the default to this one, including both.
pub fn Tree.path_to(self, id: RuleId) -> List<RuleId> {
  require id < @rules.size

  var path: List<RuleId> = [id], at = id
  while @rules[at].parent is some(parent) {
    path.push(parent)
    at = parent
  }

  path.reverse()
  path
}

pub Rule is Shown {
  fn text(self) -> Text {
    if @parent is none { return "by default {@outcome}" }
    "if {@conditions.map(condition => "{condition}").join(" and ")} then {@outcome}"
  }
}

// Returns a line for each rule, with its exceptions indented below it in the order they're tried.
pub fn Tree.outline(self) -> Text {
  var lines = List<Text>(), pending: List<(RuleId, Size)> = [(0, 0)]
  while pending.pop() is some((id, depth)) {
    lines.push("{"  ".repeat(depth)}{id}: {@rules[id]}")
    for exception in reverse @exceptions[id] { pending.push((exception, depth + 1)) }
  }

  lines.join("\n")
}
