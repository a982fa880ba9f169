// Prints a rule, and the whole tree.

part of tree

pub Rule is Shown {
  fn text(self) -> Text {
    if @parent is none { return "by default {label(@outcome)}" }
    start = if @is_withdrawn { "withdrawn: if" } else { "if" }
    "{start} {@conditions.map(condition => "{condition}").join(" and ")} then {label(@outcome)}"
  }
}

// Returns a line for each rule, with its exceptions indented below it in the order they're tried.
// Withdrawn rules are left out.
pub fn Tree.outline(self) -> Text {
  var lines = List<Text>(), pending: List<(RuleId, Size)> = [(0, 0)]
  while pending.pop() is some((id, depth)) {
    invariant every each in pending { each.0 < @rules.size }

    if @rules[id].is_withdrawn { continue }
    lines.push("{"  ".repeat(depth)}{id}: {@rules[id]}")
    for exception in reverse @exceptions[id] { pending.push((exception, depth + 1)) }
  }

  lines.join("\n")
}
