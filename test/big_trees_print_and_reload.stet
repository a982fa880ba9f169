// Checks that a very deep tree and a very wide one can be grown, printed, saved and loaded.

import ripple { Rules }
import ./support/timing { timed }
import ./support/trees { Layout, grow, numbered }

const rule_count = 5_000

fn grow_print_and_reload(layout: Layout) {
  var rules = Rules("0")
  grow(edit rules, layout, rule_count)
  depth = rules.explain(numbered(rule_count)).size - 1
  if depth != (if layout is :deep { rule_count } else { 1 }) {
    panic("the tree has the wrong shape")
  }

  if "{rules}".lines().size != rule_count + 1 { panic("a rule is missing") }
  if Rules.from_json(rules.to_json()) != rules { panic("the rules didn't read back") }
}

fn main() {
  for layout in Layout.all {
    timed("grow, print and reload a {layout.name} tree", () => grow_print_and_reload(layout))
  }
}
