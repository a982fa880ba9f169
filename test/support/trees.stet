// Grows very deep and very wide trees, for the programs in test/.

import ripple { Case, Condition, Rules, Test }

// In a deep tree every rule is an exception to the one before it, and in a wide one they're all
// exceptions to the default.
pub type Layout = deep | wide

pub fn numbered(n: Int) -> Case { Case.of([("n", :number(F64(n)))]) }

// Adds a rule for each number from 1 to `count`, which gives it that number as its outcome.
pub fn grow(edit rules: Rules, layout: Layout, count: Size) {
  for n in 1..=count {
    test: Test = match layout {
      :deep => :at_least(F64(n))
      :wide => :equals(:number(F64(n)))
    }

    _ = rules.correct(numbered(n), "{n}", [Condition("n", test)])
  }
}
