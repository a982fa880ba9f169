import ripple { Refusal }
import ./labs { b, c, change, e, g, lab_rules, tsh }

test "a preview lists the approved cases whose outcome would change, oldest first" {
  rules = lab_rules()
  expect rules.preview_amendment(1, [tsh(:above(4.0))])
    == [change(b, "normal", "high"), change(e, "recheck", "raise dose")]
  expect rules.preview_amendment(1, [tsh(:above(6.5))])
    == [change(c, "high", "recheck"), change(g, "high", "recheck")]
  expect rules.preview_amendment(1, [tsh(:above(4.5))]) == []
}

test "a preview is refused for its id, and then for having no conditions" {
  rules = lab_rules()
  expect rules.preview_amendment(0, [tsh(:present)]) fails :default_rule
  expect rules.preview_amendment(0, []) fails :default_rule
  id = each(-1, 5, 9)
  expect rules.preview_amendment(id, []) fails Refusal.no_such_rule(id)
  expect rules.preview_amendment(1, []) fails :no_conditions
}

expect "{Refusal.default_rule}" == "the default rule can't be amended or withdrawn"
expect "{Refusal.no_such_rule(9)}" == "there's no rule 9"
