const tests: List<Test> = [
  :equals(:number(5.0)),
  :differs(:number(5.0)),
  :below(5.0),
  :at_most(5.0),
  :at_least(5.0),
  :above(5.0),
  :present,
  :missing,
]

fn passed_by(features: [(Str, Value)]) -> List<Test> {
  case = Case.of(features)
  tests.filter(test => case.meets(Condition("size", test)))
}

test "a number is compared with the limit" {
  expect passed_by([("size", :number(4.5))])
    == [:differs(:number(5.0)), :below(5.0), :at_most(5.0), :present]
  expect passed_by([("size", :number(5.0))])
    == [:equals(:number(5.0)), :at_most(5.0), :at_least(5.0), :present]
  expect passed_by([("size", :number(5.5))])
    == [:differs(:number(5.0)), :at_least(5.0), :above(5.0), :present]
}

test "a text or a flag is never taken for a number" {
  value: Value = each(Value.text("5"), Value.flag(true))
  expect passed_by([("size", value)]) == [:differs(:number(5.0)), :present]
}

test "a feature that isn't there passes only `missing`" {
  expect passed_by([("Size", :number(5.0))]) == [:missing]
}

test "a case has to meet every condition in a list" {
  case = Case.of([("color", :text("red")), ("ripe", :flag(true))])
  is_red = Condition("color", :equals(:text("red")))
  expect case.meets_all([is_red, Condition("ripe", :equals(:flag(true)))])
  expect not case.meets_all([is_red, Condition("ripe", :equals(:flag(false)))])
}

test "neither the order of features nor the sign of a zero tells cases apart" {
  expect Case.of([("a", :number(0.0)), ("b", :flag(true))])
    == Case.of([("b", :flag(true)), ("a", :number(-0.0))])
}

expect Case.of([("a", :flag(true)), ("a", :flag(false))]) fails RepeatedFeature { name: "a" }
expect "{RepeatedFeature { name: "a" }}" == "the case has the feature a twice"
expect Number.of(0.0 / 0.0) is none and Number.of(F64.infinity()) is none

test "a case prints its features in the order that they were given" {
  case = Case.of([("size", :number(2.5)), ("code", :text(`"5"`)), ("ripe", :flag(true))])
  expect "{case}" == `(size = 2.5, code = "\"5\"", ripe = true)`
}

test "a condition prints as an expert would write it" {
  expect tests.map(test => "{Condition("x", test)}")
    == ["x = 5", "x != 5", "x < 5", "x <= 5", "x >= 5", "x > 5", "x is present", "x is missing"]
}
