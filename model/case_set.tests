test "identical cases are kept once" {
  first = Case.of([("a", :number(0.0)), ("b", :text("x"))])
  var set = CaseSet()
  set.add(first)
  set.add(Case.of([("b", :text("x")), ("a", :number(-0.0))]))
  expect set.cases == [first]
}

test "different cases with the same fingerprint are both kept" {
  flag = Case.of([("a", :flag(true))])
  number = Case.of([("a", :number(F64.from_bits(1)))])
  expect fingerprint(flag) == fingerprint(number)

  var set = CaseSet()
  set.add(flag)
  expect set.has(flag) and not set.has(number)
  for case in [flag, number, number, flag] { set.add(case) }
  expect set.cases == [flag, number] and set.has(number)
}

test "removing a case leaves the set as if it had never been added" {
  // The first two have the same fingerprint.
  values: List<Value> = [:flag(true), :number(F64.from_bits(1)), :text("x"), :text("y")]
  at = each(0..values.size)
  var set = CaseSet(), others = CaseSet()
  for position, value in values {
    set.add(Case.of([("a", value)]))
    if position != at { others.add(Case.of([("a", value)])) }
  }

  set.remove(at)
  expect set == others
}
