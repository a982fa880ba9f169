import ./animals { bat, dog, emu, grown_rules }

test "an explanation lists the rules that applied, from the default on" {
  rules = grown_rules()
  expect rules.explain(dog()) == [0]
  expect rules.explain(emu()) == [0, 2]
  expect rules.explain(bat()) == [0, 1, 3]
}

test "the outline has each exception under its rule" {
  expect "{grown_rules()}" == """
    0: by default mammal
      1: if flies = true then bird
        3: if skin = "fur" and kg < 2 then mammal
      2: if skin = "feathers" then bird
    """
}
