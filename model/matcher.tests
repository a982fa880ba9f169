import ./flags { having }

fn needing(names: [Str]) -> Rule {
  conditions = names.map(name => Condition(name, :present))
  Rule { parent: 0, conditions, outcome: "any", cornerstone: having(names) }
}

test "a case is matched by its own features, whichever cases came before it" {
  var matcher = Matcher([needing(["bird", "dives"]), needing(["bird"])])
  for _ in 0..2 {
    matcher.turn_to(having(["dives", "bird", "black"]))
    expect matcher.first_applying([0, 1]) == 0
    matcher.turn_to(having(["bird"]))
    expect matcher.first_applying([0, 1]) == 1
    matcher.turn_to(having(["dives"]))
    expect matcher.first_applying([0, 1]) is none
  }
}

test "a withdrawn rule is passed over" {
  var matcher = Matcher([Rule { ..needing(["bird"]), is_withdrawn: true }, needing(["bird"])])
  matcher.turn_to(having(["bird"]))
  expect matcher.first_applying([0, 1]) == 1
}
