import ./flags { having }

fn Tree.attach_if(edit self, parent: RuleId, name: Str) -> RuleId {
  @attach(parent, [Condition(name, :present)], name, having([name]))
}

test "reasoning ends at the default if no exception applies" {
  var tree = Tree("other")
  expect tree.find_spot(having([])) == 0
  _ = tree.attach_if(0, "bird")
  expect tree.find_spot(having(["fish"])) == 0
}

test "an exception only applies to cases that reach its parent" {
  var tree = Tree("other")
  bird = tree.attach_if(0, "bird")
  diver = tree.attach_if(bird, "dives")
  expect tree.find_spot(having(["bird"])) == bird
  expect tree.find_spot(having(["bird", "dives"])) == diver
  expect tree.find_spot(having(["dives"])) == 0
}

test "the older of two exceptions that apply is followed" {
  var tree = Tree("other")
  bird = tree.attach_if(0, "bird")
  diver = tree.attach_if(0, "dives")
  expect tree.find_spot(having(["dives", "bird"])) == bird
  expect tree.find_spot(having(["dives"])) == diver
}

test "a very deep tree doesn't overflow the stack" {
  var tree = Tree("other")
  for parent in 0..100_000 { _ = tree.attach_if(parent, "deep") }
  expect tree.find_spot(having(["deep"])) == 100_000
}
