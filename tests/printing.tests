import ripple { Case, Condition, Rules }

test "a line break in an outcome or a name can't add a rule to the outline" {
  var rules = Rules("ham")
  name = "x\n  2: if y"
  outcome = "spam\n  3: if z = true then ham"
  _ = rules.correct(Case.of([(name, :flag(true))]), outcome, [Condition(name, :present)])
  expect "{rules}".lines() == [
    "0: by default ham",
    `  1: if "x\n  2: if y" is present then "spam\n  3: if z = true then ham"`,
  ]
}

test "a refusal shows the carriage return that tells two outcomes apart" {
  var rules = Rules("ham\r")
  message = {
    rules.approve(Case.of([]), "ham")
    "accepted"
  } catch refusal {
    "{refusal}"
  }

  expect message == `the rules say "ham\r", so the case needs a correction`
}

test "a text can't reverse the rest of its line, or send the terminal a command" {
  case = Case.of([("subject", :text("\u{202e}hi\u{9b}2J"))])
  expect "{case}" == `(subject = "\u202ehi\u009b2J")`
}
