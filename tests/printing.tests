import json
import ripple { Approval, Case, Condition, Inconsistent, Refusal, RepeatedFeature, Rules, Test }

// Prints everything that can hold a caller's text, with this one in each place where it can go.
fn printed_lines(text: Str) -> List<Text> {
  case = Case.of([(text, :text(text))])
  approval = Approval { case, outcome: text }
  var rules = Rules(text)
  _ = rules.correct(case, "{text}{text}!", [Condition(text, :equals(:text(text)))])
  outline = "{rules}"
  (default_line, exception_line) = outline.cut('\n')

  tests: List<Test> = [
    :equals(:text(text)),
    :differs(:text(text)),
    :below(1.0),
    :at_most(1.0),
    :at_least(1.0),
    :above(1.0),
    :present,
    :missing,
  ]
  refusals: List<Refusal> = [
    :conflict(approval),
    :misjudged(text),
    :not_met(Condition(text, :present)),
    :disturbs(approval),
    :not_a_change(approval),
    :no_such_feature(text),
  ]

  var lines: List<Text> = [default_line, exception_line else panic("there are two rules")]
  lines.push("{case}")
  lines.push("{RepeatedFeature { name: text }}")
  for test in tests { lines.push("{Condition(text, test)}") }
  for refusal in refusals {
    lines.push("{refusal}")
    lines.push("{Inconsistent { case, refusal }}")
  }

  lines
}

// A reader can get a text back from what's printed: it's either a JSON string, or all there is to
// see, with no space hiding at either end.
fn read_back(printed: Str) -> Text? {
  if printed.starts_with(`"`) { return json.unquote(printed) }
  chars = printed.char_list()
  if (try chars.first()).is_space() or (try chars.last()).is_space() { none } else { printed }
}

const invisible: List<Text> = ["\u{feff}", "\u{ad}", "\u{200b}", "\u{2060}"]

fn check_printing(text: Str) {
  for line in printed_lines(text) {
    expect not line.chars.any(char => char.is_unsafe_to_print())
    expect not invisible.any(mark => line.contains(mark))
  }

  expect read_back("{Rules(text)}".trim_prefix("0: by default ")) == text
  expect read_back("{Condition(text, :present)}".trim_suffix(" is present")) == text
  expect json.unquote("{ripple.Value.text(text)}") == text
}

test "any text is printed safely on one line, and can be read back" (text: Text) {
  check_printing(text)
}

test "so is a text made of awkward pieces" {
  pieces: List<Text> = ["", "a", " ", "\u{a0}", "\r", `"`, `\n`, "\u{2028}", "\u{10fe80}"]
  check_printing("{each(pieces)}{each(pieces)}{each(pieces)}")
}

test "so is a text with an invisible character anywhere in it" (before: Text, after: Text) {
  check_printing("{before}{each(invisible)}{after}")
}

test "a line break in an outcome or a name can't add a rule to the outline" {
  var rules = Rules("ham")
  name = "x\n  2: if y"
  outcome = "spam\n  3: if z = true then ham"
  _ = rules.correct(Case.of([(name, :flag(true))]), outcome, [Condition(name, :present)])
  expect "{rules}".lines() == [
    "0: by default ham",
    `  1: if "x\n  2: if y" is present then "spam\n  3: if z = true then ham"`,
  ]
}

test "a refusal shows the carriage return that tells two outcomes apart" {
  var rules = Rules("ham\r")
  message = {
    rules.approve(Case.of([]), "ham")
    "accepted"
  } catch refusal {
    "{refusal}"
  }

  expect message == `the rules say "ham\r", so the case needs a correction`
}

test "a text can't reverse the rest of its line, or send the terminal a command" {
  case = Case.of([("subject", :text("\u{202e}hi\u{9b}2J"))])
  expect "{case}" == `(subject = "\u202ehi\u009b2J")`
}

test "an invisible character in an outcome or a text is shown" {
  expect "{Rules("hi\u{200b}gh")}" == `0: by default "hi\u200bgh"`
  expect "{ripple.Value.text("x\u{ad}")}" == `"x\u00ad"`
}

test "an ordinary name or outcome isn't quoted" {
  text = each("sea bird", "größe", `6" pipe`, `a\b`, "Auf\u{200c}lage")
  expect "{Condition(text, :missing)}" == "{text} is missing"
  expect "{Rules(text)}" == "0: by default {text}"
}
