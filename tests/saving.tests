import json
import ripple { Case, Condition, Inconsistent, Refusal, Rules }
import ./animals { bat, crow, dog, emu, first_rules, grown_rules, saved_crow, saved_dog }
import ./labs { tsh_only }

const saved_flies = `{"feature":"flies","test":{"equals":true}}`

fn saved_first_rules() -> Text {
  `{"default_outcome":"mammal","exceptions":[`
    + `{"parent":0,"case":`
    + saved_crow
    + `,"outcome":"bird","conditions":[`
    + saved_flies
    + `],"is_withdrawn":false}`
    + `],"approvals":[`
    + `{"case":`
    + saved_dog
    + `,"outcome":"mammal"},{"case":`
    + saved_crow
    + `,"outcome":"bird"}]}`
}

test "the saved form stays the same" {
  expect first_rules().to_json() == saved_first_rules()
  expect Rules.from_json(saved_first_rules()) == first_rules()
}

test "approvals are saved oldest first, whichever rule they end at" {
  var rules = first_rules()
  rules.approve(emu(), "mammal")
  saved = Rules.from_json(rules.to_json()).to_json()
  expect json.parse(saved).at("approvals").items().map(each => each.at("case").decode<Case>())
    == [dog(), crow(), emu()]
}

test "loaded rules still protect their approved cases" {
  var rules = Rules.from_json(first_rules().to_json())
  expect rules.correct(bat(), "mammal", [Condition("kg", :below(1.0))]) fails :disturbs(_)
  expect Rules.from_json(grown_rules().to_json()) == grown_rules()
}

test "any case and condition reads back" (case: Case, condition: Condition, outcome: Text) {
  var rules = Rules("not {outcome}")
  if case.meets(condition) {
    _ = rules.correct(case, outcome, [condition])
  } else {
    rules.approve(case, "not {outcome}")
  }

  expect Rules.from_json(rules.to_json()) == rules
}

test "a number reads back exactly" {
  number = each(0.1 + 0.2, -1e-7, 1e21, 5e-324, F64.max_value(), 9007199254740994.0)
  var rules = Rules("no")
  _ = rules.correct(Case.of([("x", :number(number))]), "yes", [Condition("x", :at_most(number))])
  expect Rules.from_json(rules.to_json()) == rules
}

test "a file that was edited to disturb an approved case is refused" {
  edited = saved_first_rules().replace(saved_flies, `{"feature":"flies","test":"present"}`)
  expect Rules.from_json(edited) fails Inconsistent { case: dog(), refusal: :misjudged("bird") }
}

test "a file that gives one case two outcomes is refused" {
  edited = saved_first_rules()
    .replace(`"bird"}]}`, `"bird"},{"case":` + saved_crow + `,"outcome":"mammal"}]}`)
  expect Rules.from_json(edited) fails Inconsistent { refusal: :conflict(_), .. }
}

test "an exception that no call could have added is refused" {
  (part, edited, refusal) = each(
    (`"parent":0`, `"parent":1`, Refusal.no_such_rule(1)),
    (saved_flies, "", Refusal.no_conditions),
    (`"bird"`, `"mammal"`, Refusal.already_right),
  )
  expect Rules.from_json(saved_first_rules().replace(part, edited)) fails Inconsistent {
    case: crow(),
    refusal,
  }
}

test "a file has either exceptions or corrections" {
  lists = each("", `"exceptions":null,`, `"exceptions":[],"corrections":[],`)
  expect Rules.from_json(`{"default_outcome":"a",` + lists + `"approvals":[]}`) fails json.Error {
    path: "",
    reason: "must have exceptions or corrections",
    ..,
  }
}

test "the one that it doesn't have may be null" {
  lists = each(`"exceptions":[],"corrections":null,`, `"exceptions":null,"corrections":[],`)
  expect Rules.from_json(`{"default_outcome":"a",` + lists + `"approvals":[]}`) == Rules("a")
}

// It doesn't say whether its rule is withdrawn, doesn't approve that rule's case, and approves
// another case twice.
fn written_by_hand() -> Text {
  `{"default_outcome":"normal","exceptions":[{"parent":0,"case":{"tsh":6},"outcome":"high",`
    + `"conditions":[{"feature":"tsh","test":{"above":4.5}}]}],"approvals":[`
    + `{"case":{"tsh":2,"treated":false},"outcome":"normal"},{"case":{"tsh":3},"outcome":"normal"},`
    + `{"case":{"treated":false,"tsh":2},"outcome":"normal"}]}`
}

test "a file that was written by hand loads, with or without a byte-order mark" {
  rules = Rules.from_json("{each("", "\u{feff}")}{written_by_hand()}")
  expect not rules.all()[1].is_withdrawn and rules.approved_at(1).is_empty()
  expect rules.judge(tsh_only(6.0)) == "high"
  expect "{rules.approved_at(0)}" == "[(tsh = 2, treated = false), (tsh = 3)]"
}

test "a file with a misnamed field is refused" {
  edited = written_by_hand().replace(`"parent":0,`, `"parent":0,"withdrawn":true,`)
  expect Rules.from_json(edited) fails json.Error { .. }
}

test "loading reads half of a surrogate pair as U+FFFD, so two approvals can become one" {
  rules = Rules.from_json(
    `{"default_outcome":"normal","exceptions":[],"approvals":[`
      + `{"case":{"id":"\ud800"},"outcome":"normal"},{"case":{"id":"\ud801"},"outcome":"normal"}]}`
  )
  expect rules.approved_at(0) == [Case.of([("id", :text("\u{fffd}"))])]
}

test "a limit that isn't a finite number is refused" {
  limit = each(`"NaN"`, `"Infinity"`, "1e999", "null")
  edited = grown_rules().to_json().replace(`{"below":2}`, `{"below":` + limit + "}")
  expect Rules.from_json(edited) fails json.Error { .. }
}

test "a file that was cut short is refused" {
  saved = saved_first_rules()
  for size in 0..saved.size {
    expect Rules.from_json(saved.bytes[..size]) fails json.Error { .. }
  }
}

test "a case is read from a plain object" {
  expect json.decode<Case>(saved_crow) == crow()
  bad = each(`{"a":1,"a":2}`, `{"a":null}`, `{"a":[1]}`, `{"a":1e999}`)
  expect json.decode<Case>(bad) fails json.Error { .. }
}

test "a strict read refuses half of a surrogate pair, which would make two ids alike" {
  expect json.decode_strict<Case>(saved_crow) == crow()
  expect json.decode_strict<Case>(`{"id":"\ud800"}`) fails json.Error { .. }
  expect json.decode<Case>(`{"id":"\ud800"}`) == json.decode<Case>(`{"id":"\ud801"}`)
}

test "a number that a float can't hold is rounded" {
  expect json.decode_strict<Case>(`{"id":9007199254740993}`)
    == Case.of([("id", :number(9007199254740992.0))])
}
