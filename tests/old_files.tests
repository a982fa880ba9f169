// Files that were saved before rules could be amended.

import ripple { Approval, Inconsistent, Refusal, Rules }
import ./animals { bat, crow, dog, grown_rules, saved_crow, saved_dog }
import ./labs { change, lab_rules, treated_4_3, tsh, untreated_4_2 }

// What `grown_rules` and `lab_rules` were saved as.
const old_file: Str = embed "old_animals.json"
const old_labs: Str = embed "old_labs.json"

test "an old file's corrected cases count as oldest, and then its other approvals" {
  var rules = Rules("mammal")
  for rule in grown_rules().all()[1..] {
    _ = rules.correct(
      rule.cornerstone else panic("it's an exception"),
      rule.outcome,
      rule.conditions,
    )
  }

  rules.approve(dog(), "mammal")
  expect Rules.from_json(old_file) == rules
  expect rules.all() == grown_rules().all()
}

test "the old lab results list the same cases, but the corrected ones now count as oldest" {
  rules = Rules.from_json(old_labs)
  expect rules.all() == lab_rules().all()
  for id in 0..5 { expect rules.approved_at(id) == lab_rules().approved_at(id) }
  expect rules.preview_amendment(1, [tsh(:above(4.0))])
    == [change(treated_4_3, "recheck", "raise dose"), change(untreated_4_2, "normal", "high")]
}

test "a corrected case is approved even if the file doesn't list it" {
  edited = old_file.replace(`{"case":` + saved_crow + `,"outcome":"bird"},`, "")
  expect edited != old_file and Rules.from_json(edited) == Rules.from_json(old_file)
}

test "an old file that was edited to disturb an approved case is refused" {
  edited = old_file.replace(`{"equals":"feathers"}`, `"present"`)
  expect Rules.from_json(edited) fails Inconsistent { case: dog(), refusal: :misjudged("bird") }
}

test "an old file that gives one case two outcomes is refused" {
  edited = old_file.replace(saved_dog, saved_crow)
  expect Rules.from_json(edited) fails Inconsistent { refusal: :conflict(_), .. }
}

test "a file whose corrections contradict each other is refused, with both cases" {
  edited = old_file.replace(`{"equals":"fur"}`, `"present"`)
  disturbed = Refusal.disturbs(Approval { case: crow(), outcome: "bird" })
  expect Rules.from_json(edited) fails Inconsistent { case: bat(), refusal: disturbed }
  expect "{Inconsistent { case: bat(), refusal: disturbed }}"
    == "the saved decision about {bat()} is refused: {disturbed}"
}

test "a feature can be forgotten in an old file, which is then saved in today's form" {
  var rules = Rules.from_json(
    `{"default_outcome":"normal","corrections":[{"case":{"record":"R-102","tsh":6},`
      + `"outcome":"high","conditions":[{"feature":"tsh","test":{"above":4.5}}]}],`
      + `"approvals":[{"case":{"record":"R-101","tsh":2},"outcome":"normal"}]}`
  )
  rules.forget("record")
  expect rules.to_json()
    == `{"default_outcome":"normal","exceptions":[{"parent":0,"case":{"tsh":6},"outcome":"high",`
      + `"conditions":[{"feature":"tsh","test":{"above":4.5}}],"is_withdrawn":false}],`
      + `"approvals":[{"case":{"tsh":6},"outcome":"high"},{"case":{"tsh":2},"outcome":"normal"}]}`
}
