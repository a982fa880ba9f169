import ripple { Approval, Case, Condition, Refusal, Rule, Rules }
import ./animals { animal, bat, crow, dog, emu, first_rules, flies, has_skin }

test "new rules give every case the default outcome" {
  expect Rules("mammal").judge(crow()) == "mammal"
}

test "an exception is attached where the reasoning ended, with the case that prompted it" {
  var rules = first_rules()
  expect rules.judge(bat()) == "bird"
  id = rules.correct(bat(), "mammal", [has_skin("fur")])
  expect rules.all()[id]
    == Rule { parent: 1, conditions: [has_skin("fur")], outcome: "mammal", cornerstone: bat() }
  expect rules.approved_at(id) == [bat()]
  expect [dog(), crow(), bat()].map(case => rules.judge(case)) == ["mammal", "bird", "mammal"]
}

test "a condition may be true of approved cases that end elsewhere" {
  var rules = first_rules()
  _ = rules.correct(emu(), "runner", [has_skin("feathers")])
  expect rules.judge(emu()) == "runner" and rules.judge(crow()) == "bird"
}

test "a condition that would disturb a rule's own case is refused, with that case" {
  var rules = first_rules()
  expect rules.correct(bat(), "mammal", [Condition("kg", :below(1.0))]) fails :disturbs(Approval {
    case: crow(),
    outcome: "bird",
  })
}

test "a case that was only approved is protected too" {
  var rules = first_rules()
  wren = animal("feathers", true, 0.01)
  rules.approve(wren, "bird")
  expect rules.correct(bat(), "mammal", [Condition("kg", :below(0.1))]) fails :disturbs(Approval {
    case: wren,
    outcome: "bird",
  })

  // Each of these would disturb a bird, but together they don't.
  _ = rules.correct(bat(), "mammal", [Condition("kg", :below(0.1)), Condition("kg", :above(0.01))])
  expect rules.judge(bat()) == "mammal" and rules.judge(wren) == "bird"
}

test "an identical case can't be given another outcome" {
  var rules = first_rules()
  same = Case.of([("kg", :number(20.0)), ("flies", :flag(false)), ("skin", :text("fur"))])
  conflict = Refusal.conflict(Approval { case: dog(), outcome: "mammal" })
  expect rules.approve(same, "pet") fails conflict
  expect rules.correct(same, "pet", [has_skin("fur")]) fails conflict
}

test "a case that's approved twice is kept once" {
  var rules = first_rules()
  rules.approve(crow(), "bird")
  rules.approve(dog(), "mammal")
  expect rules.approved_at(0) == [dog()] and rules.approved_at(1) == [crow()]
}

test "a wrong answer can't be approved, and a right one can't be corrected" {
  var rules = first_rules()
  expect rules.approve(bat(), "mammal") fails :misjudged("bird")
  expect rules.correct(bat(), "bird", [has_skin("fur")]) fails :already_right
}

test "there has to be a condition, and each has to be true of the case" {
  var rules = Rules("mammal")
  expect rules.correct(emu(), "bird", []) fails :no_conditions
  expect rules.correct(emu(), "bird", [has_skin("feathers"), flies()]) fails :not_met(flies())
}

test "a refusal's message shows the case" {
  approval = Approval { case: dog(), outcome: "mammal" }
  shown = `(skin = "fur", flies = false, kg = 20)`
  expect "{Refusal.disturbs(approval)}" == "that would disturb {shown}, approved as mammal"
  expect "{Refusal.conflict(approval)}" == "{shown} is already approved as mammal"
}

test "the other refusals say what to do" {
  expect "{Refusal.misjudged("bird")}" == "the rules say bird, so the case needs a correction"
  expect "{Refusal.already_right}" == "the rules already give the case that outcome"
  expect "{Refusal.no_conditions}" == "an exception needs at least one condition"
  expect "{Refusal.not_met(flies())}" == "flies = true isn't true of the case"
}
