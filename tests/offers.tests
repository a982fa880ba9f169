import ripple { Approval, Case, Condition, Offer, Rules }
import ./animals { animal, bat, crow, dog, first_rules, flies }
import ./labs { lab, tsh_only }

fn summary(offers: [Offer]) -> List<(Text, Int, Bool)> {
  offers.map(offer => ("{offer.condition}", Int(offer.rules_out), offer.is_enough))
}

test "only differences from the cases at that spot are offered" {
  // The bat differs from the dog by flying, but the dog isn't at the rule for birds.
  expect summary(first_rules().offers(bat(), "mammal"))
    == [(`skin = "fur"`, 1, true), ("kg <= 0.02", 1, true)]
}

test "the offers that rule out the most come first" {
  var rules = Rules("mammal")
  for case in [dog(), bat(), animal("bare", false, 70.0)] { rules.approve(case, "mammal") }
  expect summary(rules.offers(crow(), "bird")) == [
    (`skin = "feathers"`, 3, true),
    ("flies = true", 2, false),
    ("kg <= 0.5", 2, false),
    ("kg >= 0.5", 1, false),
  ]
}

test "a bound on a number also rules out the cases that have a text or a flag there" {
  var rules = Rules("normal")
  rules.approve(Case.of([("tsh", :text("6"))]), "normal")
  rules.approve(Case.of([("tsh", :flag(true))]), "normal")
  rules.approve(tsh_only(2.0), "normal")
  rules.approve(lab(6.0, true), "normal")
  expect summary(rules.offers(tsh_only(6.0), "high"))
    == [("tsh >= 6", 3, false), ("tsh <= 6", 2, false), ("treated is missing", 1, false)]
}

test "lacking a feature can be what separates a case" {
  var rules = Rules("ham")
  rules.approve(Case.of([("hello", :flag(true)), ("signed", :flag(true))]), "ham")
  rules.approve(Case.of([("signed", :flag(false))]), "ham")
  expect summary(rules.offers(Case.of([]), "spam"))
    == [("signed is missing", 2, true), ("hello is missing", 1, false)]
}

test "where nothing is approved yet, every feature is offered" {
  expect summary(Rules("mammal").offers(crow(), "bird")) == [
    (`skin = "feathers"`, 0, true),
    ("flies = true", 0, true),
    ("kg >= 0.5", 0, true),
    ("kg <= 0.5", 0, true),
  ]
}

test "a case with no features has no offers until a case is approved at the default rule" {
  blank = Case.of([])
  var rules = Rules("mammal")
  expect rules.offers(blank, "unknown") == []

  // The crow is approved at its own rule, which the blank case doesn't reach.
  _ = rules.correct(crow(), "bird", [flies()])
  expect rules.offers(blank, "unknown") == []

  rules.approve(dog(), "mammal")
  expect summary(rules.offers(blank, "unknown"))
    == [("skin is missing", 1, true), ("flies is missing", 1, true), ("kg is missing", 1, true)]
}

test "a case with no offers is corrected by naming a feature that it lacks" {
  blank = Case.of([])
  var rules = Rules("mammal")
  expect rules.correct(blank, "unknown", []) fails :no_conditions
  _ = rules.correct(blank, "unknown", [Condition("skin", :missing)])
  expect rules.judge(blank) == "unknown" and rules.judge(dog()) == "mammal"
}

test "nothing is offered for a case that can't be corrected" {
  rules = first_rules()
  expect rules.offers(dog(), "mammal") fails :already_right
  expect rules.offers(dog(), "pet") fails :conflict(Approval { case: dog(), outcome: "mammal" })
}
