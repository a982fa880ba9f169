// An expert teaches the rules to sort animals, by saying why each wrong answer is wrong.

import ripple { Case, Rules }

fn animal(skin: Str, flies: Bool, kg: ripple.Number) -> Case {
  Case.of([("skin", :text(skin)), ("flies", :flag(flies)), ("kg", :number(kg))])
}

// Approves a right answer or corrects a wrong one. A real program would ask the expert to pick
// among the offers. Here `picks` has the ones that they'd try, until one is accepted.
fn review(edit rules: Rules, name: Str, case: Case, outcome: Str, picks: [Str]) {
  if rules.judge(case) == outcome {
    rules.approve(case, outcome)
    return Console.print("The {name} is judged a {outcome}. Approved.")
  }

  Console.print("The {name} is judged a {rules.judge(case)}, but it's a {outcome}.")
  offers = rules.offers(case, outcome)
  for offer in offers {
    approved = offer.rules_out.with_noun("approved case", "approved cases")
    Console.print("  Offered: {offer.condition}, which rules out {approved}")
  }

  for pick in picks {
    offer = offers.first_where(each => "{each.condition}" == pick) else panic("it wasn't offered")
    id = rules.correct(case, outcome, [offer.condition]) catch refusal {
      Console.print("  Refused {pick}: {refusal}")
      continue
    }

    return Console.print("  Added rule {id}: {rules.all()[id]}")
  }
}

fn main() {
  var rules = Rules("mammal")
  review(edit rules, "dog", animal("fur", false, 20.0), "mammal", [])
  review(edit rules, "crow", animal("feathers", true, 0.5), "bird", ["flies = true"])
  review(edit rules, "bat", animal("fur", true, 0.02), "mammal", [`skin = "fur"`])
  review(edit rules, "horse", animal("fur", false, 500.0), "mammal", [])
  emu = animal("feathers", false, 40.0)
  review(edit rules, "emu", emu, "bird", ["kg >= 40", `skin = "feathers"`])
  Console.print("\n{rules}\n")

  fruit_bat = animal("fur", true, 1.1)
  Console.print("A fruit bat is a {rules.judge(fruit_bat)}, by rules {rules.explain(fruit_bat)}.")
}
