// Times the offers for a long message, with 100,000 others approved.

import ripple { Case, Condition, Offer, Rules, Test }
import ./support/timing { limited }

// NOTES.md allows a few seconds. This leaves room for a slow machine, and still catches a pass over
// the approved cases for each word, which takes over a minute.
const time_limit = 5s

fn approved_messages() -> Rules {
  var rules = Rules("ham")
  for i in 0..100_000 {
    var case = Case { features: Map() }
    for j in 0..100 {
      case.features["w{(i + 499 * j) % 50_000}"] = :number(if i < 50_000 { 1.0 } else { 2.0 })
    }

    rules.approve(case, "ham")
  }

  rules
}

fn offers_by_word(test: Test, rules_out: Size) -> List<Offer> {
  List.filled_by(10_000, at => Offer {
    condition: Condition("w{at + 1}", test),
    rules_out,
    is_enough: false,
  })
}

fn main() {
  rules = approved_messages()
  var long = Case { features: Map() }
  for word in 1..=10_000 { long.features["w{word}"] = :number(1.0) }

  var offers = List<Offer>()
  limited("offers for 10,000 words", time_limit, () => offers = rules.offers(long, "spam"))
  if offers.size != 60_000
      or offers[..10_000] != offers_by_word(:at_most(1.0), 99_900)
      or offers[10_000..20_000] != offers_by_word(:at_least(1.0), 99_800)
      or not offers[20_000..].all(
        offer => offer.condition.test is :missing and offer.rules_out == 200 and not offer.is_enough
      ) {
    panic("those are the wrong offers")
  }
}
