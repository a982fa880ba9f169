// Finds the features that separate one case from some others.

import ./cases { Case, Condition }

// A condition that's true of the misjudged case.
pub data Offer {
  condition: Condition,
  // How many of the approved cases at that spot don't meet it.
  rules_out: Size,
  // Whether it rules out all of them, and so would be accepted by itself.
  is_enough: Bool,
}

// Returns the conditions that are true of `case` and false of at least one of `others`, starting
// with those that rule out the most. With no others, any feature of the case will do.
pub fn separating(case: Case, others: [Case]) -> List<Offer> {
  var offers = List<Offer>()
  for condition in describe(case) {
    rules_out = others.count(other => not other.meets(condition))
    if rules_out > 0 or others.is_empty() {
      offers.push(Offer { condition, rules_out, is_enough: rules_out == others.size })
    }
  }

  for name, rules_out in count_lacked(case, others) {
    condition = Condition(name, :missing)
    offers.push(Offer { condition, rules_out, is_enough: rules_out == others.size })
  }

  offers.sort_by_int(offer => -offer.rules_out)
  offers
}

// Returns conditions that pin down each feature of a case. A number gets two bounds and not an
// equality, since a rule for one exact weight or price would seldom apply again.
fn describe(case: Case) -> List<Condition> {
  var conditions = List<Condition>()
  for name, value in case.features {
    if value is :number(number) {
      conditions.push(Condition(name, :at_least(number)))
      conditions.push(Condition(name, :at_most(number)))
    } else {
      conditions.push(Condition(name, :equals(value)))
    }
  }

  conditions
}

// For each feature that `case` lacks, counts the others that have it. That takes one pass, since
// there can be far more such names than any one case has, as when they're the words of a message.
fn count_lacked(case: Case, others: [Case]) -> Map<Text, Size> {
  var counts = Map<Text, Size>()
  for other in others {
    for name, _ in other.features {
      if not case.features.has(name) { counts.get_or_insert(name, 0) += 1 }
    }
  }

  counts
}
