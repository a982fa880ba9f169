// Finds the features that separate one case from some others.

import ./cases { Case, Condition }

// A condition that's true of the misjudged case.
pub data Offer {
  condition: Condition,
  // How many of the approved cases at that spot don't meet it.
  rules_out: Size,
  // Whether it rules out all of them, and so would be accepted by itself.
  is_enough: Bool,
}

pub spec fn Offer.is_sound(self, case: Case, others: [Case]) -> Bool {
  case.meets(@condition)
    and @rules_out == others.count(other => not other.meets(@condition))
    and (@rules_out > 0 or others.is_empty())
    and @is_enough == (@rules_out == others.size)
}

// Whether each feature in which `other` differs from `case` has an offer that rules `other` out.
pub spec fn covers_differences(offers: [Offer], case: Case, other: Case) -> Bool {
  every name: Text {
    other.features.get(name) == case.features.get(name) or is_ruled_out_by(offers, other, name)
  }
}

pub spec fn is_ruled_out_by(offers: [Offer], other: Case, name: Str) -> Bool {
  any offer in offers {
    offer.condition.feature == name and not other.meets(offer.condition)
  }
}

pub spec fn is_best_first(offers: [Offer]) -> Bool {
  every at in 1..offers.size { offers[at - 1].rules_out >= offers[at].rules_out }
}

// Returns the conditions that are true of `case` and false of at least one of `others`, starting
// with those that rule out the most. With no others, any feature of the case will do.
pub fn separating(case: Case, others: [Case]) -> List<Offer> {
  claim every offer in result { offer.is_sound(case, others) }
  claim every other in others {
    other == case or any offer in result { not other.meets(offer.condition) }
  }

  claim every other in others { covers_differences(result, case, other) }
  claim if others.is_empty() { result.is_empty() == case.features.is_empty() }
  claim is_best_first(result)

  var offers = List<Offer>()
  description = describe(case)
  for at, condition in description {
    invariant every other in others {
      if meets_offers(other, offers) { other.meets_all(description[..at]) }
    }

    invariant every other in others {
      every earlier in description[..at] {
        other.meets(earlier) or is_ruled_out_by(offers, other, earlier.feature)
      }
    }

    rules_out = others.count(other => not other.meets(condition))
    if rules_out > 0 or others.is_empty() {
      offers.push(Offer { condition, rules_out, is_enough: rules_out == others.size })
    }
  }

  lacked = count_lacked(case, others)
  for name, rules_out in lacked {
    invariant every other in others {
      if meets_offers(other, offers) {
        other.meets_all(description)
          and every key, _ in lacked { _rest.has(key) or not other.features.has(key) }
      }
    }

    invariant every other in others {
      every each in description {
        other.meets(each) or is_ruled_out_by(offers, other, each.feature)
      }
    }

    invariant every other in others {
      every key, _ in lacked {
        _rest.has(key) or not other.features.has(key) or is_ruled_out_by(offers, other, key)
      }
    }

    condition = Condition(name, :missing)
    offers.push(Offer { condition, rules_out, is_enough: rules_out == others.size })
  }

  prove every other in others {
    if meets_offers(other, offers) { other == case }
  }

  prove every other in others { covers_differences(offers, case, other) }
  offers.sort_by_int(offer => -offer.rules_out)
  offers
}

// Returns conditions that pin down each feature of a case. A number gets two bounds and not an
// equality, since a rule for one exact weight or price would seldom apply again.
fn describe(case: Case) -> List<Condition> {
  claim case.meets_all(result)
  claim result.is_empty() == case.features.is_empty()
  claim every other: Case {
    if other.meets_all(result) {
      every name, value in case.features { other.features.get(name) == value }
    }
  }

  claim every other: Case {
    every name, value in case.features {
      other.features.get(name) == value
        or any condition in result { condition.feature == name and not other.meets(condition) }
    }
  }

  var conditions = List<Condition>()
  for name, value in case.features {
    if value is :number(number) {
      conditions.push(Condition(name, :at_least(number)))
      conditions.push(Condition(name, :at_most(number)))
    } else {
      conditions.push(Condition(name, :equals(value)))
    }
  }

  conditions
}

// For each feature that `case` lacks, counts the others that have it. That takes one pass, since
// there can be far more such names than any one case has, as when they're the words of a message.
fn count_lacked(case: Case, others: [Case]) -> Map<Text, Size> {
  claim every name, count in result {
    not case.features.has(name) and count > 0 and count == count_having(others, name)
  }

  claim every other in others {
    every name, _ in other.features { case.features.has(name) or result.has(name) }
  }

  var counts = Map<Text, Size>()
  for at, other in others {
    invariant every key: Text { is_count(counts, case, key, count_having(others[..at], key)) }

    for name, _ in other.features {
      invariant every key: Text {
        is_seen = other.features.has(key) and not _rest.has(key)
        is_count(counts, case, key, count_having(others[..at], key) + if is_seen { 1 } else { 0 })
      }

      if not case.features.has(name) { counts.get_or_insert(name, 0) += 1 }
    }
  }

  counts
}

spec fn count_having(cases: [Case], name: Str) -> Int {
  cases.count(case => case.features.has(name))
}

spec fn is_count(counts: Map<Text, Size>, case: Case, name: Str, count: Int) -> Bool {
  if case.features.has(name) or count == 0 {
    not counts.has(name)
  } else {
    counts.get(name) == count
  }
}

spec fn meets_offers(case: Case, offers: [Offer]) -> Bool {
  every offer in offers { case.meets(offer.condition) }
}
