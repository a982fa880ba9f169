// Finds the features that separate one case from some others.

import ./cases { Case, Condition, Test }

// A condition that's true of the misjudged case.
pub data Offer {
  condition: Condition,
  // How many of the approved cases at that spot don't meet it.
  rules_out: Size,
  // Whether it rules out all of them, and so would be accepted by itself.
  is_enough: Bool,
}

pub spec fn Offer.is_sound(self, case: Case, others: [Case]) -> Bool {
  case.meets(@condition)
    and @rules_out == others.count(other => not other.meets(@condition))
    and (@rules_out > 0 or others.is_empty())
    and @is_enough == (@rules_out == others.size)
}

// Whether each feature in which `other` differs from `case` has an offer that rules `other` out.
pub spec fn covers_differences(offers: [Offer], case: Case, other: Case) -> Bool {
  every name: Text {
    other.features.get(name) == case.features.get(name) or is_ruled_out_by(offers, other, name)
  }
}

pub spec fn is_ruled_out_by(offers: [Offer], other: Case, name: Str) -> Bool {
  any offer in offers {
    offer.condition.feature == name and not other.meets(offer.condition)
  }
}

pub spec fn is_best_first(offers: [Offer]) -> Bool {
  every at in 1..offers.size { offers[at - 1].rules_out >= offers[at].rules_out }
}

// Returns the conditions that are true of `case` and false of at least one of `others`, starting
// with those that rule out the most. With no others, any feature of the case will do.
pub fn separating(case: Case, others: [Case]) -> List<Offer> {
  claim every offer in result { offer.is_sound(case, others) }
  claim every other in others {
    other == case or any offer in result { not other.meets(offer.condition) }
  }

  claim every other in others { covers_differences(result, case, other) }
  claim if others.is_empty() { result.is_empty() == case.features.is_empty() }
  claim is_best_first(result)

  var offers = List<Offer>()
  tallies = tally_features(case, others)
  description = describe(case)
  for at, condition in description {
    invariant every other in others {
      if meets_offers(other, offers) { other.meets_all(description[..at]) }
    }

    invariant every other in others {
      every earlier in description[..at] {
        other.meets(earlier) or is_ruled_out_by(offers, other, earlier.feature)
      }
    }

    tally = tallies.get(condition.feature) else Tally {}
    rules_out = others.size - tally.meeting(condition.test)
    prove rules_out == others.count(other => not other.meets(condition))
    if rules_out > 0 or others.is_empty() {
      offers.push(Offer { condition, rules_out, is_enough: rules_out == others.size })
    }
  }

  for name, tally in tallies {
    invariant every other in others {
      if meets_offers(other, offers) {
        other.meets_all(description)
          and every key, _ in other.features { _rest.has(key) or case.features.has(key) }
      }
    }

    invariant every other in others {
      every each in description {
        other.meets(each) or is_ruled_out_by(offers, other, each.feature)
      }
    }

    invariant every other in others {
      every key, _ in other.features {
        _rest.has(key) or case.features.has(key) or is_ruled_out_by(offers, other, key)
      }
    }

    if case.features.has(name) { continue }
    condition = Condition(name, :missing)
    rules_out = tally.having
    offers.push(Offer { condition, rules_out, is_enough: rules_out == others.size })
  }

  prove every other in others { covers_differences(offers, case, other) }
  offers.sort_by_int(offer => -offer.rules_out)
  offers
}

// Returns conditions that pin down each feature of a case. A number gets two bounds and not an
// equality, since a rule for one exact weight or price would seldom apply again.
fn describe(case: Case) -> List<Condition> {
  claim case.meets_all(result)
  claim result.is_empty() == case.features.is_empty()
  claim every condition in result { is_own_value(condition, case) }
  claim every other: Case {
    if other.meets_all(result) {
      every name, value in case.features { other.features.get(name) == value }
    }
  }

  claim every other: Case {
    every name, value in case.features {
      other.features.get(name) == value
        or any condition in result { condition.feature == name and not other.meets(condition) }
    }
  }

  var conditions = List<Condition>()
  for name, value in case.features {
    if value is :number(number) {
      conditions.push(Condition(name, :at_least(number)))
      conditions.push(Condition(name, :at_most(number)))
    } else {
      conditions.push(Condition(name, :equals(value)))
    }
  }

  conditions
}

// Whether a condition is an equality or a bound, with the case's own value.
spec fn is_own_value(condition: Condition, case: Case) -> Bool {
  own = case.features.get(condition.feature)
  match condition.test {
    :equals(value) => own == value
    :at_least(limit) | :at_most(limit) => own is some(:number(number)) and number == limit
    else => false
  }
}

// How many cases have a feature, and how many of their values compare in each way with one case's.
data Tally { having: Size = 0, equal: Size = 0, at_least: Size = 0, at_most: Size = 0 }

// How many of them pass a test that `describe` gave that case.
fn Tally.meeting(self, test: Test) -> Size {
  match test {
    :at_least(_) => @at_least
    :at_most(_) => @at_most
    else => @equal
  }
}

// Tallies each feature of the others against `case`, in the order that they first have them. That
// takes one pass, however many features `case` has, as when they're the words of a long message.
fn tally_features(case: Case, others: [Case]) -> Map<Text, Tally> {
  claim every name: Text { is_tally(result.get(name), others, case, name) }

  var tallies = Map<Text, Tally>()
  for at, other in others {
    invariant every key: Text { is_tally(tallies.get(key), others[..at], case, key) }

    for name, value in other.features {
      invariant every key: Text {
        is_tally(tallies.get(key), others[..if _rest.has(key) { at } else { at + 1 }], case, key)
      }

      edit tally = tallies.get_or_insert(name, Tally {})
      tally.having += 1
      own = case.features.get(name) else continue
      if value == own { tally.equal += 1 }
      if value is :number(number) and own is :number(limit) {
        if number >= limit { tally.at_least += 1 }
        if number <= limit { tally.at_most += 1 }
      }
    }
  }

  tallies
}

spec fn is_tally(found: Tally?, others: [Case], case: Case, name: Str) -> Bool {
  tally = found else Tally {}
  (found is none) == (tally.having == 0)
    and tally.having == others.count(other => other.features.has(name))
    and every condition: Condition {
      if condition.feature == name and is_own_value(condition, case) {
        tally.meeting(condition.test) == others.count(other => other.meets(condition))
      }
    }
}

spec fn meets_offers(case: Case, offers: [Offer]) -> Bool {
  every offer in offers { case.meets(offer.condition) }
}
