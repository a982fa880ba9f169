// Cases, and the conditions that a rule can ask of one.

import json { Json }
import ./printing { label, quoted }

// NaN isn't equal to itself, so a case that held one could be approved with two outcomes. Infinity
// has no place in JSON. Check a number from outside with Number.of.
pub type Number = F64 where it.is_finite()

pub type Value = text(Text) | number(Number) | flag(Bool)

// Something to be judged. Two cases are identical if they have the same features, in any order.
pub data Case { features: Map<Text, Value> }

pub data RepeatedFeature { name: Text }

RepeatedFeature is Shown {
  fn text(self) -> Text { "the case has the feature {label(@name)} twice" }
}

// Fails if a name is given twice, since keeping either value would be a guess.
pub fn Case.of(features: [(Str, Value)]) -> Case fails RepeatedFeature {
  claim succeeds == every at in 0..features.size {
    every earlier in 0..at { features[earlier].0 != features[at].0 }
  }

  claim if succeeds {
    result.features.size == features.size
      and every pair in features { result.features.get(pair.0) == pair.1 }
  }

  var case = Case { features: Map() }
  for at, (name, value) in features {
    invariant every key: Text {
      case.features.has(key) == any earlier in 0..at { features[earlier].0 == key }
    }

    if case.features.put(name, value) is not none { fail RepeatedFeature { name } }
  }

  case
}

// Whether a name is short enough for code to hold, as every name that a caller can give is. A spec
// function or a lemma that recurses has to require this before it passes a name to code. The
// package's own proof would infer it, but an importer's release doesn't, and would fail.
pub spec fn is_real_name(name: Str) -> Bool { name.size <= Size.max_items() }

// Returns a case without the feature of this name, and with its others in their order.
pub fn shortened(case: Case, name: Str) -> Case {
  claim identical(
    result.features.entry_list(),
    case.features.entry_list().filter(feature => feature.key != name),
  )
  claim not result.features.has(name)
  claim every other: Text {
    other == name or identical(result.features.get(other), case.features.get(other))
  }

  Case { features: case.features.filter((other, _) => other != name) }
}

// A feature that a case doesn't have passes only `missing`, and only a number passes a comparison.
pub type Test =
  | equals(Value)
  | differs(Value)
  | below(Number)
  | at_most(Number)
  | at_least(Number)
  | above(Number)
  | present
  | missing

pub data Condition { feature: Text, test: Test }

pub fn Condition.new(take feature: Text, take test: Test) -> Condition {
  Condition { feature, test }
}

// What each test means. Every claim about rules and offers rests on this.
pub spec fn Condition.is_true_of(self, case: Case) -> Bool {
  found = case.features.get(@feature)
  match @test {
    :present => case.features.has(@feature)
    :missing => not case.features.has(@feature)
    :equals(value) => found == value
    :differs(value) => case.features.has(@feature) and found != value
    :below(limit) => found is some(:number(number)) and limit > number
    :above(limit) => found is some(:number(number)) and limit < number
    :at_most(limit) => found is some(:number(number)) and not (limit < number)
    :at_least(limit) => found is some(:number(number)) and not (limit > number)
  }
}

// Whether this compares the feature with a value, which is then saved with the condition.
internal fn Condition.holds_value(self, name: Str) -> Bool {
  @feature == name and @test is not :present | :missing
}

pub fn Case.meets(self, condition: Condition) -> Bool {
  claim result == condition.is_true_of(self)

  passes(@features.get(condition.feature), condition.test)
}

// Whether a feature's value, or the lack of one, passes a test.
pub inline fn passes(found: read Value?, test: Test) -> Bool {
  value = found else return test is :missing
  match test {
    :equals(other) => value == other
    :differs(other) => value != other
    :below(limit) => value is :number(number) and number < limit
    :at_most(limit) => value is :number(number) and number <= limit
    :at_least(limit) => value is :number(number) and number >= limit
    :above(limit) => value is :number(number) and number > limit
    :present => true
    :missing => false
  }
}

pub fn Case.meets_all(self, conditions: [Condition]) -> Bool {
  claim result == every condition in conditions { condition.is_true_of(self) }

  conditions.all(condition => @meets(condition))
}

// A text is quoted, so that "5" can't be mistaken for the number 5.
pub Value is Shown {
  fn text(self) -> Text {
    match self {
      :text(text) => quoted(text)
      :number(number) => "{number}"
      :flag(flag) => "{flag}"
    }
  }
}

pub Case is Shown {
  fn text(self) -> Text {
    "({@features.map((name, value) => "{label(name)} = {value}").join(", ")})"
  }
}

pub Condition is Shown {
  fn text(self) -> Text {
    feature = label(@feature)
    match @test {
      :equals(value) => "{feature} = {value}"
      :differs(value) => "{feature} != {value}"
      :below(limit) => "{feature} < {limit}"
      :at_most(limit) => "{feature} <= {limit}"
      :at_least(limit) => "{feature} >= {limit}"
      :above(limit) => "{feature} > {limit}"
      :present => "{feature} is present"
      :missing => "{feature} is missing"
    }
  }
}

// In JSON a case is a plain object, such as {"skin":"fur","kg":20,"flies":false}.
pub Case is Json

pub Case is StandIn {
  fn stand_in(self) -> Map<Text, Value> { copy @features }
  fn from_stand_in(take features: Map<Text, Value>) -> Case? { Case { features } }
}

// An untagged variant can't hold both a text and an F64, whose NaN would be written as a string.
type JsonValue = text(Text) | number(json.Number) | flag(Bool)
pub JsonValue is Json { tag = :untagged }

pub Value is StandIn {
  fn stand_in(self) -> JsonValue {
    match self {
      :text(text) => :text(text)
      :number(number) => :number(json.Number.of("{number}") else panic("a Number is finite"))
      :flag(flag) => :flag(flag)
    }
  }

  rejection = "must fit in a 64-bit float"

  fn from_stand_in(take value: JsonValue) -> Value? {
    match take value {
      :text(text) => :text(text)
      :number(number) => :number(try Number.of(try number.float()))
      :flag(flag) => :flag(flag)
    }
  }
}

pub Condition is Json

// Cases that are identical to one case are identical to each other.
pub proof fn identical_to(case: Case) {
  claim case == case
  claim every a: Case { (a == case) == (case == a) }
  claim every a: Case {
    every b: Case {
      if a == case { (b == a) == (b == case) and (a == b) == (b == case) }
    }
  }
}
