// Cases and rules that several files of tests share.

import ripple { Case, Condition, Rules }

pub fn animal(skin: Str, flies: Bool, kg: ripple.Number) -> Case {
  Case.of([("skin", :text(skin)), ("flies", :flag(flies)), ("kg", :number(kg))])
}

pub fn dog() -> Case { animal("fur", false, 20.0) }
pub fn bat() -> Case { animal("fur", true, 0.02) }
pub fn crow() -> Case { animal("feathers", true, 0.5) }
pub fn emu() -> Case { animal("feathers", false, 40.0) }

pub const saved_dog = `{"skin":"fur","flies":false,"kg":20}`
pub const saved_crow = `{"skin":"feathers","flies":true,"kg":0.5}`

pub fn flies() -> Condition { Condition("flies", :equals(:flag(true))) }
pub fn has_skin(skin: Str) -> Condition { Condition("skin", :equals(:text(skin))) }

// Everything is a mammal, such as the dog, unless it flies, as the crow does.
pub fn first_rules() -> Rules {
  var rules = Rules("mammal")
  rules.approve(dog(), "mammal")
  _ = rules.correct(crow(), "bird", [flies()])
  rules
}

// The first rules, after corrections for the emu (rule 2) and the bat (rule 3).
pub fn grown_rules() -> Rules {
  var rules = first_rules()
  _ = rules.correct(emu(), "bird", [has_skin("feathers")])
  _ = rules.correct(bat(), "mammal", [has_skin("fur"), Condition("kg", :below(2.0))])
  rules
}
