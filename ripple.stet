// Ripple-down rules: a classifier that an expert builds by correcting its wrong answers.

pub module

import ./model/cases
import ./model/tree

pub type Number = cases.Number
pub type Value = cases.Value
pub type Case = cases.Case
pub type RepeatedFeature = cases.RepeatedFeature
pub type Test = cases.Test
pub type Condition = cases.Condition
pub type RuleId = tree.RuleId
pub type Rule = tree.Rule
