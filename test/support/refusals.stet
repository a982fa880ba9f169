// Turns a refusal into a value, for the programs in test/ and for tests/model.tests.

import ripple { Refusal }

// Returns why a call was refused, or none if it was accepted.
pub fn refusal_of(action: fn() fails Refusal) -> Refusal? {
  action() catch refusal { return refusal }
  none
}
