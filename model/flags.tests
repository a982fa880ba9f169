// Cases for the tests in this folder, where only the names of the features matter.

import ./cases { Case, Value }

pub fn having(names: [Str]) -> Case { Case.of(names.map(name => (name, Value.flag(true)))) }
