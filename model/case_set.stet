// A set of cases. A Case holds a Map and floats, so it can't go in an ordinary Set.

import xxh
import ./cases { Case }

// `positions` finds the cases that have a fingerprint, so that adding one doesn't take a search of
// them all.
pub type CaseSet { pub readonly cases: List<Case>, positions: Map<u64, List<Size>> }

pub fn CaseSet.new() -> CaseSet {
  claim result.cases.is_empty()

  CaseSet { cases: [], positions: Map() }
}

// Adds a case at the end, unless an identical one is already there.
pub fn CaseSet.add(edit self, case: Case) {
  claim identical(@cases, old @cases + [case])
    or (identical(@cases, old @cases) and @cases.has(case))
  claim every other: Case {
    @cases.has(other) == ((old @cases).has(other) or other == case)
  }

  edit similar = @positions.get_or_insert(fingerprint(case), [])
  if similar.any(position => @cases[position] == case) { return }
  similar.push(@cases.size)
  @cases.push(case)
}

// Identical cases have the same fingerprint. Adding up the features' hashes ignores their order.
fn fingerprint(case: Case) -> u64 {
  var total: u64 = 0
  for name, value in case.features {
    seed: u64 = match value {
      :text(text) => xxh.xxh64(text)
      :number(number) => if number == 0.0 { 0 } else { number.bits() }  // -0.0 has other bits.
      :flag(flag) => if flag { 1 } else { 2 }
    }

    total = total +% xxh.xxh64(name, seed)
  }

  total
}
