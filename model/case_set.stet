// A set of cases. A Case holds a Map and floats, so it can't go in an ordinary Set.

import xxh
import ./cases { Case, Value }

// `positions` finds the cases that have a fingerprint, so that finding or adding one doesn't take a
// search of them all.
pub type CaseSet { pub readonly cases: List<Case>, positions: Map<u64, List<Size>> }
  claim every _, similar in @positions {
    every position in similar { position < @cases.size }
  }
  claim every position, case in @cases {
    @positions.get(fingerprint_of(case)) is some(similar) and similar.has(position)
  }
  // No case is kept twice.
  claim every position, case in @cases { not @cases[..position].has(case) }

pub fn CaseSet.new() -> CaseSet {
  claim result.cases.is_empty()

  CaseSet { cases: [], positions: Map() }
}

// Whether an identical case is there. Code should call this and not `cases.has`, which is a search.
pub fn CaseSet.has(self, case: Case) -> Bool {
  claim result == @cases.has(case)

  @find(case) is not none
}

// Returns the position of an identical case.
pub fn CaseSet.find(self, case: Case) -> Size? {
  claim if result is some(at) {
    at < @cases.size and @cases[at] == case
  } else {
    not @cases.has(case)
  }

  prove every other in @cases {
    if other == case { fingerprint_of(other) == fingerprint_of(case) }
  } by {
    identical_cases_have_one_fingerprint(other, case)
  }

  similar = @positions.get(fingerprint(case)) else return none
  try similar.first_where(position => @cases[position] == case)
}

// Adds a case at the end, unless an identical one is already there. Returns whether it did.
pub fn CaseSet.add(edit self, case: Case) -> ignorable Bool {
  claim result == not (old @cases).has(case)
  claim if (old @cases).has(case) {
    identical(self, old self)
  } else {
    identical(@cases, old @cases + [case])
  }

  claim every other: Case {
    @cases.has(other) == ((old @cases).has(other) or other == case)
  }

  prove every other in @cases {
    if other == case { fingerprint_of(other) == fingerprint_of(case) }
  } by {
    identical_cases_have_one_fingerprint(other, case)
  }

  edit similar = @positions.get_or_insert(fingerprint(case), [])
  if similar.any(position => @cases[position] == case) { return false }
  similar.push(@cases.size)
  @cases.push(case)
  true
}

// Removes a case. The later ones move up, which takes a pass over the index but hashes no other.
pub fn CaseSet.remove(edit self, at: Size) {
  require at < @cases.size
  claim identical(@cases, (old @cases).without(at))

  removed = fingerprint(@cases.remove(at))
  for _, edit similar in @positions { close_gap(edit similar, at) }

  if @positions.get(removed) is some([]) { @positions.swap_remove(removed) }
}

fn close_gap(edit positions: List<Size>, gap: Size) {
  claim every position in positions {
    any was in old positions { was == position + Int(position >= gap) }
  }

  claim every position in old positions {
    position == gap or positions.has(if position < gap { position } else { position - 1 })
  }

  positions.retain(position => position != gap)
  for edit position in positions {
    if position > gap { position -= 1 }
  }
}

// Adding up the features' hashes ignores their order.
fn fingerprint(case: Case) -> u64 {
  claim result == fingerprint_of(case)

  var total: u64 = 0
  for name, value in case.features { total = total +% feature_hash(name, value) }

  total
}

fn feature_hash(name: Str, value: Value) -> u64 {
  seed: u64 = match value {
    :text(text) => xxh.xxh64(text)
    :number(number) => if number == 0.0 { 0 } else { number.bits() }  // -0.0 has other bits.
    :flag(flag) => if flag { 1 } else { 2 }
  }

  xxh.xxh64(name, seed)
}

spec fn fingerprint_of(case: Case) -> u64 { u64.wrap(hash_total(case.features.entry_list())) }

spec fn hash_total(features: [MapEntry<Text, Value>]) -> Int {
  features.sum(feature => feature_hash(feature.key, feature.value))
}

proof fn identical_cases_have_one_fingerprint(a: Case, b: Case) {
  require a == b
  claim fingerprint_of(a) == fingerprint_of(b)

  same_features_have_one_total(a.features.entry_list(), b.features.entry_list())
}

// Pairs off the features one at a time, since std's lemma on equal Maps doesn't cover floats.
proof fn same_features_have_one_total(a: [MapEntry<Text, Value>], b: [MapEntry<Text, Value>]) {
  require a.size == b.size, a.all_distinct(feature => feature.key)
  require every feature in a {
    any twin in b { twin.key == feature.key and twin.value == feature.value }
  }

  claim hash_total(a) == hash_total(b)
  decreases a.size

  last = a.last() else return
  at = b.find_where(twin => twin.key == last.key and twin.value == last.value) else return

  // Equal values have one hash, even if they're 0.0 and -0.0.
  prove feature_hash(last.key, last.value) == feature_hash(b[at].key, b[at].value)
  same_features_have_one_total(a[..a.size - 1], b.without(at))
}
