// Removes a feature from the stored cases: those that are approved, and those that prompted rules.

part of ripple

// Removes a feature from every stored case, unless that would change an approved outcome. Approved
// cases that become identical count as one, in the oldest one's place. No condition changes, so one
// that tests the feature still shows its name and any value that it's compared with.
pub fn Rules.forget(edit self, name: Str) fails Refusal {
  if not @stores(name) { fail :no_such_feature(name) }

  watches = @tree.watches(name)
  var approved = Ledger(@tree.rules.size)
  for at, case in take @approved.oldest_first() {
    shorter = shortened(case, name)
    was = @approved.spots[at]
    spot = if case.features.has(name) {
      @tree.spot_without(name, watches, was, shorter)
    } else {
      was
    }

    outcome = @tree.rules[was].outcome
    if @tree.rules[spot].outcome != outcome { fail :disturbs(Approval { case, outcome }) }
    approved.add(spot, shorter)
  }

  @tree.forget(name)
  @approved = approved
}

// Whether any stored case has this feature.
fn Rules.stores(self, name: Str) -> Bool {
  @tree.rules.any(rule => rule.cornerstone is some(case) and case.features.has(name))
    or @approved.at_rule.any(set => set.cases.any(case => case.features.has(name)))
}
