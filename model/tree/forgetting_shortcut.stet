// Finds the cases' new spots once they lose a feature, without judging them all again.

part of tree

fn Rule.tests(self, name: Str) -> Bool { @conditions.any(condition => condition.feature == name) }

fn Rule.asks_to_lack(self, name: Str) -> Bool {
  @conditions.any(condition => condition.feature == name and condition.test is :missing)
}

// What to look at, for a case that passes through one rule, when the case loses a feature.
pub data Watch {
  // The rule's exceptions that ask for the feature to be missing. No others can gain the case.
  lacking: List<RuleId>,
  // The nearest rule above it that tests the feature, or has such an exception.
  above: RuleId?,
}

// Whether these have every exception and every rule above that could move a case.
pub spec fn are_watches(watches: [Watch], rules: [Rule], name: Str) -> Bool {
  watches.size <= rules.size and every id, watch in watches {
    (every exception in watch.lacking { exception < rules.size })
      and (every exception, rule in rules {
        if rule.parent == id and rule.asks_to_lack(name) { watch.lacking.has(exception) }
      })
      and (if watch.above is some(above) { above < id })
      and every shorter: Case {
        if is_path_unaffected(rules, name, shorter, watch.above) {
          is_path_unaffected(rules, name, shorter, rules[id].parent)
        }
      }
  }
}

// Whether losing the feature makes no difference on the path to the rule `last`. No rule on it
// tests the feature, or has an exception that asks for it to be missing and applies to `shorter`.
pub spec fn is_path_unaffected(rules: [Rule], name: Str, shorter: Case, last: RuleId?) -> Bool {
  require is_real_name(name)
  decreases if last is some(id) { id + 1 } else { 0 }

  id = last else return true
  rule = rules.get(id) else return false
  not rule.tests(name)
    and (every other in rules {
      not (other.parent == id and other.asks_to_lack(name) and other.applies_to(shorter))
    })
    and if rule.parent is some(parent) {
      parent < id and is_path_unaffected(rules, name, shorter, parent)
    }
}

// Returns a Watch for each rule.
pub fn Tree.watches(self, name: Str) -> List<Watch> {
  claim result.size == @rules.size and are_watches(result, @rules, name)

  var watches = List<Watch>()
  for id, rule in @rules {
    invariant watches.size == id and are_watches(watches, @rules, name)

    lacking = @exceptions[id].filter(exception => @rules[exception].asks_to_lack(name))
    var above = rule.parent
    if above is some(parent)
        and not @rules[parent].tests(name)
        and watches[parent].lacking.is_empty() {
      above = watches[parent].above
    }

    watches.push(Watch { lacking, above })
  }

  watches
}

// Returns the new spot of a case that was at `spot`, once it's `shorter` by a feature. It's judged
// again only if a rule on its way tests that feature, or has an exception that lacking it
// satisfies.
pub fn Tree.spot_without(
  self,
  edit matcher: Matcher,
  name: Str,
  watches: [Watch],
  spot: RuleId,
  shorter: Case,
) -> RuleId {
  proved require spot < @rules.size == watches.size and are_watches(watches, @rules, name)
  proved require matcher.is_for(@rules)
  claim result < @rules.size and matcher.is_for(@rules)
  claim every case: Case {
    if @spot(case) == spot and identical(shorter, shortened(case, name)) {
      result == @spot(shorter)
    }
  }

  claim terminates

  prove every case: Case {
    if @spot(case) == spot
        and identical(shorter, shortened(case, name))
        and is_path_unaffected(@rules, name, shorter, spot) {
      @spot(shorter) == spot
    }
  } by {
    unaffected_case_keeps_its_spot(@rules, name, @rules.size, case)
  }

  matcher.turn_to(shorter)
  var at = spot
  loop {
    invariant at < @rules.size and matcher.is_for(@rules) and matcher.is_on(shorter)
    invariant if is_path_unaffected(@rules, name, shorter, at) {
      is_path_unaffected(@rules, name, shorter, spot)
    }

    decreases at

    if @rules[at].tests(name) or matcher.first_applying(watches[at].lacking) is not none {
      return @find_spot_with_matcher(edit matcher, shorter)
    }

    at = watches[at].above else return spot
  }
}

proof fn unaffected_case_keeps_its_spot(rules: [Rule], name: Str, count: Int, case: Case) {
  spec shorter = shortened(case, name)

  require count <= rules.size and is_real_name(name)
  require is_path_unaffected(rules, name, shorter, spot_among(rules, count, case))

  claim spot_among(rules, count, shorter) == spot_among(rules, count, case)

  decreases max(count, 0)

  if count > 1 { unaffected_case_keeps_its_spot(rules, name, count - 1, case) }
}
