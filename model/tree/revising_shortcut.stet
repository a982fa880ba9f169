// Finds the cases' new spots after an amendment or a withdrawal, without judging them all again.

part of tree

// Whether the rules differ only in which cases the exception `id` takes. One that's beneath a
// withdrawn rule may differ too, since no case gets that far.
pub spec fn is_revision(before: [Rule], after: [Rule], id: Int) -> Bool {
  0 < id < before.size
    and after.size == before.size
    and not after[0].is_withdrawn
    and every at, rule in after {
      rule.parent == before[at].parent
        and (at == id
          or identical(rule, before[at])
          or (rule.parent is some(parent) and parent < at and after[parent].is_withdrawn))
    }
}

// Returns each case's spot in `revised`, given their `spots` in this tree. The two differ only in
// which cases the rule `id` takes, so a case is judged again only if it gains or loses that rule,
// and only from there on.
pub fn Tree.spots_after(
  self,
  revised: Tree,
  id: RuleId,
  cases: [Case],
  spots: [RuleId],
) -> List<RuleId> {
  proved require is_revision(@rules, revised.rules, id)
  proved require spots.size == cases.size and every at, case in cases { spots[at] == @spot(case) }
  claim result.size == cases.size and every at, case in cases { result[at] == revised.spot(case) }

  parent = @rules[id].parent else panic("only the default has no parent")
  passed = @ancestors_among(id)
  var new_spots = List<RuleId>(), matcher = Matcher(revised.rules)
  for at, case in cases {
    invariant new_spots.size == at
      and every done in 0..at { new_spots[done] == revised.spot(cases[done]) }

    proof ancestor_was_reached(@rules, id, @rules.size, case)
    is_moved = passed[spots[at]] == parent
      and @rules[id].applies_to(case) != revised.rules[id].applies_to(case)
    proof revision_is_local(
      @rules,
      revised.rules,
      id,
      if is_moved { id } else { @rules.size },
      case,
    )
    new_spots.push(
      if is_moved { revised.resume_finding_spot(edit matcher, parent, id, case) } else { spots[at] }
    )
  }

  new_spots
}

// A revision makes no difference to a case until the rule's turn, nor after it unless the case
// gains or loses that rule.
proof fn revision_is_local(before: [Rule], after: [Rule], id: Int, count: Int, case: Case) {
  require is_revision(before, after, id)
  require count <= id
    or before[id].parent != spot_among(before, id, case)
    or before[id].applies_to(case) == after[id].applies_to(case)

  claim spot_among(before, count, case) == spot_among(after, count, case)
  decreases max(count, 0)

  if count > 1 { revision_is_local(before, after, id, count - 1, case) }
}

// For each rule, returns the last one on the way to it that's among the first `count`. A case that
// ends at the rule was there when the rule `count` had its turn.
fn Tree.ancestors_among(self, count: Size) -> List<RuleId> {
  claim result.size == @rules.size
  claim every id, ancestor in result { ancestor == ancestor_among(@rules, count, id) }

  var ancestors = List<RuleId>()
  for id, rule in @rules {
    invariant ancestors.size == id
      and every done in 0..id { ancestors[done] == ancestor_among(@rules, count, done) }

    ancestors.push(if id >= count and rule.parent is some(parent) { ancestors[parent] } else { id })
  }

  ancestors
}

// The last rule on the way to `id` that's among the first `count`.
spec fn ancestor_among(rules: [Rule], count: Int, id: Int) -> Int {
  decreases max(id, 0)

  if id >= count and rules.get(id)?.parent is some(parent) and parent < id {
    ancestor_among(rules, count, parent)
  } else {
    id
  }
}

proof fn ancestor_was_reached(rules: [Rule], count: Int, more: Int, case: Case) {
  require 1 <= count <= more
  claim ancestor_among(rules, count, spot_among(rules, more, case))
    == spot_among(rules, count, case)
  decreases more

  if more > count { ancestor_was_reached(rules, count, more - 1, case) }
}
