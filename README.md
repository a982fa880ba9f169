# ripple

This is a Stet package for ripple-down rules, which sort cases into outcomes and grow from an expert's corrections. An expert can rarely state all the rules, but can say why one answer is wrong. Given a misjudged case and its right outcome, the package offers the features that separate it from the cases that the expert has approved. The expert picks some, and they become an exception to the rule that gave the wrong answer. A pick that would change an approved case's outcome is refused, with that case shown.

## Teaching the rules
Make a project with `stet new DIR tool empty`, and add the package to it with `stet add PATH/TO/THIS/FOLDER local/ripple`. Put this in src/main.stet, and run it with `stet run`.

```stet
import local/ripple { Case, Condition, Rules }

fn main() {
  dog = Case.of([("flies", :flag(false)), ("kg", :number(20.0))])
  crow = Case.of([("flies", :flag(true)), ("kg", :number(0.5))])

  // At first every case gets the default outcome. That's right for the dog, so approve it.
  var rules = Rules("mammal")
  rules.approve(dog, "mammal")

  // It's wrong for the crow, so ask what separates the crow from the approved cases.
  offers = rules.offers(crow, "bird")
  for offer in offers { Console.print("Offered: {offer.condition}") }

  // The expert can write a condition too, but this one is also true of the dog.
  _ = rules.correct(crow, "bird", [Condition("kg", :below(50.0))]) catch refusal {
    Console.print("Refused: {refusal}")
  }

  id = rules.correct(crow, "bird", [offers[0].condition])
  Console.print("Added rule {id}: {rules.all()[id]}")

  // The saved text has the approved cases too, so they're still protected once it's loaded.
  saved = rules.to_json()
  loaded = Rules.from_json(saved)
  Console.print("The crow is a {loaded.judge(crow)}, and the dog is a {loaded.judge(dog)}.")
}
```

It prints this:

```text
Offered: flies = true
Offered: kg <= 0.5
Refused: that would disturb (flies = false, kg = 20), approved as mammal
Added rule 1: if flies = true then bird
The crow is a bird, and the dog is a mammal.
```

The package touches no file itself. To keep the rules between runs, write that text with `io.save` and read it with `io.read`, and let your program's package.stet allow that file. demo/main.stet is a longer session.

## Changing a rule, and forgetting a feature
The expert can change their mind. An approved case keeps its outcome until they take it back, or consent to that very change. And before the saved rules go to someone else, they can have a feature such as a record number forgotten. This is another whole program:

```stet
import local/ripple { Case, Condition, Rules }

fn main() {
  patient = Case.of([("record", :text("R-102")), ("tsh", :number(6.0))])
  var rules = Rules("normal")
  id = rules.correct(patient, "high", [Condition("tsh", :above(4.5))])

  stricter = [Condition("tsh", :above(6.5))]
  changes = rules.preview_amendment(id, stricter)
  for change in changes {
    Console.print("{change.case} would go from {change.approved_outcome} to {change.new_outcome}")
  }

  // Do this only once the expert has agreed to those changes.
  rules.amend(id, stricter, changes.map(change => change.consent()))
  Console.print("{rules}")

  rules.forget("record")
  Console.print("Approved as normal: {rules.approved_at(0)}")
}
```

It prints this:

```text
(record = "R-102", tsh = 6) would go from high to normal
0: by default normal
  1: if tsh > 6.5 then high
Approved as normal: [(tsh = 6)]
```

Forgetting removes the feature from the stored cases, which are the approved ones and the case that prompted each rule. It leaves no value of that feature in a condition either. While a rule that isn't withdrawn holds one, as `record = "R-102"` does, forgetting is refused, so amend or withdraw that rule first. In a withdrawn rule, the condition becomes `record is present`.

## Cases and conditions
A case has named features, and each is a `:text`, a `:flag` or a `:number`. Build one with `Case.of`, or read a plain object such as `{"flies":true,"kg":0.5}` with `json.decode_strict<Case>`. Two cases are identical if they have the same features with the same values, in any order.

A condition tests one feature by `:equals`, `:differs`, `:below`, `:at_most`, `:at_least`, `:above`, `:present` or `:missing`. A feature that a case lacks passes only `:missing`.

The reasoning about a case starts at the default rule, and follows the oldest exception whose conditions the case meets, until there is none. The rule where it ends is the case's *spot*, and gives the outcome.

## Calls
| Call | What it does |
|-|-|
| `Rules(default_outcome)` | Starts with one rule, which gives every case that outcome. |
| `judge(case)` | Returns the case's outcome. |
| `explain(case)` | Returns the ids of the rules that applied, from the default to the last. |
| `approve(case, outcome)` | Records a right answer, which the case then keeps. To approve the rules' own answer, pass a copy: `Text(rules.judge(case))`. |
| `offers(case, outcome)` | Returns conditions that separate a misjudged case, best first. Each says how many approved cases it `rules_out`, and whether it `is_enough` alone. |
| `correct(case, outcome, conditions)` | Adds an exception, approves the case, and returns the new rule's id. The conditions can be offers or your own, and all have to hold. |
| `take_back(case)` | Takes back an approval, and changes no rule. The case can then be corrected, or approved again as the newest. |
| `amend(id, conditions, consent)` | Gives an exception new conditions. It keeps its id, outcome, exceptions and place. |
| `withdraw(id, consent)` | Stops an exception and all beneath it from applying, for good. |
| `preview_amendment(id, conditions)`, `preview_withdrawal(id)` | Return a `Change` for each approved case whose outcome would change, oldest approval first. |
| `forget(name)` | Removes a feature from every stored case, and its values from the withdrawn rules, unless that would change an approved outcome or another rule holds a value of it. Approved cases that become identical count as one, in the oldest one's place. A case that's given later is taken as it is. |
| `all()`, `approved_at(id)` | Return the rules, each with its `parent`, the `cornerstone` case that prompted it and whether it `is_withdrawn`, and the approved cases that end at one now. |
| `"{rules}"` | Prints the tree as an outline, without the withdrawn rules. |
| `to_json()`, `Rules.from_json(text)` | Save and load the rules and their approved cases. Loading fails if a file approves a case with an outcome that its rules don't give, or has an exception that no call could have made. |

`consent` is a list of `Approval`s, each a case and its new outcome. It has to have exactly the changes that the call would make, but its order and any repeats don't matter.

Files from before rules could be amended still load, and their corrected cases count as the oldest. Saving writes a new form, which that version refuses.

## Refusals
A call that's refused fails with a `Refusal`, and changes nothing.

| Refusal | Why |
|-|-|
| `:disturbs(approval)` | This approved case would lose its outcome. For a correction, add another condition or pick a different one. For an amendment or a withdrawal, the consent lacks this case's change. For `forget`, the case would get another outcome without the feature, so first change that rule or take the case back. |
| `:conflict(approval)` | An identical case is approved with another outcome. Give the new case a feature that tells them apart. |
| `:misjudged(outcome)` | The rules give another outcome, so call `correct`. |
| `:already_right` | There's nothing to correct, so call `approve`. |
| `:not_met(condition)`, `:no_conditions` | A condition isn't true of the case, or none was picked. |
| `:not_approved` | No identical case is approved, so there's nothing to take back. |
| `:default_rule`, `:withdrawn(id)`, `:no_such_rule(id)` | The id isn't that of an exception that can be amended or withdrawn. |
| `:not_a_change(approval)` | The consent lists this change, which wouldn't be made. |
| `:no_such_feature(name)` | No stored case has this feature and no condition holds a value of it, so there's nothing to forget. |
| `:holds_value(id)` | This is the oldest rule that isn't withdrawn and holds a value of the feature. Amend or withdraw it, and forget again. |

## Limits
**Numbers**
- A number is a finite F64, so check one from outside with `Number.of(x)`.
- A number that a float can't hold exactly is rounded when it's read from JSON. Keep long ids as text, since two that round to the same number count as identical.

**Names and texts**
- Forgetting removes only the exact name. If a spreadsheet put U+FEFF before `record`, that's another feature, which prints as `"\ufeffrecord"` and has to be forgotten too. U+00AD, U+200B and U+2060 are also printed as escapes, and all four invisible characters are saved as they are.
- Other names can still look alike, such as `record` with a Cyrillic letter for its `o`, so check the saved text for the values before you send it. A name with spaces inside it isn't quoted, so `a = 1 and b` prints like two conditions.
- Loading reads half of a surrogate pair as U+FFFD, so two approvals in a file that another program wrote can become one. `json.decode<Case>` reads it that way too, but `json.decode_strict<Case>` refuses it.

**Speed**

Judging looks only at the exceptions along one path. Approving an ordinary case, whether or not it's refused, doesn't slow down as more cases are approved. These times are for 100,000 approved cases of 20 features:

| Job | Time | What it does |
|-|-|-|
| Approving them all at one rule | About 0.15 s | It looks each case up by a fingerprint of its features. |
| Offering and correcting at that rule | About 0.2 s, or 0.3 s for the offers if the cases have 100 features each | Both look at each approved case there. Offering reads each of their features once, however long the misjudged case is. |
| A preview | About 0.3 s | It copies the approved cases, and judges again each one that moves. |
| An amendment or a withdrawal that changes them all | About 0.7 s | It does what a preview does, and copies the cases up to three times. |
| Taking back a thousand | About 0.6 s | It changes no rule, and judges no other case. |
| Forgetting a feature | Under a second, even with 5,000 rules | It judges a case again only if a rule on its way tests that feature, or has an exception that asks for it to be missing and would now apply. |

A preview, an amendment, a withdrawal, forgetting and loading all take longer if the cases that they judge have to get past many rules. They learn which of each rule's conditions the cases tend to fail, and try those first. So taking 100,000 cases past 5,000 exceptions to one rule takes 2 or 3 s, even if they share nine of their ten conditions. These trees are still slower, when all of those cases have to be judged:

| Tree | Time |
|-|-|
| Thousands of long exceptions, where the condition that fails varies from case to case | About 8 s for 5,000, if each case fails any one of nine conditions |
| A chain of thousands of long rules, each an exception to the one before, which the cases follow to its end | About 13 s for 5,000 of ten conditions, and 2.5 s if they have one each |
| Many more than 5,000 rules on the cases' way | It grows in proportion |

Approving and loading also slow down if many cases are made to share a fingerprint, since those have to be compared with each other. With 17 features that are each `true` or 5e-324, loading 25,000 cases takes about 20 s, against under 0.1 s with 2 in place of 5e-324. So a file that was made to be slow can hold up a program that loads it.

## What's proved
`stet prove --list-claims` lists the claims behind these.

**Approvals**
- An approved case keeps its approval and its outcome until it's taken back or the expert consents to that very change. When one of its features is forgotten, both pass to the shorter case. The original is then no longer protected, so a later rule that tests that feature can change its outcome.
- `Rules(default_outcome)` starts with no approved case. `approve` and `correct` approve only the case that they're given.
- Identical cases are never approved with different outcomes.
- An approval is accepted exactly when the rules give that outcome. It changes no rule, and approving a case again changes nothing at all.
- `approved_at` lists each approved case that ends at that rule once, oldest first. There's one order across all rules. A newly approved case comes last, and no call reorders the others.
- `take_back` is accepted exactly when an identical case is approved. It removes just that approval and changes no rule, and a refusal changes nothing.

**Corrections**
- After an accepted correction, the new case gets its outcome and is approved.
- A correction is accepted exactly when the case is misjudged and not yet approved, there's at least one condition, the case meets them all, and no approved case at that spot does. If only the last of those fails, the refusal shows the oldest such case, with its approved outcome.
- A correction adds one rule where the reasoning ended, with the case, outcome and conditions that it was given. It changes the outcome of just those cases that ended there and meet its conditions.
- A refusal by `approve`, `offers` or `correct` changes nothing, and its reason is true, as the table above gives it.

**Amending and withdrawing**
- An amendment changes only that rule's conditions, and a withdrawal only marks that rule and all beneath it. No call removes a rule, changes its parent or outcome, or undoes a withdrawal, and only `forget` changes the case that prompted it.
- A preview lists exactly the approved cases whose outcome would change, oldest first, with both outcomes. Consenting to that list straight away is always accepted.
- An amendment or a withdrawal is accepted exactly when the id is that of an exception which isn't withdrawn, an amendment has a condition, every change has consent, and the consent lists nothing else.
- A refusal gives the first of those that fails, and changes nothing. If it's about consent, it shows the oldest case that lacks it, or else the first listed change that wouldn't be made.

**Forgetting**
- The feature is removed from every approved case, and from the case that prompted each rule. Each keeps its other features, in their order.
- No condition then holds a value of it, which means that each one on that feature is `is present` or `is missing`. In a withdrawn rule, each that held one becomes `is present`, in the same place. That those two never count as holding a value is only tested.
- Nothing else about a rule changes, so `judge` gives the same case the same outcome as before. A condition that tests the feature still has its name, which is still saved.
- Each approved case is replaced by its shorter form, with the same outcome and in the same order. Of those that become identical, the oldest is kept. No other case is approved.
- It's accepted exactly when a stored case has the feature or a condition holds a value of it, no approved case would get another outcome without it, and only withdrawn rules hold a value of it. A refusal gives the first of those that fails, shows the oldest such case with its approved outcome or the oldest such rule, and changes nothing.

**Offers**
- Each offer is true of the case, and `rules_out` counts the approved cases at that spot that don't meet it. That's at least one, if the spot has any. It `is_enough` exactly when it would be accepted alone. Those that rule out the most come first.
- If an approved case at that spot differs from the misjudged one in a feature, an offer on that feature rules it out.
- If there are any offers, all of them together are accepted. There are none only if the case has no features and ends at a rule with no approved case. Then any `:missing` condition is accepted.

**Judging**
- Each test, such as `:below`, means what `Condition.is_true_of` in model/cases.stet says. `Case.of` keeps exactly the names and values that it's given, and fails only on a repeated name. That it keeps their order is only tested.
- The oldest exception that applies is followed. `explain` gives the path from the default to the rule that decided, and the case meets every condition on it. No rule on it is withdrawn.

**Saving**

Saving lists the default outcome, the exceptions and the approvals, and writes that list as JSON. What's proved is about the list. Writing and reading the JSON are only tested, and so is what the saved text has in it.
- A saved list always loads again, as the same rules with the same approvals in the same order.
- Any other list that loads gives just the exceptions and approvals that it has.
- A list in the older form loads as the rules that it was saved from, provided that each corrected case ends at its own rule, as it always did.

The proofs rest on the claims of Stet's own libraries, and are about calls that return. Memory and time aren't covered.

## What's only tested
- Tests check the JSON of saved rules, cases and conditions, the order of the approved cases after loading an older file, and which decision a refused file is blamed on.
- They check the form of each offer, such as `>=` and `<=` for a number, the order of offers that tie, that none is repeated, and that every feature is offered where nothing is approved yet.
- They check printing. That includes the refusals' messages, that the outline leaves out withdrawn rules, that no name, text or outcome can break a line or hide one of the four invisible characters under Limits, and that printing the outline ends.
- They check that a program which imports the package can be released. test/release.sh releases one that makes every call, and slow/release_each_call.sh releases one for each call by itself.
- test/readme.sh runs both examples on this page, and compares what they print.

tests/model.tests compares whole sessions with a plain model, with and without saving and loading between the steps. The programs in test/ try up to 100,000 cases and 5,000 rules, and each is named for the promise that it checks.

## What's checked at run time
No index in the package can be out of range, which is proved. A panic checks that the id given to `approved_at` is a rule's, that a number given as a `Number` is finite, that a number which is being saved prints as valid JSON, and that no count overflows. A few more check the package's own bookkeeping, such as that every exception has a parent.
