# Notes

## Open questions about the spec
None.

## Rules that must always hold
1. After an accepted correction, the new case gets the outcome that I asked for.
2. A case that I approved keeps its approval and its outcome until I take it back or consent to that very change. No case is approved unless I approved or corrected it. When I forget a feature, the shorter case takes over that approval and that outcome.
3. A correction that would disturb an approved case is refused, and I'm shown that case. So is an amendment or a withdrawal that I haven't consented to, and so is forgetting a feature if that would change an approved outcome. A refusal changes nothing.
4. Identical cases are never approved with different outcomes.
5. A correction is local. It's attached where the reasoning ended, with the case that prompted it, and it only changes cases that ended there and meet its conditions.
6. I'm never stuck. Each feature that I'm offered is true of my case and separates it from an approved case at that spot, if there are any, and together they're always enough. There's nothing to offer only if my case has no features and ends at a rule with no approved case. Then any `is missing` condition that I write is accepted.
7. A preview lists exactly the changes that the amendment or withdrawal would make to approved outcomes, and changes nothing. Consenting to that list straight away is always accepted.
8. A withdrawn rule, and every rule beneath it, never applies again. No id changes or is used again.
9. Once a feature is forgotten, no stored case has it and no condition holds a value of it, withdrawn or not. Each stored case keeps its other features, in their order. The stored cases are the approved ones, and the case that prompted each rule. Every condition but `is present` and `is missing` holds a value of its feature.
10. Forgetting changes no rule's id, place or outcome, and no condition of a rule that isn't withdrawn.
11. A program that imports the package can be released, whichever of its calls it makes.

## Other rules
- If several exceptions to one rule apply, the oldest is followed.
- Names, texts and outcomes are compared exactly, so "Fur" isn't "fur", and the text "5" isn't the number 5. The order of features doesn't matter, and 0 is the same as -0.
- A name or an outcome is printed as it is, unless it's empty, starts with a quote, has a space at either end, or holds a control character, a line separator, a direction mark, U+FEFF, U+00AD, U+200B or U+2060. Then it's printed as a JSON string with those characters escaped, as a text value always is. So each rule and each refusal takes one line.
- A space inside a name needs no quotes, so a feature named `a = 1 and b` prints like two conditions.
- A number that a float can't hold exactly is rounded when it's read from JSON.
- Judging a case approves nothing.
- `Case.of` refuses a feature that's named twice.
- A text or a flag is offered as an equality, a number as `>=` or `<=` its own value, and a feature that only approved cases have as `is missing`. Offers that rule out equally many cases keep the order of the case's features, with `>=` before `<=`. The missing ones come last, in the order that the approved cases first have them.
- At a rule with no approved case, every feature of the case is offered.
- If several approved cases would be disturbed, the oldest is shown.
- Approving a case again, with the same outcome, changes nothing.
- Taking back an approval changes no rule, and is refused if no identical case is approved. The case can then be corrected, or approved again as the newest.
- An amended rule keeps its id, its outcome, its own exceptions and its place among its parent's.
- A withdrawn rule stays in the list of rules, marked as withdrawn, and is left out of the outline.
- An amendment or a withdrawal is refused for the first of these that applies, and a preview for the first two: the id is the default's, a withdrawn rule's or no rule's; an amendment has no conditions; an approved case would get an outcome that I haven't accepted for it; I listed a change that it wouldn't make, of which the first is shown.
- The order of my consent and any repeats in it don't matter. A case that moves to another rule but keeps its outcome needs none, and listing it is refused.
- There's one order of approval across all rules, which a preview follows. A case keeps its place when it moves, or gets a new outcome by consent. Each rule lists, and corrections protect, the approved cases that end there now.
- A rule always shows the case that prompted it, even if that case is no longer approved or no longer meets its conditions. That alone protects nothing.
- Forgetting is refused for the first of these that applies: no stored case has the name and no condition holds a value of it; an approved case would get another outcome; a rule that isn't withdrawn holds a value of it, of which the oldest is shown.
- In a withdrawn rule, each condition that holds a value of the forgotten feature becomes `is present`, in the same place. Loading changes no condition, so a file that was saved with such a value keeps it until I forget the feature again.
- Once a feature is forgotten, the shorter case is the stored one, in every list, offer, preview, refusal and saved file. It keeps its place in the order of approval, and may end at another rule with the same outcome. Of cases that become identical, only the oldest stays approved.
- Forgetting acts on what's stored now. A case that I give later is taken as I give it, its forgotten feature may be offered, and I can then forget the feature again.
- Saving and loading keep all of this, and loading fails if a file approves a case with an outcome that its rules don't give. In a file from before rules could be amended, the corrected cases count as oldest, in order, and then the other approvals as listed.
- With 100,000 approved cases, a preview, an amendment or a withdrawal takes a few seconds at most, even if it changes them all. So does taking back a thousand approvals, forgetting a feature or loading. That holds even if every case has to get past 5,000 exceptions that share most of their conditions.
- Previewing, amending, withdrawing, forgetting and loading can take longer in three kinds of tree: where the cases get past thousands of long exceptions and the condition that they fail varies from case to case, where they follow a chain of thousands of long rules, and where many more than 5,000 rules are on their way. README.md has the times.
- With 100,000 approved cases, the offers for a case take a few seconds at most, even if it has 10,000 features.
