# Notes

## Open questions about the spec
- **Can an approval be taken back?** The spec gives no way, so there is none: an approved case keeps its outcome for good. To undo a slip, go back to an earlier copy of the rules.
- **Does a case that was judged rightly count as approved?** Only if the user approves it. Judging a case records nothing.
- **What should be offered for a case with no features, at the default rule, before any case is approved there?** Nothing is, since there's no feature to name. Accepting an exception with no conditions would change every case that ends at the default, so the user has to name a feature that the case lacks (rule 6). Naming one that no case has changes them all too, and is accepted.
- **Should a number that a float can't hold exactly be refused?** It's rounded when it's read from JSON, so `{"id":9007199254740993}` and `{"id":9007199254740992}` are one case, and can't have different outcomes. Refusing it would protect long ids, but would also refuse long measurements, such as times in nanoseconds.
- **Should every name with a space in it be printed in quotes?** An ordinary one isn't, so a feature named `a = 1 and b` prints like two conditions. Quotes would rule that out, but would clutter names such as `body mass`.

## Rules that must always hold
1. After an accepted correction, the new case gets the outcome that I asked for.
2. A case that I approved keeps its outcome, whatever is corrected or approved later. No case is approved unless I approved or corrected it.
3. A condition that would disturb an approved case is refused, and I'm shown that case. A refusal changes nothing.
4. Identical cases are never approved with different outcomes.
5. A correction is local. It's attached where the reasoning ended, with the case that prompted it, and it only changes cases that ended there and meet its conditions.
6. I'm never stuck. Each feature that I'm offered is true of my case and separates it from an approved case at that spot, if there are any, and together they're always enough. There's nothing to offer only if my case has no features and ends at the default rule, with no case approved there. Then any `is missing` condition that I write is accepted.

## Other rules
- If several exceptions to one rule apply, the oldest is followed.
- Names, texts and outcomes are compared exactly, so "Fur" isn't "fur", and the text "5" isn't the number 5. The order of features doesn't matter, and 0 is the same as -0.
- A name or an outcome is printed as it is, unless it's empty, starts with a quote, has a space at either end, or holds a control character, a line separator or a direction mark. Then it's printed as a JSON string with those characters escaped, as a text value always is. So each rule and each refusal takes one line.
- `Case.of` refuses a feature that's named twice.
- A text or a flag is offered as an equality, a number as `>=` or `<=` its own value, and a feature that only approved cases have as `is missing`. Offers that rule out equally many cases keep the order of the case's features, with `>=` before `<=`. The missing ones come last, in the order that the approved cases first have them.
- Where no case is approved yet, every feature of the case is offered.
- If several approved cases would be disturbed, the oldest is shown.
- Approving a case again, with the same outcome, changes nothing.
