# Notes

## Rules that must always hold
1. After an accepted correction, the new case gets the outcome that I asked for. The correction is local: it's attached where the reasoning ended, with the case that prompted it, and it only changes cases that ended there and meet its conditions.
2. A case that I approved keeps its approval and its outcome until I take it back or consent to that very change. When I forget a feature, the shorter case takes over both. A call that would break this is refused, and I'm shown that case.
3. No case is approved unless I approved or corrected it, and identical cases are never approved with different outcomes.
4. A refusal changes nothing, and nor does a preview.
5. I'm never stuck. Each feature that I'm offered is true of my case and separates it from an approved case at that spot, if there are any, and together they're always enough. There's nothing to offer only if my case has no features and ends at a rule with no approved case. Then any `is missing` condition that I write is accepted.
6. A preview lists exactly the changes that the amendment or withdrawal would make to approved outcomes. Consenting to that list straight away is always accepted.
7. A rule keeps its id, its place and its outcome, and no id is used again. A withdrawn rule, and every rule beneath it, never applies again.
8. Once a feature is forgotten, no approved case has it, nor any case that prompted a rule, and each keeps its other features in their order. Every condition on it is then `is present` or `is missing`, and only those of withdrawn rules have changed.
9. A program that imports the package can be released, whichever of its calls it makes.

## Other rules
- Names, texts and outcomes are compared exactly, so "Fur" isn't "fur", and the text "5" isn't the number 5. But 0 is the same as -0.
- A name or an outcome is printed as it is, unless it's empty, starts with a quote, has a space at either end, or holds a control character, a line separator, a direction mark, U+FEFF, U+00AD, U+200B or U+2060. Then it's printed as a JSON string with those characters escaped, as a text value always is.
- A text or a flag is offered as an equality, a number as `>=` or `<=` its own value, and a feature that only approved cases have as `is missing`. Offers that rule out equally many cases keep the order of the case's features, with `>=` before `<=`. The missing ones come last, in the order that the approved cases first have them.
- A preview is refused for a bad id, or for having no conditions, just as the amendment or withdrawal would be.
- A rule always shows the case that prompted it, even if that case is no longer approved or no longer meets its conditions. That alone protects nothing.
- A case that loses a forgotten feature may end at another rule with the same outcome. If a later case or a loaded file has that feature, it may be offered, and I can forget it again.
- In a file from before rules could be amended, the corrected cases are approved in the order of their corrections, and then the other approvals as they're listed.
- With 100,000 approved cases, each of these takes a few seconds at most: a preview, an amendment or a withdrawal that changes them all, taking back a thousand approvals, forgetting a feature, loading, and the offers for a case of 10,000 features. That holds even if every case has to get past 5,000 exceptions that share most of their conditions. README.md names the trees and the cases that take longer.
