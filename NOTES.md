# Notes

## Open questions about the spec
- **Can an approval be taken back?** The spec gives no way, so there is none: an approved case keeps its outcome for good. To undo a slip, go back to an earlier copy of the rules.
- **Does a case that was judged rightly count as approved?** Only if the user approves it. Judging a case records nothing.

## Rules that must always hold
1. After an accepted correction, the new case gets the outcome that I asked for.
2. A case that I approved keeps its outcome, whatever is corrected or approved later.
3. A condition that would disturb an approved case is refused, and I'm shown that case. A refusal changes nothing.
4. Identical cases are never approved with different outcomes.
5. A correction is local. It's attached where the reasoning ended, with the case that prompted it, and it only changes cases that ended there and meet its conditions.
6. I'm never stuck. Each feature that I'm offered is true of my case and separates it from an approved case at that spot, and together they're always enough.
