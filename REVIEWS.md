# Reviews

## 2027-01-07, at 8905aa0
One bug, in speed. I found no wrong answer and no panic.

### What I tried
All of it went through a separate program that added the package.
- 1,500 random sessions (370,000 calls) of approving, offering, correcting, taking back, previewing, amending, withdrawing, forgetting, saving and loading, against a model of my own. They had many ties, shuffled and repeated consent, texts such as "", "NaN", NUL and U+FEFF, and the largest and smallest floats. All agreed. A case's -0 is saved as 0, which NOTES.md counts as the same.
- Files that were cut short, doubled, nested in another, or had repeated, misspelled or missing fields. Each was refused. I also forgot a feature of an older file, and ran the examples in README.md.
- 100,000 cases that are nearly alike or all merge into one, a case with 200,000 features, and a saved file of 1.1 GB.

### Bugs
**1. A preview, a withdrawal or forgetting can take a minute with 100,000 cases.**

Every case here has `f0` to `f17`, each the text "same", and a number `n`. The default is `0`.
1. Correct (n = 0, record = "R-0") to `odd` by `record is present`, which makes rule 1. Approve (n = -i, record = "R-i") as `odd`, for i from 1 to 99,999.
2. For k from 1 to 5,000, correct (n = k), with no record, to the outcome k. Its conditions are `f0 = "same"` to `f8 = "same"`, and then `n = k`. The shorter rules in the table have only three, or none, of the first nine.
3. Preview withdrawing rule 1, and withdraw it with that consent.
4. Or, in place of step 3, correct (n = 0), with no record, to `odd` by `n <= 0`, and forget `record`.

Each call should take "a few seconds at most", as NOTES.md says, with no limit on the rules. For this many cases and rules, README.md gives about 3.5 s for the first two and 8 s for forgetting. They took:

| Conditions in each rule | Preview | Withdraw | Forget |
|-|-|-|-|
| 1 | 7 s | 8 s | 8 s |
| 4 | 25 s | 26 s | 29 s |
| 10 | 61 s | 57 s | 75 s |

Loading the file that's saved after step 3 takes as long as the preview. I built this tree to be slow. In one of 12,000 rules that grew from the offers for 100,000 random cases, forgetting took 0.4 s and loading 1.6 s.

### For the owner to decide
None of these breaks a written rule, but each could hurt a user. In the first two, the default is `normal`, and a case has `record`, `tsh` and `treated`, which is false.

1. **A record number can stay in the saved file for good,** as question 2 in NOTES.md says, and ordinary steps lead there. Approve ("R-101", 2), and ask for offers for ("R-102", 6) as `high`. The first is `record = "R-102"`, so pick it. Forgetting `record` is refused, so withdraw that rule, with consent, and forget again. That's accepted, and the outline shows only the default, but the saved text still has "R-102". Forgetting again and amending are both refused. Should forgetting refuse or warn while a condition holds a value of the feature?
2. **Once a feature is forgotten, the original cases aren't protected.** Approve (101, 2) and (103, 3), with the record as a number. Correcting (102, 6) to `high` by `record >= 102` is refused, showing (103, 3). Forget `record`. That condition is now the first offer, is marked as enough and is accepted, and (103, 3) is then judged `high`. It follows from the ticket, but a lab whose new cases still have record numbers gets no warning. Should a forgotten feature still be offered?
3. **Loading can merge two approvals.** A file that approves `{"id":"\ud800"}` and `{"id":"\ud801"}` loads with one approved case, whose id is U+FFFD. README.md warns of this for `json.decode`, but not for `from_json`. Only another program could write such a file. Should it be refused?

Two other named gaps behave as NOTES.md says, and the owner has already settled both. The ids 9007199254740993 and 9007199254740992 are one case, so taking back one removes the other. A feature named `a = 1 and b` prints like two conditions.
