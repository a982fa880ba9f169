# Reviews

## 2027-01-07, at 8905aa0
One bug, in speed. I found no wrong answer and no panic.

### What I tried
All of it went through a separate program that added the package.
- 1,500 random sessions (370,000 calls) of approving, offering, correcting, taking back, previewing, amending, withdrawing, forgetting, saving and loading, against a model of my own. They had many ties, shuffled and repeated consent, texts such as "", "NaN", NUL and U+FEFF, and the largest and smallest floats. All agreed. A case's -0 is saved as 0, which NOTES.md counts as the same.
- Files that were cut short, doubled, nested in another, or had repeated, misspelled or missing fields. Each was refused. I also forgot a feature of an older file, and ran the examples in README.md.
- 100,000 cases that are nearly alike or all merge into one, a case with 200,000 features, and a saved file of 1.1 GB.

### Bugs
**1. A preview, a withdrawal or forgetting can take a minute with 100,000 cases.**

Every case here has `f0` to `f17`, each the text "same", and a number `n`. The default is `0`.
1. Correct (n = 0, record = "R-0") to `odd` by `record is present`, which makes rule 1. Approve (n = -i, record = "R-i") as `odd`, for i from 1 to 99,999.
2. For k from 1 to 5,000, correct (n = k), with no record, to the outcome k. Its conditions are `f0 = "same"` to `f8 = "same"`, and then `n = k`. The shorter rules in the table have only three, or none, of the first nine.
3. Preview withdrawing rule 1, and withdraw it with that consent.
4. Or, in place of step 3, correct (n = 0), with no record, to `odd` by `n <= 0`, and forget `record`.

Each call should take "a few seconds at most", as NOTES.md says, with no limit on the rules. For this many cases and rules, README.md gives about 3.5 s for the first two and 8 s for forgetting. They took:

| Conditions in each rule | Preview | Withdraw | Forget |
|-|-|-|-|
| 1 | 7 s | 8 s | 8 s |
| 4 | 25 s | 26 s | 29 s |
| 10 | 61 s | 57 s | 75 s |

Loading the file that's saved after step 3 takes as long as the preview. I built this tree to be slow. In one of 12,000 rules that grew from the offers for 100,000 random cases, forgetting took 0.4 s and loading 1.6 s.

### For the owner to decide
None of these breaks a written rule, but each could hurt a user. In the first two, the default is `normal`, and a case has `record`, `tsh` and `treated`, which is false.

1. **A record number can stay in the saved file for good,** as question 2 in NOTES.md says, and ordinary steps lead there. Approve ("R-101", 2), and ask for offers for ("R-102", 6) as `high`. The first is `record = "R-102"`, so pick it. Forgetting `record` is refused, so withdraw that rule, with consent, and forget again. That's accepted, and the outline shows only the default, but the saved text still has "R-102". Forgetting again and amending are both refused. Should forgetting refuse or warn while a condition holds a value of the feature?
2. **Once a feature is forgotten, the original cases aren't protected.** Approve (101, 2) and (103, 3), with the record as a number. Correcting (102, 6) to `high` by `record >= 102` is refused, showing (103, 3). Forget `record`. That condition is now the first offer, is marked as enough and is accepted, and (103, 3) is then judged `high`. It follows from the ticket, but a lab whose new cases still have record numbers gets no warning. Should a forgotten feature still be offered?
3. **Loading can merge two approvals.** A file that approves `{"id":"\ud800"}` and `{"id":"\ud801"}` loads with one approved case, whose id is U+FFFD. README.md warns of this for `json.decode`, but not for `from_json`. Only another program could write such a file. Should it be refused?

Two other named gaps behave as NOTES.md says, and the owner has already settled both. The ids 9007199254740993 and 9007199254740992 are one case, so taking back one removes the other. A feature named `a = 1 and b` prints like two conditions.

## 2027-01-07, at e0cb8b4
A second look at the same code. Two new bugs: a program that forgets a feature can't be released, and offers for a long case are slow. I found no wrong answer and no panic.

### What I tried
All of it went through separate programs that added the package, with Stet 20270105-b000e3838.
- Releasing a program that makes each call, and timing cases of very unequal sizes.
- 2,000 files written by each of three earlier versions (fd61724, 24f15f6 and 799e9c4). All loaded with the same rules and approved cases. The two from before amending refuse today's files, as README.md says.
- Saving, loading and printing every Unicode character in a name, a text and an outcome, and a million random floats in a case and a condition. All came back exactly.
- Passing the rules their own cases, conditions, names and outcomes, keeping a copy for undo, and the largest and smallest ids. I also merged cases of up to 300 features, shuffled and edited in place, by forgetting.
- Files with wrong types, odd parents, a name repeated through an escape, or Latin-1. Each was refused. One with a byte-order mark loads.
- A chain of 18,000 rules, grown from the first offers for 100,000 cases in order of record number. It saves and loads in 6 s. Taking back 100,000 approvals, one at a time, takes 12 s.

### Bugs
**1. A program that calls `forget` can't be released.**

In a new project, add the package as README.md says, and run `stet release` on this:

```stet
import local/ripple { Case, Rules }

fn main() {
  var rules = Rules("normal")
  rules.approve(Case.of([("record", :text("R-101")), ("tsh", :number(2.0))]), "normal")
  rules.forget("record")
  Console.print(rules.to_json())
}
```

It should release, since SPEC.md asks for "a package that other programs import". It ends with:

```
The release wasn't built.
release: FAILED: 2 claims aren't proved (deps/local.ripple/forgetting.stet:137, deps/local.ripple/model/tree.stet:275).
```

`stet prove` and `stet release --no-tests` fail on the same claims. Every program that I tried with `forget` failed, though the second claim varies with its other calls. Those without it released, including one that corrects, amends, withdraws, takes back, saves and loads.

The gate doesn't show this. In the package's own folder, `stet prove --thorough` and `stet release` pass. In the caller's, so do `stet prove deps` and `stet build`, whose program gives the right answer but isn't for shipping.

**2. The offers for one long case can take a minute and a half.**

The cases are messages, with a count for each word, and the default is `ham`.
1. For i from 0 to 99,999, approve as `ham` a case of 100 features. For j from 0 to 99, it has `w{(i + 499 * j) % 50_000}`, whose value is the number 1 if i is below 50,000, and otherwise 2.
2. Ask for the offers, as `spam`, for a case that has `w1` to `wN`, each the number 1.

That should take a few seconds at most, since the expert waits for it at each correction. Approving all of those cases takes 1 s, and my caller worked out the same `rules_out` for every offer, from `approved_at(0)`, in under 0.3 s for each N. README.md gives only 0.5 s, for 20 features, and sets no limit on them. In a release build, it took:

| N | `offers` |
|-|-|
| 100 | 1.1 s |
| 1,000 | 9 s |
| 5,000 | 47 s |
| 10,000 | 95 s |

### For the owner to decide
Neither of these is likely in ordinary use, but each could hurt a user.

1. **An invisible character in a name can hide record numbers from `forget`.** A spreadsheet's export may put U+FEFF before its first column's name. Approve (`record` = "R-101", tsh = 2) and (`\u{feff}record` = "R-104", tsh = 3). Forgetting `record` is accepted, and a second try says "no stored case has the feature record". But the saved text still has "R-104", and that case prints as if it were `(record = "R-104", tsh = 3)`. This follows NOTES.md, and forgetting the exact name works. Should such a name be printed with an escape?
2. **A file that's made to be slow can hold up loading for minutes.** Give it no exceptions, and approve cases with `f0` to `f16`. In case i, `fj` is `true` if bit j of i is set, and otherwise the number 5e-324. Loading 25,000 takes 13 s, and 50,000 (11 MB) takes 132 s. With 2 in place of 5e-324, those 50,000 take 0.1 s. README.md says that approving "doesn't slow down as more cases are approved". No real case has that number, so I don't count it as a bug, but files now go between labs. Does loading have to withstand a hostile file?
