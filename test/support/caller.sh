# Helps a script to use the package as its users do, from a project of their own. Source it from the
# package's folder.

package=$PWD
caller=$(mktemp -d)
trap 'rm -rf "$caller"' EXIT
cd "$caller"
stet new . tool empty > /dev/null
stet add "$package" local/ripple > /dev/null

# Each line makes one of the package's calls, and compiles without the others. Together they're a
# session in which nothing is refused. A new call needs a line too.
calls='Console.print("{rules.offers(case, "high").map(offer => offer.condition)}")
_ = rules.correct(case, "high", [ripple.Condition("tsh", :below(4.5))])
rules.approve(case, "high")
Console.print(rules.judge(case))
Console.print("{rules.explain(case)}")
Console.print("{rules.all()}")
Console.print("{rules.approved_at(0)}")
Console.print("{rules}")
Console.print("{case.meets(ripple.Condition("tsh", :present))}")
Console.print("{case.meets_all([ripple.Condition("tsh", :present)])}")
_ = rules.preview_amendment(1, [ripple.Condition("tsh", :below(3.0))])
rules.amend(1, [ripple.Condition("tsh", :below(3.0))], [])
_ = rules.preview_withdrawal(1).map(change => change.consent())
rules.take_back(case)
rules.withdraw(1, [])
rules.forget("record")
Console.print(rules.to_json())
rules = Rules.from_json(`{"default_outcome":"normal","exceptions":[],"approvals":[]}`)'

# Releases a program that runs these lines, as out/main.
release() {
  cat > src/main.stet <<END
import local/ripple { Case, Rules }

fn main() {
  var rules = Rules("normal")
  case = Case.of([("record", :text("R-101")), ("tsh", :number(2.0))])
$(printf '%s\n' "$1" | sed 's/^/  /')
}
END
  stet release
}
