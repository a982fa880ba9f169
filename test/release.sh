#!/bin/sh
# Releases a program that imports the package. Its release proves some of the package's claims
# again, and can fail on one that the package's own proof accepts.

set -eu
. test/support/caller.sh

saved=$(release_and_run <<'END'
import local/ripple { Case, Rules }

fn main() {
  var rules = Rules("normal")
  rules.approve(Case.of([("record", :text("R-101")), ("tsh", :number(2.0))]), "normal")
  rules.forget("record")
  Console.print(rules.to_json())
}
END
)

echo "$saved"
[ "$saved" = '{"default_outcome":"normal","exceptions":[],"approvals":[{"case":{"tsh":2},"outcome":"normal"}]}' ]
