#!/bin/sh
# Releases programs that import the package. A release proves some of the package's claims again,
# depending on the calls that it makes, and can fail on one that the package's own proof accepts.

set -eu
. test/support/caller.sh

release 'rules.approve(case, "normal")
rules.forget("record")
Console.print(rules.to_json())'
[ "$(out/main)" = '{"default_outcome":"normal","exceptions":[],"approvals":[{"case":{"tsh":2},"outcome":"normal"}]}' ]

for name in $(sed -n 's/^pub fn Rules\.\([a-z_]*\).*/\1/p' "$package"/*.stet | grep -vx new); do
  printf '%s\n' "$calls" | grep -q "\.$name(" || { echo "no program calls $name"; exit 1; }
done

release "$calls"
out/main
