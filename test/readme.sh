#!/bin/sh
# Runs each example in README.md as a new user would, and compares what it prints with the block of
# text that follows it.

set -eu
. test/support/caller.sh

# Prints the nth block in this language.
block() {
  awk -v fence="\`\`\`$1" -v n="$2" '
    $0 == "```" { is_inside = 0 }
    is_inside { print }
    $0 == fence && ++seen == n { is_inside = 1 }
  ' "$package/README.md"
}

count=$(grep -c '^```stet$' "$package/README.md")
for n in $(seq "$count"); do
  block stet "$n" > src/main.stet
  stet run > printed.txt
  block text "$n" | diff - printed.txt
done
