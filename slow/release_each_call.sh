#!/bin/sh
# Releases a program for each call by itself, since what a release proves depends on what it calls.
# Run it from the package's folder.

set -eu
. test/support/caller.sh

printf '%s\n' "$calls" | while read -r call; do
  echo "$call"
  release "$call"
done
