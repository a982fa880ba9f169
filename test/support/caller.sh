# Helps a script to use the package as its users do, from a project of their own. Source it from the
# package's folder.

package=$PWD
caller=$(mktemp -d)
trap 'rm -rf "$caller"' EXIT
cd "$caller"
stet new . tool empty > /dev/null
stet add "$package" local/ripple > /dev/null

# Releases the program that's on standard input, and runs it.
release_and_run() {
  cat > src/main.stet
  stet release >&2
  out/main
}
