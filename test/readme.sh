#!/bin/sh
# Runs each example in README.md, and expects it to print just what its comments show. It runs in
# the package's folder.
set -eu

package=$PWD
program=$(mktemp -d)
trap 'rm -rf "$program"' EXIT
cd "$program"
stet new . tool empty
stet add "$package" local/interrupts

count=$(grep -c '^```stet$' "$package/README.md")
for wanted in $(seq "$count"); do
  awk -v wanted="$wanted" '
    /^```$/ { inside = 0 }
    inside { print }
    /^```stet$/ { inside = (++seen == wanted) }
  ' "$package/README.md" > src/main.stet
  sed -n 's|^  // ||p' src/main.stet > expected.txt
  stet run > printed.txt
  diff expected.txt printed.txt
done
