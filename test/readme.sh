#!/bin/sh
# Runs each example in README.md, and expects it to print just what its comments show.
. test/helpers/programs.sh

for number in $(seq "$(grep -c '^```stet$' "$package/README.md")"); do
  readme_example "$number" > src/main.stet
  sed -n 's|^  // ||p' src/main.stet > expected.txt
  stet run > printed.txt
  diff expected.txt printed.txt
done
