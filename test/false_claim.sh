#!/bin/sh
# A program's false claim stops its release, which names that claim and none of the package's.
. test/helpers/programs.sh

table=$(ranked_table 'Int where 0 <= it <= 5')
if release "$table" "$(one_claim full)" "$(main_with_one_claim 1)" > report.txt 2>&1; then exit 1; fi
cat report.txt
line=$(grep -n '^  claim ' src/main.stet | cut -d: -f1)
grep "^release: FAILED: the claim at src/main.stet:$line " report.txt
if grep '^deps/' report.txt; then exit 1; fi
