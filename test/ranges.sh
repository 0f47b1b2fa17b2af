#!/bin/sh
# A program whose kinds are numbers in a range can rely on a claim.
. test/helpers/programs.sh

for range in '1 <= it <= 3' '-2 <= it <= 2' 'it >= 0'; do
  rely_on_ending "$(ranked_table "Int where $range")" 1
done
