#!/bin/sh
# A program whose table is rows of cells can rely on one claim, or on each call's.
. test/helpers/programs.sh

table=$(rows_table Int)
rely_on_ending_after_replacing "$table" 0

release "$table" "$claims_on_every_call" "$(main_with_three_activities 0 1 7 \
  'follow(edit arbiter, second, 1).changes' 'stop(edit arbiter, third)')"
expect_lines '1 #2: full -> ended' '1 #4: new -> full' '0 #1 is suspended by 1 #4' 'true false'
