#!/bin/sh
# A program whose kinds are the priorities 0 to 5 can rely on one claim, or on each call's.
. test/helpers/programs.sh

table=$(ranked_table 'Int where 0 <= it <= 5')
rely_on_ending "$table" 1

release "$table" "$claims_on_every_call" "$(main_with_three_activities 0 5 3 \
  'stop(edit arbiter, second)' 'follow(edit arbiter, third, 3)')"
expect_lines '5 #2: full -> ended' '3 #3: waiting -> full' '0 #1 is suspended by 3 #3' 'true false'
