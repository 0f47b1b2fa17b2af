#!/bin/sh
# A program whose kinds are the priorities 0 to 5 can rely on one claim, or on each call's.
. test/helpers/importer.sh

table=$(ranked_table 'Int where 0 <= it <= 5')
rely_on_ending "$table" 1

release "$table" "$claims_on_every_call" 'fn main() {
  var arbiter = new_arbiter()
  low = start(edit arbiter, 0).activity
  high = start(edit arbiter, 5).activity
  middle = start(edit arbiter, 3).activity
  for change in stop(edit arbiter, high) { Console.print("{change}") }
  Console.print("{arbiter.explain(low)}")

  _ = follow(edit arbiter, middle, 3)
  _ = tick(edit arbiter, 5)
  Console.print("{is_listed(arbiter, low)} {is_free(arbiter, low)}")
}'
expect_lines '5 #2: full -> ended' '3 #3: waiting -> full' '0 #1 is suspended by 3 #3' 'true false'
