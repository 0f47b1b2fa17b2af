#!/bin/sh
# A program whose table is rows of cells can rely on one claim, or on each call's.
. test/helpers/importer.sh

table=$(rows_table Int)
rely_on_ending_after_replacing "$table" 0

release "$table" "$claims_on_every_call" 'fn main() {
  var arbiter = new_arbiter()
  first = start(edit arbiter, 0).activity
  second = start(edit arbiter, 1).activity
  third = start(edit arbiter, 7).activity
  for change in follow(edit arbiter, second, 1).changes { Console.print("{change}") }
  Console.print("{arbiter.explain(first)}")

  _ = stop(edit arbiter, third)
  _ = tick(edit arbiter, 5)
  Console.print("{is_listed(arbiter, first)} {is_free(arbiter, first)}")
}'
expect_lines '1 #2: full -> ended' '1 #4: new -> full' '0 #1 is suspended by 1 #4' 'true false'
