import ./dashboard { dashboard }
import ./shown { shown }

test "stale speech lapses, and urgent speech goes first" {
  var arbiter = dashboard()
  call = arbiter.begin(:call).activity
  _ = arbiter.begin(:speech, deadline: 10)
  _ = arbiter.begin(:speech, deadline: 60)
  first = arbiter.begin(:speech, urgency: 5).activity
  second = arbiter.begin(:speech, urgency: 5).activity
  expect arbiter.states().values() == [:full, :waiting, :waiting, :waiting, :waiting]
  expect arbiter.next_deadline() == 10

  expect arbiter.tell_time(9).is_empty()
  expect shown(arbiter.tell_time(10)) == ["speech #2: waiting -> ended"]
  expect arbiter.next_deadline() == 60

  expect shown(arbiter.end(call)) == ["call #1: full -> ended", "speech #4: waiting -> full"]
  expect shown(arbiter.end(first)) == ["speech #4: full -> ended", "speech #5: waiting -> full"]
  expect shown(arbiter.end(second)) == ["speech #5: full -> ended", "speech #3: waiting -> full"]
  expect arbiter.next_deadline() is none
  expect arbiter.tell_time(60).is_empty()
}

test "all that are stale lapse together, before any that they set free start" {
  var arbiter = dashboard()
  _ = arbiter.begin(:toast)
  _ = arbiter.begin(:dialog, urgency: 1, deadline: 5)
  _ = arbiter.begin(:toast, deadline: 8)
  _ = arbiter.begin(:toast)
  expect arbiter.states().values() == [:full, :waiting, :waiting, :waiting]
  expect shown(arbiter.tell_time(9))
    == ["dialog #2: waiting -> ended", "toast #3: waiting -> ended", "toast #4: waiting -> full"]
}

test "a stale newcomer starts if it needn't wait, and otherwise lapses or is refused" {
  var arbiter = dashboard()
  expect arbiter.tell_time(20).is_empty() and arbiter.tell_time(3).is_empty()
  expect shown(arbiter.begin(:speech, deadline: 20).changes) == ["speech #1: new -> full"]
  expect shown(arbiter.begin(:speech, deadline: 10).changes) == ["speech #2: new -> ended"]
  expect arbiter.next_deadline() is none
  expect shown(arbiter.begin(:call, deadline: 10).changes)
    == ["speech #1: full -> ended", "call #3: new -> full"]

  expect arbiter.begin(:call, urgency: 9, deadline: 10) fails refused
    and "{refused}" == "call is refused by call #3"
}

test "a stale newcomer lapses if it would only be behind another" {
  var arbiter = dashboard()
  _ = arbiter.begin(:toast)
  _ = arbiter.begin(:dialog, urgency: 1)
  expect shown(arbiter.begin(:toast, deadline: 0).changes) == ["toast #3: new -> ended"]
}

test "a deadline doesn't end a holder, even a suspended one" {
  var arbiter = dashboard()
  _ = arbiter.begin(:music, deadline: 5)
  call = arbiter.begin(:call).activity
  expect arbiter.next_deadline() is none
  expect arbiter.tell_time(50).is_empty()
  expect shown(arbiter.end(call)) == ["call #2: full -> ended", "music #1: suspended -> full"]
}

test "the time starts at 0, and a deadline can be any whole number" {
  var arbiter = dashboard()
  _ = arbiter.begin(:call)
  expect arbiter.tell_time(Int.min_value()).is_empty()
  for deadline in [Int.min_value(), 0, Int.max_value(), 1] {
    _ = arbiter.begin(:speech, 0, deadline)
  }

  expect arbiter.states().keys().map(activity => activity.number) == [1, 4, 5]
  expect arbiter.next_deadline() == 1

  _ = arbiter.begin(:speech)
  expect shown(arbiter.tell_time(Int.max_value()))
    == ["speech #4: waiting -> ended", "speech #5: waiting -> ended"]
}

test "a lapse sets free a call that was behind it, which ends the holder" {
  var arbiter = dashboard()
  _ = arbiter.begin(:speech)
  _ = arbiter.begin(:speech, urgency: 1, deadline: 5)
  call = arbiter.begin(:call).activity
  expect "{arbiter.explain(call)}" == "call #3 is waiting behind speech #2"
  expect shown(arbiter.tell_time(5))
    == ["speech #1: full -> ended", "speech #2: waiting -> ended", "call #3: waiting -> full"]
  expect arbiter.next_deadline() is none
}
