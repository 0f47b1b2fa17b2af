import interrupts { Refused, Restraint }
import ./dashboard { Output, dashboard }
import ./shown { shown }

test "turns go to the most urgent, and then to the oldest" {
  var arbiter = dashboard()
  call = arbiter.begin(:call).activity
  urgencies = [Int.min_value(), 0, 5, Int.max_value(), 5, -1]
  queue = urgencies.map(urgency => arbiter.begin(:speech, urgency).activity)

  var holder = call
  for at in [3, 2, 4, 1, 5, 0] {
    expect shown(arbiter.end(holder)) == ["{holder}: full -> ended", "{queue[at]}: waiting -> full"]
    holder = queue[at]
  }
}

test "a dialog waits for a more urgent one, and suspends one that's as urgent" {
  var arbiter = dashboard()
  toast = arbiter.begin(:toast).activity
  plain = arbiter.begin(:dialog).activity
  urgent = arbiter.begin(:dialog, urgency: 1).activity
  expect shown(arbiter.end(toast)) == ["toast #1: full -> ended", "dialog #3: waiting -> full"]
  expect "{arbiter.explain(plain)}" == "dialog #2 is waiting for dialog #3"

  last = arbiter.begin(:dialog, urgency: 1)
  expect shown(last.changes) == ["dialog #3: full -> suspended", "dialog #4: new -> full"]
  expect shown(arbiter.end(urgent)) == ["dialog #3: suspended -> ended"]
  expect shown(arbiter.end(last.activity))
    == ["dialog #4: full -> ended", "dialog #2: waiting -> full"]
}

test "urgent music can be dimmed, but a call waits for it" {
  var arbiter = dashboard()
  music = arbiter.begin(:music, urgency: 2).activity
  expect shown(arbiter.begin(:speech).changes)
    == ["music #1: full -> dimmed", "speech #2: new -> full"]

  call = arbiter.begin(:call)
  expect shown(call.changes) == ["call #3: new -> waiting"]
  expect "{arbiter.explain(call.activity)}" == "call #3 is waiting for music #1"
  expect shown(arbiter.end(music))
    == ["music #1: dimmed -> ended", "speech #2: full -> ended", "call #3: waiting -> full"]
}

test "an old request doesn't end a newer one that's more urgent" {
  var arbiter = dashboard()
  call = arbiter.begin(:call, urgency: 1).activity
  first = arbiter.begin(:music).activity
  second = arbiter.begin(:music, urgency: 1).activity
  expect shown(arbiter.end(call)) == ["call #1: full -> ended", "music #3: waiting -> full"]
  expect arbiter.state(first) == :waiting
  expect shown(arbiter.end(second)) == ["music #3: full -> ended", "music #2: waiting -> full"]
}

test "urgency gets nothing past a wait or a refusal" {
  var arbiter = dashboard()
  call = arbiter.begin(:call).activity
  expect shown(arbiter.begin(:speech, urgency: 9).changes) == ["speech #2: new -> waiting"]
  expect arbiter.begin(:call, urgency: 9) fails Refused { kind: Output.call, by: [call] }
}

test "a toast waits behind an urgent dialog, but only while that waits" {
  var arbiter = dashboard()
  first = arbiter.begin(:toast).activity
  _ = arbiter.begin(:dialog, urgency: 1)
  second = arbiter.begin(:toast).activity
  expect "{arbiter.explain(second)}" == "toast #3 is waiting behind dialog #2"
  expect shown(arbiter.begin(:music).changes) == ["music #4: new -> full"]
  expect shown(arbiter.end(first))
    == ["toast #1: full -> ended", "dialog #2: waiting -> full", "toast #3: waiting -> full"]
}

test "a waiting activity that gives up sets free those behind it" {
  var arbiter = dashboard()
  _ = arbiter.begin(:toast)
  dialog = arbiter.begin(:dialog, urgency: 1).activity
  _ = arbiter.begin(:toast)
  expect shown(arbiter.end(dialog)) == ["dialog #2: waiting -> ended", "toast #3: waiting -> full"]
}

test "equal urgency puts nothing behind" {
  var arbiter = dashboard()
  _ = arbiter.begin(:toast)
  _ = arbiter.begin(:dialog, urgency: 1)
  expect shown(arbiter.begin(:toast, urgency: 1).changes) == ["toast #3: new -> full"]
}

test "a waiting activity refuses nobody, and keeps them behind it instead" {
  var arbiter = dashboard()
  _ = arbiter.begin(:music, urgency: 2)
  _ = arbiter.begin(:call, urgency: 1)
  second = arbiter.begin(:call).activity
  expect "{arbiter.explain(second)}" == "call #3 is waiting for music #1, and behind call #2"
}

test "an explanation names the holders, and then those that are ahead" {
  var arbiter = dashboard()
  _ = arbiter.begin(:call)
  last = arbiter.begin(:speech, urgency: -1).activity
  _ = arbiter.begin(:speech, urgency: 2)
  first = arbiter.begin(:speech, urgency: 3).activity
  expect "{arbiter.explain(last)}"
    == "speech #2 is waiting for call #1, and behind speech #3 and speech #4"
  expect "{arbiter.explain(first)}" == "speech #4 is waiting for call #1"
  expect shown(arbiter.end(first)) == ["speech #4: waiting -> ended"]
  expect "{arbiter.explain(last)}" == "speech #2 is waiting for call #1, and behind speech #3"
}

test "an explanation's list is oldest first, whether they hold or wait" {
  var arbiter = dashboard()
  before = arbiter.begin(:speech).activity
  ahead = arbiter.begin(:speech, urgency: 1).activity
  call = arbiter.begin(:call, urgency: 1).activity
  speech = arbiter.begin(:speech).activity
  expect arbiter.state(before) == :ended
  expect arbiter.explain(speech).restraints
    == [Restraint { by: ahead, how: :keeps_behind }, Restraint { by: call, how: :keeps_waiting }]
  expect "{arbiter.explain(speech)}" == "speech #4 is waiting for call #3, and behind speech #2"
}
