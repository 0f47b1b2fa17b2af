import interrupts { Refused }
import ./dashboard { Output, dashboard, shown }

test "turns go to the most urgent, and then to the oldest" {
  var arbiter = dashboard()
  call = arbiter.begin(:call).activity
  urgencies = [Int.min_value(), 0, 5, Int.max_value(), 5, -1]
  queue = urgencies.map(urgency => arbiter.begin(:speech, urgency).activity)

  var holder = call
  for at in [3, 2, 4, 1, 5, 0] {
    expect shown(arbiter.end(holder)) == ["{holder}: full -> ended", "{queue[at]}: waiting -> full"]
    holder = queue[at]
  }
}

test "a dialog waits for a more urgent one, and suspends one that's as urgent" {
  var arbiter = dashboard()
  toast = arbiter.begin(:toast).activity
  plain = arbiter.begin(:dialog).activity
  urgent = arbiter.begin(:dialog, urgency: 1).activity
  expect shown(arbiter.end(toast)) == ["toast #1: full -> ended", "dialog #3: waiting -> full"]
  expect "{arbiter.explain(plain)}" == "dialog #2 is waiting for dialog #3"

  last = arbiter.begin(:dialog, urgency: 1)
  expect shown(last.changes) == ["dialog #3: full -> suspended", "dialog #4: new -> full"]
  expect shown(arbiter.end(urgent)) == ["dialog #3: suspended -> ended"]
  expect shown(arbiter.end(last.activity))
    == ["dialog #4: full -> ended", "dialog #2: waiting -> full"]
}

test "urgent music can be dimmed, but a call waits for it" {
  var arbiter = dashboard()
  music = arbiter.begin(:music, urgency: 2).activity
  expect shown(arbiter.begin(:speech).changes)
    == ["music #1: full -> dimmed", "speech #2: new -> full"]

  call = arbiter.begin(:call)
  expect shown(call.changes) == ["call #3: new -> waiting"]
  expect "{arbiter.explain(call.activity)}" == "call #3 is waiting for music #1"
  expect shown(arbiter.end(music))
    == ["music #1: dimmed -> ended", "speech #2: full -> ended", "call #3: waiting -> full"]
}

test "an old request doesn't end a newer one that's more urgent" {
  var arbiter = dashboard()
  call = arbiter.begin(:call, urgency: 1).activity
  first = arbiter.begin(:music).activity
  second = arbiter.begin(:music, urgency: 1).activity
  expect shown(arbiter.end(call)) == ["call #1: full -> ended", "music #3: waiting -> full"]
  expect arbiter.state(first) == :waiting
  expect shown(arbiter.end(second)) == ["music #3: full -> ended", "music #2: waiting -> full"]
}

test "urgency gets nothing past a wait or a refusal" {
  var arbiter = dashboard()
  call = arbiter.begin(:call).activity
  expect shown(arbiter.begin(:speech, urgency: 9).changes) == ["speech #2: new -> waiting"]
  expect arbiter.begin(:call, urgency: 9) fails Refused { kind: Output.call, by: [call] }
}
