import interrupts { Refused }
import ./dashboard { Output, dashboard }
import ./shown { shown }
import ./speaker { Sound, speaker }

test "nothing comes back or starts between two calls" {
  var arbiter = dashboard()
  music = arbiter.begin(:music).activity
  first = arbiter.begin(:call).activity
  speech = arbiter.begin(:speech).activity
  second = arbiter.replace(first, :call)
  expect shown(second.changes) == ["call #2: full -> ended", "call #4: new -> full"]
  expect "{arbiter.explain(music)}" == "music #1 is suspended by call #4"
  expect "{arbiter.explain(speech)}" == "speech #3 is waiting for call #4"
  expect shown(arbiter.end(second.activity))
    == ["call #4: full -> ended", "music #1: suspended -> dimmed", "speech #3: waiting -> full"]
}

test "other speech doesn't cut in between the halves of an announcement" {
  var arbiter = dashboard()
  music = arbiter.begin(:music).activity
  first = arbiter.begin(:speech).activity
  _ = arbiter.begin(:speech)
  second = arbiter.replace(first, :speech)
  expect shown(second.changes) == ["speech #2: full -> ended", "speech #4: new -> full"]
  expect "{arbiter.explain(music)}" == "music #1 is dimmed by speech #4"
  expect arbiter.end(first).is_empty()
  expect shown(arbiter.end(second.activity))
    == ["speech #4: full -> ended", "speech #3: waiting -> full"]
}

test "waiting activities take their turns after the successor" {
  var arbiter = dashboard()
  _ = arbiter.begin(:music)
  call = arbiter.begin(:call).activity
  _ = arbiter.begin(:speech)
  expect shown(arbiter.replace(call, :music).changes) == [
    "music #1: suspended -> ended",
    "call #2: full -> ended",
    "speech #3: waiting -> full",
    "music #4: new -> dimmed",
  ]
}

test "the old activity goes on if another holder refuses the successor" {
  var arbiter = dashboard()
  toast = arbiter.begin(:toast).activity
  _ = arbiter.begin(:call)
  expect arbiter.replace(toast, :call) fails refused and "{refused}" == "call is refused by call #2"
  expect arbiter.state(toast) == :full
  expect arbiter.begin(:toast).activity.number == 3
}

test "a refusal doesn't name the old activity, and comes before a lapse" {
  var arbiter = speaker()
  first = arbiter.begin(:call).activity
  second = arbiter.begin(:call).activity
  third = arbiter.begin(:call).activity
  expect arbiter.replace(second, :chime, deadline: 0) fails Refused {
    kind: Sound.chime,
    by: [first, third],
  }
}

test "a successor inherits no urgency" {
  var arbiter = dashboard()
  _ = arbiter.begin(:music, urgency: 2)
  speech = arbiter.begin(:speech, urgency: 5).activity
  call = arbiter.replace(speech, :call)
  expect shown(call.changes)
    == ["speech #2: full -> ended", "call #3: new -> waiting", "music #1: dimmed -> full"]
  expect shown(arbiter.replace(call.activity, :call, urgency: 2).changes)
    == ["call #3: waiting -> ended", "music #1: full -> suspended", "call #4: new -> full"]
}

test "a stale successor starts if it needn't wait, and otherwise lapses" {
  var arbiter = dashboard()
  _ = arbiter.tell_time(20)
  _ = arbiter.begin(:toast)
  _ = arbiter.begin(:music)
  first = arbiter.begin(:speech).activity
  second = arbiter.replace(first, :speech, deadline: 10)
  expect shown(second.changes) == ["speech #3: full -> ended", "speech #4: new -> full"]
  expect shown(arbiter.replace(second.activity, :dialog, deadline: 10).changes)
    == ["speech #4: full -> ended", "dialog #5: new -> ended", "music #2: dimmed -> full"]
}

test "a successor inherits no deadline, and no place in the queue" {
  var arbiter = dashboard()
  call = arbiter.begin(:call).activity
  speech = arbiter.begin(:speech, deadline: 10).activity
  _ = arbiter.begin(:speech)
  successor = arbiter.replace(speech, :speech)
  expect shown(successor.changes) == ["speech #2: waiting -> ended", "speech #4: new -> waiting"]
  expect arbiter.next_deadline() is none
  expect shown(arbiter.end(call)) == ["call #1: full -> ended", "speech #3: waiting -> full"]
  expect "{arbiter.explain(successor.activity)}" == "speech #4 is waiting for speech #3"
}

test "replacing what has ended is just a beginning" {
  var arbiter = dashboard()
  music = arbiter.begin(:music).activity
  _ = arbiter.begin(:music)
  expect shown(arbiter.replace(music, :speech).changes)
    == ["music #2: full -> dimmed", "speech #3: new -> full"]
}

test "a successor doesn't overtake a more urgent activity that would wait for it" {
  var arbiter = dashboard()
  first = arbiter.begin(:speech).activity
  _ = arbiter.begin(:speech, urgency: 5)
  expect shown(arbiter.replace(first, :speech, urgency: 4).changes)
    == ["speech #1: full -> ended", "speech #3: new -> waiting", "speech #2: waiting -> full"]
}

test "a successor goes ahead of an activity that's just as urgent" {
  var arbiter = dashboard()
  first = arbiter.begin(:speech).activity
  _ = arbiter.begin(:speech, urgency: 5)
  expect shown(arbiter.replace(first, :speech, urgency: 5).changes)
    == ["speech #1: full -> ended", "speech #3: new -> full"]
}

test "a successor goes ahead of a more urgent activity that wouldn't wait for it" {
  var arbiter = dashboard()
  call = arbiter.begin(:call).activity
  _ = arbiter.begin(:speech, urgency: 5)
  expect shown(arbiter.replace(call, :music).changes)
    == ["call #1: full -> ended", "speech #2: waiting -> full", "music #3: new -> dimmed"]
}

test "a successor isn't behind the activity that it replaces" {
  var arbiter = dashboard()
  _ = arbiter.begin(:toast)
  dialog = arbiter.begin(:dialog, urgency: 1).activity
  expect shown(arbiter.replace(dialog, :toast, deadline: 0).changes)
    == ["dialog #2: waiting -> ended", "toast #3: new -> full"]
}

test "a successor that's behind another can start later in the call, unless it's stale" {
  var arbiter = dashboard()
  toast = arbiter.begin(:toast).activity
  _ = arbiter.begin(:dialog, urgency: 1)
  var other = copy arbiter
  expect shown(arbiter.replace(toast, :toast, deadline: 1).changes)
    == ["toast #1: full -> ended", "dialog #2: waiting -> full", "toast #3: new -> full"]
  expect shown(other.replace(toast, :toast, deadline: 0).changes)
    == ["toast #1: full -> ended", "toast #3: new -> ended", "dialog #2: waiting -> full"]
}

test "a successor can be ended by an activity that the call sets free" {
  var arbiter = dashboard()
  call = arbiter.begin(:call).activity
  _ = arbiter.begin(:music)
  expect shown(arbiter.replace(call, :music).changes)
    == ["call #1: full -> ended", "music #3: new -> ended", "music #2: waiting -> full"]
}

test "a successor that's behind a more urgent activity has no head start on the queue" {
  var arbiter = dashboard()
  first = arbiter.begin(:speech).activity
  _ = arbiter.begin(:speech)
  warning = arbiter.begin(:speech, urgency: 5).activity
  expect shown(arbiter.replace(first, :speech).changes)
    == ["speech #1: full -> ended", "speech #4: new -> waiting", "speech #3: waiting -> full"]
  expect shown(arbiter.end(warning)) == ["speech #3: full -> ended", "speech #2: waiting -> full"]
}

test "a successor can be suspended by an activity that the call sets free" {
  var arbiter = dashboard()
  toast = arbiter.begin(:toast).activity
  dialog = arbiter.begin(:dialog).activity
  expect shown(arbiter.replace(toast, :dialog).changes)
    == ["toast #1: full -> ended", "dialog #3: new -> suspended", "dialog #2: waiting -> full"]
  expect shown(arbiter.end(dialog)) == ["dialog #2: full -> ended", "dialog #3: suspended -> full"]
}

test "the successor of a suspended activity is a newcomer, so it waits" {
  var arbiter = dashboard()
  music = arbiter.begin(:music).activity
  call = arbiter.begin(:call).activity
  expect shown(arbiter.replace(music, :music).changes)
    == ["music #1: suspended -> ended", "music #3: new -> waiting"]
  expect shown(arbiter.end(call)) == ["call #2: full -> ended", "music #3: waiting -> full"]
}

test "a waiting activity keeps its deadline and its place if its successor is refused" {
  var arbiter = dashboard()
  call = arbiter.begin(:call).activity
  speech = arbiter.begin(:speech, deadline: 10).activity
  _ = arbiter.begin(:speech)
  expect arbiter.replace(speech, :call) fails refused
    and "{refused}" == "call is refused by call #1"
  expect arbiter.next_deadline() == 10
  expect shown(arbiter.end(call)) == ["call #1: full -> ended", "speech #2: waiting -> full"]
}
