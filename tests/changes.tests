import interrupts { Arbiter, Change, Effect, State }
import ./dashboard { dashboard }
import ./shown { shown }
import ./speaker { Sound, speaker }

test "room is made before it's taken" {
  var arbiter = speaker()
  expect shown(arbiter.begin(:music).changes) == ["music #1: new -> full"]
  expect shown(arbiter.begin(:directions).changes)
    == ["music #1: full -> dimmed", "directions #2: new -> full"]

  call = arbiter.begin(:call)
  expect shown(call.changes)
    == ["directions #2: full -> ended", "music #1: dimmed -> suspended", "call #3: new -> full"]
  expect shown(arbiter.end(call.activity))
    == ["call #3: full -> ended", "music #1: suspended -> full"]
  expect arbiter.end(call.activity).is_empty()
}

test "music doesn't swell between two directions" {
  var arbiter = speaker()
  _ = arbiter.begin(:music)
  first = arbiter.begin(:directions).activity
  expect shown(arbiter.begin(:directions).changes) == ["directions #3: new -> waiting"]
  expect shown(arbiter.end(first))
    == ["directions #2: full -> ended", "directions #3: waiting -> full"]
}

test "of two songs that were asked for during a call, only the second is heard" {
  var arbiter = speaker()
  call = arbiter.begin(:call).activity
  _ = arbiter.begin(:music)
  _ = arbiter.begin(:music)
  expect shown(arbiter.end(call))
    == ["call #1: full -> ended", "music #2: waiting -> ended", "music #3: waiting -> full"]
}

table ambush(newcomer: Sound, holder: Sound) -> Effect {
  :call  | :alarm => :wait
  :call  | :chime => :end
  :chime | :alarm => :end
  _      | _      => :share
}

test "a newcomer is told if it's ended by the activity that it set free" {
  var arbiter = Arbiter<Sound>.new(ambush)
  _ = arbiter.begin(:alarm)
  _ = arbiter.begin(:call)
  expect shown(arbiter.begin(:chime).changes)
    == ["alarm #1: full -> ended", "chime #3: new -> ended", "call #2: waiting -> full"]
}

test "a change prints both of its states, whichever they are" {
  var arbiter = speaker()
  activity = arbiter.begin(:music).activity
  from = each(State.all)
  to = each(State.all)
  expect "{Change { activity, from, to }}" == "music #1: {from} -> {to}"
  expect "{Change { activity, from: none, to }}" == "music #1: new -> {to}"
}

test "a waiting activity goes straight to suspended, if the next to start suspends it" {
  var arbiter = dashboard()
  toast = arbiter.begin(:toast).activity
  dialog = arbiter.begin(:dialog).activity
  _ = arbiter.begin(:dialog)
  expect shown(arbiter.end(toast))
    == ["toast #1: full -> ended", "dialog #2: waiting -> suspended", "dialog #3: waiting -> full"]
  expect "{arbiter.explain(dialog)}" == "dialog #2 is suspended by dialog #3"
}

test "a waiting activity goes straight to dimmed, if the next to start dims it" {
  var arbiter = dashboard()
  call = arbiter.begin(:call).activity
  music = arbiter.begin(:music).activity
  _ = arbiter.begin(:speech)
  expect shown(arbiter.end(call))
    == ["call #1: full -> ended", "music #2: waiting -> dimmed", "speech #3: waiting -> full"]
  expect "{arbiter.explain(music)}" == "music #2 is dimmed by speech #3"
}
