import interrupts { Restraint }
import ./speaker { speaker }

test "an explanation names every restraint, until each has gone" {
  var arbiter = speaker()
  music = arbiter.begin(:music).activity
  expect "{arbiter.explain(music)}" == "music #1 is at full strength"

  chime = arbiter.begin(:chime).activity
  directions = arbiter.begin(:directions).activity
  expect "{arbiter.explain(music)}" == "music #1 is dimmed by chime #2 and directions #3"

  alarm = arbiter.begin(:alarm).activity
  _ = arbiter.end(chime)
  expect "{arbiter.explain(music)}"
    == "music #1 is suspended by alarm #4, and dimmed by directions #3"
  expect arbiter.explain(music).restraints
    == [Restraint { by: directions, how: :dims }, Restraint { by: alarm, how: :suspends }]

  _ = arbiter.end(directions)
  expect "{arbiter.explain(music)}" == "music #1 is suspended by alarm #4"

  _ = arbiter.end(music)
  expect "{arbiter.explain(music)}" == "music #1 has ended"
  expect arbiter.explain(music).restraints.is_empty()
}

test "an activity also waits for holders that began after it" {
  var arbiter = speaker()
  _ = arbiter.begin(:call)
  directions = arbiter.begin(:directions).activity
  expect "{arbiter.explain(directions)}" == "directions #2 is waiting for call #1"
  _ = arbiter.begin(:alarm)
  expect "{arbiter.explain(directions)}" == "directions #2 is waiting for call #1 and alarm #3"
}
