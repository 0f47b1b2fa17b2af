import interrupts { Refused, Restraint }
import ./speaker { Sound, speaker }

test "an explanation names every restraint, until each has gone" {
  var arbiter = speaker()
  music = arbiter.begin(:music).activity
  expect "{arbiter.explain(music)}" == "music #1 is at full strength"

  chime = arbiter.begin(:chime).activity
  directions = arbiter.begin(:directions).activity
  expect "{arbiter.explain(music)}" == "music #1 is dimmed by chime #2 and directions #3"

  alarm = arbiter.begin(:alarm).activity
  _ = arbiter.end(chime)
  expect "{arbiter.explain(music)}"
    == "music #1 is suspended by alarm #4, and dimmed by directions #3"
  expect arbiter.explain(music).restraints
    == [Restraint { by: directions, how: :dims }, Restraint { by: alarm, how: :suspends }]

  _ = arbiter.end(directions)
  expect "{arbiter.explain(music)}" == "music #1 is suspended by alarm #4"

  _ = arbiter.end(music)
  expect "{arbiter.explain(music)}" == "music #1 has ended"
  expect arbiter.explain(music).restraints.is_empty()
}

test "an activity also waits for holders that began after it" {
  var arbiter = speaker()
  _ = arbiter.begin(:call)
  directions = arbiter.begin(:directions).activity
  expect "{arbiter.explain(directions)}" == "directions #2 is waiting for call #1"
  _ = arbiter.begin(:alarm)
  expect "{arbiter.explain(directions)}" == "directions #2 is waiting for call #1 and alarm #3"
}

test "a sentence names every holder, even if several restrain it in the same way" {
  var arbiter = speaker()
  music = arbiter.begin(:music).activity
  for _ in 0..3 { _ = arbiter.begin(:chime) }
  expect "{arbiter.explain(music)}" == "music #1 is dimmed by chime #2 and chime #3 and chime #4"

  calls = List.filled_by(3, _ => arbiter.begin(:call).activity)
  expect "{arbiter.explain(music)}"
    == "music #1 is suspended by call #5 and call #6 and call #7, "
      + "and dimmed by chime #2 and chime #3 and chime #4"

  directions = arbiter.begin(:directions).activity
  expect "{arbiter.explain(directions)}"
    == "directions #8 is waiting for call #5 and call #6 and call #7"

  refused = Refused { kind: Sound.chime, by: calls }
  expect arbiter.begin(:chime) fails refused
  expect "{refused}" == "chime is refused by call #5 and call #6 and call #7"
}
