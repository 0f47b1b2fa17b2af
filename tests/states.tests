import interrupts { Refused }
import ./speaker { Sound, speaker }

test "music is restored only when all its restraints have gone, in any order" {
  var arbiter = speaker()
  music = arbiter.begin(:music).activity
  chime = arbiter.begin(:chime).activity
  directions = arbiter.begin(:directions).activity
  alarm = arbiter.begin(:alarm).activity

  var left = [chime, directions, alarm].list()
  while not left.is_empty() {
    expect arbiter.state(music) == if left.has(alarm) { :suspended } else { :dimmed }
    _ = arbiter.end(left.remove(each(0..left.size)))
  }

  expect arbiter.state(music) == :full
}

test "a newcomer restrains a holder that's already suspended" {
  var arbiter = speaker()
  music = arbiter.begin(:music).activity
  first = arbiter.begin(:call).activity
  second = arbiter.begin(:call).activity
  _ = arbiter.end(first)
  expect arbiter.state(music) == :suspended and arbiter.state(second) == :full
}

test "a suspended holder goes on restraining others" {
  var arbiter = speaker()
  music = arbiter.begin(:music).activity
  call = arbiter.begin(:call).activity
  alarm = arbiter.begin(:alarm).activity
  expect arbiter.begin(:chime) fails Refused { kind: Sound.chime, by: [call] }
  _ = arbiter.end(alarm)
  expect arbiter.state(music) == :suspended and arbiter.state(call) == :full
}

test "music that begins during directions starts dimmed" {
  var arbiter = speaker()
  directions = arbiter.begin(:directions).activity
  music = arbiter.begin(:music).activity
  expect arbiter.state(music) == :dimmed and arbiter.state(directions) == :full
  _ = arbiter.end(directions)
  expect arbiter.state(music) == :full
}

test "a refused newcomer changes nothing, though it would have dimmed the music" {
  var arbiter = speaker()
  music = arbiter.begin(:music).activity
  first = arbiter.begin(:call).activity
  second = arbiter.begin(:call).activity
  expect arbiter.begin(:chime) fails refused
    and "{refused}" == "chime is refused by call #2 and call #3"
  expect arbiter.states().keys() == [music, first, second]

  _ = arbiter.end(first)
  _ = arbiter.end(second)
  expect arbiter.state(music) == :full
}

test "an ended holder doesn't come back, and ending it again does nothing" {
  var arbiter = speaker()
  first = arbiter.begin(:music).activity
  second = arbiter.begin(:music).activity
  _ = arbiter.end(first)
  expect arbiter.state(second) == :full
  _ = arbiter.end(second)
  expect arbiter.state(first) == :ended and arbiter.states().is_empty()
}

test "waiting activities take their turns oldest first, and can give up" {
  var arbiter = speaker()
  queue = List.filled_by(4, _ => arbiter.begin(:directions).activity)
  _ = arbiter.end(queue[1])
  _ = arbiter.end(queue[0])
  expect queue.map(activity => arbiter.state(activity)) == [:ended, :ended, :full, :waiting]
}

test "a waiting activity affects nobody until its turn comes" {
  var arbiter = speaker()
  first = arbiter.begin(:music).activity
  call = arbiter.begin(:call).activity
  second = arbiter.begin(:music).activity
  expect arbiter.state(first) == :suspended and arbiter.state(second) == :waiting
  _ = arbiter.end(call)
  expect arbiter.state(first) == :ended and arbiter.state(second) == :full
}

test "a waiting activity outlasts a holder that would refuse it" {
  var arbiter = speaker()
  directions = arbiter.begin(:directions).activity
  chime = arbiter.begin(:chime).activity
  call = arbiter.begin(:call).activity
  expect arbiter.state(directions) == :ended and arbiter.state(chime) == :waiting
  _ = arbiter.end(call)
  expect arbiter.state(chime) == :full
}

test "a late end doesn't reach a new activity, however often the arbiter has been empty" {
  var arbiter = speaker()
  first = arbiter.begin(:music).activity
  _ = arbiter.end(first)
  for number in 2..=1100 {
    music = arbiter.begin(:music).activity
    expect music.number == number
    expect arbiter.end(first).is_empty() and arbiter.state(music) == :full
    _ = arbiter.end(music)
  }
}
