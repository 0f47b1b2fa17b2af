// A short drive, in which music, spoken directions, a call and a chime compete for a car's speaker.

import interrupts { Activity, Arbiter, Change, Effect }

type Sound = music | directions | call | chime

// What each newcomer does about each holder. The first row that matches wins.
table effect(newcomer: Sound, holder: Sound) -> Effect {
  :music      | :music      => :end
  :music      | :directions => :start_dimmed
  :music      | :call       => :wait
  :directions | :directions => :wait
  :directions | _           => :dim
  :call       | :music      => :suspend
  :call       | :call       => :refuse
  :chime      | :call       => :refuse
  _           | _           => :share
}

// A real program would set a volume, or pause or stop a player, according to `change.to`.
fn carry_out(changes: [Change<Sound>]) {
  for change in changes { Console.print("  {change}") }
}

fn begin(edit speaker: Arbiter<Sound>, sound: Sound) -> Activity<Sound> {
  Console.print("begin {sound}")
  begun = speaker.begin(sound)
  carry_out(begun.changes)
  begun.activity
}

fn end(edit speaker: Arbiter<Sound>, activity: Activity<Sound>) {
  Console.print("end {activity}")
  carry_out(speaker.end(activity))
}

fn main() {
  var speaker = Arbiter<Sound>.new(effect, exclusive: [(:call, :music)])
  music = begin(edit speaker, :music)
  call = begin(edit speaker, :call)
  _ = begin(edit speaker, :chime) catch refused { Console.print("  {refused}") }
  turn_left = begin(edit speaker, :directions)
  turn_right = begin(edit speaker, :directions)

  Console.print("why?")
  for activity, _ in speaker.states() { Console.print("  {speaker.explain(activity)}") }

  for activity in [call, turn_left, turn_right, music] { end(edit speaker, activity) }
}
