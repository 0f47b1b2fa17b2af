// Holds a call to the square of the number of activities. In a test, a `cpu` limit counts calls and
// passes of loops, so it's the same on any machine.

import interrupts { Activity, Arbiter, Effect }
import random
import tasks

// This is under twice what the slowest call needs.
fn square_time(count: Int) -> tasks.Limits { tasks.Limits { cpu: :total(1us * count * count / 4) } }

// Returns how many changes an `end` makes.
fn end_in_square_time<Kind: Key + Copy + Owned>(
  arbiter: Arbiter<Kind>,
  activity: Activity<Kind>,
) -> Int {
  tasks.isolated(limits: square_time(arbiter.states().size), () => {
    var own = copy arbiter
    own.end(activity).size
  })
}

// Returns how many changes a `replace` makes.
fn replace_in_square_time<Kind: Key + Copy + Owned>(
  arbiter: Arbiter<Kind>,
  activity: Activity<Kind>,
  kind: Kind,
) -> Int {
  tasks.isolated(limits: square_time(arbiter.states().size), () => {
    var own = copy arbiter
    own.replace(activity, kind).changes.size
  })
}

type Window = lock | modal | dialog(Int) | banner(Int)

fn on_screen(newcomer: Window, holder: Window) -> Effect {
  match (newcomer, holder) {
    (:dialog(_), :lock | :modal) | (:banner(_), :lock) => :wait
    else => :share
  }
}

fn banners_last(newcomer: Window, holder: Window) -> Effect {
  if (newcomer, holder) is (:dialog(_), :banner(_)) { :wait } else { on_screen(newcomer, holder) }
}

test "many banners are released quickly, past as many dialogs that go on waiting" {
  var screen = Arbiter<Window>.new(on_screen)
  lock = screen.begin(:lock).activity
  for id in 0..300 { _ = screen.begin(:dialog(id)) }
  for id in 0..300 { _ = screen.begin(:banner(id)) }
  _ = screen.begin(:modal)
  expect end_in_square_time(screen, lock) == 301
  expect replace_in_square_time(screen, lock, :modal) == 302
}

test "banners are released quickly, past others that are behind the newest dialog" {
  var screen = Arbiter<Window>.new(banners_last)
  lock = screen.begin(:lock).activity
  _ = screen.begin(:modal)
  for id in 0..300 { _ = screen.begin(:banner(id), urgency: id - 300) }
  for id in 300..600 { _ = screen.begin(:banner(id), urgency: id) }
  _ = screen.begin(:dialog(0))
  expect end_in_square_time(screen, lock) == 301
  expect replace_in_square_time(screen, lock, :modal) == 302
}

test "many dialogs lapse quickly, and release as many banners that were behind them" {
  var screen = Arbiter<Window>.new(banners_last)
  _ = screen.begin(:modal)
  for id in 0..300 {
    _ = screen.begin(:dialog(id), urgency: 300 + id, deadline: 1 + id)
  }

  for id in 0..300 { _ = screen.begin(:banner(id), urgency: id) }
  expect 600 == tasks.isolated(limits: square_time(601), () => {
    var own = copy screen
    own.tell_time(300).size
  })
}

// No two activities have the same kind, and their group picks their cells.
type Member = gate | queued(Int, Int) | late(Int, Int)
type Cells = [[Effect; 3]; 3]

fn in_crowd(newcomer: Member, holder: Member, cells: Cells) -> Effect {
  match (newcomer, holder) {
    (:queued(_, _), :gate) => :wait
    (:queued(mine, _), :queued(theirs, _) | :late(theirs, _)) => cells[mine][theirs]
    else => :share
  }
}

test "a long queue is released quickly under any table" (seed: u64) {
  var rng = random.new(seed), cells: Cells = [[:share; 3]; 3]
  for edit row in cells {
    for edit cell in row { cell = Effect.all[rng.below(Effect.all.size)] }
  }

  // The urgencies are all the same, or else all differ, and fall, rise or are shuffled.
  slope = rng.below(3) - 1
  var urgencies = List.filled_by(600, id => slope * id)
  if rng.below(3) == 0 { rng.shuffle(edit urgencies) }

  var arbiter = Arbiter<Member>.new(in_crowd(_, _, cells))
  gate = arbiter.begin(:gate).activity
  for id, urgency in urgencies { _ = arbiter.begin(:queued(id / 200, id), urgency) }
  for id in 0..rng.below(3) { _ = arbiter.begin(:late(rng.below(3), id)) }
  expect end_in_square_time(arbiter, gate) succeeds
  expect replace_in_square_time(arbiter, gate, :late(rng.below(3), 3)) succeeds
}
