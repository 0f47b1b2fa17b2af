// Holds a call to the square of the number of activities. In a test, a `cpu` limit counts calls and
// passes of loops, so it's the same on any machine.

import interrupts { Activity, Arbiter, Effect }
import tasks

// Returns how many changes an `end` makes. The limit is about three times what the slowest needs.
fn end_in_square_time<Kind: Key + Copy + Owned>(
  arbiter: Arbiter<Kind>,
  activity: Activity<Kind>,
) -> Int {
  count = arbiter.states().size
  tasks.isolated(limits: tasks.Limits { cpu: :total(1us * count * count / 4) }, () => {
    var own = copy arbiter
    own.end(activity).size
  })
}

type Window = lock | modal | dialog(Int) | banner(Int)

fn on_screen(newcomer: Window, holder: Window) -> Effect {
  match (newcomer, holder) {
    (:dialog(_), :lock | :modal) | (:banner(_), :lock) => :wait
    else => :share
  }
}

test "many banners are released quickly, past as many dialogs that go on waiting" {
  var screen = Arbiter<Window>.new(on_screen)
  lock = screen.begin(:lock).activity
  for id in 0..300 { _ = screen.begin(:dialog(id)) }
  for id in 0..300 { _ = screen.begin(:banner(id)) }
  _ = screen.begin(:modal)
  expect end_in_square_time(screen, lock) == 301
}
