import interrupts { Arbiter, Effect }

fn look_up(newcomer: Text, holder: Text, cells: Map<(Text, Text), Effect>) -> Effect {
  cells.get((newcomer, holder)) else :share
}

test "kinds can be text, and the table can be data" {
  var cells = Map<(Text, Text), Effect>()
  cells[("dialog", "banner")] = :dim

  var screen = Arbiter<Text>.new(look_up(_, _, cells))
  banner = screen.begin("banner").activity
  _ = screen.begin("dialog")
  expect "{screen.explain(banner)}" == "banner #1 is dimmed by dialog #2"
}

type Window = banner | dialog(Int)

fn by_priority(newcomer: Window, holder: Window) -> Effect {
  match (newcomer, holder) {
    (:dialog(mine), :dialog(theirs)) => if mine > theirs { :suspend } else { :wait }
    else => :share
  }
}

test "a kind can carry a priority" {
  var screen = Arbiter<Window>.new(by_priority)
  for window in [Window.dialog(1), :dialog(5), :dialog(3), :banner] { _ = screen.begin(window) }
  expect screen.states().values() == [:suspended, :full, :waiting, :full]
}
