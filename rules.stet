// The user's table, and the kinds that it has to keep apart.

part of interrupts

// A cell of the table, which says what a newcomer does about one current holder.
pub type Effect =
  | share         // Neither affects the other.
  | dim           // The holder is dimmed until the newcomer has gone.
  | start_dimmed  // The newcomer is dimmed until the holder has gone.
  | suspend       // The holder is suspended until the newcomer has gone.
  | end           // The holder is ended.
  | wait          // The newcomer waits until the holder has gone.
  | refuse        // The newcomer is refused.

table leaves_both_active(effect: Effect) -> Bool {
  :share or :dim or :start_dimmed      => true
  :suspend or :end or :wait or :refuse => false
}

// A cell of the table that would let two exclusive kinds be active together.
pub data Conflict<Kind: Key + Copy + Owned> { newcomer: Kind, holder: Kind, effect: Effect }

Conflict<Kind: Shown> is Shown {
  fn text(self) -> Text {
    "{@newcomer} and {@holder} are exclusive, but the table says {@effect.name} when "
      + "{@newcomer} begins during {@holder}"
  }
}

// The table is a function of the newcomer's kind and then the holder's.
type Rules<Kind: Key + Copy + Owned> {
  effect: fn(Kind, Kind) -> Effect,
  exclusive: List<(Kind, Kind)>,
}

fn Rules.new(take effect: fn(Kind, Kind) -> Effect, exclusive: [(Kind, Kind)]) -> Rules<Kind> {
  for (a, b) in exclusive {
    check_cell(a, b, effect(a, b))
    check_cell(b, a, effect(b, a))
  }

  Rules { effect, exclusive }
}

// Only the term `Rules.cell` calls this. It asks whether the table returns, and `returns _` takes
// an ordinary function but not a stored one.
fn Rules.ask(self, newcomer: Kind, holder: Kind) -> Effect { @effect(newcomer, holder) }

fn check_cell<Kind: Key + Copy + Owned>(newcomer: Kind, holder: Kind, effect: Effect) {
  if leaves_both_active(effect) { fail Conflict { newcomer, holder, effect } }
}
