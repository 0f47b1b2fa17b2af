// Who restrains whom.

part of interrupts

// An activity is queued until it's admitted, and from then on it's a holder, even while it's
// suspended. A holder that was admitted later has a higher turn.
type Place = queued | holding(Int)

// The ways in which a holder can restrain another activity.
pub type How = dims | suspends | keeps_waiting

// Says what a holder is doing to an activity. Between two holders, the cell that counts is the one
// in which the later is the newcomer.
fn Rules.restraint(self, holder: Kind, holder_turn: Int, kind: Kind, place: Place) -> How? {
  match place {
    :queued => if @effect(kind, holder) is :wait | :refuse { :keeps_waiting } else { none }
    :holding(turn) if turn < holder_turn => match @effect(holder, kind) {
      :dim => :dims
      :suspend => :suspends
      :share | :start_dimmed | :end | :wait | :refuse => none
    }
    :holding(turn) if turn > holder_turn and @effect(kind, holder) == :start_dimmed => :dims
    :holding(_) => none
  }
}
