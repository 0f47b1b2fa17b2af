// Who restrains whom.

part of interrupts

// An activity is queued until it's admitted, and from then on it's a holder, even while it's
// suspended. A holder that was admitted later has a higher turn.
type Place = queued | holding(Int)

// The ways in which a holder can restrain another activity.
pub type How = dims | suspends | keeps_waiting

// Whether an activity can't take its turn while this holder is there.
fn Rules.waits_for(self, activity: Activity<Kind>, holder: Activity<Kind>) -> Bool {
  match @effect(activity.kind, holder.kind) {
    :wait | :refuse => true
    :suspend | :end => holder.urgency > activity.urgency
    :share | :dim | :start_dimmed => false
  }
}

// Says what a holder is doing to an activity. Between two holders, the cell that counts is the one
// in which the later is the newcomer.
fn Rules.restraint(
  self,
  holder: Activity<Kind>,
  holder_turn: Int,
  activity: Activity<Kind>,
  place: Place,
) -> How? {
  match place {
    :queued => if @waits_for(activity, holder) { :keeps_waiting } else { none }
    :holding(turn) if turn < holder_turn => match @effect(holder.kind, activity.kind) {
      :dim => :dims
      :suspend => :suspends
      :share | :start_dimmed | :end | :wait | :refuse => none
    }
    :holding(turn) if turn > holder_turn and @effect(activity.kind, holder.kind) == :start_dimmed =>
      :dims
    :holding(_) => none
  }
}
