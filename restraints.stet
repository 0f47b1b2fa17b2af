// Who restrains whom.

part of interrupts

// An activity is queued until it's admitted, and from then on it's a holder, even while it's
// suspended. A holder that was admitted later has a higher turn.
type Place = queued | holding(Int)

// The ways in which one activity can restrain another. The first three are a holder's.
pub type How =
  | dims
  | suspends
  | keeps_waiting
  | keeps_behind  // It's waiting too, and is more urgent.

// Whether an activity can't take its turn while this holder is there.
fn Rules.waits_for(self, activity: Activity<Kind>, holder: Activity<Kind>) -> Bool {
  match @effect(activity.kind, holder.kind) {
    :wait | :refuse => true
    :suspend | :end => holder.urgency > activity.urgency
    :share | :dim | :start_dimmed => false
  }
}

// Whether an activity can't take its turn while this other one is queued.
fn Rules.waits_behind(self, activity: Activity<Kind>, other: Activity<Kind>) -> Bool {
  other.urgency > activity.urgency and @effect(other.kind, activity.kind) is :wait | :refuse
}

// Says what `other` is doing to an activity. Between two holders, the cell that counts is the one
// in which the later is the newcomer.
//
// This runs for every pair of holders, and a call takes five times as long if it isn't inline.
inline fn Rules.restraint(
  self,
  other: Activity<Kind>,
  other_place: Place,
  activity: Activity<Kind>,
  place: Place,
) -> How? {
  :holding(other_turn) = other_place else {
    return if place is :queued and @waits_behind(activity, other) { :keeps_behind } else { none }
  }

  match place {
    :queued => if @waits_for(activity, other) { :keeps_waiting } else { none }
    :holding(turn) if turn < other_turn => match @effect(other.kind, activity.kind) {
      :dim => :dims
      :suspend => :suspends
      :share | :start_dimmed | :end | :wait | :refuse => none
    }
    :holding(turn) if turn > other_turn and @effect(activity.kind, other.kind) == :start_dimmed =>
      :dims
    :holding(_) => none
  }
}
