// The terms for one moment: what the table says, who restrains whom, and what state each is in.

part of interrupts

// The table's answer. Stet can't prove that every table returns, so this has a value even where one
// doesn't. No call that asks for such a cell returns either, so it doesn't matter which.
spec fn Rules.cell(self, newcomer: Kind, holder: Kind) -> Effect {
  if @ask(newcomer, holder) returns _ { @ask(newcomer, holder) } else { :share }
}

spec fn keeps_apart(effect: Effect) -> Bool { effect is :suspend | :end | :wait | :refuse }

spec fn Rules.is_consistent(self) -> Bool {
  every (a, b) in @exclusive { keeps_apart(@cell(a, b)) and keeps_apart(@cell(b, a)) }
}

spec fn is_active(state: State) -> Bool { state is :full | :dimmed }

spec fn is_past_deadline<Kind: Key + Copy + Owned>(activity: Activity<Kind>, now: Int) -> Bool {
  activity.deadline is some(deadline) and now >= deadline
}

spec fn Roster.is_overdue(self, activity: Activity<Kind>, now: Int) -> Bool {
  @places.get(activity) is some(:queued) and is_past_deadline(activity, now)
}

// Whether the arbiter has used this activity's number.
pub spec fn Arbiter.has_issued(self, activity: Activity<Kind>) -> Bool {
  activity.number <= @last_number
}

// This also says that none is listed twice.
spec fn is_oldest_first<Kind: Key + Copy + Owned>(activities: [Activity<Kind>]) -> Bool {
  every j in 0..activities.size {
    every i in 0..j { activities[i].number < activities[j].number }
  }
}

// Whether an activity would have to wait for another, if that one were a holder.
spec fn Rules.yields_to(self, activity: Activity<Kind>, holder: Activity<Kind>) -> Bool {
  cell = @cell(activity.kind, holder.kind)
  cell is :wait | :refuse or (cell is :suspend | :end and activity.urgency < holder.urgency)
}

// Whether a holder would stop this activity from being admitted.
spec fn Roster.blocks(self, holder: Activity<Kind>, activity: Activity<Kind>) -> Bool {
  @places.get(holder) is some(:holding(_)) and @rules.yields_to(activity, holder)
}

// Whether an activity, for as long as it waits, would keep this other one behind it.
spec fn Rules.goes_before(self, activity: Activity<Kind>, other: Activity<Kind>) -> Bool {
  other.urgency < activity.urgency and @cell(activity.kind, other.kind) is :wait | :refuse
}

// Whether a queued activity would stop this one from being admitted.
spec fn Roster.is_ahead_of(self, other: Activity<Kind>, activity: Activity<Kind>) -> Bool {
  @places.get(other) is some(:queued) and @rules.goes_before(other, activity)
}

spec fn Roster.is_held_up(self, activity: Activity<Kind>) -> Bool {
  any other, _ in @places { @blocks(other, activity) or @is_ahead_of(other, activity) }
}

spec fn Roster.refuses(self, holder: Activity<Kind>, kind: Kind) -> Bool {
  @places.get(holder) is some(:holding(_)) and @rules.cell(kind, holder.kind) == :refuse
}

spec fn Roster.is_sound(self) -> Bool { is_oldest_first(@places.keys()) and @has_sound_turns() }

// No two holders have the same turn, and the table and their urgencies let each one join all the
// earlier ones.
spec fn Roster.has_sound_turns(self) -> Bool {
  every a, a_place in @places {
    if a_place is :holding(a_turn) {
      a_turn <= @last_turn and every b, b_place in @places {
        if b != a and b_place is :holding(b_turn) and b_turn <= a_turn {
          b_turn < a_turn
            and @rules.cell(a.kind, b.kind) is :share | :dim | :start_dimmed | :suspend
            and (@rules.cell(a.kind, b.kind) != :suspend or b.urgency <= a.urgency)
        }
      }
    }
  }
}

// Each queued activity has something to wait for, or behind.
spec fn Roster.is_settled(self) -> Bool {
  every activity, place in @places {
    if place is :queued { @is_held_up(activity) }
  }
}

// Whether `other` is restraining an activity in this way.
spec fn Roster.restrains(self, other: Activity<Kind>, activity: Activity<Kind>, how: How) -> Bool {
  match how {
    :dims => @joined_with(other, activity, :dim) or @joined_with(activity, other, :start_dimmed)
    :suspends => @joined_with(other, activity, :suspend)
    :keeps_waiting => @places.get(activity) is some(:queued) and @blocks(other, activity)
    :keeps_behind => @places.get(activity) is some(:queued) and @is_ahead_of(other, activity)
  }
}

// Whether both are holders, `later` was admitted after `earlier`, and this is their cell.
spec fn Roster.joined_with(
  self,
  later: Activity<Kind>,
  earlier: Activity<Kind>,
  effect: Effect,
) -> Bool {
  @places.get(later) is some(:holding(later_turn))
    and @places.get(earlier) is some(:holding(earlier_turn))
    and earlier_turn < later_turn
    and @rules.cell(later.kind, earlier.kind) == effect
}

spec fn Roster.has_restraint(self, activity: Activity<Kind>, how: How) -> Bool {
  any other, _ in @places { @restrains(other, activity, how) }
}

// For a holder, the strongest restraint decides. `is_settled` says that the queued are restrained.
spec fn Roster.due_state(self, activity: Activity<Kind>) -> State {
  if not @places.has(activity) { return :ended }
  if @places.get(activity) is some(:queued) { return :waiting }
  if @has_restraint(activity, :suspends) { return :suspended }
  if @has_restraint(activity, :dims) { :dimmed } else { :full }
}

// What `states` has for an activity.
spec fn Roster.listed_state(self, activity: Activity<Kind>) -> State? {
  if @places.has(activity) { some(@due_state(activity)) } else { none }
}

// Whether a waiting activity would dim, suspend or end this one, if its turn came.
pub spec fn Arbiter.is_threatened(self, activity: Activity<Kind>) -> Bool {
  any other, place in @roster.places {
    place is :queued and @roster.rules.cell(other.kind, activity.kind) is :dim | :suspend | :end
  }
}

// Whether an activity is a holder, and all that restrains it is among `others`.
pub spec fn Arbiter.is_held_back_only_by(
  self,
  activity: Activity<Kind>,
  others: [Activity<Kind>],
) -> Bool {
  @roster.places.get(activity) is some(:holding(_)) and every other, _ in @roster.places {
    if @roster.restrains(other, activity, :dims) or @roster.restrains(other, activity, :suspends) {
      others.has(other)
    }
  }
}
