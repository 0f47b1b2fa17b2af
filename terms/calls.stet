// The terms for what a call may do to the activities. Most compare a roster with an earlier one.

part of interrupts

// The activities that a call ends by itself, before anything takes a turn.
spec type Dismissal<Kind: Key + Copy + Owned> = nobody | only(Activity<Kind>) | overdue_at(Int)

spec fn Roster.dismisses(self, dismissal: Dismissal<Kind>, activity: Activity<Kind>) -> Bool {
  match dismissal {
    :nobody => false
    :only(dismissed) => activity == dismissed
    :overdue_at(now) => @is_overdue(activity, now)
  }
}

// Whether a holder would refuse a newcomer of this kind. One that's dismissed doesn't count.
spec fn Roster.has_refuser(self, kind: Kind, dismissal: Dismissal<Kind>) -> Bool {
  any holder, _ in @places { @refuses(holder, kind) and not @dismisses(dismissal, holder) }
}

// Whether a refusal names the kind and just those holders, oldest first.
spec fn Roster.is_due_refusal(
  self,
  refused: Refused<Kind>,
  kind: Kind,
  dismissal: Dismissal<Kind>,
) -> Bool {
  refused.kind == kind and is_oldest_first(refused.by) and every holder: Activity<Kind> {
    refused.by.has(holder) == (@refuses(holder, kind) and not @dismisses(dismissal, holder))
  }
}

// Whether a newcomer is what was asked for, and has the one number that's been used since `before`.
spec fn Arbiter.has_issued_next(
  self,
  before: Arbiter<Kind>,
  newcomer: Activity<Kind>,
  kind: Kind,
  urgency: Int,
  deadline: Int?,
) -> Bool {
  newcomer.kind == kind
    and newcomer.urgency == urgency
    and newcomer.deadline == deadline
    and newcomer.number == @last_number
    and @last_number == before.last_number + 1
}

// Whether every restraint from before is still in force, unless one of its two parties has gone, or
// the one that was ahead in the queue has become a holder.
spec fn Roster.keeps_restraints(self, before: Roster<Kind>) -> Bool {
  every activity, _ in @places {
    every other, its_place in @places {
      every how: How {
        if before.restrains(other, activity, how) {
          @restrains(other, activity, how) or (how == :keeps_behind and its_place is :holding(_))
        }
      }
    }
  }
}

// The same rule in a form that's kept by each admission: a holder keeps its turn, and an activity
// stays queued for as long as a holder that blocked it is there, or one that was ahead of it is
// still queued.
spec fn Roster.keeps_places(self, before: Roster<Kind>) -> Bool {
  every activity, place in @places {
    match before.places.get(activity) {
      some(:holding(turn)) => place == :holding(turn)
      some(:queued) => place is :queued or every other, its_place in @places {
        not before.blocks(other, activity)
          and not (its_place is :queued and before.is_ahead_of(other, activity))
      }
      none => true
    }
  }
}

// Whether each activity that has become a holder since `before` counts as later than all of those
// that already were. That decides which of a pair's two cells applies.
spec fn Roster.ranks_new_holders_last(self, before: Roster<Kind>) -> Bool {
  every activity, place in @places {
    if place is :holding(turn) and before.places.get(activity) is not some(:holding(_)) {
      turn > before.last_turn
    }
  }
}

// What every call keeps to, whatever else it does.
spec fn Roster.follows_from(self, before: Roster<Kind>) -> Bool {
  identical(@rules, before.rules) and @keeps_places(before) and @ranks_new_holders_last(before)
}

// Whether an activity is still waiting, if a more urgent one is too whose cell for it says wait or
// refuse. If both have become holders since `before`, the more urgent did so first.
spec fn Roster.has_not_overtaken(self, before: Roster<Kind>, activity: Activity<Kind>) -> Bool {
  every urgent, place in @places {
    if before.places.get(urgent) is not some(:holding(_))
        and urgent.urgency > activity.urgency
        and before.rules.cell(urgent.kind, activity.kind) is :wait | :refuse {
      match place {
        :queued => @places.get(activity) is some(:queued)
        :holding(first) => if @places.get(activity) is some(:holding(turn)) { first < turn }
      }
    }
  }
}

// Whether that's so of each activity that was queued `before`, unless the call dismissed it.
spec fn Roster.lets_none_overtake(self, before: Roster<Kind>, dismissal: Dismissal<Kind>) -> Bool {
  every activity, place in before.places {
    if place is :queued and not before.dismisses(dismissal, activity) {
      @has_not_overtaken(before, activity)
    }
  }
}

// Whether an activity's cell is to end this other one, which is no more urgent.
spec fn Rules.may_end(self, ender: Activity<Kind>, gone: Activity<Kind>) -> Bool {
  @cell(ender.kind, gone.kind) == :end and gone.urgency <= ender.urgency
}

// Whether an activity has left the queue since `before`, and may end this other one.
spec fn Roster.was_ended_by(
  self,
  before: Roster<Kind>,
  gone: Activity<Kind>,
  ender: Activity<Kind>,
) -> Bool {
  ender != gone
    and before.places.get(ender) is some(:queued)
    and @places.get(ender) is not some(:queued)
    and before.rules.may_end(ender, gone)
}

// Whether each activity that has gone since `before` was dismissed, or else was ended by the call's
// newcomer or by one that the call set free. One that's dismissed never takes its turn, so it can't
// be the cause.
spec fn Roster.ends_only_with_cause(
  self,
  before: Roster<Kind>,
  dismissal: Dismissal<Kind>,
  newcomer: Activity<Kind>?,
) -> Bool {
  every gone, _ in before.places {
    @places.has(gone)
      or before.dismisses(dismissal, gone)
      or (newcomer is some(ender) and before.rules.may_end(ender, gone))
      or any ender, _ in before.places {
        not before.dismisses(dismissal, ender) and @was_ended_by(before, gone, ender)
      }
  }
}
