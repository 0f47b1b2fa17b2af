// The terms that the claims are written in. They're never compiled, and they call none of the code
// that they describe.

part of interrupts

// The table's answer. Stet can't prove that every table returns, so this has a value even where one
// doesn't. No call that asks for such a cell returns either, so it doesn't matter which.
spec fn Rules.cell(self, newcomer: Kind, holder: Kind) -> Effect {
  if @ask(newcomer, holder) returns _ { @ask(newcomer, holder) } else { :share }
}

// `returns _` only takes an ordinary function, and not a stored one.
fn Rules.ask(self, newcomer: Kind, holder: Kind) -> Effect { @effect(newcomer, holder) }

spec fn keeps_apart(effect: Effect) -> Bool { effect is :suspend | :end | :wait | :refuse }

spec fn Rules.is_consistent(self) -> Bool {
  every (a, b) in @exclusive { keeps_apart(@cell(a, b)) and keeps_apart(@cell(b, a)) }
}

spec fn is_active(state: State) -> Bool { state is :full | :dimmed }

spec fn is_past_deadline<Kind: Key + Copy + Owned>(activity: Activity<Kind>, now: Int) -> Bool {
  activity.deadline is some(deadline) and now >= deadline
}

spec fn Roster.is_overdue(self, activity: Activity<Kind>, now: Int) -> Bool {
  @places.get(activity) is some(:queued) and is_past_deadline(activity, now)
}

// Whether the arbiter has used this activity's number.
pub spec fn Arbiter.has_issued(self, activity: Activity<Kind>) -> Bool {
  activity.number <= @last_number
}

// This also says that none is listed twice.
spec fn is_oldest_first<Kind: Key + Copy + Owned>(activities: [Activity<Kind>]) -> Bool {
  every j in 0..activities.size {
    every i in 0..j { activities[i].number < activities[j].number }
  }
}

// Whether an activity would have to wait for another, if that one were a holder.
spec fn Rules.yields_to(self, activity: Activity<Kind>, holder: Activity<Kind>) -> Bool {
  cell = @cell(activity.kind, holder.kind)
  cell is :wait | :refuse or (cell is :suspend | :end and activity.urgency < holder.urgency)
}

// Whether a holder would stop this activity from being admitted.
spec fn Roster.blocks(self, holder: Activity<Kind>, activity: Activity<Kind>) -> Bool {
  @places.get(holder) is some(:holding(_)) and @rules.yields_to(activity, holder)
}

// Whether an activity, for as long as it waits, would keep this other one behind it.
spec fn Rules.goes_before(self, activity: Activity<Kind>, other: Activity<Kind>) -> Bool {
  other.urgency < activity.urgency and @cell(activity.kind, other.kind) is :wait | :refuse
}

// Whether a queued activity would stop this one from being admitted.
spec fn Roster.is_ahead_of(self, other: Activity<Kind>, activity: Activity<Kind>) -> Bool {
  @places.get(other) is some(:queued) and @rules.goes_before(other, activity)
}

spec fn Roster.is_held_up(self, activity: Activity<Kind>) -> Bool {
  any other, _ in @places { @blocks(other, activity) or @is_ahead_of(other, activity) }
}

// Whether a list has every holder, and nothing that's queued. It may have some that have ended.
spec fn Roster.has_its_holders_in(self, holders: [Activity<Kind>]) -> Bool {
  every activity, place in @places { holders.has(activity) == (place is :holding(_)) }
}

spec fn Roster.has_its_queue_in(self, queue: [Activity<Kind>]) -> Bool {
  every activity, place in @places {
    if place is :queued { queue.has(activity) }
  }
}

spec fn Roster.is_clear_of_first(
  self,
  activity: Activity<Kind>,
  count: Int,
  holders: [Activity<Kind>],
) -> Bool {
  count <= holders.size and every at in 0..count { not @blocks(holders[at], activity) }
}

spec fn Roster.is_level_with_first(
  self,
  activity: Activity<Kind>,
  count: Int,
  queue: [Activity<Kind>],
) -> Bool {
  count <= queue.size and every at in 0..count { not @is_ahead_of(queue[at], activity) }
}

spec fn Roster.agrees_with(
  self,
  cleared: Map<(Kind, Int), Cleared>,
  holders: [Activity<Kind>],
  queue: [Activity<Kind>],
) -> Bool {
  every activity, _ in @places {
    if cleared.get((activity.kind, activity.urgency)) is some(clear) {
      @is_clear_of_first(activity, clear.holders, holders)
        and @is_level_with_first(activity, clear.queue, queue)
    }
  }
}

spec fn Roster.refuses(self, holder: Activity<Kind>, kind: Kind) -> Bool {
  @places.get(holder) is some(:holding(_)) and @rules.cell(kind, holder.kind) == :refuse
}

spec fn Roster.is_sound(self) -> Bool { is_oldest_first(@places.keys()) and @has_sound_turns() }

// No two holders have the same turn, and the table and their urgencies let each one join all the
// earlier ones.
spec fn Roster.has_sound_turns(self) -> Bool {
  every a, a_place in @places {
    if a_place is :holding(a_turn) {
      a_turn <= @last_turn and every b, b_place in @places {
        if b != a and b_place is :holding(b_turn) and b_turn <= a_turn {
          b_turn < a_turn
            and @rules.cell(a.kind, b.kind) is :share | :dim | :start_dimmed | :suspend
            and (@rules.cell(a.kind, b.kind) != :suspend or b.urgency <= a.urgency)
        }
      }
    }
  }
}

// Each queued activity has something to wait for, or behind.
spec fn Roster.is_settled(self) -> Bool {
  every activity, place in @places {
    if place is :queued { @is_held_up(activity) }
  }
}

// Whether `other` is restraining an activity in this way.
spec fn Roster.restrains(self, other: Activity<Kind>, activity: Activity<Kind>, how: How) -> Bool {
  match how {
    :dims => @joined_with(other, activity, :dim) or @joined_with(activity, other, :start_dimmed)
    :suspends => @joined_with(other, activity, :suspend)
    :keeps_waiting => @places.get(activity) is some(:queued) and @blocks(other, activity)
    :keeps_behind => @places.get(activity) is some(:queued) and @is_ahead_of(other, activity)
  }
}

// Whether both are holders, `later` was admitted after `earlier`, and this is their cell.
spec fn Roster.joined_with(
  self,
  later: Activity<Kind>,
  earlier: Activity<Kind>,
  effect: Effect,
) -> Bool {
  @places.get(later) is some(:holding(later_turn))
    and @places.get(earlier) is some(:holding(earlier_turn))
    and earlier_turn < later_turn
    and @rules.cell(later.kind, earlier.kind) == effect
}

spec fn Roster.has_restraint(self, activity: Activity<Kind>, how: How) -> Bool {
  any other, _ in @places { @restrains(other, activity, how) }
}

// For a holder, the strongest restraint decides. `is_settled` says that the queued are restrained.
spec fn Roster.due_state(self, activity: Activity<Kind>) -> State {
  if not @places.has(activity) { return :ended }
  if @places.get(activity) is some(:queued) { return :waiting }
  if @has_restraint(activity, :suspends) { return :suspended }
  if @has_restraint(activity, :dims) { :dimmed } else { :full }
}

// What `states` has for an activity.
spec fn Roster.listed_state(self, activity: Activity<Kind>) -> State? {
  if @places.has(activity) { some(@due_state(activity)) } else { none }
}

// Whether every restraint from before is still in force, unless one of its two parties has gone, or
// the one that was ahead in the queue has become a holder.
spec fn Roster.keeps_restraints(self, before: Roster<Kind>) -> Bool {
  every activity, _ in @places {
    every other, its_place in @places {
      every how: How {
        if before.restrains(other, activity, how) {
          @restrains(other, activity, how) or (how == :keeps_behind and its_place is :holding(_))
        }
      }
    }
  }
}

// The same rule in a form that's kept by each admission: a holder keeps its turn, and an activity
// stays queued for as long as a holder that blocked it is there, or one that was ahead of it is
// still queued.
spec fn Roster.keeps_places(self, before: Roster<Kind>) -> Bool {
  every activity, place in @places {
    match before.places.get(activity) {
      some(:holding(turn)) => place == :holding(turn)
      some(:queued) => place is :queued or every other, its_place in @places {
        not before.blocks(other, activity)
          and not (its_place is :queued and before.is_ahead_of(other, activity))
      }
      none => true
    }
  }
}

// Whether each activity that has become a holder since `before` counts as later than all of those
// that already were. That decides which of a pair's two cells applies.
spec fn Roster.ranks_new_holders_last(self, before: Roster<Kind>) -> Bool {
  every activity, place in @places {
    if place is :holding(turn) and before.places.get(activity) is not some(:holding(_)) {
      turn > before.last_turn
    }
  }
}

// Whether an activity is still waiting, if a more urgent one is too whose cell for it says wait or
// refuse. If both have become holders since `before`, the more urgent did so first.
spec fn Roster.has_not_overtaken(self, before: Roster<Kind>, activity: Activity<Kind>) -> Bool {
  every urgent, place in @places {
    if before.places.get(urgent) is not some(:holding(_))
        and urgent.urgency > activity.urgency
        and before.rules.cell(urgent.kind, activity.kind) is :wait | :refuse {
      match place {
        :queued => @places.get(activity) is some(:queued)
        :holding(first) => if @places.get(activity) is some(:holding(turn)) { first < turn }
      }
    }
  }
}

spec fn Roster.lets_none_overtake(self, before: Roster<Kind>) -> Bool {
  every activity, place in before.places {
    if place is :queued { @has_not_overtaken(before, activity) }
  }
}

// Whether a waiting activity would dim, suspend or end this one, if its turn came.
pub spec fn Arbiter.is_threatened(self, activity: Activity<Kind>) -> Bool {
  any other, place in @roster.places {
    place is :queued and @roster.rules.cell(other.kind, activity.kind) is :dim | :suspend | :end
  }
}

// Whether an activity is a holder, and all that restrains it is among `others`.
pub spec fn Arbiter.is_held_back_only_by(
  self,
  activity: Activity<Kind>,
  others: [Activity<Kind>],
) -> Bool {
  @roster.places.get(activity) is some(:holding(_)) and every other, _ in @roster.places {
    if @roster.restrains(other, activity, :dims) or @roster.restrains(other, activity, :suspends) {
      others.has(other)
    }
  }
}

// Whether an activity has left the queue since `before`, and its cell is to end this other one,
// which is no more urgent.
spec fn Roster.was_ended_by(
  self,
  before: Roster<Kind>,
  gone: Activity<Kind>,
  ender: Activity<Kind>,
) -> Bool {
  ender != gone
    and before.places.get(ender) is some(:queued)
    and @places.get(ender) is not some(:queued)
    and before.rules.cell(ender.kind, gone.kind) == :end
    and gone.urgency <= ender.urgency
}

spec fn Roster.ends_only_with_cause(self, before: Roster<Kind>) -> Bool {
  every gone, _ in before.places {
    @places.has(gone) or any ender, _ in before.places { @was_ended_by(before, gone, ender) }
  }
}

// One that lapses never takes its turn, so it can't be the cause.
spec fn Roster.ends_only_overdue_or_with_cause(self, before: Roster<Kind>, now: Int) -> Bool {
  every gone, _ in before.places {
    @places.has(gone) or before.is_overdue(gone, now) or any ender, _ in before.places {
      not is_past_deadline(ender, now) and @was_ended_by(before, gone, ender)
    }
  }
}

// Whether a change leaves its activity active, and stronger than it was.
spec fn is_rise<Kind: Key + Copy + Owned>(change: Change<Kind>) -> Bool {
  is_active(change.to) and change.from is not some(:full)
}

spec fn has_rises_last<Kind: Key + Copy + Owned>(changes: [Change<Kind>]) -> Bool {
  every j in 0..changes.size {
    every i in 0..j {
      if is_rise(changes[i]) { is_rise(changes[j]) }
    }
  }
}

// Whether these changes lead here from `before`. Each activity whose state differs has a change
// that says so, and the rises come last. The only other change that this allows is from new to
// ended, for an activity that's in neither roster, so each call says which is new.
spec fn Roster.is_reached_by(self, changes: [Change<Kind>], before: Roster<Kind>) -> Bool {
  (every change in changes {
    change.from != change.to
      and change.from == before.listed_state(change.activity)
      and change.to == @due_state(change.activity)
  })
    and (every activity, _ in before.places {
      @due_state(activity) == before.due_state(activity)
        or any change in changes { change.activity == activity }
    })
    and (every activity, _ in @places {
      before.places.has(activity) or any change in changes { change.activity == activity }
    })
    and has_rises_last(changes)
}

// The same, between the two Maps of states that the code compares.
spec fn leads_between<Kind: Key + Copy + Owned>(
  changes: [Change<Kind>],
  before: Map<Activity<Kind>, State>,
  after: Map<Activity<Kind>, State>,
) -> Bool {
  (every change in changes {
    change.from != change.to
      and change.from == before.get(change.activity)
      and change.to == (after.get(change.activity) else :ended)
  })
    and (every activity, from in before {
      (after.get(activity) else :ended) == from
        or any change in changes { change.activity == activity }
    })
    and (every activity, _ in after {
      before.has(activity) or any change in changes { change.activity == activity }
    })
    and has_rises_last(changes)
}

// Whether no activity has two changes, which would have a caller stop the same player twice.
spec fn has_one_each<Kind: Key + Copy + Owned>(changes: [Change<Kind>]) -> Bool {
  every j in 0..changes.size {
    every i in 0..j { changes[i].activity != changes[j].activity }
  }
}

// Whether a caller that starts here has an activity active once it has carried out these changes.
spec fn Roster.is_active_after(self, done: [Change<Kind>], activity: Activity<Kind>) -> Bool {
  if done.last_where(change => change.activity == activity) is some(change) {
    is_active(change.to)
  } else {
    is_active(@due_state(activity))
  }
}
