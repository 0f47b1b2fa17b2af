// The terms for the list of changes that a call returns.

part of interrupts

// Whether a change leaves its activity active, and stronger than it was.
spec fn is_rise<Kind: Key + Copy + Owned>(change: Change<Kind>) -> Bool {
  is_active(change.to) and change.from is not some(:full)
}

spec fn has_rises_last<Kind: Key + Copy + Owned>(changes: [Change<Kind>]) -> Bool {
  every j in 0..changes.size {
    every i in 0..j {
      if is_rise(changes[i]) { is_rise(changes[j]) }
    }
  }
}

// Whether these changes lead from some states to others. `before` and `after` give none for an
// activity that isn't current. Each activity whose state differs has a change that says so, and the
// rises come last. The only other change that this allows is from new to ended, for an activity
// that's current in neither, so `is_reported_by` says which is new.
spec fn leads_between<Kind: Key + Copy + Owned>(
  changes: [Change<Kind>],
  before: fn(Activity<Kind>) -> State?,
  after: fn(Activity<Kind>) -> State?,
) -> Bool {
  (every change in changes {
    change.from != change.to
      and change.from == before(change.activity)
      and change.to == (after(change.activity) else :ended)
  })
    and (every activity: Activity<Kind> {
      before(activity) == after(activity) or any change in changes { change.activity == activity }
    })
    and has_rises_last(changes)
}

spec fn Roster.is_reached_by(self, changes: [Change<Kind>], before: Roster<Kind>) -> Bool {
  leads_between(changes, it => before.listed_state(it), it => @listed_state(it))
}

// Whether no activity has two changes, which would have a caller stop the same player twice.
spec fn has_one_each<Kind: Key + Copy + Owned>(changes: [Change<Kind>]) -> Bool {
  every j in 0..changes.size {
    every i in 0..j { changes[i].activity != changes[j].activity }
  }
}

// Whether these are the changes for a call to return. Any newcomer has one, and no other activity
// is announced as new, as one that ended long ago could be.
spec fn Roster.is_reported_by(
  self,
  changes: [Change<Kind>],
  before: Roster<Kind>,
  newcomer: Activity<Kind>?,
) -> Bool {
  @is_reached_by(changes, before)
    and has_one_each(changes)
    and (every change in changes { (change.from is none) == (change.activity == newcomer) })
    and (newcomer is none or any change in changes { change.activity == newcomer })
}

// Whether no activity that's in the same state as `before` has a change, unless it's new.
spec fn Roster.has_no_flicker(self, changes: [Change<Kind>], before: Roster<Kind>) -> Bool {
  every change in changes {
    change.from is none or @due_state(change.activity) != before.due_state(change.activity)
  }
}

// Whether a caller that starts here has an activity active once it has carried out these changes.
spec fn Roster.is_active_after(self, done: [Change<Kind>], activity: Activity<Kind>) -> Bool {
  if done.last_where(change => change.activity == activity) is some(change) {
    is_active(change.to)
  } else {
    is_active(@due_state(activity))
  }
}
