// What's true of every Arbiter, whatever its table is and whatever has begun and ended.

part of interrupts

pub proof fn exclusive_kinds_are_never_active_together<Kind: Key + Copy + Owned>(
  arbiter: Arbiter<Kind>,
  a: Activity<Kind>,
  b: Activity<Kind>,
) {
  require a != b and arbiter.roster.rules.exclusive.has((a.kind, b.kind))

  claim not (is_active(arbiter.state(a)) and is_active(arbiter.state(b)))
}

// Each call that returns changes claims the first two of these conditions for them.
pub proof fn exclusive_kinds_stay_apart_between_changes<Kind: Key + Copy + Owned>(
  before: Arbiter<Kind>,
  after: Arbiter<Kind>,
  changes: [Change<Kind>],
  done: Size,
  a: Activity<Kind>,
  b: Activity<Kind>,
) {
  require identical(before.roster.rules, after.roster.rules)
  require after.roster.is_reached_by(changes, before.roster)
  require done <= changes.size and a != b and before.roster.rules.exclusive.has((a.kind, b.kind))

  // The user's table is code, which could panic.
  require before.state(a) returns _ and before.state(b) returns _
  require after.state(a) returns _ and after.state(b) returns _

  claim not (before.roster.is_active_after(changes[..done], a)
    and before.roster.is_active_after(changes[..done], b))

  // Both would be active before the call,
  exclusive_kinds_are_never_active_together(before, a, b)

  // or else both after it.
  exclusive_kinds_are_never_active_together(after, a, b)

  // It's the same end for both.
  what_is_active_partway_is_active_at_one_end(before.roster, after.roster, changes, done, a)
  what_is_active_partway_is_active_at_one_end(before.roster, after.roster, changes, done, b)
}

// With the claim of each call that no restraint is lifted early, this says that an activity
// returns to full strength just when the last of them has gone.
pub proof fn full_strength_means_unrestrained<Kind: Key + Copy + Owned>(
  arbiter: Arbiter<Kind>,
  activity: Activity<Kind>,
) {
  spec roster = arbiter.roster

  claim (arbiter.state(activity) == :full)
    == (roster.places.has(activity)
      and not roster.has_restraint(activity, :dims)
      and not roster.has_restraint(activity, :suspends)
      and not roster.has_restraint(activity, :keeps_waiting)
      and not roster.has_restraint(activity, :keeps_behind))
}

pub proof fn whatever_is_held_back_has_a_reason<Kind: Key + Copy + Owned>(
  arbiter: Arbiter<Kind>,
  activity: Activity<Kind>,
) {
  spec explanation = arbiter.explain(activity)

  claim explanation.restraints.is_empty() == (explanation.state is :full | :ended)
  claim every restraint in explanation.restraints {
    restraint.by != activity
      and if restraint.how == :keeps_behind {
        arbiter.state(restraint.by) == :waiting and restraint.by.urgency > activity.urgency
      } else {
        arbiter.state(restraint.by) is :full | :dimmed | :suspended
      }
  }
}

pub proof fn nothing_is_suspended_by_a_less_urgent_activity<Kind: Key + Copy + Owned>(
  arbiter: Arbiter<Kind>,
  activity: Activity<Kind>,
) {
  claim every restraint in arbiter.explain(activity).restraints {
    if restraint.how == :suspends { restraint.by.urgency >= activity.urgency }
  }
}

// So waiting activities never block each other in a circle.
pub proof fn nothing_waits_unless_there_is_a_holder<Kind: Key + Copy + Owned>(
  arbiter: Arbiter<Kind>,
  activity: Activity<Kind>,
) {
  require arbiter.state(activity) == :waiting

  claim any _, place in arbiter.roster.places { place is :holding(_) }

  // The most urgent of all can't be behind another.
  if arbiter.roster.places.keys().max_by(other => other.urgency) is some(most_urgent) {
    prove every other, _ in arbiter.roster.places {
      not arbiter.roster.is_ahead_of(other, most_urgent)
    }
  }
}

// This would still catch an activity that's left out, if the code and terms/sentences.stet were
// reworded alike.
pub proof fn the_sentence_names_every_restraint<Kind: Key + Copy + Owned + Shown>(
  arbiter: Arbiter<Kind>,
  activity: Activity<Kind>,
  restraint: Restraint<Kind>,
) {
  require arbiter.roster.restrains(restraint.by, activity, restraint.how)

  claim "{arbiter.explain(activity)}".bytes.contains(name_of(restraint.by))

  sentence_names(arbiter.explain(activity), restraint)
}
