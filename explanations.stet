// Why an activity is dimmed, suspended or waiting.

part of interrupts

// One holder that's restraining an activity, or one waiting activity that it's behind.
pub data Restraint<Kind: Key + Copy + Owned> { by: Activity<Kind>, how: How }

// `restraints` has all that's restraining the activity now, oldest first. So for a suspended
// activity, it also has those that would leave it dimmed.
pub data Explanation<Kind: Key + Copy + Owned> {
  activity: Activity<Kind>,
  state: State,
  restraints: List<Restraint<Kind>>,
}

pub fn Arbiter.explain(self, activity: Activity<Kind>) -> Explanation<Kind> {
  claim result.activity == activity and result.state == @roster.due_state(activity)
  claim every restraint: Restraint<Kind> {
    result.restraints.has(restraint) == @roster.restrains(restraint.by, activity, restraint.how)
  }

  claim is_oldest_first(result.restraints.map(restraint => restraint.by))
  claim result.restraints.is_empty() == (result.state is :full | :ended)

  state = @state(activity)
  restraints = @roster.restraints_on(activity)
  proof whatever_is_queued_is_restrained(@roster, activity)
  Explanation { activity, state, restraints }
}

fn Roster.restraints_on(self, activity: Activity<Kind>) -> List<Restraint<Kind>> {
  claim every restraint: Restraint<Kind> {
    result.has(restraint) == @restrains(restraint.by, activity, restraint.how)
  }

  claim if is_oldest_first(@places.keys()) { is_oldest_first(result.map(it => it.by)) }

  place = @places.get(activity) else return []
  var restraints = List<Restraint<Kind>>()
  for by, its_place in @places {
    invariant every it: Restraint<Kind> {
      restraints.has(it) == (not _rest.has(it.by) and @restrains(it.by, activity, it.how))
    }

    how = @rules.restraint(by, its_place, activity, place) else continue
    restraints.push(Restraint { by, how })
  }

  restraints
}

Explanation<Kind: Shown> is Shown {
  fn text(self) -> Text {
    claim result == @sentence()

    dimmers = @those_that(:dims)
    match @state {
      :full => "{@activity} is at full strength"
      :dimmed => "{@activity} is dimmed by {listed(dimmers)}"
      :suspended => {
        also = if dimmers.is_empty() { "" } else { ", and dimmed by {listed(dimmers)}" }
        "{@activity} is suspended by {listed(@those_that(:suspends))}{also}"
      }
      :waiting => {
        holders = @those_that(:keeps_waiting)
        ahead = @those_that(:keeps_behind)
        if ahead.is_empty() { return "{@activity} is waiting for {listed(holders)}" }
        if holders.is_empty() { return "{@activity} is waiting behind {listed(ahead)}" }
        "{@activity} is waiting for {listed(holders)}, and behind {listed(ahead)}"
      }
      :ended => "{@activity} has ended"
    }
  }
}

fn Explanation.those_that(self, how: How) -> List<Activity<Kind>> {
  @restraints.filter(restraint => restraint.how == how).map(restraint => restraint.by)
}

fn listed<Kind: Key + Copy + Owned + Shown>(activities: [Activity<Kind>]) -> Text {
  claim result == names_of(activities)

  activities.map(activity => "{activity}").join(" and ")
}
