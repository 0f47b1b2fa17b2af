// Lemmas for the claims that an explanation and its sentence leave nobody out.

part of interrupts

proof fn whatever_is_queued_is_restrained<Kind: Key + Copy + Owned>(
  roster: Roster<Kind>,
  activity: Activity<Kind>,
) {
  require roster.is_settled()
  claim if roster.places.get(activity) is some(:queued) {
    roster.has_restraint(activity, :keeps_waiting) or roster.has_restraint(activity, :keeps_behind)
  }
}

proof fn joining_keeps_a_name(names: [[u8]], separator: [u8], at: Int) {
  require 0 <= at < names.size
  decreases names.size
  claim names.join(separator).contains(names[at])

  spec last = names.size - 1
  if at < last { joining_keeps_a_name(names[..last], separator, at) }
}

proof fn names_of_has_each<Kind: Key + Copy + Owned + Shown>(activities: [Activity<Kind>]) {
  claim every at, activity in activities { names_of(activities).contains(name_of(activity)) } by {
    joining_keeps_a_name(activities.map(it => name_of(it)), " and ", at)
  }
}

proof fn sentence_names<Kind: Key + Copy + Owned + Shown>(
  explanation: Explanation<Kind>,
  restraint: Restraint<Kind>,
) {
  require explanation.restraints.has(restraint)
  require (explanation.state, restraint.how) is (:dimmed, :dims)
    | (:suspended, :dims | :suspends)
    | (:waiting, :keeps_waiting | :keeps_behind)
  claim explanation.sentence().contains(name_of(restraint.by))

  spec named = explanation.restraints.filter(it => it.how == restraint.how).map(it => it.by)
  names_of_has_each(named)
}
