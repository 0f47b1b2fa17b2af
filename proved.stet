// Laws about several calls, each as a function that makes them. This file is only here for its
// proofs, and the package's users can't import it.

import ./interrupts { Activity, Arbiter, Change, State }

// The arguments of `begin`, which `replace` takes too.
pub data Newcomer { kind: Int, urgency: Int, deadline: Int? }

pub type Call =
  | begin(Newcomer)
  | end(Activity<Int>)
  | replace(Activity<Int>, Newcomer)
  | tell_time(Int)

// A holder is still there, and at full strength, once all that restrain it have ended. `others` may
// be in any order, and have repeats and bystanders.
// - It leaves out a holder that a waiting activity would dim, suspend or end in their place.
pub fn returns_once_its_restraints_have_gone(
  edit arbiter: Arbiter<Int>,
  activity: Activity<Int>,
  others: [Activity<Int>],
) {
  proved require arbiter.is_held_back_only_by(activity, others) and not others.has(activity)
  proved require not arbiter.is_threatened(activity)
  claim arbiter.state(activity) == :full

  for at, other in others {
    invariant arbiter.is_held_back_only_by(activity, others[at..])
    invariant not arbiter.is_threatened(activity)

    _ = arbiter.end(other)
  }
}

// Whatever is called in between, no two activities get the same number. So a late `end` for an old
// one can't name a new one.
pub fn numbers_are_never_reused(
  edit arbiter: Arbiter<Int>,
  first_kind: Int,
  calls: [Call],
  last_kind: Int,
) -> Bool {
  claim if succeeds { result }

  first = arbiter.begin(first_kind).activity
  for call in calls { _ = make(edit arbiter, call) }

  arbiter.begin(last_kind).activity.number > first.number
}

pub fn what_has_ended_stays_ended(
  edit arbiter: Arbiter<Int>,
  activity: Activity<Int>,
  calls: [Call],
) -> Bool {
  proved require arbiter.has_issued(activity) and arbiter.state(activity) == :ended
  claim result

  for call in calls {
    invariant arbiter.has_issued(activity) and arbiter.state(activity) == :ended

    _ = make(edit arbiter, call)
  }

  arbiter.state(activity) == :ended and arbiter.explain(activity).restraints.is_empty()
}

// A caller that carries out each change that it's given has every activity in the state that the
// arbiter reports. `players` is what the caller has, and one that it hasn't heard of is ended.
pub fn carrying_out_the_changes_keeps_up(
  edit arbiter: Arbiter<Int>,
  edit players: Map<Activity<Int>, State>,
  calls: [Call],
) {
  proved require agree(arbiter, players)
  claim agree(arbiter, players)

  for call in calls { carry_out(edit players, make(edit arbiter, call)) }
}

spec fn agree(arbiter: Arbiter<Int>, players: Map<Activity<Int>, State>) -> Bool {
  every activity: Activity<Int> {
    (players.get(activity) else :ended) == arbiter.state(activity)
  }
}

fn carry_out(edit players: Map<Activity<Int>, State>, changes: [Change<Int>]) {
  claim every activity: Activity<Int> {
    if changes.last_where(it => it.activity == activity) is some(change) {
      players.get(activity) == change.to
    } else {
      players.get(activity) == (old players).get(activity)
    }
  }

  for change in changes { players[change.activity] = change.to }
}

// A refusal gives the caller nothing to carry out.
fn make(edit arbiter: Arbiter<Int>, call: Call) -> List<Change<Int>> {
  claim every change in result { change.to == arbiter.state(change.activity) }
  claim every activity: Activity<Int> {
    arbiter.state(activity) == (old arbiter).state(activity)
      or any change in result { change.activity == activity }
  }

  match call {
    :begin(Newcomer { kind, urgency, deadline }) => {
      arbiter.begin(kind, urgency, deadline).changes catch _ { [] }
    }
    :end(activity) => arbiter.end(activity)
    :replace(activity, Newcomer { kind, urgency, deadline }) => {
      arbiter.replace(activity, kind, urgency, deadline).changes catch _ { [] }
    }
    :tell_time(now) => arbiter.tell_time(now)
  }
}
