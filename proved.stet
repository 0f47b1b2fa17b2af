// Laws about several calls, each as a function that makes them. This file is only here for its
// proofs, and the package's users can't import it.

import ./interrupts { Activity, Arbiter }

pub type Call = begin(Int) | end(Activity<Int>)

// A holder is still there, and at full strength, once all that restrain it have ended. `others` may
// be in any order, and have repeats and bystanders.
// - It leaves out a holder that a waiting activity would dim, suspend or end in their place.
pub fn returns_once_its_restraints_have_gone(
  edit arbiter: Arbiter<Int>,
  activity: Activity<Int>,
  others: [Activity<Int>],
) {
  proved require arbiter.is_held_back_only_by(activity, others) and not others.has(activity)
  proved require not arbiter.is_threatened(activity)
  claim arbiter.state(activity) == :full

  for at, other in others {
    invariant arbiter.is_held_back_only_by(activity, others[at..])
    invariant not arbiter.is_threatened(activity)

    _ = arbiter.end(other)
  }
}

// Whatever is called in between, no two activities get the same number. So a late `end` for an old
// one can't name a new one.
pub fn numbers_are_never_reused(
  edit arbiter: Arbiter<Int>,
  first_kind: Int,
  calls: [Call],
  last_kind: Int,
) -> Bool {
  claim if succeeds { result }

  first = arbiter.begin(first_kind).activity
  for call in calls {
    invariant arbiter.has_issued(first)

    make(edit arbiter, call)
  }

  arbiter.begin(last_kind).activity.number > first.number
}

pub fn what_has_ended_stays_ended(
  edit arbiter: Arbiter<Int>,
  activity: Activity<Int>,
  calls: [Call],
) -> Bool {
  proved require arbiter.has_issued(activity) and arbiter.state(activity) == :ended
  claim result

  for call in calls {
    invariant arbiter.has_issued(activity) and arbiter.state(activity) == :ended

    make(edit arbiter, call)
  }

  arbiter.state(activity) == :ended and arbiter.explain(activity).restraints.is_empty()
}

fn make(edit arbiter: Arbiter<Int>, call: Call) {
  match call {
    :begin(kind) => _ = arbiter.begin(kind) catch _ {}
    :end(activity) => _ = arbiter.end(activity)
  }
}
