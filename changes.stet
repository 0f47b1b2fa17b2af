// The state changes that a caller has to carry out.

part of interrupts

// An activity has to be put in the state `to`. `from` is none if it's the newcomer.
pub data Change<Kind: Key + Copy + Owned> { activity: Activity<Kind>, from: State?, to: State }

Change<Kind: Shown> is Shown {
  fn text(self) -> Text {
    "{@activity}: {if @from is some(from) { from.name } else { "new" }} -> {@to.name}"
  }
}

// Compares the states before and after a call, so an activity never gets more than one change, and
// doesn't flicker through a state that only held partway through the call.
//
// Whatever makes room comes first. In any other order, two exclusive kinds could both be active
// while the caller is between two changes.
fn changes_between<Kind: Key + Copy + Owned>(
  before: Map<Activity<Kind>, State>,
  after: Map<Activity<Kind>, State>,
) -> List<Change<Kind>> {
  proved require every _, state in before { state != :ended }
  claim leads_between(result, it => before.get(it), it => after.get(it))
  claim has_one_each(result)
  claim every change in result { change.from is not none or after.has(change.activity) }
  claim if identical(before, after) { result.is_empty() }

  var making_room = List<Change<Kind>>(), taking_room = List<Change<Kind>>()
  for activity, from in before {
    invariant has_one_each(making_room) and every it in making_room { not _rest.has(it.activity) }

    if not after.has(activity) { making_room.push(Change { activity, from, to: :ended }) }
  }

  for activity, to in after {
    // An importer whose kinds are ranged needs this.
    invariant every it in making_room + taking_room {
      it.from is not none or after.has(it.activity)
    }

    invariant every it in making_room {
      it.from != it.to
        and it.from == before.get(it.activity)
        and it.to == (after.get(it.activity) else :ended)
        and not is_rise(it)
    }

    invariant every it in taking_room {
      it.from != it.to
        and it.from == before.get(it.activity)
        and it.to == (after.get(it.activity) else :ended)
        and is_rise(it)
    }

    invariant every other, _ in before {
      after.has(other) or any it in making_room { it.activity == other }
    }

    invariant every other, state in after {
      _rest.has(other)
        or before.get(other) == state
        or (any it in making_room { it.activity == other })
        or any it in taking_room { it.activity == other }
    }

    invariant has_one_each(making_room) and every it in making_room { not _rest.has(it.activity) }
    invariant has_one_each(taking_room) and every it in taking_room { not _rest.has(it.activity) }

    change = Change { activity, from: before.get(activity), to }
    if change.from == to { continue }
    if change.takes_room() { taking_room.push(change) } else { making_room.push(change) }
  }

  making_room + taking_room
}

fn Change.takes_room(self) -> Bool { @to == :full or (@to == :dimmed and @from != :full) }
