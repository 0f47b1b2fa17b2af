// A lemma for the law that exclusive kinds stay apart between changes.

part of interrupts

// Until the first rise, changes only make room, and from then on they only take it.
proof fn what_is_active_partway_is_active_at_one_end<Kind: Key + Copy + Owned>(
  before: Roster<Kind>,
  after: Roster<Kind>,
  changes: [Change<Kind>],
  done: Size,
  activity: Activity<Kind>,
) {
  require after.is_reached_by(changes, before) and done <= changes.size
  claim if before.is_active_after(changes[..done], activity) {
    if done > 0 and is_rise(changes[done - 1]) {
      is_active(after.due_state(activity))
    } else {
      is_active(before.due_state(activity))
    }
  }
}
