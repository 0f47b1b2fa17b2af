// Lemmas for the claims about who is left after a call.

part of interrupts

// `middle` is `start` once `named` has joined the queue or been removed.
proof fn an_ender_was_queued_all_along<Kind: Key + Copy + Owned>(
  start: Roster<Kind>,
  middle: Roster<Kind>,
  now: Roster<Kind>,
  named: Activity<Kind>,
) {
  require identical(start.rules, middle.rules)
  require every other, place in middle.places { other == named or start.places.get(other) == place }
  require every other, _ in start.places { other == named or middle.places.has(other) }
  require now.ends_only_with_cause(middle)

  claim every gone, _ in start.places {
    gone == named
      or now.places.has(gone)
      or now.was_ended_by(middle, gone, named)
      or any ender, _ in start.places { ender != named and now.was_ended_by(start, gone, ender) }
  }
}

// `middle` is `start` once those that are overdue have been removed.
proof fn an_ender_was_in_time<Kind: Key + Copy + Owned>(
  start: Roster<Kind>,
  middle: Roster<Kind>,
  now: Roster<Kind>,
  time: Int,
) {
  require identical(start.rules, middle.rules)
  require every other, place in middle.places {
    start.places.get(other) == place and not start.is_overdue(other, time)
  }

  require every other, _ in start.places {
    start.is_overdue(other, time) or middle.places.has(other)
  }

  require now.ends_only_with_cause(middle)

  claim now.ends_only_overdue_or_with_cause(start, time)
}

proof fn an_admission_accounts_for_what_it_ends<Kind: Key + Copy + Owned>(
  start: Roster<Kind>,
  before: Roster<Kind>,
  now: Roster<Kind>,
  admitted: Activity<Kind>,
) {
  require before.ends_only_with_cause(start)
  require every gone, _ in before.places {
    now.places.has(gone) or now.was_ended_by(start, gone, admitted)
  }

  require every other, place in now.places {
    if place is :queued { before.places.get(other) is some(:queued) }
  }

  claim now.ends_only_with_cause(start)
}

proof fn ready_means_unblocked<Kind: Key + Copy + Owned>(roster: Roster<Kind>) {
  spec seats = roster.seats()

  claim every at, entry in roster.places.entry_list() {
    seats[at].activity == entry.key
      and roster.rules.is_ready(seats, seats[at])
        == (entry.value is :queued and not roster.is_held_up(entry.key))
  }
}

proof fn a_late_end_moves_nobody<Kind: Key + Copy + Owned>(
  roster: Roster<Kind>,
  activity: Activity<Kind>,
) {
  require roster.is_settled() and not roster.places.has(activity)
  claim roster.seats_after_end(activity) == roster.seats()

  prove roster.rules.next_up(roster.seats()) is none
}

proof fn an_early_time_moves_nobody<Kind: Key + Copy + Owned>(roster: Roster<Kind>, now: Int) {
  require roster.is_settled()
  require every activity, _ in roster.places { not roster.is_overdue(activity, now) }
  claim roster.seats_in_time(now) == roster.seats() and roster.rules.next_up(roster.seats()) is none

  ready_means_unblocked(roster)
}

proof fn whatever_is_queued_is_restrained<Kind: Key + Copy + Owned>(
  roster: Roster<Kind>,
  activity: Activity<Kind>,
) {
  require roster.is_settled()
  claim if roster.places.get(activity) is some(:queued) {
    roster.has_restraint(activity, :keeps_waiting) or roster.has_restraint(activity, :keeps_behind)
  }
}

// Whether, of the first `count` seats, the one at `best` is the first of the most urgent that are
// ready.
spec fn Rules.leads_the_first(self, seats: [Seat<Kind>], count: Int, best: Int) -> Bool {
  0 <= best < count <= seats.size and @is_ready(seats, seats[best]) and every at in 0..count {
    if @is_ready(seats, seats[at]) {
      seats[at].activity.urgency < seats[best].activity.urgency
        or (seats[at].activity.urgency == seats[best].activity.urgency and best <= at)
    }
  }
}

// Whether nothing has happened since `before`, or else one that was ready then has left the queue.
spec fn Roster.began_with_a_ready_one(self, before: Roster<Kind>) -> Bool {
  identical(self, before) or any first, place in before.places {
    place is :queued and not before.is_held_up(first) and @places.get(first) is not some(:queued)
  }
}

// Joining the queue sets nobody else free.
proof fn only_the_newcomer_can_go_first<Kind: Key + Copy + Owned>(
  start: Roster<Kind>,
  joined: Roster<Kind>,
  now: Roster<Kind>,
  newcomer: Activity<Kind>,
) {
  require identical(start.rules, joined.rules) and start.is_settled() and now.is_settled()
  require not start.places.has(newcomer) and joined.places.get(newcomer) is some(:queued)
  require every other: Activity<Kind> {
    other == newcomer or joined.places.get(other) == start.places.get(other)
  }

  require now.began_with_a_ready_one(joined)
  claim if now.places.get(newcomer) is some(:queued) { start.is_held_up(newcomer) }

  prove every other, place in start.places {
    if place is :queued { joined.is_held_up(other) }
  }
}

proof fn an_admission_keeps_the_counts<Kind: Key + Copy + Owned>(
  before: Roster<Kind>,
  now: Roster<Kind>,
  admitted: Activity<Kind>,
  cleared: Map<(Kind, Int), Cleared>,
  holders: [Activity<Kind>],
  queue: [Activity<Kind>],
) {
  require identical(before.rules, now.rules) and before.agrees_with(cleared, holders, queue)
  require before.places.has(admitted) and not holders.has(admitted)
  require now.places.get(admitted) is some(:holding(_))
  require every other, place in now.places {
    other == admitted or before.places.get(other) == place
  }

  claim now.agrees_with(cleared, holders + [admitted], queue)
}

proof fn an_admission_overtakes_nobody<Kind: Key + Copy + Owned>(
  start: Roster<Kind>,
  before: Roster<Kind>,
  now: Roster<Kind>,
  admitted: Activity<Kind>,
) {
  require identical(start.rules, before.rules) and before.lets_none_overtake(start)
  require every other, place in before.places {
    match place {
      :queued => not before.rules.goes_before(other, admitted)
        and (other == admitted or now.places.get(other) is some(:queued))
      :holding(turn) => turn < now.last_turn
    }
  }

  require before.places.get(admitted) is some(:queued)
    and now.places.get(admitted) == :holding(now.last_turn)
  require every other, place in now.places {
    other == admitted or before.places.get(other) == place
  }

  claim now.lets_none_overtake(start)
}

// `middle` is `start` once `replaced` has been removed, and its successor has been offered a turn.
proof fn a_replacement_accounts_for_what_it_ends<Kind: Key + Copy + Owned>(
  start: Roster<Kind>,
  middle: Roster<Kind>,
  now: Roster<Kind>,
  replaced: Activity<Kind>,
  successor: Activity<Kind>,
) {
  require identical(start.rules, middle.rules) and now.ends_only_with_cause(middle)
  require every other, place in middle.places {
    other == successor or (other != replaced and start.places.get(other) == place)
  }

  claim every gone, _ in middle.places {
    now.places.has(gone)
      or (start.rules.cell(successor.kind, gone.kind) == :end and gone.urgency <= successor.urgency)
      or any ender, _ in start.places { ender != replaced and now.was_ended_by(start, gone, ender) }
  }
}

// `middle` is the same here.
proof fn nothing_overtakes_in_a_replacement<Kind: Key + Copy + Owned>(
  start: Roster<Kind>,
  middle: Roster<Kind>,
  now: Roster<Kind>,
  replaced: Activity<Kind>,
  successor: Activity<Kind>,
) {
  require identical(start.rules, middle.rules) and now.lets_none_overtake(middle)
  require every other, place in middle.places {
    other == successor or (other != replaced and start.places.get(other) == place)
  }

  require every other, _ in now.places { middle.places.has(other) }
  require middle.is_sound() and now.keeps_places(middle) and now.ranks_new_holders_last(middle)

  claim every other, place in middle.places {
    if place is :queued { now.has_not_overtaken(start, other) }
  }
}

// Until the first rise, changes only make room, and from then on they only take it.
proof fn what_is_active_partway_is_active_at_one_end<Kind: Key + Copy + Owned>(
  before: Roster<Kind>,
  after: Roster<Kind>,
  changes: [Change<Kind>],
  done: Size,
  activity: Activity<Kind>,
) {
  require after.is_reached_by(changes, before) and done <= changes.size
  claim if before.is_active_after(changes[..done], activity) {
    if done > 0 and is_rise(changes[done - 1]) {
      is_active(after.due_state(activity))
    } else {
      is_active(before.due_state(activity))
    }
  }
}
