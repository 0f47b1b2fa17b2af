// Lemmas for the claims about who is left after a call.

part of interrupts

// `middle` is `start` once `named` has joined the queue or been removed.
proof fn an_ender_was_queued_all_along<Kind: Key + Copy + Owned>(
  start: Roster<Kind>,
  middle: Roster<Kind>,
  now: Roster<Kind>,
  named: Activity<Kind>,
) {
  require identical(start.rules, middle.rules)
  require every other, place in middle.places { other == named or start.places.get(other) == place }
  require every other, _ in start.places { other == named or middle.places.has(other) }
  require now.ends_only_with_cause(middle)

  claim every gone, _ in start.places {
    gone == named
      or now.places.has(gone)
      or now.was_ended_by(middle, gone, named)
      or any ender, _ in start.places { ender != named and now.was_ended_by(start, gone, ender) }
  }
}

proof fn an_admission_accounts_for_what_it_ends<Kind: Key + Copy + Owned>(
  start: Roster<Kind>,
  before: Roster<Kind>,
  now: Roster<Kind>,
  admitted: Activity<Kind>,
) {
  require before.ends_only_with_cause(start)
  require every gone, _ in before.places {
    now.places.has(gone) or now.was_ended_by(start, gone, admitted)
  }

  require every other, place in now.places {
    if place is :queued { before.places.get(other) is some(:queued) }
  }

  claim now.ends_only_with_cause(start)
}

proof fn ready_means_unblocked<Kind: Key + Copy + Owned>(roster: Roster<Kind>) {
  spec seats = roster.seats()

  claim every at, entry in roster.places.entry_list() {
    seats[at].activity == entry.key
      and roster.rules.is_ready(seats, seats[at])
        == (entry.value is :queued and not roster.is_held_up(entry.key))
  }
}

proof fn a_late_end_moves_nobody<Kind: Key + Copy + Owned>(
  roster: Roster<Kind>,
  activity: Activity<Kind>,
) {
  require roster.is_settled() and not roster.places.has(activity)
  claim roster.seats_after_end(activity) == roster.seats()

  prove roster.rules.next_up(roster.seats()) is none
}
