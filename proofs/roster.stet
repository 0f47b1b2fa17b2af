// Lemmas for the claims in roster.stet: who is left after a call, why any other has ended, and that
// none overtakes a more urgent one.
//
// `start` is the roster as a call began, and `after` is the roster at the step that uses the lemma.

part of interrupts

// `middle` is the roster just before the queue is served. Those that the call dismisses have gone,
// and any newcomer has joined the queue, lapsed or had its turn.
proof fn a_call_accounts_for_what_it_ends<Kind: Key + Copy + Owned>(
  start: Roster<Kind>,
  middle: Roster<Kind>,
  after: Roster<Kind>,
  dismissal: Dismissal<Kind>,
  newcomer: Activity<Kind>?,
) {
  require identical(start.rules, middle.rules)
    and after.ends_only_with_cause(middle, :nobody, newcomer: none)
  require every other, place in middle.places {
    other == newcomer
      or (start.places.get(other) == place and not start.dismisses(dismissal, other))
  }

  require every other, _ in start.places {
    middle.places.has(other)
      or start.dismisses(dismissal, other)
      or (newcomer is some(ender) and start.rules.may_end(ender, other))
  }

  claim after.ends_only_with_cause(start, dismissal, newcomer)
}

proof fn an_admission_accounts_for_what_it_ends<Kind: Key + Copy + Owned>(
  start: Roster<Kind>,
  before: Roster<Kind>,
  after: Roster<Kind>,
  admitted: Activity<Kind>,
) {
  require before.ends_only_with_cause(start, :nobody, newcomer: none)
  require every gone, _ in before.places {
    after.places.has(gone) or after.was_ended_by(start, gone, admitted)
  }

  require every other, place in after.places {
    if place is :queued { before.places.get(other) is some(:queued) }
  }

  claim after.ends_only_with_cause(start, :nobody, newcomer: none)
}

proof fn a_late_end_moves_nobody<Kind: Key + Copy + Owned>(
  roster: Roster<Kind>,
  activity: Activity<Kind>,
) {
  require roster.is_settled() and not roster.places.has(activity)
  claim roster.seats_after_end(activity) == roster.seats()

  prove roster.rules.next_up(roster.seats()) is none
}

proof fn an_early_time_moves_nobody<Kind: Key + Copy + Owned>(roster: Roster<Kind>, now: Int) {
  require roster.is_settled()
  require every activity, _ in roster.places { not roster.is_overdue(activity, now) }
  claim roster.seats_in_time(now) == roster.seats() and roster.rules.next_up(roster.seats()) is none

  ready_means_unblocked(roster)
}

// Joining the queue sets nobody else free.
proof fn only_the_newcomer_can_go_first<Kind: Key + Copy + Owned>(
  start: Roster<Kind>,
  joined: Roster<Kind>,
  after: Roster<Kind>,
  newcomer: Activity<Kind>,
) {
  require identical(start.rules, joined.rules) and start.is_settled() and after.is_settled()
  require not start.places.has(newcomer) and joined.places.get(newcomer) is some(:queued)
  require every other: Activity<Kind> {
    other == newcomer or joined.places.get(other) == start.places.get(other)
  }

  require after.began_with_a_ready_one(joined)
  claim if after.places.get(newcomer) is some(:queued) { start.is_held_up(newcomer) }

  prove every other, place in start.places {
    if place is :queued { joined.is_held_up(other) }
  }
}

proof fn an_admission_overtakes_nobody<Kind: Key + Copy + Owned>(
  start: Roster<Kind>,
  before: Roster<Kind>,
  after: Roster<Kind>,
  admitted: Activity<Kind>,
) {
  require identical(start.rules, before.rules) and before.lets_none_overtake(start, :nobody)
  require every other, place in before.places {
    match place {
      :queued => not before.rules.goes_before(other, admitted)
        and (other == admitted or after.places.get(other) is some(:queued))
      :holding(turn) => turn < after.last_turn
    }
  }

  require before.places.get(admitted) is some(:queued)
    and after.places.get(admitted) == :holding(after.last_turn)
  require every other, place in after.places {
    other == admitted or before.places.get(other) == place
  }

  claim after.lets_none_overtake(start, :nobody)
}

// `middle` is `start` once `replaced` has been removed, and its successor has been offered a turn.
proof fn nothing_overtakes_in_a_replacement<Kind: Key + Copy + Owned>(
  start: Roster<Kind>,
  middle: Roster<Kind>,
  after: Roster<Kind>,
  replaced: Activity<Kind>,
  successor: Activity<Kind>,
) {
  require identical(start.rules, middle.rules) and after.lets_none_overtake(middle, :nobody)
  require every other, place in middle.places {
    other == successor or (other != replaced and start.places.get(other) == place)
  }

  require every other, _ in after.places { middle.places.has(other) }
  require middle.is_sound() and after.keeps_places(middle) and after.ranks_new_holders_last(middle)

  claim every other, place in middle.places {
    if place is :queued { after.has_not_overtaken(start, other) }
  }
}
