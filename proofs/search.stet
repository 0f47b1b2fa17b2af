// Lemmas for the search for the next activity to take its turn.

part of interrupts

proof fn ready_means_unblocked<Kind: Key + Copy + Owned>(roster: Roster<Kind>) {
  spec seats = roster.seats()

  claim every at, entry in roster.places.entry_list() {
    seats[at].activity == entry.key
      and roster.rules.is_ready(seats, seats[at])
        == (entry.value is :queued and not roster.is_held_up(entry.key))
  }
}

proof fn an_admission_keeps_the_counts<Kind: Key + Copy + Owned>(
  before: Roster<Kind>,
  after: Roster<Kind>,
  admitted: Activity<Kind>,
  cleared: Map<(Kind, Int), Cleared>,
  holders: [Activity<Kind>],
  queue: [Activity<Kind>],
) {
  require identical(before.rules, after.rules) and before.agrees_with(cleared, holders, queue)
  require before.places.has(admitted) and not holders.has(admitted)
  require after.places.get(admitted) is some(:holding(_))
  require every other, place in after.places {
    other == admitted or before.places.get(other) == place
  }

  claim after.agrees_with(cleared, holders + [admitted], queue)
}
