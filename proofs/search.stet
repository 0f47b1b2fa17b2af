// Lemmas for the search for the next activity to take its turn.

part of interrupts

proof fn ready_means_unblocked<Kind: Key + Copy + Owned>(roster: Roster<Kind>) {
  spec seats = roster.seats()

  claim every at, entry in roster.places.entry_list() {
    seats[at].activity == entry.key
      and roster.rules.is_ready(seats, seats[at])
        == (entry.value is :queued and not roster.is_held_up(entry.key))
  }
}

proof fn an_admission_keeps_the_search_true<Kind: Key + Copy + Owned>(
  earlier: Search<Kind>,
  search: Search<Kind>,
  before: Roster<Kind>,
  after: Roster<Kind>,
  admitted: Activity<Kind>,
) {
  require identical(before.rules, after.rules) and earlier.is_true_of(before)
  require search.ever_holding == earlier.ever_holding + [admitted]
    and search.ever_queued == earlier.ever_queued
    and identical(search.ruled_out, earlier.ruled_out)
  require before.places.get(admitted) is some(:queued)
  require after.places.get(admitted) is some(:holding(_))
  require every other, place in after.places {
    other == admitted or before.places.get(other) == place
  }

  claim search.is_true_of(after)
}
