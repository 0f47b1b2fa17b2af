// A lemma for the search for the next activity to take its turn.

part of interrupts

proof fn ready_means_unblocked<Kind: Key + Copy + Owned>(roster: Roster<Kind>) {
  spec seats = roster.seats()

  claim every at, entry in roster.places.entry_list() {
    seats[at].activity == entry.key
      and roster.rules.is_ready(seats, seats[at])
        == (entry.value is :queued and not roster.is_held_up(entry.key))
  }
}
