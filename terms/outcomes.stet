// Exactly who is left after a call, and in what order they became holders. The claims of the calls
// are written in these terms, so keep them apart from the code in roster.stet.

part of interrupts

// An activity that hasn't ended. It has no turn while it's queued.
spec data Seat<Kind: Key + Copy + Owned> { activity: Activity<Kind>, turn: Int? }

// These are in the order that they began.
spec fn Roster.seats(self) -> [Seat<Kind>] {
  @places.entry_list().map(entry => Seat {
    activity: entry.key,
    turn: if entry.value is :holding(turn) { some(turn) } else { none },
  })
}

spec fn Roster.seats_after_begin(self, newcomer: Activity<Kind>, now: Int) -> [Seat<Kind>] {
  lapses = is_past_deadline(newcomer, now) and @is_held_up(newcomer)
  if lapses { @seats() } else { @seats_after_joining(newcomer) }
}

spec fn Roster.seats_after_joining(self, newcomer: Activity<Kind>) -> [Seat<Kind>] {
  @rules.served(@seats() + [Seat { activity: newcomer, turn: none }], @last_turn)
}

spec fn Roster.seats_after_end(self, ended: Activity<Kind>) -> [Seat<Kind>] {
  @rules.served(@seats().filter(seat => seat.activity != ended), @last_turn)
}

spec fn Roster.seats_after_replace(
  self,
  ended: Activity<Kind>,
  successor: Activity<Kind>,
  now: Int,
) -> [Seat<Kind>] {
  @rules.served_after(successor, @seats().filter(seat => seat.activity != ended), @last_turn, now)
}

spec fn Roster.seats_after_time(self, now: Int) -> [Seat<Kind>] {
  @rules.served(@seats_in_time(now), @last_turn)
}

// The holders, and those in the queue whose deadlines haven't come.
spec fn Roster.seats_in_time(self, now: Int) -> [Seat<Kind>] {
  @seats().filter(seat => seat.turn is not none or not is_past_deadline(seat.activity, now))
}

// The activity that's next up takes the next turn, until none is ready.
spec fn Rules.served(self, seats: [Seat<Kind>], last_turn: Int) -> [Seat<Kind>] {
  decreases seats.count(seat => seat.turn is none)

  next = @next_up(seats) else return seats
  @served(@admitted(seats, next, last_turn + 1), last_turn + 1)
}

// The same, once a successor has taken the first turn, lapsed or joined the queue.
spec fn Rules.served_after(
  self,
  successor: Activity<Kind>,
  seats: [Seat<Kind>],
  last_turn: Int,
  now: Int,
) -> [Seat<Kind>] {
  seat = Seat { activity: successor, turn: none }
  if @is_ready(seats, seat) {
    @served(@admitted(seats + [seat], successor, last_turn + 1), last_turn + 1)
  } else if is_past_deadline(successor, now) {
    @served(seats, last_turn)
  } else {
    @served(seats + [seat], last_turn)
  }
}

// Of those that are ready, the first than which none is more urgent.
spec fn Rules.next_up(self, seats: [Seat<Kind>]) -> Activity<Kind>? {
  seats.first_where(seat => @leads(seats, seat))?.activity
}

spec fn Rules.leads(self, seats: [Seat<Kind>], seat: Seat<Kind>) -> Bool {
  @is_ready(seats, seat) and every other in seats {
    other.activity.urgency <= seat.activity.urgency or not @is_ready(seats, other)
  }
}

spec fn Rules.is_ready(self, seats: [Seat<Kind>], seat: Seat<Kind>) -> Bool {
  seat.turn is none and every other in seats {
    if other.turn is none {
      not @goes_before(other.activity, seat.activity)
    } else {
      not @yields_to(seat.activity, other.activity)
    }
  }
}

// `next` takes this turn, and the only ones to go are the holders whose cell is `end`.
spec fn Rules.admitted(self, seats: [Seat<Kind>], next: Activity<Kind>, turn: Int) -> [Seat<Kind>] {
  left = seats.filter(seat => seat.turn is none or @cell(next.kind, seat.activity.kind) != :end)
  left.map(seat => if seat.activity == next { Seat { activity: next, turn } } else { seat })
}
