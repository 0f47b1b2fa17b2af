// The bookkeeping of the loop that serves the queue. No public claim uses these terms.

part of interrupts

// Whether a list has every holder, and nothing that's queued. It may have some that have ended.
spec fn Roster.has_its_holders_in(self, holders: [Activity<Kind>]) -> Bool {
  every activity, place in @places { holders.has(activity) == (place is :holding(_)) }
}

spec fn Roster.has_its_queue_in(self, queue: [Activity<Kind>]) -> Bool {
  every activity, place in @places {
    if place is :queued { queue.has(activity) }
  }
}

spec fn Roster.is_clear_of_first(
  self,
  activity: Activity<Kind>,
  count: Int,
  holders: [Activity<Kind>],
) -> Bool {
  count <= holders.size and every at in 0..count { not @blocks(holders[at], activity) }
}

spec fn Roster.is_level_with_first(
  self,
  activity: Activity<Kind>,
  count: Int,
  queue: [Activity<Kind>],
) -> Bool {
  count <= queue.size and every at in 0..count { not @is_ahead_of(queue[at], activity) }
}

spec fn Roster.agrees_with(
  self,
  cleared: Map<(Kind, Int), Cleared>,
  holders: [Activity<Kind>],
  queue: [Activity<Kind>],
) -> Bool {
  every activity, _ in @places {
    if cleared.get((activity.kind, activity.urgency)) is some(clear) {
      @is_clear_of_first(activity, clear.holders, holders)
        and @is_level_with_first(activity, clear.queue, queue)
    }
  }
}

// Whether, of the first `count` seats, the one at `best` is the first of the most urgent that are
// ready.
spec fn Rules.leads_the_first(self, seats: [Seat<Kind>], count: Int, best: Int) -> Bool {
  0 <= best < count <= seats.size and @is_ready(seats, seats[best]) and every at in 0..count {
    if @is_ready(seats, seats[at]) {
      seats[at].activity.urgency < seats[best].activity.urgency
        or (seats[at].activity.urgency == seats[best].activity.urgency and best <= at)
    }
  }
}

// Whether nothing has happened since `before`, or else one that was ready then has left the queue.
spec fn Roster.began_with_a_ready_one(self, before: Roster<Kind>) -> Bool {
  identical(self, before) or any first, place in before.places {
    place is :queued and not before.is_held_up(first) and @places.get(first) is not some(:queued)
  }
}
