// The bookkeeping of the loop that serves the queue. No public claim uses these terms.

part of interrupts

// Whether a list has every holder, and nothing that's queued. It may have some that have ended.
spec fn Roster.has_its_holders_in(self, candidates: [Activity<Kind>]) -> Bool {
  every activity, place in @places { candidates.has(activity) == (place is :holding(_)) }
}

// Whether a list has all that are queued. It may have some that no longer are.
spec fn Roster.has_its_queue_in(self, candidates: [Activity<Kind>]) -> Bool {
  every activity, place in @places {
    if place is :queued { candidates.has(activity) }
  }
}

spec fn Roster.has_no_blocker_in_first(
  self,
  count: Int,
  candidates: [Activity<Kind>],
  activity: Activity<Kind>,
) -> Bool {
  count <= candidates.size and every at in 0..count { not @blocks(candidates[at], activity) }
}

spec fn Roster.has_none_ahead_in_first(
  self,
  count: Int,
  candidates: [Activity<Kind>],
  activity: Activity<Kind>,
) -> Bool {
  count <= candidates.size and every at in 0..count { not @is_ahead_of(candidates[at], activity) }
}

// Whether a search's lists leave nobody out, and it has ruled nobody out wrongly.
spec fn Search.is_true_of(self, roster: Roster<Kind>) -> Bool {
  roster.has_its_holders_in(@ever_holding)
    and roster.has_its_queue_in(@ever_queued)
    and every activity, _ in roster.places {
      if @ruled_out.get((activity.kind, activity.urgency)) is some(it) {
        roster.has_no_blocker_in_first(it.holding_count, @ever_holding, activity)
          and roster.has_none_ahead_in_first(it.queued_count, @ever_queued, activity)
      }
    }
}

// Whether, of the first `count` seats, the one at `best` is the first of the most urgent that are
// ready.
spec fn Rules.leads_the_first(self, seats: [Seat<Kind>], count: Int, best: Int) -> Bool {
  0 <= best < count <= seats.size and @is_ready(seats, seats[best]) and every at in 0..count {
    if @is_ready(seats, seats[at]) {
      seats[at].activity.urgency < seats[best].activity.urgency
        or (seats[at].activity.urgency == seats[best].activity.urgency and best <= at)
    }
  }
}

// Whether nothing has happened since `before`, or else one that was ready then has left the queue.
spec fn Roster.began_with_a_ready_one(self, before: Roster<Kind>) -> Bool {
  identical(self, before) or any first, place in before.places {
    place is :queued and not before.is_held_up(first) and @places.get(first) is not some(:queued)
  }
}
