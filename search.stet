// Finds the next queued activity to take its turn, for as long as one call is serving the queue.
//
// With n activities, a call gives at most n turns. A turn may set free an activity that was passed
// over, so the search goes through the whole queue again after each. If it also compared each of
// those with all the others every time, a call would take cubic time.
//
// So it remembers what it has ruled out. An activity that doesn't hold up some kind and urgency
// can't come to do so later in the call, unless it takes its turn, and then it's added to the end
// of `ever_holding`. Nothing is removed from either list, so a position in one keeps its meaning.
// The at most n kinds and urgencies each go along the two lists just once, and each of the n² looks
// at a queued activity repeats only the comparison at which the last look stopped. Both are square.

part of interrupts

type Search<Kind: Key + Copy + Owned> {
  ever_holding: List<Activity<Kind>>,     // All that have held in this call, even if they've ended.
  ever_queued: List<Activity<Kind>>,      // All that were queued at first, even if they've left.
  ruled_out: Map<(Kind, Int), RuledOut>,  // By a queued activity's kind and urgency.
}

// How many at the start of each of a search's lists are known not to hold an activity up.
type RuledOut { holding_count: Size = 0, queued_count: Size = 0 }

fn Search.new(roster: Roster<Kind>) -> Search<Kind> {
  claim result.is_true_of(roster)

  Search {
    ever_holding: roster.places.filter_map((it, place) => if place is :queued { none } else { it }),
    ever_queued: roster.places.filter_map((it, place) => if place is :queued { it } else { none }),
    ruled_out: Map(),
  }
}

// Returns the most urgent activity that needn't wait, and of those the oldest.
fn Search.next_ready(edit self, roster: Roster<Kind>) -> Activity<Kind>? {
  proved require @is_true_of(roster)
  claim @is_true_of(roster)
  claim result == roster.rules.next_up(roster.seats())
  claim if result is some(ready) {
    roster.places.get(ready) is some(:queued) and not roster.is_held_up(ready)
  } else {
    roster.is_settled()
  }

  proof ready_means_unblocked(roster)
  spec seats = roster.seats()
  spec var passed = 0
  spec var next_at = 0
  var next: Activity<Kind>? = none
  for activity, place in roster.places {
    // What's ruled out for one activity holds for all of its kind and urgency.
    invariant @is_true_of(roster)

    invariant passed + _rest.size() == seats.size and 0 <= passed
    invariant if next is some(it) {
      roster.rules.leads_the_first(seats, passed, next_at) and seats[next_at].activity == it
    } else {
      every at in 0..passed { not roster.rules.is_ready(seats, seats[at]) }
    }

    spec passed += 1
    if place is not :queued or (next is some(it) and it.urgency >= activity.urgency) { continue }
    if not @rules_out_all(roster, activity) { continue }
    next = activity
    spec next_at = passed - 1
  }

  next
}

// Rules out activities from where it last stopped, until it meets one that holds this one up.
// Returns true if none does.
fn Search.rules_out_all(edit self, roster: Roster<Kind>, activity: Activity<Kind>) -> Bool {
  proved require @is_true_of(roster) and roster.places.has(activity)
  claim @is_true_of(roster)
  claim result == not roster.is_held_up(activity)

  edit ruled_out = @ruled_out.get_or_insert((activity.kind, activity.urgency), RuledOut {})
  ruled_out.holding_count = roster.first_blocker(activity, @ever_holding, ruled_out.holding_count)
  if ruled_out.holding_count < @ever_holding.size { return false }
  ruled_out.queued_count = roster.first_ahead(activity, @ever_queued, ruled_out.queued_count)
  ruled_out.queued_count == @ever_queued.size
}

// Records that an activity has taken its turn, which took the roster from `before` to `after`.
fn Search.note_turn(
  edit self,
  activity: Activity<Kind>,
  before: ProofOnly<Roster<Kind>>,
  after: Roster<Kind>,
) {
  proved require @is_true_of(before) and identical(before.rules, after.rules)
  proved require before.places.get(activity) is some(:queued)
  proved require after.places.get(activity) is some(:holding(_))
  proved require every other, place in after.places {
    other == activity or before.places.get(other) == place
  }

  claim @is_true_of(after)

  @ever_holding.push(activity)
}

// Returns the position of the first candidate that's a holder and blocks an activity, or the list's
// size if none does. None before `from` does.
fn Roster.first_blocker(
  self,
  activity: Activity<Kind>,
  candidates: [Activity<Kind>],
  from: Size,
) -> Size {
  proved require @has_its_holders_in(candidates)
    and @has_no_blocker_in_first(from, candidates, activity)
  claim (result == candidates.size) == every holder, _ in @places { not @blocks(holder, activity) }
  claim @has_no_blocker_in_first(result, candidates, activity)

  for at in from..candidates.size {
    if @rules.waits_for(activity, candidates[at]) and @places.has(candidates[at]) { return at }
  }

  candidates.size
}

// The same, for the first that's still queued and that it's behind.
fn Roster.first_ahead(
  self,
  activity: Activity<Kind>,
  candidates: [Activity<Kind>],
  from: Size,
) -> Size {
  proved require @has_its_queue_in(candidates)
    and @has_none_ahead_in_first(from, candidates, activity)
  claim (result == candidates.size)
    == every other, _ in @places { not @is_ahead_of(other, activity) }
  claim @has_none_ahead_in_first(result, candidates, activity)

  for at in from..candidates.size {
    other = candidates[at]
    if @rules.waits_behind(activity, other) and @places.get(other) is some(:queued) { return at }
  }

  candidates.size
}
