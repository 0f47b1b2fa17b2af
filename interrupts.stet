// Decides who may interrupt whom, among activities that compete for a speaker or a screen.
//
// No restraint is ever stored. An arbiter only records which activities there are, and the order
// in which they became holders. Each state is worked out from that and the table, so it can't
// depend on the order in which others ended.
//
// The claims are written in the terms that terms/ defines. Those are never compiled, and call no
// code but the table, so that one slip can't change both the code and its claims.
//
// An importer proves the calls' claims again, for its own kinds and table. That can fail if a claim
// calls code, such as `state` or `states`, so keep to the terms.

pub module

// The claims are only about calls that return, so each guard but the two counters has to be proved.
must only panic explicitly

part rules
part restraints
part roster
part search
part changes
part explanations
part laws
part terms/states
part terms/calls
part terms/outcomes
part terms/changes
part terms/sentences
part terms/search
part proofs/roster
part proofs/search
part proofs/changes
part proofs/explanations

// One run of a kind, such as one phone call. An arbiter numbers its activities from 1, and never
// uses a number twice. Use an activity only with the arbiter that began it.
pub type Activity<Kind: Key + Copy + Owned> {
  pub readonly kind: Kind,
  pub readonly number: Int,
  pub readonly urgency: Int,    // Higher is more urgent.
  pub readonly deadline: Int?,  // It only limits waiting, and never ends a holder.
}

fn Activity.is_stale(self, now: Int) -> Bool { @deadline is some(deadline) and deadline <= now }

Activity is Equal

Activity<Kind: Shown> is Shown {
  fn text(self) -> Text {
    claim result == name_of(self)

    "{@kind} #{@number}"
  }
}

// An activity is active when it's at full strength or dimmed.
pub type State = full | dimmed | suspended | waiting | ended

// A newcomer that was let in, and the changes to carry out in order, which include its own.
pub data Begun<Kind: Key + Copy + Owned> { activity: Activity<Kind>, changes: List<Change<Kind>> }

// A newcomer wasn't let in. `by` has each holder that refused it, oldest first.
pub data Refused<Kind: Key + Copy + Owned> { kind: Kind, by: List<Activity<Kind>> }

Refused<Kind: Shown> is Shown {
  fn text(self) -> Text {
    claim result == "{@kind} is refused by ".bytes + names_of(@by)

    "{@kind} is refused by {listed(@by)}"
  }
}

// Keeps track of the activities that compete for one thing.
pub type Arbiter<Kind: Key + Copy + Owned> { roster: Roster<Kind>, last_number: Int, now: Int }
  claim @roster.rules.is_consistent() and @roster.is_sound() and @roster.is_settled()
  claim every activity, _ in @roster.places { activity.number <= @last_number }
  // Nothing goes on waiting once its deadline has come.
  claim every activity, _ in @roster.places { not @roster.is_overdue(activity, @now) }
  // No call changes the table or the exclusive pairs, reorders the holders or lifts a restraint
  // early.
  claim every method {
    @roster.follows_from(old @roster) and @roster.keeps_restraints(old @roster)
  }
  // No call frees a number to be used again, or brings back an activity that has ended.
  claim every method {
    @last_number >= old @last_number and every activity, _ in @roster.places {
      (old @roster.places).has(activity) or not (old self).has_issued(activity)
    }
  }

// `effect` is the table, which is given the newcomer's kind and then the holder's. This fails if
// the table would let the two kinds of an `exclusive` pair be active together.
pub fn Arbiter.new(
  take effect: fn(Kind, Kind) -> Effect,
  exclusive: [(Kind, Kind)] = [],
) -> Arbiter<Kind> fails Conflict<Kind> {
  spec cell = old effect

  claim succeeds
    == every (a, b) in exclusive { keeps_apart(cell(a, b)) and keeps_apart(cell(b, a)) }
  claim if succeeds {
    identical(result.roster.rules.effect, cell)
      and result.roster.rules.exclusive == exclusive
      and result.roster.places.is_empty()
      and result.last_number == 0
      and result.now == 0
  }

  // A conflict quotes a cell that's really at fault.
  claim if fails conflict {
    conflict.effect == cell(conflict.newcomer, conflict.holder)
      and not keeps_apart(conflict.effect)
      and (exclusive.has((conflict.newcomer, conflict.holder))
        or exclusive.has((conflict.holder, conflict.newcomer)))
  }

  roster = Roster { rules: Rules.new(effect, exclusive), places: Map(), last_turn: 0 }
  Arbiter { roster, last_number: 0, now: 0 }
}

// Begins an activity, which may have to wait. If a holder refuses it, this fails and nothing
// changes. One that would have to wait though its deadline has come is ended at once.
pub fn Arbiter.begin(edit self, kind: Kind, urgency: Int = 0, deadline: Int? = none) -> Begun<Kind>
    fails Refused<Kind> {
  claim terminates
  claim @now == old @now

  // It's refused exactly when the table says so, and then nothing changes.
  claim fails == (old @roster).has_refuser(kind, :nobody)
  claim if fails refused { (old @roster).is_due_refusal(refused, kind, :nobody) }
  claim if fails { identical(self, old self) }

  // Otherwise it gets the next number, just the right ones are left, and the caller is told.
  claim if succeeds {
    @has_issued_next(old self, result.activity, kind, urgency, deadline)
  }

  claim if succeeds {
    @roster.seats() == (old @roster).seats_after_begin(result.activity, @now)
  }

  claim if succeeds {
    @roster.is_reported_by(result.changes, old @roster, result.activity)
  }

  claim if succeeds {
    @roster.ends_only_with_cause(old @roster, :nobody, result.activity)
  }

  // Nothing overtakes a more urgent activity that would wait for it, and nor does the newcomer.
  claim @roster.lets_none_overtake(old @roster, :nobody)
  claim if succeeds {
    @roster.has_not_overtaken(old @roster, result.activity)
      or (is_past_deadline(result.activity, @now) and identical(@roster, old @roster))
  }

  refusers = @roster.refusers(kind)
  if not refusers.is_empty() { fail Refused { kind, by: refusers } }

  before = @states()
  @last_number += 1
  activity = Activity { kind, number: @last_number, urgency, deadline }
  lapses = activity.is_stale(@now) and @roster.would_hold_up(activity)
  if not lapses { @roster.add(activity) }
  @announce(activity, before)
}

// Returns a newcomer, and the changes from the states `before` it began.
fn Arbiter.announce(
  self,
  activity: Activity<Kind>,
  before: Map<Activity<Kind>, State>,
) -> Begun<Kind> {
  proved require every _, state in before { state != :ended }

  // It may have lapsed, or already have been ended by a waiting activity that the call set free.
  var after = @states()
  if not after.has(activity) { after[activity] = :ended }
  Begun { activity, changes: changes_between(before, after) }
}

// Ends an activity, in whatever state it is, and returns the changes to carry out in order, which
// include its own. It may have ended already, as when a sound finishes just as a newcomer ends it,
// and then there are none.
pub fn Arbiter.end(edit self, activity: Activity<Kind>) -> List<Change<Kind>> {
  claim terminates
  claim @roster.due_state(activity) == :ended
  claim @last_number == old @last_number and @now == old @now
  claim @roster.seats() == (old @roster).seats_after_end(activity)
  claim @roster.is_reported_by(result, old @roster, newcomer: none)
  claim @roster.ends_only_with_cause(old @roster, :only(activity), newcomer: none)
  claim @roster.lets_none_overtake(old @roster, :only(activity))

  // A holder that no waiting activity threatens stays, and gains no restraint.
  claim every holder, place in old @roster.places {
    if holder != activity and place is :holding(_) and not (old self).is_threatened(holder) {
      @roster.places.get(holder) == place
        and not @is_threatened(holder)
        and every other, _ in @roster.places {
          every how: How {
            if @roster.restrains(other, holder, how) { (old @roster).restrains(other, holder, how) }
          }
        }
    }
  }

  // A late call does nothing.
  claim if not (old @roster.places).has(activity) {
    identical(self, old self) and result.is_empty()
  }

  before = @states()
  @roster.remove(activity)
  changes_between(before, @states())
}

// Ends an activity and begins its successor, which takes its turn ahead of the queue unless a
// holder stops it or it's behind a more urgent activity. If another holder refuses it, this fails
// and nothing changes. If the activity had already ended, this is just a beginning.
pub fn Arbiter.replace(
  edit self,
  activity: Activity<Kind>,
  kind: Kind,
  urgency: Int = 0,
  deadline: Int? = none,
) -> Begun<Kind> fails Refused<Kind> {
  claim terminates
  claim @now == old @now

  // It's refused exactly when the table says so for another holder, and then nothing changes.
  claim fails == (old @roster).has_refuser(kind, :only(activity))
  claim if fails refused { (old @roster).is_due_refusal(refused, kind, :only(activity)) }
  claim if fails { identical(self, old self) }

  // Otherwise it gets the next number, just the right ones are left, and the caller is told.
  claim if succeeds {
    @has_issued_next(old self, result.activity, kind, urgency, deadline)
  }

  claim if succeeds {
    @roster.seats() == (old @roster).seats_after_replace(activity, result.activity, @now)
  }

  claim if succeeds {
    @roster.is_reported_by(result.changes, old @roster, result.activity)
  }

  claim if succeeds {
    @roster.ends_only_with_cause(old @roster, :only(activity), result.activity)
  }

  // Nothing overtakes a more urgent activity that would wait for it, and nor does the successor.
  claim @roster.lets_none_overtake(old @roster, :only(activity))
  claim if succeeds {
    @roster.has_not_overtaken(old @roster, result.activity)
      or (is_past_deadline(result.activity, @now)
        and @roster.seats() == (old @roster).seats_after_end(activity))
  }

  // So far these are `begin`'s claims, with the old activity dismissed. Besides, that has ended and
  // nothing flickers. Only an activity of another arbiter could be taken for the successor.
  claim if succeeds and (old self).has_issued(activity) { @roster.due_state(activity) == :ended }
  claim if succeeds { @roster.has_no_flicker(result.changes, old @roster) }

  refusers = @roster.refusers(kind).filter(holder => holder != activity)
  if not refusers.is_empty() { fail Refused { kind, by: refusers } }

  before = @states()
  @last_number += 1
  successor = Activity { kind, number: @last_number, urgency, deadline }
  @roster.replace(activity, successor, @now)
  @announce(successor, before)
}

// Tells the arbiter the time, in any unit, and returns the changes to carry out in order. All the
// waiting activities whose deadlines have come are ended, and then any that this sets free take
// their turns. The time starts at 0, and telling an earlier one changes nothing.
pub fn Arbiter.tell_time(edit self, now: Int) -> List<Change<Kind>> {
  claim terminates
  claim @now == max(old @now, now) and @last_number == old @last_number
  claim @roster.seats() == (old @roster).seats_after_time(now)
  claim @roster.is_reported_by(result, old @roster, newcomer: none)
  claim @roster.ends_only_with_cause(old @roster, :overdue_at(now), newcomer: none)
  claim @roster.lets_none_overtake(old @roster, :overdue_at(now))

  // Whatever was waiting past its deadline has ended, and hasn't started instead.
  claim every activity, _ in @roster.places { not (old @roster).is_overdue(activity, now) }

  // If nothing is overdue then only the time moves, and an earlier time doesn't even move that.
  claim if every activity, _ in old @roster.places { not (old @roster).is_overdue(activity, now) } {
    identical(@roster, old @roster) and result.is_empty()
  }

  claim if now <= old @now { identical(self, old self) and result.is_empty() }

  if not (@next_deadline() is some(deadline) and deadline <= now) {
    proof an_early_time_moves_nobody(@roster, now)
    @now = max(@now, now)
    return []
  }

  before = @states()
  @roster.remove_stale(now)
  @now = now
  changes_between(before, @states())
}

// Returns the earliest deadline among the waiting activities, which is when to tell the time next.
pub fn Arbiter.next_deadline(self) -> Int? {
  claim every activity, place in @roster.places {
    if place is :queued and activity.deadline is some(deadline) {
      result is some(next) and next <= deadline
    }
  }

  claim if result is some(next) {
    next > @now
      and any activity, place in @roster.places { place is :queued and activity.deadline == next }
  }

  @roster.places
    .filter_map((activity, place) => if place is :queued { activity.deadline } else { none })
    .min()
}

pub fn Arbiter.state(self, activity: Activity<Kind>) -> State {
  claim result == @roster.due_state(activity)

  @roster.state(activity)
}

// Returns the state of each activity that hasn't ended, oldest first.
pub fn Arbiter.states(self) -> Map<Activity<Kind>, State> {
  claim every activity: Activity<Kind> { result.get(activity) == @roster.listed_state(activity) }
  claim is_oldest_first(result.keys())

  Map.of(@roster.places.entry_list(), it => (it.key, @roster.state_in(it.key, it.value)))
}
