// Decides who may interrupt whom, among activities that compete for a speaker or a screen.
//
// No restraint is ever stored. An arbiter only records which activities there are, and the order
// in which they became holders. Each state is worked out from that and the table, so it can't
// depend on the order in which others ended.

pub module

part rules, restraints, changes, explanations

// One run of a kind, such as one phone call. An arbiter numbers its activities from 1, and never
// uses a number twice. Use an activity only with the arbiter that began it.
pub type Activity<Kind: Key + Copy + Owned> { pub readonly kind: Kind, pub readonly number: Int }

Activity is Equal

Activity<Kind: Shown> is Shown {
  fn text(self) -> Text { "{@kind} #{@number}" }
}

// An activity is active when it's at full strength or dimmed.
pub type State = full | dimmed | suspended | waiting | ended

// A newcomer that was let in, and the changes to carry out in order, which include its own.
pub data Begun<Kind: Key + Copy + Owned> { activity: Activity<Kind>, changes: List<Change<Kind>> }

// A newcomer wasn't let in. `by` has each holder that refused it, oldest first.
pub data Refused<Kind: Key + Copy + Owned> { kind: Kind, by: List<Activity<Kind>> }

Refused<Kind: Shown> is Shown {
  fn text(self) -> Text { "{@kind} is refused by {listed(@by)}" }
}

// Keeps track of the activities that compete for one thing.
pub type Arbiter<Kind: Key + Copy + Owned> {
  rules: Rules<Kind>,
  places: Map<Activity<Kind>, Place>,  // These are in the order that they began.
  last_number: Int,
  last_turn: Int,
}

// `effect` is the table, which is given the newcomer's kind and then the holder's. This fails if
// the table would let the two kinds of an `exclusive` pair be active together.
pub fn Arbiter.new(
  take effect: fn(Kind, Kind) -> Effect,
  exclusive: [(Kind, Kind)] = [],
) -> Arbiter<Kind> fails Conflict<Kind> {
  Arbiter { rules: Rules.new(effect, exclusive), places: Map(), last_number: 0, last_turn: 0 }
}

// Begins an activity, which may have to wait. If a holder refuses it, this fails and nothing
// changes.
pub fn Arbiter.begin(edit self, kind: Kind) -> Begun<Kind> fails Refused<Kind> {
  refusers = @refusers(kind)
  if not refusers.is_empty() { fail Refused { kind, by: refusers } }

  before = @states()
  @last_number += 1
  activity = Activity { kind, number: @last_number }
  @places[activity] = :queued
  @admit_all_ready()

  // It may already have been ended by a waiting activity that it set free.
  var after = @states()
  if not after.has(activity) { after[activity] = :ended }
  Begun { activity, changes: changes_between(before, after) }
}

// Ends an activity, in whatever state it is, and returns the changes to carry out in order, which
// include its own. It may have ended already, as when a sound finishes just as a newcomer ends it,
// and then there are none.
pub fn Arbiter.end(edit self, activity: Activity<Kind>) -> List<Change<Kind>> {
  before = @states()
  @places.retain((other, _) => other != activity)
  @admit_all_ready()
  changes_between(before, @states())
}

pub fn Arbiter.state(self, activity: Activity<Kind>) -> State {
  place = @places.get(activity) else return :ended
  if @is_restrained(activity.kind, place, :keeps_waiting) { return :waiting }
  if @is_restrained(activity.kind, place, :suspends) { return :suspended }
  if @is_restrained(activity.kind, place, :dims) { :dimmed } else { :full }
}

// Returns the state of each activity that hasn't ended, oldest first.
pub fn Arbiter.states(self) -> Map<Activity<Kind>, State> {
  var states = Map<Activity<Kind>, State>()
  for activity, _ in @places { states[activity] = @state(activity) }
  states
}

fn Arbiter.refusers(self, kind: Kind) -> List<Activity<Kind>> {
  @places.filter_map((other, place) => {
    if place is :holding(_) and @rules.effect(kind, other.kind) == :refuse { other } else { none }
  })
}

fn Arbiter.is_restrained(self, kind: Kind, place: Place, how: How) -> Bool {
  @places.any((other, other_place) => {
    other_place is :holding(turn) and @rules.restraint(other.kind, turn, kind, place) == how
  })
}

// The search starts again after each admission, since that may end a holder that an older activity
// was waiting for.
fn Arbiter.admit_all_ready(edit self) {
  while @oldest_ready() is some(activity) { @admit(activity) }
}

// Each kind is asked about only once, or else releasing a long queue would take cubic time.
fn Arbiter.oldest_ready(self) -> Activity<Kind>? {
  var blocked = Set<Kind>()
  for activity, place in @places {
    if place is not :queued or blocked.has(activity.kind) { continue }
    if not @is_restrained(activity.kind, place, :keeps_waiting) { return activity }
    blocked.add(activity.kind)
  }

  none
}

// Makes a queued activity the newest holder, and removes the holders that it ends.
fn Arbiter.admit(edit self, activity: Activity<Kind>) {
  @places.retain((other, place) => {
    place is :queued or @rules.effect(activity.kind, other.kind) != :end
  })

  @last_turn += 1
  @places[activity] = :holding(@last_turn)
}
