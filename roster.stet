// Which activities there are, and the admission of those that are queued.

part of interrupts

// This is separate from Arbiter because it passes through states that an Arbiter may not be in,
// such as having a queued activity with nothing to wait for.
type Roster<Kind: Key + Copy + Owned> {
  rules: Rules<Kind>,
  places: Map<Activity<Kind>, Place>,  // These are in the order that they began.
  last_turn: Int,
}

// A newcomer joins the queue, and leaves it at once if it has nothing to wait for.
fn Roster.add(edit self, activity: Activity<Kind>) {
  @places[activity] = :queued
  @admit_all_ready()
}

fn Roster.remove(edit self, activity: Activity<Kind>) {
  @places.retain((other, _) => other != activity)
  @admit_all_ready()
}

fn Roster.state(self, activity: Activity<Kind>) -> State {
  place = @places.get(activity) else return :ended
  if @is_restrained(activity.kind, place, :keeps_waiting) { return :waiting }
  if @is_restrained(activity.kind, place, :suspends) { return :suspended }
  if @is_restrained(activity.kind, place, :dims) { :dimmed } else { :full }
}

fn Roster.refusers(self, kind: Kind) -> List<Activity<Kind>> {
  @places.filter_map((other, place) => {
    if place is :holding(_) and @rules.effect(kind, other.kind) == :refuse { other } else { none }
  })
}

fn Roster.is_restrained(self, kind: Kind, place: Place, how: How) -> Bool {
  @places.any((other, other_place) => {
    other_place is :holding(turn) and @rules.restraint(other.kind, turn, kind, place) == how
  })
}

// The search starts again after each admission, since that may end a holder that an older activity
// was waiting for.
fn Roster.admit_all_ready(edit self) {
  while @oldest_ready() is some(activity) { @admit(activity) }
}

// Each kind is asked about only once, or else releasing a long queue would take cubic time.
fn Roster.oldest_ready(self) -> Activity<Kind>? {
  var blocked = Set<Kind>()
  for activity, place in @places {
    if place is not :queued or blocked.has(activity.kind) { continue }
    if not @is_restrained(activity.kind, place, :keeps_waiting) { return activity }
    blocked.add(activity.kind)
  }

  none
}

// Makes a queued activity the newest holder, and removes the holders that it ends.
fn Roster.admit(edit self, activity: Activity<Kind>) {
  @places.retain((other, place) => {
    place is :queued or @rules.effect(activity.kind, other.kind) != :end
  })

  @last_turn += 1
  @places[activity] = :holding(@last_turn)
}
