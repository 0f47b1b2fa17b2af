// Which activities there are, and the admission of those that are queued.
//
// `add`, `remove`, `replace` and `remove_stale` each do the work of one of Arbiter's calls, whose
// claims are proved from theirs. So they state some of the same rules, in the same terms.

part of interrupts

// This is separate from Arbiter because it passes through states that an Arbiter may not be in,
// such as having a queued activity with nothing to wait for.
type Roster<Kind: Key + Copy + Owned> {
  rules: Rules<Kind>,
  places: Map<Activity<Kind>, Place>,  // These are in the order that they began.
  last_turn: Int,
}

// A newcomer joins the queue, and leaves it at once if it has nothing to wait for.
fn Roster.add(edit self, activity: Activity<Kind>) {
  proved require @is_sound() and @is_settled()
  proved require every other, _ in @places { other.number < activity.number }
  claim @is_sound() and @is_settled() and @follows_from(old self)
  claim every other, _ in @places { other == activity or (old @places).has(other) }
  claim @seats() == (old self).seats_after_joining(activity)
  claim if @places.get(activity) is some(:queued) { (old self).is_held_up(activity) }
  claim @ends_only_with_cause(old self, :nobody, activity)
  claim @lets_none_overtake(old self, :nobody) and @has_not_overtaken(old self, activity)

  @places[activity] = :queued
  spec joined = self
  @admit_all_ready()
  proof only_the_newcomer_can_go_first(old self, joined, self, activity)
  proof a_call_accounts_for_what_it_ends(old self, joined, self, :nobody, activity)
}

fn Roster.remove(edit self, activity: Activity<Kind>) {
  proved require @is_sound() and @is_settled()
  claim @is_sound() and @is_settled() and @follows_from(old self)
  claim every other, _ in @places { other != activity and (old @places).has(other) }
  claim @seats() == (old self).seats_after_end(activity)
  claim @ends_only_with_cause(old self, :only(activity), newcomer: none)
  claim @lets_none_overtake(old self, :only(activity))
  claim if not (old @places).has(activity) { identical(self, old self) }

  if not @places.has(activity) {
    proof a_late_end_moves_nobody(self, activity)
    return
  }

  @places.retain((other, _) => other != activity)
  prove @seats() == (old self).seats().filter(seat => seat.activity != activity)
  spec left = self
  @admit_all_ready()
  proof a_call_accounts_for_what_it_ends(old self, left, self, :only(activity), newcomer: none)
}

// The queue isn't served until the successor has had its chance, so nothing starts in between.
fn Roster.replace(edit self, activity: Activity<Kind>, successor: Activity<Kind>, now: Int) {
  proved require @is_sound()
  proved require every other, _ in @places { other.number < successor.number }
  claim @is_sound() and @is_settled() and @follows_from(old self)
  claim every other, _ in @places {
    other == successor or (other != activity and (old @places).has(other))
  }

  claim @seats() == (old self).seats_after_replace(activity, successor, now)
  claim not @is_overdue(successor, now)
  claim @ends_only_with_cause(old self, :only(activity), successor)
  claim @lets_none_overtake(old self, :only(activity))
  claim @has_not_overtaken(old self, successor)
    or (is_past_deadline(successor, now) and @seats() == (old self).seats_after_end(activity))

  @places.retain((other, _) => other != activity)
  prove @seats() == (old self).seats().filter(seat => seat.activity != activity)
  spec left = self
  @offer_turn(successor, now)
  spec offered = self

  // An importer's search can reach its limit without this.
  prove every other, place in old @places {
    if place is :queued and other != activity { offered.places.get(other) is some(:queued) }
  }

  @admit_all_ready()
  proof a_call_accounts_for_what_it_ends(old self, offered, self, :only(activity), successor)
  proof nothing_overtakes_in_a_replacement(old self, offered, self, activity, successor)
  prove if not left.is_held_up(successor) { @has_not_overtaken(old self, successor) }
}

// Gives a successor the next turn if it needn't wait. Otherwise it joins the queue, or lapses.
fn Roster.offer_turn(edit self, successor: Activity<Kind>, now: Int) {
  proved require @is_sound()
  proved require every other, _ in @places { other.number < successor.number }
  claim @is_sound() and identical(@rules, old @rules)
  claim @rules.served(@seats(), @last_turn)
    == @rules.served_after(successor, (old self).seats(), old @last_turn, now)
  claim every other, place in @places { other == successor or (old @places).get(other) == place }
  claim every other, place in old @places {
    @places.has(other) or (place is :holding(_) and @rules.may_end(successor, other))
  }

  claim if not (old self).is_held_up(successor) {
    @last_turn == old @last_turn + 1 and @places.get(successor) == :holding(@last_turn)
  } else if is_past_deadline(successor, now) {
    identical(self, old self)
  } else {
    @last_turn == old @last_turn and @places.get(successor) is some(:queued)
  }

  must_wait = @would_hold_up(successor)

  // Without this step, every importer that relies on `replace` has a long search.
  prove must_wait == not @rules.is_ready(@seats(), Seat { activity: successor, turn: none })
  if must_wait and successor.is_stale(now) { return }
  @places[successor] = :queued

  // The successor is the newest. Importers need this step too, for the same reason.
  prove @seats() == (old self).seats() + [Seat { activity: successor, turn: none }]
  if not must_wait { @admit(successor) }
}

// They all leave before any other takes its turn, so none of them can start by being set free.
fn Roster.remove_stale(edit self, now: Int) {
  proved require @is_sound()
  claim @is_sound() and @is_settled() and @follows_from(old self)
  claim every other, _ in @places {
    (old @places).has(other) and not (old self).is_overdue(other, now)
  }

  claim @seats() == (old self).seats_after_time(now)
  claim @ends_only_with_cause(old self, :overdue_at(now), newcomer: none)
  claim @lets_none_overtake(old self, :overdue_at(now))

  @places.retain((activity, place) => place is :holding(_) or not activity.is_stale(now))
  prove @seats() == (old self).seats_in_time(now)
  spec left = self
  @admit_all_ready()
  proof a_call_accounts_for_what_it_ends(old self, left, self, :overdue_at(now), newcomer: none)
}

// Whether a newcomer would have to wait.
fn Roster.would_hold_up(self, activity: Activity<Kind>) -> Bool {
  claim result == @is_held_up(activity)

  @places.any((other, place) => @rules.restraint(other, place, activity, :queued) is not none)
}

fn Roster.state(self, activity: Activity<Kind>) -> State {
  claim result == @due_state(activity)

  @state_in(activity, @places.get(activity) else return :ended)
}

fn Roster.state_in(self, activity: Activity<Kind>, place: Place) -> State {
  proved require @places.get(activity) == place
  claim result == @due_state(activity)

  if place is :queued { return :waiting }
  if @is_restrained(activity, place, :suspends) { return :suspended }
  if @is_restrained(activity, place, :dims) { :dimmed } else { :full }
}

fn Roster.refusers(self, kind: Kind) -> List<Activity<Kind>> {
  claim every holder: Activity<Kind> { result.has(holder) == @refuses(holder, kind) }
  claim if is_oldest_first(@places.keys()) { is_oldest_first(result) }

  @places.filter_map((other, place) => {
    if place is :holding(_) and @rules.effect(kind, other.kind) == :refuse { other } else { none }
  })
}

fn Roster.is_restrained(self, activity: Activity<Kind>, place: Place, how: How) -> Bool {
  proved require @places.get(activity) == place
  claim result == @has_restraint(activity, how)

  @places.any((other, other_place) => @rules.restraint(other, other_place, activity, place) == how)
}

// Gives turns until every activity that's still queued has to wait.
fn Roster.admit_all_ready(edit self) {
  proved require @is_sound()
  claim @is_sound() and @is_settled() and @follows_from(old self)
  claim every activity, _ in @places { (old @places).has(activity) }
  claim @seats() == @rules.served((old self).seats(), old @last_turn)
  claim @ends_only_with_cause(old self, :nobody, newcomer: none)
  claim @began_with_a_ready_one(old self)
  claim @lets_none_overtake(old self, :nobody)

  var search = Search.new(self)
  while search.next_ready(self) is some(activity) {
    decreases @places.count((_, place) => place is :queued)
    invariant @is_sound() and @follows_from(old self) and @last_turn >= old @last_turn
    invariant @rules.served(@seats(), @last_turn)
      == @rules.served((old self).seats(), old @last_turn)
    invariant every other, _ in @places { (old @places).has(other) }
    invariant @began_with_a_ready_one(old self)
    invariant @lets_none_overtake(old self, :nobody)
    invariant search.is_true_of(self)

    // An activity still counts as the cause if it's then ended itself, later in the same call.
    invariant @ends_only_with_cause(old self, :nobody, newcomer: none)

    spec before = self
    @admit(activity)
    proof an_admission_accounts_for_what_it_ends(old self, before, self, activity)
    proof an_admission_overtakes_nobody(old self, before, self, activity)
    search.note_turn(activity, proof_only(before), self)
  }
}

// Makes a queued activity the newest holder, and removes the holders that it ends.
fn Roster.admit(edit self, activity: Activity<Kind>) {
  proved require @is_sound() and @places.get(activity) is some(:queued)
  proved require not @is_held_up(activity)
  claim @is_sound() and identical(@rules, old @rules)
  claim @places.count((_, place) => place is :queued)
    < (old @places).count((_, place) => place is :queued)
  claim every other, place in @places { other == activity or (old @places).get(other) == place }
  claim every other, place in old @places {
    @places.has(other) == (place is :queued or @rules.cell(activity.kind, other.kind) != :end)
  }

  claim @last_turn == old @last_turn + 1 and @places.get(activity) == :holding(@last_turn)
  claim @seats() == @rules.admitted((old self).seats(), activity, @last_turn)

  @places.retain((other, place) => {
    place is :queued or @rules.effect(activity.kind, other.kind) != :end
  })

  spec left = @seats()
  prove left == (old self).seats()
    .filter(seat => seat.turn is none or @rules.cell(activity.kind, seat.activity.kind) != :end)
  prove @places.has(activity)

  @last_turn += 1
  @places[activity] = :holding(@last_turn)
  prove @seats().size == left.size
  prove every at, seat in left {
    @seats()[at]
      == if seat.activity == activity { Seat { activity, turn: @last_turn } } else { seat }
  }
}
