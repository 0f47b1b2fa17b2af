// Compares the package with a plain model, under generated tables. The package works restraints out
// afresh each time, so the model does the opposite: it writes each one down as it's imposed.

import interrupts { Activity, Arbiter, Change, Effect, How, State }
import random

const digits = ascii_set("0123456789")

type Kind = Int where 0 <= it <= 3
type Cells = [[Effect; 4]; 4]
type Urgency = Int where -1 <= it <= 2

// How far a deadline, or a time that's told, is from the latest time.
type Delay = Int where -1 <= it <= 6

// The number in `end` and `replace` picks an activity that has begun, even if it has ended.
type Step =
  | begin(Kind)
  | begin_with(Kind, Urgency, Delay?)
  | end(u8)
  | replace(u8, Kind, Urgency, Delay?)
  | tell_time(Delay)

fn look_up(newcomer: Int, holder: Int, cells: Cells) -> Effect { cells[newcomer][holder] }

data Entry { number: Int, kind: Int, urgency: Int = 0, deadline: Int? = none }
data Hold { by: Int, on: Int, how: How }

type Model {
  cells: Cells,
  holders: List<Entry> = [],
  queue: List<Entry> = [],
  holds: List<Hold> = [],
  now: Int = 0,
}

fn Model.cell(self, entry: Entry, holder: Entry) -> Effect {
  cell = @cells[entry.kind][holder.kind]
  if holder.urgency > entry.urgency and cell is :suspend | :end { :wait } else { cell }
}

fn Model.holders_meeting(self, entry: Entry, effects: [Effect]) -> List<Int> {
  @holders.filter(holder => effects.has(@cell(entry, holder))).map(it => it.number).sorted()
}

fn Model.ahead_of(self, entry: Entry) -> List<Int> {
  more_urgent = @queue.filter(other => other.urgency > entry.urgency)
  more_urgent.filter(other => @cell(other, entry) is :wait | :refuse).map(it => it.number)
}

fn Model.is_blocked(self, entry: Entry) -> Bool {
  not @holders_meeting(entry, [:wait, :refuse]).is_empty() or not @ahead_of(entry).is_empty()
}

fn Model.begin(edit self, entry: Entry) {
  if not @is_blocked(entry) { @start(entry) } else if entry.can_wait_at(@now) { @queue.push(entry) }

  @serve_queue()
}

fn Entry.can_wait_at(self, now: Int) -> Bool { @deadline.map(deadline => now < deadline) else true }

fn Model.tell_time(edit self, now: Int) {
  if now < @now { return }
  @now = now
  @queue.retain(entry => entry.can_wait_at(now))
  @serve_queue()
}

fn Model.start(edit self, entry: Entry) {
  for holder in copy @holders {
    match @cell(entry, holder) {
      :share => {}
      :dim => @holds.push(Hold { by: entry.number, on: holder.number, how: :dims })
      :start_dimmed => @holds.push(Hold { by: holder.number, on: entry.number, how: :dims })
      :suspend => @holds.push(Hold { by: entry.number, on: holder.number, how: :suspends })
      :end => @remove(holder.number)
      :wait | :refuse => panic("a blocked activity was started")
    }
  }

  @holders.push(entry)
}

fn Model.remove(edit self, number: Int) {
  @holders.retain(entry => entry.number != number)
  @queue.retain(entry => entry.number != number)
  @holds.retain(hold => hold.by != number and hold.on != number)
}

fn Model.serve_queue(edit self) {
  @queue.sort_by(entry => (-entry.urgency, entry.number))
  while @queue.find_where(entry => not @is_blocked(entry)) is some(at) {
    entry = @queue.remove(at)
    @start(entry)
  }
}

fn Model.restraints(self, number: Int) -> List<(Int, How)> {
  if @queue.first_where(entry => entry.number == number) is some(entry) {
    holders = @holders_meeting(entry, [:wait, :refuse]).map(by => (by, How.keeps_waiting))
    return (holders + @ahead_of(entry).map(by => (by, How.keeps_behind))).sorted_by(it => it.0)
  }

  holds = @holds.filter(hold => hold.on == number).sorted_by(hold => hold.by)
  holds.map(hold => (hold.by, hold.how))
}

fn Model.state(self, number: Int) -> State {
  if @queue.any(entry => entry.number == number) { return :waiting }
  if not @holders.any(entry => entry.number == number) { return :ended }
  if @holds.any(hold => hold.on == number and hold.how == :suspends) { return :suspended }
  if @holds.any(hold => hold.on == number) { :dimmed } else { :full }
}

// Every pair of kinds that the package will accept as exclusive under this table.
fn acceptable_pairs(cells: Cells) -> List<(Int, Int)> {
  var pairs = List<(Int, Int)>()
  for a in 0..4 {
    for b in 0..4 {
      _ = Arbiter<Int>.new(look_up(_, _, cells), [(a, b)]) catch _ { continue }
      pairs.push((a, b))
    }
  }

  pairs
}

// Does what a caller would, and looks for a clash of exclusive kinds after every single change.
fn carry_out(
  edit seen: Map<Activity<Int>, State>,
  changes: [Change<Int>],
  exclusive: [(Int, Int)],
) {
  expect Set.of(changes.map(change => change.activity)).size == changes.size
  for change in changes {
    expect seen.get(change.activity) == change.from and change.from != change.to
    seen[change.activity] = change.to
    active = seen.keys().filter(activity => seen.get(activity) is some(:full | :dimmed))
    expect active.all(a => active.all(b => a == b or not exclusive.has((a.kind, b.kind))))
  }
}

// The numbers of the activities that a sentence names after its subject.
fn holders_named_in(sentence: Str) -> List<Int> {
  parts = sentence.split('#').list()
  parts[2..]
    .map(part => part[..part.skip(0, digits)].to_int() else panic("a # with no number"))
    .sorted()
}

fn compare(cells: Cells, steps: [Step]) {
  exclusive = acceptable_pairs(cells)
  var arbiter = Arbiter<Int>.new(look_up(_, _, cells), exclusive), model = Model { cells }
  var seen = Map<Activity<Int>, State>()
  for step in steps {
    match step {
      :begin(kind) | :begin_with(kind, _, _) => {
        var entry = Entry { number: seen.size + 1, kind }
        if step is :begin_with(_, urgency, delay) {
          entry.urgency = urgency
          entry.deadline = delay.map(it => model.now + it)
        }

        refusers = model.holders_meeting(entry, [:refuse])
        before = copy arbiter
        begun = arbiter.begin(kind, entry.urgency, entry.deadline) catch refused {
          expect not refusers.is_empty() and refused.by.map(by => by.number) == refusers
          expect arbiter.states() == before.states()
          continue
        }

        expect refusers.is_empty() and begun.activity.kind == kind
        model.begin(entry)
        carry_out(edit seen, begun.changes, exclusive)
        expect seen.has(begun.activity)
      }
      :end(pick) => if not seen.is_empty() {
        activity = seen.keys()[Int(pick) % seen.size]
        model.remove(activity.number)
        model.serve_queue()
        carry_out(edit seen, arbiter.end(activity), exclusive)
      }
      :replace(pick, kind, urgency, delay) => if not seen.is_empty() {
        activity = seen.keys()[Int(pick) % seen.size]
        deadline = delay.map(it => model.now + it)
        entry = Entry { number: seen.size + 1, kind, urgency, deadline }
        var left = copy model
        left.remove(activity.number)
        refusers = left.holders_meeting(entry, [:refuse])
        var before = copy arbiter
        begun = arbiter.replace(activity, kind, urgency, deadline) catch refused {
          expect not refusers.is_empty() and refused.by.map(by => by.number) == refusers
          expect arbiter.states() == before.states()
          continue
        }

        expect refusers.is_empty() and begun.activity.number == entry.number
        if model.state(activity.number) == :ended {
          expect begun == before.begin(kind, urgency, deadline)
        }

        model = left
        model.begin(entry)
        carry_out(edit seen, begun.changes, exclusive)
        expect seen.has(begun.activity)
      }
      :tell_time(delay) => {
        now = model.now + delay
        model.tell_time(now)
        carry_out(edit seen, arbiter.tell_time(now), exclusive)
      }
    }

    expect arbiter.next_deadline() == model.queue.filter_map(it => it.deadline).sorted().first()
    states = arbiter.states()
    for activity, state in seen {
      explanation = arbiter.explain(activity)
      expect state == model.state(activity.number) and state == explanation.state
      expect (states.get(activity) else :ended) == state
      expect explanation.restraints.map(it => (it.by.number, it.how))
        == model.restraints(activity.number)
      expect holders_named_in("{explanation}") == model.restraints(activity.number).map(it => it.0)
    }
  }
}

test "it agrees with the model under any table" (cells: Cells, steps: List<Step>) {
  set_time_limit(120s)
  compare(cells, steps)
}

fn draw_cells(edit rng: random.Rng) -> Cells {
  var cells: Cells = [[:share; 4]; 4]
  for newcomer in 0..4 {
    for holder in 0..4 {
      cells[newcomer][holder] = Effect.all[rng.below(Effect.all.size)]
    }
  }

  cells
}

// Generated values lean toward short runs, which seldom build up a queue or a pile of restraints.
test "it agrees with the model on long runs" (seed: u64) {
  var rng = random.new(seed)
  cells = draw_cells(edit rng)
  steps = List.filled_by(40, _ => {
    if rng.below(5) < 3 { Step.begin(rng.below(4)) } else { Step.end(u8(rng.below(256))) }
  })

  compare(cells, steps)
}

test "it agrees with the model on long runs with urgencies" (seed: u64) {
  var rng = random.new(seed)
  cells = draw_cells(edit rng)
  steps = List.filled_by(40, _ => match rng.below(5) {
    0..=2 => Step.begin_with(rng.below(4), rng.below(4) - 1, none)
    else => Step.end(u8(rng.below(256)))
  })

  compare(cells, steps)
}

test "it agrees with the model on long runs with urgencies and deadlines" (seed: u64) {
  var rng = random.new(seed)
  cells = draw_cells(edit rng)
  steps = List.filled_by(60, _ => match rng.below(8) {
    0..=2 => Step.begin_with(rng.below(4), rng.below(4) - 1, rng.below(8) - 1)
    3 | 4 => Step.begin_with(rng.below(4), rng.below(4) - 1, none)
    5 => Step.tell_time(rng.below(8) - 1)
    else => Step.end(u8(rng.below(256)))
  })

  compare(cells, steps)
}

test "it agrees with the model on long runs with replacements" (seed: u64) {
  set_time_limit(120s)
  var rng = random.new(seed)
  cells = draw_cells(edit rng)
  steps = List.filled_by(50, _ => {
    delay: Delay? = if rng.below(2) == 0 { rng.below(8) - 1 } else { none }
    match rng.below(10) {
      0..=3 => Step.begin_with(rng.below(4), rng.below(4) - 1, delay)
      4..=7 => Step.replace(u8(rng.below(256)), rng.below(4), rng.below(4) - 1, delay)
      8 => Step.tell_time(rng.below(8) - 1)
      else => Step.end(u8(rng.below(256)))
    }
  })

  compare(cells, steps)
}
