// Compares the package with a plain model, under generated tables. The package works restraints out
// afresh each time, so the model does the opposite: it writes each one down as it's imposed.

import interrupts { Activity, Arbiter, Change, Effect, How, State }
import random

const digits = ascii_set("0123456789")

type Kind = Int where 0 <= it <= 3
type Cells = [[Effect; 4]; 4]
type Urgency = Int where -1 <= it <= 2

// How far a deadline, or a time that's told, is from the latest time.
type Delay = Int where -1 <= it <= 6

data Request { kind: Kind, urgency: Urgency = 0, delay: Delay? = none }

// The number in `end` and `replace` picks an activity that has begun, even if it has ended.
type Step = begin(Request) | end(u8) | replace(u8, Request) | tell_time(Delay)

fn look_up(newcomer: Int, holder: Int, cells: Cells) -> Effect { cells[newcomer][holder] }

data Entry { number: Int, kind: Int, urgency: Int = 0, deadline: Int? = none }
data Hold { by: Int, on: Int, how: How }

type Model {
  cells: Cells,
  holders: List<Entry> = [],
  queue: List<Entry> = [],
  holds: List<Hold> = [],
  now: Int = 0,
}

fn Model.cell(self, entry: Entry, holder: Entry) -> Effect {
  cell = @cells[entry.kind][holder.kind]
  if holder.urgency > entry.urgency and cell is :suspend | :end { :wait } else { cell }
}

fn Model.holders_meeting(self, entry: Entry, effects: [Effect]) -> List<Int> {
  @holders.filter(holder => effects.has(@cell(entry, holder))).map(it => it.number).sorted()
}

fn Model.ahead_of(self, entry: Entry) -> List<Int> {
  more_urgent = @queue.filter(other => other.urgency > entry.urgency)
  more_urgent.filter(other => @cell(other, entry) is :wait | :refuse).map(it => it.number)
}

fn Model.is_blocked(self, entry: Entry) -> Bool {
  not @holders_meeting(entry, [:wait, :refuse]).is_empty() or not @ahead_of(entry).is_empty()
}

fn Model.begin(edit self, entry: Entry) {
  if not @is_blocked(entry) { @start(entry) } else if entry.can_wait_at(@now) { @queue.push(entry) }

  @serve_queue()
}

fn Entry.can_wait_at(self, now: Int) -> Bool { @deadline.map(deadline => now < deadline) else true }

fn Model.tell_time(edit self, now: Int) {
  if now < @now { return }
  @now = now
  @queue.retain(entry => entry.can_wait_at(now))
  @serve_queue()
}

fn Model.start(edit self, entry: Entry) {
  for holder in copy @holders {
    match @cell(entry, holder) {
      :share => {}
      :dim => @holds.push(Hold { by: entry.number, on: holder.number, how: :dims })
      :start_dimmed => @holds.push(Hold { by: holder.number, on: entry.number, how: :dims })
      :suspend => @holds.push(Hold { by: entry.number, on: holder.number, how: :suspends })
      :end => @remove(holder.number)
      :wait | :refuse => panic("a blocked activity was started")
    }
  }

  @holders.push(entry)
}

fn Model.remove(edit self, number: Int) {
  @holders.retain(entry => entry.number != number)
  @queue.retain(entry => entry.number != number)
  @holds.retain(hold => hold.by != number and hold.on != number)
}

fn Model.serve_queue(edit self) {
  @queue.sort_by(entry => (-entry.urgency, entry.number))
  while @queue.find_where(entry => not @is_blocked(entry)) is some(at) {
    entry = @queue.remove(at)
    @start(entry)
  }
}

fn Model.restraints(self, number: Int) -> List<(Int, How)> {
  if @queue.first_where(entry => entry.number == number) is some(entry) {
    holders = @holders_meeting(entry, [:wait, :refuse]).map(by => (by, How.keeps_waiting))
    return (holders + @ahead_of(entry).map(by => (by, How.keeps_behind))).sorted_by(it => it.0)
  }

  holds = @holds.filter(hold => hold.on == number).sorted_by(hold => hold.by)
  holds.map(hold => (hold.by, hold.how))
}

fn Model.state(self, number: Int) -> State {
  if @queue.any(entry => entry.number == number) { return :waiting }
  if not @holders.any(entry => entry.number == number) { return :ended }
  if @holds.any(hold => hold.on == number and hold.how == :suspends) { return :suspended }
  if @holds.any(hold => hold.on == number) { :dimmed } else { :full }
}

// Every pair of kinds that the package will accept as exclusive under this table.
fn acceptable_pairs(cells: Cells) -> List<(Int, Int)> {
  var pairs = List<(Int, Int)>()
  for a in 0..4 {
    for b in 0..4 {
      _ = Arbiter<Int>.new(look_up(_, _, cells), [(a, b)]) catch _ { continue }
      pairs.push((a, b))
    }
  }

  pairs
}

// An arbiter and a model that take the same steps.
type Run {
  arbiter: Arbiter<Int>,
  model: Model,
  exclusive: List<(Int, Int)>,
  seen: Map<Activity<Int>, State> = Map(),  // What a caller knows from carrying out the changes.
}

fn compare(cells: Cells, steps: [Step]) {
  exclusive = acceptable_pairs(cells)
  arbiter = Arbiter<Int>.new(look_up(_, _, cells), exclusive)
  var run = Run { arbiter, model: Model { cells }, exclusive }
  for step in steps {
    match step {
      :begin(request) => run.begin(request, replaced: none)
      :end(pick) => if run.picked(pick) is some(activity) { run.end(activity) }
      :replace(pick, request) => if run.picked(pick) is some(activity) {
        run.begin(request, replaced: activity)
      }
      :tell_time(delay) => run.tell_time(run.model.now + delay)
    }

    run.expect_agreement()
  }
}

fn Run.picked(self, pick: u8) -> Activity<Int>? {
  if @seen.is_empty() { none } else { @seen.keys()[Int(pick) % @seen.size] }
}

// Begins an activity, as a successor if there's one to be `replaced`.
fn Run.begin(edit self, request: Request, replaced: Activity<Int>?) {
  Request { kind, urgency, delay } = request
  deadline = delay.map(it => @model.now + it)
  entry = Entry { number: @seen.size + 1, kind, urgency, deadline }
  var left = copy @model
  if replaced is some(activity) { left.remove(activity.number) }
  refusers = left.holders_meeting(entry, [:refuse])

  var before = copy @arbiter
  begun = match replaced {
    some(activity) => @arbiter.replace(activity, kind, urgency, deadline)
    none => @arbiter.begin(kind, urgency, deadline)
  } catch refused {
    expect not refusers.is_empty() and refused.by.map(by => by.number) == refusers
    expect @arbiter.states() == before.states()
    return
  }

  expect refusers.is_empty() and begun.activity.kind == kind
  expect begun.activity.number == entry.number
  if replaced is some(activity) and @model.state(activity.number) == :ended {
    expect begun == before.begin(kind, urgency, deadline)
  }

  @model = left
  @model.begin(entry)
  @carry_out(begun.changes)
  expect @seen.has(begun.activity)
}

fn Run.end(edit self, activity: Activity<Int>) {
  @model.remove(activity.number)
  @model.serve_queue()
  changes = @arbiter.end(activity)
  @carry_out(changes)
}

fn Run.tell_time(edit self, now: Int) {
  @model.tell_time(now)
  changes = @arbiter.tell_time(now)
  @carry_out(changes)
}

// Does what a caller would, and looks for a clash of exclusive kinds after every single change.
fn Run.carry_out(edit self, changes: [Change<Int>]) {
  expect Set.of(changes.map(change => change.activity)).size == changes.size
  for change in changes {
    expect @seen.get(change.activity) == change.from and change.from != change.to
    @seen[change.activity] = change.to
    active = @seen.keys().filter(activity => @seen.get(activity) is some(:full | :dimmed))
    expect active.all(a => active.all(b => a == b or not @exclusive.has((a.kind, b.kind))))
  }
}

// The caller, the model and each way of asking the arbiter all say the same.
fn Run.expect_agreement(self) {
  expect @arbiter.next_deadline() == @model.queue.filter_map(it => it.deadline).sorted().first()
  states = @arbiter.states()
  for activity, state in @seen {
    explanation = @arbiter.explain(activity)
    restraints = @model.restraints(activity.number)
    expect state == @model.state(activity.number) and state == explanation.state
    expect (states.get(activity) else :ended) == state
    expect explanation.restraints.map(it => (it.by.number, it.how)) == restraints
    expect restrainers_named_in("{explanation}") == restraints.map(it => it.0)
  }
}

// The numbers of the activities that a sentence names after its subject.
fn restrainers_named_in(sentence: Str) -> List<Int> {
  parts = sentence.split('#').list()
  parts[2..]
    .map(part => part[..part.skip(0, digits)].to_int() else panic("a # with no number"))
    .sorted()
}

test "it agrees with the model under any table" (cells: Cells, steps: List<Step>) {
  set_time_limit(120s)
  compare(cells, steps)
}

// Generated values lean toward short runs, which seldom build up a queue or a pile of restraints.
// So the tests below draw their own steps, each from a different mix.
fn compare_long_run(seed: u64, length: Size, draw_step: fn(edit random.Rng) -> Step) {
  var rng = random.new(seed), cells: Cells = [[:share; 4]; 4]
  for edit row in cells {
    for edit cell in row { cell = Effect.all[rng.below(Effect.all.size)] }
  }

  compare(cells, List.filled_by(length, _ => draw_step(edit rng)))
}

fn draw_request(edit rng: random.Rng) -> Request {
  Request { kind: rng.below(4), urgency: rng.below(4) - 1 }
}

fn draw_delay(edit rng: random.Rng) -> Delay { rng.below(8) - 1 }
fn draw_pick(edit rng: random.Rng) -> u8 { u8(rng.below(256)) }

test "it agrees with the model on long runs" (seed: u64) {
  compare_long_run(seed, 40, rng => match rng.below(5) {
    0..=2 => :begin(Request { kind: rng.below(4) })
    else => :end(draw_pick(edit rng))
  })
}

test "it agrees with the model on long runs with urgencies" (seed: u64) {
  compare_long_run(seed, 40, rng => match rng.below(5) {
    0..=2 => :begin(draw_request(edit rng))
    else => :end(draw_pick(edit rng))
  })
}

test "it agrees with the model on long runs with urgencies and deadlines" (seed: u64) {
  compare_long_run(seed, 60, rng => match rng.below(8) {
    0..=2 => :begin(Request { ..draw_request(edit rng), delay: draw_delay(edit rng) })
    3 | 4 => :begin(draw_request(edit rng))
    5 => :tell_time(draw_delay(edit rng))
    else => :end(draw_pick(edit rng))
  })
}

test "it agrees with the model on long runs with replacements" (seed: u64) {
  set_time_limit(120s)
  compare_long_run(seed, 50, rng => {
    delay: Delay? = if rng.below(2) == 0 { draw_delay(edit rng) } else { none }
    match rng.below(10) {
      0..=3 => :begin(Request { ..draw_request(edit rng), delay })
      4..=7 => :replace(draw_pick(edit rng), Request { ..draw_request(edit rng), delay })
      8 => :tell_time(draw_delay(edit rng))
      else => :end(draw_pick(edit rng))
    }
  })
}
