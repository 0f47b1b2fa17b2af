// Times crowds that are far larger than any speaker or screen should have.

import interrupts { Arbiter, Effect }

type Kind = shares | stacks | queues | follows | blocks | lingers(Int) | trails(Int)

table effect(newcomer: Kind, holder: Kind) -> Effect {
  :stacks     | :stacks                          => :suspend
  :queues     | :queues                          => :wait
  :follows    | :blocks                          => :wait
  :lingers(_) | :blocks or :stacks or :trails(_) => :wait
  _           | _                                => :share
}

// Begins `count` activities of one kind behind a `blocks`, and then ends them all, oldest first.
fn crowd(kind: Kind, count: Size) {
  started = Clock.monotonic()
  var arbiter = Arbiter<Kind>.new(effect)
  _ = arbiter.begin(:blocks)
  for _ in 0..count { _ = arbiter.begin(kind) }
  for activity in arbiter.states().keys() { _ = arbiter.end(activity) }
  Console.print("{count} {kind}: {(Clock.monotonic() - started) / (2 * count + 2)} a call")
}

// Times the one call that releases half of a queue, past an older half that has to go on waiting.
// Each of the older half is of a different kind, which is the slower case.
fn release(count: Size) {
  var arbiter = Arbiter<Kind>.new(effect)
  blocker = arbiter.begin(:blocks).activity
  for at in 0..count {
    _ = arbiter.begin(if at < count / 2 { :lingers(at) } else { :follows })
  }

  _ = arbiter.begin(:stacks)

  var other = copy arbiter
  var started = Clock.monotonic()
  changes = arbiter.end(blocker)
  Console.print("one call with {changes.size} changes: {Clock.monotonic() - started}")

  started = Clock.monotonic()
  begun = other.replace(blocker, :shares)
  Console.print("one replacement with {begun.changes.size} changes: {Clock.monotonic() - started}")
}

// Times the one call in which half of a queue lapses, and sets free the other half that was behind
// it. Every kind and every urgency is different, and the newest is the most urgent.
fn lapse(count: Size) {
  var arbiter = Arbiter<Kind>.new(effect)
  _ = arbiter.begin(:stacks)
  for at in 0..count / 2 {
    _ = arbiter.begin(:lingers(at), urgency: count + at, deadline: 1)
  }

  for at in 0..count / 2 { _ = arbiter.begin(:trails(at), urgency: at) }

  started = Clock.monotonic()
  changes = arbiter.tell_time(arbiter.next_deadline() else return)
  Console.print("one deadline with {changes.size} changes: {Clock.monotonic() - started}")
}

fn look_up(newcomer: Text, holder: Text, cells: Map<(Text, Text), Effect>) -> Effect {
  cells.get((newcomer, holder)) else :share
}

// Compares the written table with a loaded one, which is asked just as often but answers slowly.
fn compare_tables(count: Size) {
  var cells = Map<(Text, Text), Effect>()
  cells[("dialog", "banner")] = :dim
  fill(effect, Kind.shares, count, "written")
  fill<Text>(look_up(_, _, cells), "banner", count, "loaded") catch _ { panic("banners share") }
}

// Times beginning `count` activities that share, and then one more.
fn fill<K: Key + Copy + Owned>(take cells: fn(K, K) -> Effect, kind: K, count: Size, sort: Str) {
  var arbiter = Arbiter<K>.new(cells)
  started = Clock.monotonic()
  for _ in 0..count { _ = arbiter.begin(kind) }
  filled = Clock.monotonic()
  _ = arbiter.begin(kind)
  one_more = Clock.monotonic() - filled
  Console.print("beginning {count} with a {sort} table: {filled - started}, one more: {one_more}")
}

fn main() -> u8 {
  [argument] = Env.args() else return usage()
  count = Size.of(argument.to_int() else return usage()) else return usage()
  for kind in [Kind.shares, Kind.stacks, Kind.queues, Kind.follows] { crowd(kind, count) }
  release(count)
  lapse(count)
  compare_tables(count)
  0
}

fn usage() -> u8 {
  Log.line("usage: bench COUNT")
  2
}
