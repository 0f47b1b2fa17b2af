# interrupts
This package decides who may interrupt whom, when music, directions and calls compete for a speaker, or dialogs and banners for a screen. You tell it when each *activity*, such as one song or one call, begins and ends. It tells you which to start, dim, suspend, resume or stop, and it can say why any of them is being held back. It only decides, and uses no clock, sound or screen itself.

You give it the rules as a table. An activity that's beginning is a *newcomer*. One that has started and hasn't ended is a *holder*, whether it's at full strength, dimmed or suspended. The table says what each kind of newcomer does about each kind of holder.

## A first program
Add the package to a Stet program with `stet add PATH/TO/THIS/FOLDER local/interrupts`. Then make one `Arbiter` for each speaker or screen. The comments in these examples show what they print.

```stet
import local/interrupts { Arbiter, Effect }

type Sound = music | directions | call

table effect(newcomer: Sound, holder: Sound) -> Effect {
  :music      | :music      => :end
  :music      | :directions => :start_dimmed
  :music      | :call       => :wait
  :directions | :directions => :wait
  :directions | _           => :dim
  :call       | :music      => :suspend
  :call       | :directions => :share
  :call       | :call       => :refuse
}

fn main() {
  var speaker = Arbiter<Sound>.new(effect, exclusive: [(:call, :music)])
  music = speaker.begin(:music).activity

  call = speaker.begin(:call)
  for change in call.changes { Console.print("{change}") }
  // music #1: full -> suspended
  // call #2: new -> full

  _ = speaker.begin(:call) catch refused { Console.print("{refused}") }
  // call is refused by call #2

  Console.print("{speaker.explain(music)}")
  // music #1 is suspended by call #2

  for change in speaker.end(call.activity) { Console.print("{change}") }
  // call #2: full -> ended
  // music #1: suspended -> full
}
```

Each call that changes anything returns a list of changes. A real program puts each `change.activity` in the state `change.to`, in the order given. An activity can be a Map's key, so you can use it to find its player or its window. demo/main.stet is a longer example.

## The table
The table is any named function that takes the newcomer's kind and the holder's kind, and returns an `Effect`. Its answer for two kinds is their *cell*. A kind can be of any type that can be a Map's key, such as Text or `dialog(priority)`.

| Effect | What happens |
|-|-|
| `:share` | Neither affects the other. |
| `:dim` | The holder is dimmed until the newcomer has gone. |
| `:start_dimmed` | The newcomer is dimmed until the holder has gone. |
| `:suspend` | The holder is suspended until the newcomer has gone. |
| `:end` | The holder is ended. |
| `:wait` | The newcomer waits until the holder has gone, and affects nobody until then. |
| `:refuse` | The newcomer is refused, whatever its cells for other holders say. |

A suspended activity is still a holder, so newcomers' cells apply to it and it goes on restraining others. If an activity is both dimmed and suspended, its state is suspended. It returns to full strength when all that restrain it have gone.

A waiting activity isn't a holder. Waiting activities form a queue, and take their *turns* most urgent first and then oldest first, passing over any that still has to wait. On its turn, an activity does what its cells say to the holders that are there then. A newcomer that has no reason to wait goes ahead of the queue.

An activity is *active* when it's at full strength or dimmed. Two kinds that you declare `exclusive` are never active together. NOTES.md has a few finer rules.

## The calls
| Call | What it does |
|-|-|
| `Arbiter<Kind>.new(effect, exclusive: pairs)` | Makes an arbiter for one speaker or screen. It fails with `Conflict` if the table lets the kinds of a pair share or dim each other. Pair a kind with itself to have only one active at a time. |
| `begin(kind, urgency: 0, deadline: none)` | Returns the new `activity` and the `changes`, or fails with `Refused`, which names the holders that refused it. |
| `end(activity)` | Ends it, even if it's waiting, and returns the changes. There are none if it had already ended. |
| `replace(activity, kind, urgency: 0, deadline: none)` | Ends it, even if it's waiting, and begins a successor. Returns the new `activity` and one list of `changes`. If another holder refuses the successor, it fails with `Refused` and the old activity goes on. If that had already ended, this is just `begin`. |
| `tell_time(now)` | Ends all the waiting activities whose deadlines have come, only then lets any that this sets free take their turns, and returns the changes. The time is an Int in a unit of your choice, and telling an earlier one changes nothing. |
| `next_deadline()` | Returns the earliest deadline among waiting activities, or none. |
| `state(activity)` | Returns `:full`, `:dimmed`, `:suspended`, `:waiting` or `:ended`. |
| `states()` | Returns the state of each activity that hasn't ended, oldest first. |
| `explain(activity)` | Returns its `state` and its `restraints`, each with `by` and `how`. That's `:dims`, `:suspends` or `:keeps_waiting` for a holder, and `:keeps_behind` for a waiting activity that it's behind. It prints as a sentence. |

The changes include the activity's own. Each activity has at most one, and those that make room come first.

## Urgency and deadlines
An activity can begin with an `urgency`, which is any Int and 0 if you don't give one. Higher is more urgent. It can also have a `deadline`, which is the time at which it's no longer worth waiting.

```stet
import local/interrupts { Arbiter, Change, Effect }

type Sound = speech | call

table effect(newcomer: Sound, holder: Sound) -> Effect {
  :speech | _       => :wait
  :call   | :speech => :end
  :call   | :call   => :refuse
}

fn carry_out(changes: [Change<Sound>]) {
  for change in changes { Console.print("{change}") }
}

fn main() {
  var speaker = Arbiter<Sound>.new(effect)
  carry_out(speaker.tell_time(100))
  call = speaker.begin(:call)
  turn_left = speaker.begin(:speech, deadline: 110)
  traffic = speaker.begin(:speech)
  warning = speaker.begin(:speech, urgency: 5)
  for begun in [call, turn_left, traffic, warning] { carry_out(begun.changes) }
  // call #1: new -> full
  // speech #2: new -> waiting
  // speech #3: new -> waiting
  // speech #4: new -> waiting

  Console.print("{speaker.explain(traffic.activity)}")
  // speech #3 is waiting for call #1, and behind speech #4

  if speaker.next_deadline() is some(time) { Console.print("set the timer for {time}") }
  // set the timer for 110

  carry_out(speaker.tell_time(110))
  // speech #2: waiting -> ended

  carry_out(speaker.tell_time(130))
  carry_out(speaker.end(call.activity))
  // call #1: full -> ended
  // speech #4: waiting -> full
}
```

**Tell the time before you begin, end or replace anything,** and carry out the changes. The arbiter knows only the latest time that it was told, so otherwise it could start something that's already stale. After each call, set one timer for `next_deadline()`, and tell the time when that fires.

- An activity waits for a more urgent holder that its cell would suspend or end. It can still dim one. Urgency never gets anything past a `:wait` or a `:refuse`.
- An activity waits *behind* each more urgent waiting activity whose cell for it says `:wait` or `:refuse`, for as long as that one waits. So new toasts can't keep a more urgent dialog waiting. Equal urgency puts nothing behind.
- A deadline has come once the time is at or past it. It only limits waiting, and never ends a holder, even a suspended one.
- A newcomer whose deadline has already come starts if it needn't wait, and otherwise goes from new to ended.

## Replacing an activity
If you end one call and then begin another, the music comes back in between, and waiting speech starts only to be cut off. `replace` does both at once: it ends the old activity, in whatever state it is and however urgent, and begins a *successor*.

```stet
import local/interrupts { Arbiter, Effect }

type Sound = music | speech | call

table effect(newcomer: Sound, holder: Sound) -> Effect {
  :speech | :music  => :dim
  :call   | :music  => :suspend
  :call   | :speech => :end
  :call   | :call   => :refuse
  _       | _       => :wait
}

fn main() {
  var speaker = Arbiter<Sound>.new(effect, exclusive: [(:call, :music)])
  music = speaker.begin(:music).activity
  first_call = speaker.begin(:call).activity
  turn_left = speaker.begin(:speech).activity

  second_call = speaker.replace(first_call, :call)
  for change in second_call.changes { Console.print("{change}") }
  // call #2: full -> ended
  // call #4: new -> full

  for activity in [music, turn_left] { Console.print("{speaker.explain(activity)}") }
  // music #1 is suspended by call #4
  // speech #3 is waiting for call #4

  for change in speaker.end(second_call.activity) { Console.print("{change}") }
  // call #4: full -> ended
  // music #1: suspended -> dimmed
  // speech #3: waiting -> full
}
```

- The successor gets the next number, and inherits no urgency, deadline, restraint or place in the queue.
- The old activity can't refuse it or keep it waiting. If no other holder stops it, it takes its turn straight away, ahead of the queue, and then waiting activities take theirs.
- **But it still waits behind a more urgent waiting activity** whose cell for it says `:wait` or `:refuse`. It then has no head start on the rest of the queue. So an urgent warning can come between the halves of an announcement, and so can all the ordinary speech that was waiting, unless you make the second half as urgent as the warning.
- A successor that can't take its turn straight away joins the queue, or goes from new to ended if its deadline has come. The old activity still ends.
- An older request that the call sets free may end the successor, which then goes from new to ended.

## Loading a table from a file
Since the table is a function, it can look in cells that you've loaded. Reject bad input as you load it, and say what a missing cell means, so that the table [can't panic](#limits).

```stet
import local/interrupts { Arbiter, Effect }

type Cells = Map<(Text, Text), Effect>
type BadLine { line: Text }

fn load(contents: Str) -> Cells {
  var cells = Cells()
  for line in contents.lines() {
    [newcomer, holder, word] = line.words().list() else fail BadLine { line }
    cells[(newcomer, holder)] = Effect.from_name(word) else fail BadLine { line }
  }

  cells
}

fn look_up(newcomer: Text, holder: Text, cells: Cells) -> Effect {
  cells.get((newcomer, holder)) else :share
}

fn main() {
  cells = load("dialog banner dim\ndialog dialog wait")
  var screen = Arbiter<Text>.new(look_up(_, _, cells))
  banner = screen.begin("banner").activity
  _ = screen.begin("dialog")
  Console.print("{screen.explain(banner)}")
  // banner #1 is dimmed by dialog #2
}
```

For a list of rows, write `rows.get(newcomer)?.get(holder) else :share`.

## Limits
- **Use an activity only with the arbiter that began it.** One speaker's `music #1` can equal another's, so giving it to the wrong `end` or `replace` stops the other's music. For the same reason, two arbiters' activities can't be keys of one Map, so keep a Map for each arbiter.
- **A copy of an arbiter goes on to use the same numbers as the original.** So after you go back to a copy, a late `end` or `replace` can stop a new activity.
- **An activity may wait for ever.** Unless urgency or a deadline prevents it, overlapping holders or a chain of replacements can keep it from ever getting its turn.
- **The time starts at 0, so shift a clock that runs below 0,** and its deadlines with it. Otherwise a negative time is ignored, and a deadline of 0 or less has already come, so an activity that has to wait is ended at once.
- **To rely on what's proved, a table must have an answer for every two kinds,** whatever cells it's given. If it could panic, as it does with `else panic("no cell")` or `rows[newcomer][holder]` on lists, a program with a claim that relies on the package's may fail its release, even at a line inside the package.

## Speed
The time for a call grows at most with the square of the number of current activities, even if all their kinds and urgencies differ. It also depends on how fast your table answers.

**With a written table** and kinds that are a variant's cases, as in bench/main.stet, the average is about 10 µs with up to 100 at once, under 1 ms with 1,000, and 5 ms with 3,000. One `end` or `replace` that releases half of a queue takes about 6 ms with 1,000, and 60 ms with 3,000. One in which half lapse and set free the rest takes about 2 ms and 20 ms.

**With a loaded table** like the one under "Loading a table from a file", which has text kinds and a Map, calls are much slower. Beginning 1,000 activities that share takes about 9 s in all, where the benchmark's written table takes 0.7 s, and one more call then takes about 25 ms. With 100, it's 15 ms in all, and 0.5 ms for one more.

## What's proved
These hold for every table and after any sequence of calls, within the bounds that "Where the proofs stop" gives. `stet prove --list-claims` prints the claims themselves.

- **Refusal.** A newcomer is refused exactly when some holder's cell says so, and then nothing changes. The refusal names just those holders, each once, oldest first. An activity that's being replaced doesn't count.
- **Beginning.** A newcomer that isn't refused takes its turn at once if it needn't wait. Otherwise it joins the queue, or ends if its deadline has come.
- **Turns.** Before a call returns, each waiting activity that no longer has to wait takes its turn, one at a time, most urgent first and then oldest first. On its turn, an activity does what its cells say to the holders that are there then.
- **Ending.** An activity ends just when you end or replace it, when it has to wait and its deadline has come, or when it's a holder and one that takes its turn has an `:end` cell for it.
- **Replacing.** It's all or nothing: either the old activity has ended and the successor has the next number, or nothing has changed. Nothing flickers: an activity that's in the same state before and after gets no change.
- **Successors.** A successor takes its turn ahead of the queue, unless it has to wait for another holder or behind a more urgent waiting activity. Then it joins the queue as the newest, or ends if its deadline has come. So a `replace` that succeeds may not start it. Even after its turn, a waiting activity can suspend or end it in the same call.
- **Waiting.** An activity waits only while its cell for some holder says `:wait` or `:refuse`, while it would suspend or end a more urgent holder, or while it's behind a more urgent waiting activity. When there are no holders, nothing waits.
- **Urgency.** Nothing is suspended or ended by a less urgent activity, though you can replace it with one. While an activity waits, nothing less urgent that its cell would wait for or be refused by gets a turn.
- **Deadlines.** A waiting activity never starts, or goes on waiting, once the arbiter has been told a time at or past its deadline. Only `tell_time` moves the time, and an earlier one changes nothing. `next_deadline` is the earliest among waiting activities, and is none only if none of them has one.
- **Coming back.** An activity that hasn't ended is at full strength exactly when nothing restrains it. A holder goes on restraining it until one of the two has ended, and one that it's behind does so until that one stops waiting. If you end all that dim or suspend it, in any order, it returns to full strength, provided that no waiting activity would dim, suspend or end it.
- **Exclusive kinds.** Two activities of exclusive kinds are never active (at full strength or dimmed) together, even partway through carrying out the changes in order. A table is rejected exactly when it would let such a pair share or dim, and the `Conflict` holds a cell that does.
- **Numbers.** An arbiter never gives two activities the same number. One that has ended stays ended, and ending it again changes nothing.
- **Changes.** They name just the activities whose state changed, each once, with the right states before and after. A caller that carries them all out has every activity in the state that the arbiter reports.
- **Explanations.** `restraints` has just the holders that are restraining the activity and the waiting ones that it's behind, each once, oldest first. It's empty only at full strength or after the end.
- **Sentences.** An explanation or a refusal prints the name of each activity that it lists, and of no other but its subject.
- **No hang.** Every `begin`, `end`, `replace` and `tell_time` finishes, as long as your table does.

### Where the proofs stop
- All of them are proved with Int as the type of kinds, and some also with the demo's and the benchmark's types. The code is the same for every type.
- If a claim of yours relies on one of them, Stet proves it again for your kinds and your table. That this succeeds, for a table that can't panic, is only tested.
- They're about calls that return, so they say nothing of one in which your table or your kind's own `text` panics or loops.
- They don't lift any of the [limits](#limits) above.

## What's only tested
Examples test how a `Change` and a `Conflict` print, that kinds can be text, and that a copy of an arbiter is independent of the original. The work of releasing a long queue is tested against a limit, under generated tables and urgencies (tests/crowds.tests). test/readme.sh runs the four examples on this page. The times above are only measured.

The other scripts in test/ release programs that rely on some of each call's claims, or on the laws about exclusive kinds. Their kinds are plain, text or numbers in a range, and their tables are written, in rows or in a Map. slow/importer.sh, which you have to run by hand, does so for two dozen sorts of kind and table.

The package is also compared with a plain model under generated tables (tests/model.tests), which shares nothing with the claims, in case one of those misstates a rule. The same runs test that replacing an activity that has ended returns just what `begin` would.

## What's checked at run time
The two counters, of numbers and of turns, are checked for overflow, which takes 2^63 activities. Every other guard is proved. So your program can say `must only panic explicitly`, but not `must not panic`.
