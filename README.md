# interrupts
Who may interrupt whom, when music, directions and calls compete for a speaker, or dialogs and banners for a screen. You give it a table of what each newcomer does about each current holder. As activities begin and end, it returns the state changes to carry out, and it can say why anything is dimmed, suspended or waiting. It only decides, and uses no clock, sound or screen itself.

Add it to a Stet program with `stet add PATH/TO/THIS/FOLDER local/interrupts`.

```stet
import local/interrupts { Arbiter, Effect }

type Sound = music | directions | call

table effect(newcomer: Sound, holder: Sound) -> Effect {
  :music      | :music      => :end
  :music      | :directions => :start_dimmed
  :music      | :call       => :wait
  :directions | :directions => :wait
  :directions | _           => :dim
  :call       | :music      => :suspend
  :call       | :directions => :share
  :call       | :call       => :refuse
}

fn main() {
  var speaker = Arbiter<Sound>.new(effect, exclusive: [(:call, :music)])
  music = speaker.begin(:music).activity

  call = speaker.begin(:call)
  for change in call.changes { Console.print("{change}") }
  // music #1: full -> suspended
  // call #2: new -> full

  _ = speaker.begin(:call) catch refused { Console.print("{refused}") }
  // call is refused by call #2

  Console.print("{speaker.explain(music)}")
  // music #1 is suspended by call #2

  for change in speaker.end(call.activity) { Console.print("{change}") }
  // call #2: full -> ended
  // music #1: suspended -> full
}
```

A real program puts each `change.activity` in the state `change.to`, in the order given, for every `begin` and `end`. An activity can be a Map's key, to find its player or its window. demo/main.stet is a longer example.

## The table
| Effect | What happens |
|-|-|
| `:share` | Neither affects the other. |
| `:dim` | The holder is dimmed until the newcomer has gone. |
| `:start_dimmed` | The newcomer is dimmed until the holder has gone. |
| `:suspend` | The holder is suspended until the newcomer has gone. |
| `:end` | The holder is ended. |
| `:wait` | The newcomer waits until the holder has gone, and affects nobody until then. |
| `:refuse` | The newcomer is refused, whatever its cells for other holders say. |

A holder is an activity that's at full strength, dimmed or suspended. Suspension outranks dimming. Waiting activities take their turns oldest first, passing over any that still has to wait. NOTES.md has the finer rules.

A kind can be of any type that can be a Map's key, such as Text or `dialog(priority)`. The table is any named function of two kinds, so one that you've loaded from a file can be passed as `look_up(_, _, cells)`. tests/kinds.tests shows both.

## The calls
| Call | What it does |
|-|-|
| `Arbiter<Kind>.new(effect, exclusive: pairs)` | Makes an arbiter for one speaker or screen. It fails with `Conflict` if the table lets the kinds of a pair share or dim each other. Pair a kind with itself to have only one active at a time. |
| `begin(kind)` | Returns the new `activity` and the `changes`, or fails with `Refused`, which names the holders that refused it. |
| `end(activity)` | Ends it, even if it's waiting, and returns the changes. There are none if it had already ended. |
| `state(activity)` | Returns `:full`, `:dimmed`, `:suspended`, `:waiting` or `:ended`. |
| `states()` | Returns the state of each activity that hasn't ended, oldest first. |
| `explain(activity)` | Returns its `state` and its `restraints`, each with `by` and `how`. It prints as a sentence. |

The changes include the activity's own. Each activity has at most one, and those that make room come first. Use an activity only with the arbiter that began it, since another can't tell it from one of its own.

The time for a `begin` or an `end` grows with the square of the number of current activities. In bench/main.stet the average is about 10 µs with up to 100 at once, under 1 ms with 1,000, and 5 ms with 3,000. One call that releases half of a queue takes about 4 ms with 1,000, and 30 ms with 3,000.

## What's proved
These hold for every table whose function doesn't panic or loop, and after any sequence of calls. `stet prove --list-claims` prints the claims themselves.

- **Refusal.** A newcomer is refused exactly when some holder's cell says so, and then nothing changes. The refusal names just those holders, each once, oldest first.
- **Who is left.** `begin` puts the newcomer at the back of the queue, and `end` removes just the activity that it's given. Then the oldest activity that has nothing to wait for takes its turn, until there's none. Each one ends just the holders for which its cell is `:end`, and is the newcomer to all the rest. Nothing else is ever ended.
- **Waiting.** An activity only waits while some holder's cell says to wait or refuse.
- **Coming back.** A restraint lasts until one of its two activities has gone. An activity that hasn't ended is at full strength exactly when nothing restrains it. If you end all that dim or suspend a holder, in any order, it's still there and at full strength, provided that no waiting activity has a cell that would dim, suspend or end it.
- **Exclusive kinds.** Two activities of exclusive kinds are never active (at full strength or dimmed) together, even partway through carrying out the changes in order. A table is rejected exactly when it would let such a pair share or dim, and the `Conflict` holds a cell that does.
- **Numbers.** An arbiter never gives two activities the same number. One that has ended stays ended, and ending it again changes nothing.
- **Changes.** They name just the activities whose state changed, each once, with the right states before and after. A caller that carries them all out has every activity in the state that the arbiter reports.
- **Explanations.** `restraints` has just the holders that are restraining the activity, each once, oldest first. It's empty only at full strength or after the end.
- **Sentences.** An explanation or a refusal prints the name of each holder that it has, and no other holder's.
- **No hang.** Every `begin` and `end` finishes.

### Where the proofs stop
- They're checked with Int as the type of kinds, and those on the calls are also checked with the demo's and the benchmark's types. The laws in laws.stet and proved.stet, which include those on exclusive kinds, are only for Int.
- If a claim of yours relies on one of them, Stet proves it again for your kinds and your table. test/importer.sh tries that on some of each call's claims, with kinds that are plain, are text or carry a value.
- They're about calls that return, and take it that your table and your kind's own `text` do.
- They're about one arbiter. A copy of it goes on to use the same numbers as the original.
- Nothing says that a waiting activity ever gets its turn, and overlapping holders can keep it waiting for ever.

## What's only tested
How a `Change` and a `Conflict` print, and the other rules for kinds that are text, are tested by examples. The work of releasing a long queue is tested against a limit, under generated tables (tests/crowds.tests). The times above are only measured.

The package is also compared with a plain model under generated tables (tests/model.tests), which shares nothing with the claims, in case one of those misstates a rule.

## What's checked at run time
Overflow of the two counters, which takes 2^63 activities. Every other guard is proved. So your program can say `must only panic explicitly`, but not `must not panic`.
