# Reviews

## 2027-01-08, at 71723cf (after `replace` was added)
**No bug found.**

### What I tried
- The ticket's eight cases, README.md's examples and slow/importer.sh.
- A model of my own that stores each restraint, against 10,000 drawn tables and 583,000 calls, a third of them `replace`. They had many ties, late and repeated calls, kinds such as "#1" and "and", and the least and greatest Int as urgency, deadline and time. Every list of changes, state, sentence, refusal, conflict and next deadline agreed, and no exclusive pair was active between two changes.
- Kinds that are optionals, Bools, tuples, records, trees, empty text and a megabyte of text. Three million replacements in a row ran at a steady speed, in under 14 MB.
- One `replace` that releases a queue of different kinds, under 150 drawn tables. The slowest took 20 ms with 1,000 waiting, and the slow ones took three to five times as long with 2,000. The benchmark gives about README.md's times.
- Importers that say `must only panic explicitly`, that run `stet prove deps`, that rely on a claim and never replace, and that rely on `replace` with a table that's data. All passed.
- Four slips in the code and two false laws, put in a copy. The prover refused all six.

### For the owner to decide
These follow the rules in NOTES.md, so I don't count them as bugs. Each uses the ticket's table.

1. **Should a successor wait behind a more urgent waiting activity?** This is NOTES.md's open question, and it costs more than that says. One urgent waiting activity brings back both of the ticket's complaints. Giving the successor as much urgency avoids it.
   - Begin music #1, call #2, speech #3 and speech #4 (urgency 5), and replace #2 with a call. The first call ends, the second only waits, and the music comes back dimmed. Ending #4 then gives "speech #3: waiting -> ended", so that direction is never heard. By the ticket's rule 3 alone, the call would start and both would go on waiting.
   - Begin speech #1, #2, #3 and #4 (urgency 5), and replace #1 with its second half, #5. They're spoken in the order #4, #2, #3, #5. So the whole queue comes between the halves, and not just the warning. If the warning has to go first, should the successor be next?
   - Begin toast #1 and dialog #2 (urgency 1), and replace #1 with a toast (deadline 0). It gives "toast #3: new -> ended", though with no deadline that toast starts in the same call.
2. **Should an older request end a successor in the call that began it?** Begin call #1 and music #2, which waits, and replace #1 with music. It gives "music #3: new -> ended" and "music #2: waiting -> full", so the music that was just chosen never plays.
3. **Do the limits that you accepted earlier stand for `replace` too?**
   - Given another arbiter's `music #1`, or an activity from before going back to a copy, it ends the wrong activity without warning, as `end` does.
   - A chain of replacements keeps an equally urgent activity waiting for ever, though no two holders overlap.

### Also noticed
- README.md's times are for a table that's code. With Text kinds and `look_up(_, _, cells)`, beginning 1,000 activities that share took 32 s in all, and one more call 85 ms. That's still square, but about 35 times the benchmark's average. With 100, a call takes 1 ms.
- `stet prove --thorough demo/main.stet` leaves seven claims unproved, though the project as a whole is proved. The demo by itself didn't prove before `replace` either, and no importer that I tried met this.

## 2027-01-08, at 9eb9efd (where the review above didn't look)
**One bug found.** It stops an importer's release, and gives no wrong answer at run time.

### Bug: a program whose kinds are numbers from 0 to a small limit can't rely on the claims
Add the package to a new tool as `local/interrupts`, and make this its src/main.stet.

```stet
import local/interrupts { Activity, Arbiter, Effect }

type Kind = Int where 0 <= it <= 5

fn effect(newcomer: Kind, holder: Kind) -> Effect {
  if newcomer > holder { :suspend } else { :wait }
}

fn stop(edit arbiter: Arbiter<Kind>, activity: Activity<Kind>) {
  claim arbiter.state(activity) == :ended

  _ = arbiter.end(activity)
}

fn main() {
  var arbiter = Arbiter<Kind>.new(effect)
  activity = arbiter.begin(1).activity
  stop(edit arbiter, activity)
  Console.print("{arbiter.state(activity)}")
}
```

- **The right answer:** `stet release` passes. README.md allows any type that can be a Map's key as a kind, and says that Stet proves a claim that you rely on "again for your kinds and your table". This table can't panic, and the claim is just what `end` claims.
- **What it did:** `stet release` failed after 30 s, and `stet prove --thorough` fails too. Both say "interrupts.stet:194: not proved: its proof doesn't get past `Arbiter.states`, and Stet can't say why", which is a line of the package. Stet adds that this may be a gap of its own.
- **How far it goes:** It also fails with an upper limit of 1, 3, 9 or 100. It passes with `1 <= it <= 3`, `Int`, `Size` or `u8`, without the claim, or with a `tested claim`. test/importer.sh's program fails with the type above too, at changes.stet:26 and roster.stet:143.

### What else I tried
- Every sort of build: a native release, a development build, JavaScript and Wasm. Each agreed with a model of my own on 90,000 calls under 1,500 tables, in every change and its order, sentence, refusal and next deadline. The kinds included "\_\_proto\_\_", "1" and "01", and two spellings of "é". Urgencies and times went past 2^53, to the least and greatest Int.
- `stet release` of the package, and of importers that rely on its claims. It passed for kinds that are records, lists, text with a `where` and variants that carry a ranged number, for the demo's table, and for a program that uses the law on exclusive kinds.
- 500 tasks sharing one arbiter through a port, each ending its activity twice. Never were two exclusive activities active, and nothing was left over.
- A table that panics partway through an `end`, called from JavaScript. The handle was closed, so the half-changed arbiter couldn't be used.

### For the owner to decide
README.md names both limits, so I don't count them as bugs.

1. **Should a program be able to rely on the claims if its table could panic?** README.md says that the proofs "take it" that the table returns, but such a program's release may fail instead, at lines inside the package. Tables that are loaded from a file are likely to be written this way.
   - The program above fails with `u8` kinds and the table `cells[newcomer][holder]`, where `cells` is a List of Lists.
   - test/importer.sh's program fails with Text kinds and `cells.get((newcomer, holder)) else panic("no cell")`. It passes with `else :share`.
2. **Should the time be allowed to start below 0?** Tell the time -100, begin a call, and begin speech that waits for it with deadline -50. It gives "speech #2: new -> ended", though by the caller's clock it had 50 left. So a caller that counts up to a start time loses such activities without warning.
