# Reviews

## 2027-01-08, at 71723cf (after `replace` was added)
**No bug found.**

### What I tried
- The ticket's eight cases, README.md's examples and slow/importer.sh.
- A model of my own that stores each restraint, against 10,000 drawn tables and 583,000 calls, a third of them `replace`. They had many ties, late and repeated calls, kinds such as "#1" and "and", and the least and greatest Int as urgency, deadline and time. Every list of changes, state, sentence, refusal, conflict and next deadline agreed, and no exclusive pair was active between two changes.
- Kinds that are optionals, Bools, tuples, records, trees, empty text and a megabyte of text. Three million replacements in a row ran at a steady speed, in under 14 MB.
- One `replace` that releases a queue of different kinds, under 150 drawn tables. The slowest took 20 ms with 1,000 waiting, and the slow ones took three to five times as long with 2,000. The benchmark gives about README.md's times.
- Importers that say `must only panic explicitly`, that run `stet prove deps`, that rely on a claim and never replace, and that rely on `replace` with a table that's data. All passed.
- Four slips in the code and two false laws, put in a copy. The prover refused all six.

### For the owner to decide
These follow the rules in NOTES.md, so I don't count them as bugs. Each uses the ticket's table.

1. **Should a successor wait behind a more urgent waiting activity?** This is NOTES.md's open question, and it costs more than that says. One urgent waiting activity brings back both of the ticket's complaints. Giving the successor as much urgency avoids it.
   - Begin music #1, call #2, speech #3 and speech #4 (urgency 5), and replace #2 with a call. The first call ends, the second only waits, and the music comes back dimmed. Ending #4 then gives "speech #3: waiting -> ended", so that direction is never heard. By the ticket's rule 3 alone, the call would start and both would go on waiting.
   - Begin speech #1, #2, #3 and #4 (urgency 5), and replace #1 with its second half, #5. They're spoken in the order #4, #2, #3, #5. So the whole queue comes between the halves, and not just the warning. If the warning has to go first, should the successor be next?
   - Begin toast #1 and dialog #2 (urgency 1), and replace #1 with a toast (deadline 0). It gives "toast #3: new -> ended", though with no deadline that toast starts in the same call.
2. **Should an older request end a successor in the call that began it?** Begin call #1 and music #2, which waits, and replace #1 with music. It gives "music #3: new -> ended" and "music #2: waiting -> full", so the music that was just chosen never plays.
3. **Do the limits that you accepted earlier stand for `replace` too?**
   - Given another arbiter's `music #1`, or an activity from before going back to a copy, it ends the wrong activity without warning, as `end` does.
   - A chain of replacements keeps an equally urgent activity waiting for ever, though no two holders overlap.

### Also noticed
- README.md's times are for a table that's code. With Text kinds and `look_up(_, _, cells)`, beginning 1,000 activities that share took 32 s in all, and one more call 85 ms. That's still square, but about 35 times the benchmark's average. With 100, a call takes 1 ms.
- `stet prove --thorough demo/main.stet` leaves seven claims unproved, though the project as a whole is proved. The demo by itself didn't prove before `replace` either, and no importer that I tried met this.
