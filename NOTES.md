# Notes

## Open questions about the spec
None.

## Rules that must always hold
1. A refused newcomer changes nothing for anyone else.
2. An activity returns to full strength only when every activity restraining it has gone, in whatever order they end. Then it does return. One that it's only behind stops restraining it on becoming a holder, and then the table decides.
3. Two kinds declared exclusive are never active together, not even partway through carrying out the changes.
4. Nothing waits once all that it was waiting for has gone, and all that it was behind has stopped waiting.
5. If I carry out the changes that I'm given, every activity is in the state that the package says it's in.
6. An explanation names everything that's restraining an activity, including those that it's behind, and nothing else. So does the sentence that it prints as.
7. An activity only ends if I end or replace it, if one that takes its turn has an `end` cell for it, or if it has to wait and its deadline has come.
8. An arbiter uses no number twice, and what has ended stays ended. So a late `end` does nothing.
9. Nothing is suspended or ended by a less urgent activity.
10. While an activity waits, nothing less urgent that its cell would wait for or be refused by gets a turn.
11. A waiting activity never starts, or goes on waiting, once its deadline has come.
12. Waiting activities never block each other in a circle: when there are no holders, nothing waits.
13. A call's time grows at most with the square of the number of current activities, even if all their kinds and urgencies differ.
14. Nothing flickers: an activity that's in the same state before and after a replacement gets no change.
15. A replacement is all or nothing: either the old activity has ended and the successor has a number, or nothing has changed.
16. If README.md allows my kinds and my table, the package's own promises never stop my release.

## Other rules
### The table
- A table that lets two exclusive kinds be active together is rejected when the arbiter is made.
- A dimmed activity is active, so exclusive kinds may not dim each other.
- A suspended activity is still a holder. Newcomers dim, suspend, end, wait for and are refused by it, and it goes on restraining others until it has gone. A waiting activity isn't a holder.
- Besides the spec's five effects, a cell can say `refuse`, or `start_dimmed`, which dims the newcomer itself.
- Only a newcomer is refused, and only by holders. A waiting activity that meets a holder that would refuse it goes on waiting until that holder has gone too.

### Waiting and urgency
- An urgency is any whole number, and 0 if it's not given. Higher is more urgent.
- Waiting activities take their turns most urgent first, then oldest first, passing over any that still has to wait.
- An activity whose cell would suspend or end a more urgent holder waits for that holder instead. Urgency never gets anything past a wait or a refusal.
- An activity, new or waiting, waits behind each more urgent waiting activity whose cell for it says wait or refuse, for as long as that one waits. Equal urgency puts nothing behind.
- An activity may wait for ever, unless urgency or a deadline prevents it, even if all that keeps it waiting is a chain of replacements. A newcomer that no holder stops, and that's behind nothing, goes ahead of the queue.
- An old request may end a newer one, unless urgency or a deadline prevents it. A waiting activity does what the table says to the holders that are there when its turn comes, and a newcomer's `end` cell doesn't reach waiting activities.

### Deadlines
- The time is a whole number in the caller's unit, and starts at 0. Telling an earlier time changes nothing, so a clock that runs below 0 has to be shifted.
- A deadline has come once the time is at or past it. Telling the time ends all waiting activities whose deadlines have come, together, and only then do any that this sets free take their turns.
- A deadline never ends a holder, even a suspended one, and the next deadline is the earliest among waiting activities alone.
- A newcomer whose deadline has already come starts if it needn't wait. Otherwise it gets a number, goes from new to ended, and affects nobody. A refusal comes before either.

### Replacing
- The old activity ends, in whatever state it is, and however urgent. If it had already ended, the call is just a beginning.
- The successor gets the next number, and inherits no urgency, deadline, restraint or place in the queue.
- It's a newcomer to the activities that are left, so the old one can't refuse it or keep it waiting. If no holder stops it and it's behind nothing, it takes its turn straight away, ahead of the queue. Then waiting activities take their turns as usual.
- A successor waits behind a more urgent waiting activity whose cell for it says wait or refuse, and then has no head start on the queue.
- An older request may end a successor in the call that began it.
- A successor that can't take its turn straight away joins the queue, or goes from new to ended if its deadline has come, even if the turns that follow in that call would have set it free. The old activity still ends.
- If another holder refuses the successor, the call fails as beginning does, and the old activity goes on. The refusal never names the old activity.

### Numbers and changes
- A refused newcomer doesn't use up a number.
- A call reports only where each activity ends up. So a waiting activity can go straight to suspended or ended, and so can a newcomer, if it sets free a waiting activity that then suspends or ends it.
- An arbiter needn't recognize another's activities. Two speakers' `music #1` can be equal, and then giving one to the wrong `end` or `replace` stops the other's music.
- An arbiter may be copied. The copy goes on to use the same numbers, so after going back to one, a late `end` or `replace` can stop a new activity.
