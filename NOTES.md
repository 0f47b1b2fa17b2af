# Notes

## Open questions about the spec
SPEC.md doesn't settle these. Each has the answer that the package gives today.

- **What if the table lets two exclusive kinds be active together?** The table is rejected when the arbiter is made. Overriding the cell would mean guessing who gives way.
- **Is a dimmed activity "active"?** Yes, since it can still be heard or seen. So exclusive kinds may not dim each other.
- **Is a suspended activity still a "current holder"?** Yes. Newcomers dim, suspend, end, wait for and are refused by it, and it goes on restraining others until it has gone. A waiting activity isn't a holder.
- **What if a waiting activity meets a holder that would refuse it?** It goes on waiting until that holder has gone too. Only a newcomer is ever refused.
- **What happens to music that begins during spoken directions?** None of the spec's five effects dims the newcomer itself, so the table has another, `start_dimmed`. It also has `refuse`, which the spec implies and doesn't list.
- **May an activity wait for ever?** Yes. Nothing waits for a waiting activity, so a newcomer that no holder stops goes ahead of the queue, and overlapping chimes can keep a call waiting. The alternative is to queue a newcomer that would prolong an older wait, though its own cells say to share.
- **May an old request end a newer one?** Yes. A waiting activity does what the table says to the holders that are there when its turn comes, even to those that began after it. The alternative is for a newcomer's `end` cell to end waiting activities too, which it doesn't today.
- **Should an arbiter recognize another's activities?** It can't. Two speakers' `music #1` are equal, so giving one to the wrong `end` stops the other's music. The alternative is for the caller to name each arbiter, and for each activity to carry that name.
- **May an arbiter be copied?** Yes, so a call can be tried without making it. But the copy goes on to use the same numbers, so after going back to one, a late `end` can stop a new activity. The alternative is a `unique type`, which forbids both.

## Rules that must always hold
1. A refused newcomer changes nothing for anyone else.
2. An activity returns to full strength only when every activity restraining it has gone, in whatever order they end. Then it does return.
3. Two kinds declared exclusive are never active together, not even partway through carrying out the changes.
4. Nothing waits once all that it was waiting for has gone.
5. If I carry out the changes that I'm given, every activity is in the state that the package says it's in.
6. An explanation names everything that's restraining an activity, and nothing else. So does the sentence that it prints as.
7. An activity only ends if I end it, or if one that takes its turn has an `end` cell for it.
8. An arbiter uses no number twice, and what has ended stays ended. So a late `end` does nothing.

## Other rules
- A refused newcomer doesn't use up a number.
- A call reports only where each activity ends up. So a waiting activity can go straight to suspended or ended, and so can a newcomer, if it sets free a waiting activity that then suspends or ends it.
