# Notes

## Rules that must always hold
1. A refused newcomer changes nothing for anyone else. A replacement is all or nothing: either the old activity has ended and the successor has a number, or nothing has changed.
2. An activity returns to full strength only when every activity restraining it has gone, in whatever order they end. Then it does return.
3. Two kinds declared exclusive are never active together, not even partway through carrying out the changes.
4. While an activity waits, nothing less urgent that its cell would wait for or be refused by gets a turn. Those are *behind* it. It stops restraining them in that way on becoming a holder, and then the table decides.
5. Nothing waits once all that it was waiting for has gone, and all that it was behind has stopped waiting. Waiting activities never block each other in a circle, so when there are no holders, nothing waits.
6. Nothing is suspended or ended by a less urgent activity.
7. An activity only ends if I end or replace it, if one that takes its turn has an `end` cell for it, or if it has to wait and its deadline has come. A waiting activity never starts, or goes on waiting, once its deadline has come.
8. If I carry out the changes that I'm given, every activity is in the state that the package says it's in. Nothing flickers: an activity that's in the same state before and after a replacement gets no change.
9. An explanation names everything that's restraining an activity, including those that it's behind, and nothing else. So does the sentence that it prints as.
10. An arbiter uses no number twice, and what has ended stays ended. So a late `end` does nothing.
11. A call's time grows at most with the square of the number of current activities, even if all their kinds and urgencies differ.
12. If README.md allows my kinds and my table, the package's own promises never stop my release.

## Other rules
These are the rules that neither SPEC.md nor README.md gives.

- Only a newcomer is refused, and only by holders. A waiting activity that meets a holder that would refuse it goes on waiting until that holder has gone too.
- A refused newcomer doesn't use up a number, and it's refused even if its deadline has come. One that's ended at once because its deadline has come does get a number, and affects nobody.
- A newcomer's `end` cell doesn't reach waiting activities. So an old request may end a newer one when its turn comes, unless urgency or a deadline prevents it.
- Whether a successor has to wait is decided before any waiting activity takes its turn. So one whose deadline has come goes from new to ended even if the turns that follow in that call would have set it free.
- A call reports only where each activity ends up. So a waiting activity can go straight to suspended or ended, and so can a newcomer, if it sets free a waiting activity that then suspends or ends it.
