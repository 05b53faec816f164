# Notes

## Open questions
None.

## Rules that must always hold
1. My answer picks one of my candidates at each position, makes no forbidden transition, and costs
   what it says it does. A stream's answer is what it emitted, followed by the guess or the flush.
2. No other sequence is cheaper than my answer. In a stream with a limit, only the sequences that keep
   every emitted choice count, here and in rule 5.
3. My ranked alternatives are all different and come cheapest first. None that is left out is
   cheaper than one that is listed, provided that the transitions into equal candidates at a position
   have the same prices.
4. A streamed choice is never taken back, even by a drop. Without a limit, a stream's answer is exactly
   the batch answer, even when there are ties.
5. A position is refused exactly when no allowed sequence reaches it, and a refusal changes nothing.
6. The work for a position is, on average, the product of its candidate count and the one before
   it, however long the paths have disagreed. Forcing, settling, picking or dropping may also redo the
   pending positions' work once.
7. With or without a limit, the work of my guess depends only on the pending choices and the newest
   position's number of candidates.
8. After every call, no more positions are pending than my limit.
9. Until something is forced, settled or picked, a stream with a limit answers exactly as one without.
10. The memory of a stream with a limit depends on that limit and its lists' sizes, and never on its
    length. A huge limit reserves none.
11. After a drop, my stream answers exactly as if that position had never been pushed. A push or a pick
    that was refused isn't tried again, even if only that position stood in its way.
12. A drop is refused exactly when the sequence has no position, or an emitted choice depends on the
    newest one: its push emitted something, or a settle or a pick since then would have answered
    differently without it. That's judged call by call, so if a push emits A and a pick then emits B,
    the drop is refused, even if the pick alone would have emitted both. A refused drop changes nothing.
13. The roads demo skips the first two refused fixes that have a road nearby, since the last accepted
    fix. At the third it prints the sequence's remaining choices and cost, and starts a new one with
    that fix. A fix with no road nearby is always skipped, and leaves the count alone.

## Other rules
- An input with no positions has one path, which is empty and costs 0. Flushing a new decoder gives
  the same, and so does its guess.
- `ranked` refuses an unreachable position even when `count` is 0.
- If a price's second answer changes the cheapest path into a candidate, or its cost, `ranked` panics.
  Otherwise it uses the second answer.
- A candidate that no allowed path reaches isn't priced, and nor are the transitions out of it. With a
  limit, that goes by the paths that count when the push begins.
- A stream tells candidates apart by their place in the list. So if a position lists one twice, the
  paths through the two copies disagree, and the choice waits until one of them ends. Forcing,
  settling or picking one copy rules out the other.
- A pick is checked for its position, then its place, and then for a sequence through it, and is
  refused for the first of those that's wrong. A negative position or place is refused, and doesn't
  panic.
