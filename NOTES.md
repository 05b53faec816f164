# Notes

## Open questions
None.

## Rules that must always hold
1. My answer picks one of my candidates at each position, makes no forbidden transition, and costs
   what it says it does.
2. No other sequence is cheaper than my answer. A stream with a limit has rule 8 instead.
3. My ranked alternatives are all different and come cheapest first. None that is left out is
   cheaper than one that is listed, provided that the transitions into equal candidates at a position
   have the same prices.
4. A streamed choice is never taken back, even by a drop. Without a limit, what was emitted, followed
   by the guess or the flush, is exactly the batch answer, even when there are ties.
5. A position is refused exactly when no allowed sequence reaches it, and a refusal changes nothing.
   In a stream with a limit, only the sequences that keep every emitted choice count.
6. The work for a position is, on average, the product of its candidate count and the one before
   it, however long the paths have disagreed. Forcing, settling, picking or dropping may also redo the
   pending positions' work once.
7. After every call, no more positions are pending than my limit.
8. With a limit, what was emitted, followed by the guess or the flush, makes no forbidden transition,
   costs what it says, and is the cheapest sequence that keeps the emitted choices.
9. Until something is forced, settled or picked, a stream with a limit answers exactly as one without.
10. The memory of a stream with a limit depends on that limit and its lists' sizes, and never on its
    length. A huge limit reserves none.
11. After a drop, my stream answers exactly as if that position had never been pushed.
12. A drop is refused exactly when the sequence has no position, or an emitted choice depends on the
    newest one: its push emitted something, or a settle or a pick since then would have answered
    differently without it. A refused drop changes nothing.
13. In the roads demo, at most two fixes with a road nearby are skipped before one is accepted.
14. With or without a limit, the work of my guess depends only on the pending choices and the newest
    position's number of candidates.

## Other rules
- An input with no positions has one path, which is empty and costs 0. Flushing a new decoder gives
  the same, and so does its guess.
- `ranked` refuses an unreachable position even when `count` is 0. A negative `count`, limit or number
  to settle is the caller's mistake, and panics.
- To `ranked`, two candidates are the same exactly when they compare equal, and alternatives that only
  differ in which of those they pick are one. So two NaNs are different, and 0.0 and -0.0 are the same.
- If the transitions into equal candidates have different prices, `ranked` goes on from the cheapest
  copy. Its paths are still real, different and in order, and start with the best, but it may leave
  out one that needs another copy, or list it at a dearer price.
- `ranked` asks for no price more than twice. If the second answer changes the cheapest path into a
  candidate, or its cost, `ranked` panics. Otherwise it uses the second answer.
- `ranked` may keep memory for every candidate on each further path.
- A surviving path is the cheapest one to a reachable candidate of the newest position.
- The bound on work is an average. A push that ends a long-lived path may go back over all that's
  pending, even if it emits nothing. Dropping that position brings the path back, so the next push may
  do so again.
- A stream's `Unreachable` and `pick` count only the positions that were accepted since the last flush,
  and haven't been dropped.
- A candidate that no allowed path reaches isn't priced, and nor are the transitions out of it. With a
  limit, that goes by the paths that count when the push begins.
- A stream tells candidates apart by their place in the list. So if a position lists one twice, the
  paths through the two copies disagree, and the choice waits until one of them ends. Forcing,
  settling or picking one copy rules out the other.
- A push first emits what is agreed. Only if too many are still pending does it force the oldest to
  the guess's choice. A push that's refused, or whose pricing fails, forces nothing.
- A sequence that keeps the emitted choices counts even if it had lost to one that is now ruled out.
- A pick is checked for its position, then its place, and then for a sequence through it, and is
  refused for the first of those that's wrong. A negative position or place is refused, and doesn't
  panic.
- A drop never undoes an emitted choice, so it may be refused while its position is still pending. A
  stream with a limit of 0 can never drop.
- Whether an emitted choice depends on the newest position is judged call by call. If a push emits A
  and a pick then emits B, the drop is refused, even if the pick alone would have emitted both. Settling
  makes an extra pass over the pending positions to judge this.
- A drop doesn't try a refused push or pick again, even if only the dropped position stood in its way.
- The roads demo counts the refused fixes that have a road nearby, since the last accepted fix. It
  skips the first two. At the third it prints the sequence's remaining choices and cost, and starts a
  new one with that fix. A fix with no road nearby is always skipped, and leaves the count alone.
