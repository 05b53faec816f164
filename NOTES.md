# Notes

## Open questions
- **Are two alternatives distinct if they only differ in which copy of a repeated candidate they
  pick?** We say no, since a user would see the same suggestion twice. So ranking needs `==` on
  candidates, and counts equal candidates at one position as one.
- **What if the transitions into two equal candidates have different prices?** `ranked` goes on from
  whichever copy is cheapest, so its paths are still real, different and in order, and start with the
  best. But it may leave out one that needs the other copy, or list it at a dearer price, against
  rule 3. The alternative is to count every copy as a candidate of its own, and show repeats.
- **What is a surviving path?** We take it to be the cheapest path to each reachable candidate of
  the newest position. Any of those may still win, since the decoder can't know the later prices.
- **Does "the product of neighbouring candidate counts at each step" bind every single push?** We
  take it as an average. A push that ends a long-lived path goes back over all that's pending, even
  if it emits nothing: 60 ms for a million positions. Avoiding that needs a tree of just the places
  where the paths branch.

## Rules that must always hold
1. My answer picks one of my candidates at each position, makes no forbidden transition, and costs
   what it says it does.
2. No other sequence is cheaper than my answer.
3. My ranked alternatives are all different and come cheapest first, and none that is left out is
   cheaper than one that is listed.
4. A streamed choice is never taken back: what was emitted, followed by the flush, is exactly the
   batch answer, even when there are ties.
5. A position is refused exactly when no allowed sequence reaches it, and a refusal changes nothing.
6. The work for a position is, on average, the product of its candidate count and the one before
   it, however long the paths have disagreed.

## Other rules
- An input with no positions has one path, which is empty and costs 0. Flushing a new decoder gives
  the same.
- `ranked` refuses an unreachable position even when `count` is 0. A negative `count` is the caller's
  mistake, and panics.
- A stream's `Unreachable` counts only the positions that were accepted since the last flush.
- A candidate that no allowed path reaches isn't priced, and nor are the transitions out of it.
- A stream tells candidates apart by their place in the list. So if a position lists one twice, the
  paths through the two copies disagree, and the choice waits until one of them ends.
- `ranked` asks for no price more than twice. If the second answer changes the cheapest path into a
  candidate, or its cost, `ranked` panics. Otherwise it uses the second answer.
