# viterbi

A Stet package that picks one candidate for each position of a sequence, at the lowest total cost,
by the Viterbi algorithm. You bring the candidate type and two functions: one prices a candidate,
and the other prices a transition between neighbours, or returns `none` to forbid it.

Add it to your project with `stet add PATH/TO/THIS/FOLDER me/viterbi`, and then:

```stet
import me/viterbi { Decoder }

fn price(note: Int) -> Int { note }

// A tune may move by up to five steps at a time.
fn leap(before: Int, after: Int) -> Int? {
  size = (after - before).abs()
  if size <= 5 { 2 * size } else { none }
}

fn main() {
  positions: List<List<Int>> = [[1, 8], [9], [5, 9]]

  path = viterbi.best(positions, price, leap)
  Console.print("{path.choices} costs {path.cost}")  // [8, 9, 9] costs 28

  for other in viterbi.ranked(positions, 5, price, leap) {
    Console.print("{other.choices} costs {other.cost}")  // That one, then [8, 9, 5] costs 32
  }

  var decoder = Decoder<Int>.new()
  for candidates in positions {
    Console.print("{decoder.push(candidates, price, leap)}")  // [], then [8, 9], then []
  }

  Console.print("{decoder.flush().choices}")  // [9]
}
```

demo/keyboard.stet turns sounds into ranked sentences and corrects a wrong one, and demo/roads.stet
snaps location fixes to roads as they arrive, with and without a limit. Build one with
`stet build demo/roads.stet -o tmp/roads`.

| Call | What it does |
|-|-|
| `best(positions, candidate_cost, transition_cost)` | Returns the cheapest `Path { choices, cost }`. |
| `ranked(positions, count, candidate_cost, transition_cost)` | Returns up to `count` different paths, cheapest first. Candidates need `==`. |
| `Decoder<Candidate>.new()` | Starts a stream. Its candidates own their data, so use Text and not Str. |
| `decoder.push(candidates, candidate_cost, transition_cost)` | Adds a position, and returns the choices that are now final, oldest first. |
| `decoder.drop_newest()` | Removes the newest position, as if it had never been pushed, unless an emitted choice depends on it. See [Backspace](#backspace). |
| `decoder.pending()` | Counts the positions that have no choice yet. |
| `decoder.guess()` | Returns what a flush would give now, and changes nothing. |
| `decoder.flush()` | Returns `Ending { choices, total_cost }`, with the remaining choices and the whole sequence's cost, and starts a new sequence. |

- **Prices are Ints,** and may be negative. Totals are i128s, so they're exact and can't overflow.
  Scale and round a float, as in `(-1000.0 * probability.ln()).round().to_int()`. That's none for a
  probability of 0, which forbids a transition. Leave such a candidate out of its list.
- **A tie** goes to the path whose last choice is listed first, then to the one whose choice before
  that is, and so on.
- **A position that no allowed sequence reaches,** such as an empty one, fails with
  `Unreachable { position }`, counted from 0. A decoder is left as it was, so you can skip that
  position.
- **Skipping may never recover,** with or without a limit, since every later position may be refused
  too. So after a few refusals, start again: flush, keep the choices that it returns, and push the
  refused position again, as in [Deciding early](#deciding-early). Always skip an empty position,
  which can't start a sequence. The transition across the break is neither priced nor checked, so it
  may be one that you forbid, and each sequence has its own cost.
- **The functions may be closures** that keep a cache or fail, and their failures are passed on.
  Each push takes its own, so they can use the latest observation. `ranked` may ask for a price
  twice, and has to get the same answer. It panics at a change that would make its list wrong.
- **Equal candidates** at one position are one choice to `ranked`, and a path goes through the
  cheapest copy. Give the transitions into them the same prices, or it may miss an alternative that
  needs another copy.
- **Two candidates are the same exactly when they compare equal.** NaN equals nothing, so `ranked`
  lists each copy of a candidate that holds one. With every price 0, the top three for
  `[NaN, NaN, 1.0]` are NaN, NaN and 1.0. But 0.0 equals -0.0, so `[0.0, -0.0, 1.0]` gives just 0.0 and
  1.0. To avoid both, use ids as candidates, or a type that compares the floats' bits:
  ```stet
  type Reading { value: F64 }

  Reading is Equal {
    fn equals(self, other: Reading) -> Bool { @value.bits() == other.value.bits() }
  }
  ```
- **Time** for a position is its number of candidates times that of the position before, averaged
  over a stream, and `best` and `push` price each pair at most once. One push may still go back over
  every pending position. Each further path from `ranked` takes about one pass over the candidates, on
  average, so listing all of a very wide position takes the square of its width.
- **A guess** goes over the newest position's candidates once, and copies each pending choice. It takes
  the same time with or without a limit, however wide the earlier positions are. Guessing after
  every push takes the square of the length, for as long as nothing is emitted.
- **Memory** for `ranked` can grow with each further path. See [Memory](#memory).
- **A `Decoder`'s delay and memory have no limit,** since the paths may disagree for ever. To set one,
  use a `LimitedDecoder`.

## Deciding early
A `LimitedDecoder` never leaves more positions pending than its limit. It makes a choice early if it
has to, and the sequence goes on from that choice.

**An early choice may be wrong, and may leave a later position unreachable** that a `Decoder` would
have accepted. It's never taken back, so the total may be dearer than `best`'s.

```stet
import me/viterbi { LimitedDecoder, Unreachable }

fn main() {
  var live = LimitedDecoder<Int>.new(1), skipped = 0
  notes: List<List<Int>> = [[1, 8], [2, 9], [12], [13], [], [14], [15]]
  for candidates in notes {
    if candidates.is_empty() { continue }  // Even a new sequence would refuse it.

    pushed = live.push(candidates, price, leap) catch Unreachable(_) {
      if skipped < 2 {
        Console.print("skipped")  // 12 and 13 are too far from 2, though they could follow 9
        skipped += 1
        continue
      }

      // Skipping may never recover, so end this sequence and start a new one here.
      ending = live.flush()
      Console.print("{ending.choices} costs {ending.total_cost}")  // [] costs 5
      live.push(candidates, price, leap)
    }

    // This prints [] false and [1, 2] true, and after the break, [14] false and [15] false.
    Console.print("{pushed.choices} {pushed.forced}")
    skipped = 0
  }

  ending = live.flush()
  Console.print("{ending.choices} costs {ending.total_cost}")  // [] costs 31
}
```

| Call | What it does |
|-|-|
| `LimitedDecoder<Candidate>.new(limit)` | Starts a stream with a limit of 0 or more, which lasts across flushes. A huge one reserves no memory. |
| `live.push(candidates, candidate_cost, transition_cost)` | Emits what is agreed. If too many are still pending, it forces the oldest to the guess's choice, and emits that and whatever has become agreed. Returns `Pushed { choices, forced }`. |
| `live.settle(count)` | Emits the `count` oldest pending choices as the guess has them, or all if there are fewer, and then whatever has become agreed. |
| `live.pick(position, place)` | Rules out that position's other candidates, and emits whatever is then agreed, which includes everything up to the pick. Positions are counted as in `Unreachable`, and places from 0. |
| `live.drop_newest()`, `live.pending()`, `live.guess()`, `live.flush()` | The same as a `Decoder`'s. |

- **Only the allowed sequences that keep every emitted choice count,** for agreement, the guess,
  refusals and the flush. All of those do, even one that had lost to a path that is now ruled out.
- **A pick may fail with a `PickRefusal`,** and then changes nothing. It's `:not_pending`,
  `:not_in_list`, or `:unreachable` if no sequence that counts runs through that candidate to the
  newest position. A negative `limit` or `count` is your mistake, and panics.
- **Your functions are only used during their own push,** at most once for each candidate and pair.
  The stream keeps the pending positions' prices, so its [memory](#memory) depends on its limit and
  its lists' sizes, and not on its length.
- **Forcing, settling or picking** goes over the pending positions' pairs once more. Other pushes
  have a `Decoder`'s bound, though keeping the prices makes them a few times slower.

## Backspace
`drop_newest()` removes the newest position of either kind of stream, which goes on exactly as if that
position had never been pushed. The next position takes its number, and dropping again removes the one
before. A drop emits nothing and prices nothing, and passes over a push that was refused or failed.

```stet
var typed = Decoder<Int>.new()
_ = typed.push([1, 8], price, leap)
_ = typed.push([2, 9], price, leap)
typed.drop_newest()
Console.print("{typed.guess().choices}")  // [1]

Console.print("{typed.push([9, 10], price, leap)}")  // [8]
typed.drop_newest() catch refusal {
  Console.print("{refusal}")  // a choice that was emitted depends on the newest position
}
```

**A drop never takes back an emitted choice.** It may fail with a `DropRefusal`, and then changes
nothing.

| Refusal | When |
|-|-|
| `:no_position` | No position has been accepted since the last flush, or all have been dropped. |
| `:relied_on` | The newest position's push emitted a choice, agreed or forced, or a settle or a pick since then would have answered differently without it. |

- **A position that's still pending may be relied on,** as above, where 8 was only emitted because of
  it. With a limit of 0 every push emits, so nothing can be dropped. To go further back, discard what
  was emitted and start a new stream.
- **Time.** A drop goes back over the pending positions' candidates once at most, and only as far as
  the paths that it brings back. A settle or a pick makes up to two passes over those candidates, to
  see which positions can still be dropped.

## Memory
Allow this many bytes at the peak, adding up the columns. A pair is a candidate and one at the
position before.

| For | A position | A candidate | A pair |
|-|-:|-:|-:|
| The first path from `ranked`, with your lists | 120 | 45 | 0 |
| Each further path | 200 | 70 | 0 |
| What's pending in a `LimitedDecoder` | 260 | 80 | 16 |
| Forcing, settling or picking, on top of that while it runs | 50 | 50 | 0 |

So for a million positions of two candidates, allow 340 MB more for a second path, or 484 MB to leave
them all pending.

- **A further path often takes less,** if it has much in common with earlier ones, or most transitions
  are forbidden. But 100 separate paths through 1,000 positions of 300 candidates do take 1.7 GB.
- **`ranked` also needs** 70 bytes, just once, for each candidate of the last position.
- **A stream holds up to two positions more than its limit:** the last that it emitted, and the one
  that's being pushed.
- **The figures are for candidates of 8 bytes,** such as Ints, in an optimized 64-bit build. Add the
  rest of a larger one's size, with any text that it owns, for each copy in a list or a path.

## What's proved
rules.stet defines "allowed" and "cost", and proved.stet has the laws about several calls.

**The answers**
- `best` picks one candidate from each position, makes no forbidden transition, and reports the true
  cost. No allowed sequence is cheaper.
- Each path from `ranked` is allowed and has its true cost too. They're all different, come cheapest
  first, and number at most `count`. An allowed sequence is only left out if there are `count` paths
  and none of them is dearer. The first is the very path that `best` gives.
- A call fails with `Unreachable` only at the first position that no allowed sequence reaches, unless
  it's passing on one that your own function failed with, as a nested decoding may.

**Streams without a limit**
- What a stream emits, followed by its guess or its flush, is exactly `best`'s answer, ties and cost
  included. That holds wherever the stream ends, so no emitted choice is ever wrong later.
- It also holds if each push has its own functions, if the decoder is reused after a flush, and if
  the stream goes on after refusals. The answer is then `best`'s for the accepted positions, and a
  position is refused exactly when no allowed sequence through those before it reaches it.
- A push that's refused, or whose pricing fails, leaves the decoder unchanged.
- No choice is held back: while any is pending, two surviving paths pick different places in the
  oldest pending position's list, though those may hold equal candidates. `pending()` is the number
  of positions accepted since the last flush, less those that were dropped or have had their choice
  emitted.

**Streams with a limit,** after any pushes, settles, picks, drops, flushes and refusals
- No more positions are pending than the limit.
- What was emitted, followed by the guess or the flush, is allowed and costs what it says. No allowed
  sequence that keeps the emitted choices is cheaper.
- A position is refused exactly when no such sequence reaches it. A push that's refused, or whose
  pricing fails, changes nothing, and nor does a refused pick.
- Until you settle or pick, or a `Decoder` would have more pending than the limit, nothing is forced,
  and each push, drop, guess, flush and `pending()` gives just what that `Decoder`'s does.
- What `settle` emits starts with the guess's choices for the positions that you asked for.
- What `pick` emits has your candidate at your position. It fails with `:not_pending` exactly when the
  position isn't pending, and otherwise with `:not_in_list` exactly when its list has no such place.

**Drops,** in either kind of stream, whatever was done to it before
- A drop straight after an accepted push succeeds exactly when that push emitted nothing. The stream
  is then just as it was before the push, and allows as many more drops as it did then.
- After a settle or a pick, a drop may be refused even though the push emitted nothing. If it
  succeeds, the stream and the emitted choices are just as if you had dropped first, and then settled
  or picked. That it's refused no more often than it has to be is only tested.
- A refused drop changes nothing. The reason is `:no_position` exactly when the sequence is empty.

**Panics**
- `best`, `ranked`, `push`, `guess`, `settle`, `pick`, `drop_newest` and `flush` end, and don't panic,
  if your functions do the same and memory lasts. The exceptions are a negative `count` or `limit`,
  and over 2^56 positions between two flushes.
- `best` and either `push` don't panic even if your functions have side effects and change their
  answers. `ranked` needs each candidate and transition to keep its price.
- `stet add` still counts 6 calls of `panic` and 39 unproved guards, since it doesn't use these
  proofs. They stay in a build as checks at run time.

**Where the proofs stop.** They're checked for Int candidates, with any pricing functions that have
no side effects, and the answers also for the types and functions in demo/ and test/large.stet. They
aren't checked again for your own types, so they say nothing of one whose `==` calls unlike
candidates equal, or a candidate unequal to itself. Some also assume more of your functions:
- That a stream gives `best`'s answer, and that a ranking starts with it, is proved for functions that
  can't fail.
- That a stream with a limit gives the cheapest allowed sequence at its true cost, refuses the right
  positions and matches a `Decoder` is proved for functions that can't fail and are the same at every
  push. If yours differ from push to push, as in demo/roads.stet, those rules are only tested.

## What's only tested
- **The order of ties.** It's compared with trying every sequence, on small generated inputs full of
  ties, forbidden transitions, repeated candidates and extreme prices. A second model, which carries
  whole sequences forward, checks rankings of up to 40 positions, and each push of streams of up to
  300.
- **Which choices are made early:** that a forced choice is the guess's, that nothing else is emitted
  before it's agreed or held back after, that those before a pick are the cheapest way to it, and when
  a pick is `:unreachable`. tests/limited_model.tests compares each call, ties included, with trying
  every sequence, and with the second model for 20 positions. tests/limited.tests gives each push its
  own functions.
- **That a drop after a settle or a pick is only refused if it has to be.** tests/limited_model.tests
  makes the same calls again without the position, and expects a refusal just if an answer changes.
- **That your functions' failures are passed on.** The claims would let a call ignore one.
- **Time.** Tests count the pricing calls of `best`, `ranked` and `push`. test/work.stet times them on
  awkward shapes, such as one wide position before a long disagreement, or one that's full of
  repeats, and fails if a step takes ten times as long as in a plain stream. test/large.stet runs up
  to 200,000 positions, 1,000 candidates a position and 100,000 alternatives, each in under a second,
  and 200,000 positions with a limit of 10. It also drops 1,999 of 2,000 positions, guessing each time.
- **The work of a guess.** tests/guess_work.tests counts what it allocates in generated streams, and
  test/guess.stet times it with and without a limit, and with and without a wide start.
- **Memory.** test/memory.sh measures each row of the table, with 1 to 129 candidates a position, and
  fails if one takes over a quarter more. That a limited stream's memory doesn't grow with its length
  was only measured by hand. With 8 candidates a position and a limit of 10, it's no more after 20
  million positions than after 200,000.
- **Equal candidates with different prices.** tests/repeats.tests compares their rankings with trying
  every sequence. It also ranks NaN and the two zeros.
- **Prices that change during a ranking.** tests/changed_prices.tests checks that `ranked` either
  panics, or is right for the prices as they were last given.
- **Other candidates and functions.** test/importer.sh uses the package from a new project, with
  floats, borrowed text and functions that have side effects.
- **Starting again after refusals.** demo/roads.tests checks on generated drives that the demo skips
  at most two fixes near a road before it accepts one. test/importer.sh runs the example of a limit.
