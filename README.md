# viterbi

This Stet package picks one candidate for each position of a sequence, at the lowest total cost, by
the Viterbi algorithm. It's for problems where neighbouring choices affect each other, such as
snapping location fixes to roads or turning syllables into words. You bring the candidate type and
two functions. One prices a candidate. The other prices a transition from a candidate to one at the
next position, or returns `none` to forbid it.

## Finding the cheapest sequence
Add the package to your project with `stet add PATH/TO/THIS/FOLDER me/viterbi`. Each example on this
page is a whole program, followed by what it prints. Save one as src/main.stet, and run it with
`stet run src/main.stet`. They pick the notes of a tune, which may move up to five steps at a time.

```stet
import me/viterbi

fn price(note: Int) -> Int { note }
fn leap(a: Int, b: Int) -> Int? { if (b - a).abs() <= 5 { 2 * (b - a).abs() } else { none } }

fn main() {
  positions: List<List<Int>> = [[1, 8], [9], [5, 9]]
  path = viterbi.best(positions, price, leap)
  Console.print("the best is {path.choices}, which costs {path.cost}")
  for other in viterbi.ranked(positions, 5, price, leap) {
    Console.print("{other.choices} costs {other.cost}")
  }
}
```
```text
the best is [8, 9, 9], which costs 28
[8, 9, 9] costs 28
[8, 9, 5] costs 32
```

`best(positions, candidate_cost, transition_cost)` returns the cheapest `Path { choices, cost }`.
`ranked` also takes a `count`, and returns up to that many different paths, cheapest first. Its
candidates need `==`. Prices are Ints, and may be negative. Totals are i128s, and can't overflow.

A sequence is *allowed* if it makes no forbidden transition. If no allowed sequence reaches some
position, such as an empty one, the call fails with `Unreachable { position }`, counted from 0.

For larger examples, demo/keyboard.stet turns sounds into ranked sentences, and demo/roads.stet
snaps fixes to roads as they arrive. Run one in this folder, as in `stet run demo/roads.stet`.

## Streams
A stream takes positions one at a time, and gives you each choice as soon as no later position can
change it. The rest of this page uses four terms for that.

- A **surviving path** is the cheapest path to one of the newest position's candidates. There's one
  for each candidate that can be reached, and the final answer will go on from one of them.
- A choice is **agreed** once every surviving path makes it.
- A choice is **emitted** when a call returns it to you as final. It's never taken back.
- A position is **pending** until its choice is emitted.

```stet
import me/viterbi { Decoder }

fn price(note: Int) -> Int { note }
fn leap(a: Int, b: Int) -> Int? { if (b - a).abs() <= 5 { 2 * (b - a).abs() } else { none } }

fn main() {
  positions: List<List<Int>> = [[1, 8], [9], [5, 9]]
  var decoder = Decoder<Int>.new()
  for candidates in positions {
    emitted = decoder.push(candidates, price, leap)
    Console.print("emitted {emitted}, with {decoder.pending()} pending")
  }

  ending = decoder.flush()
  Console.print("the rest is {ending.choices}, and it all costs {ending.total_cost}")
}
```
```text
emitted [], with 1 pending
emitted [8, 9], with 0 pending
emitted [], with 1 pending
the rest is [9], and it all costs 28
```

| Call | What it does |
|-|-|
| `Decoder<Candidate>.new()` | Starts a stream. Its candidates own their data, so use Text and not Str. |
| `push(candidates, candidate_cost, transition_cost)` | Adds a position, and emits the choices that are now agreed, oldest first. Each push takes its own functions, so they can use the latest observation. |
| `pending()` | Counts the pending positions. |
| `flush()` | Returns `Ending { choices, total_cost }`, with the remaining choices and the whole sequence's cost, and starts a new sequence. |
| `guess()` | Returns what a flush would give now, and changes nothing. |
| `drop_newest()` | Removes the newest position if it can. See [Backspace](#backspace). |

A push that no allowed sequence reaches is refused with `Unreachable`, which counts the positions
that were accepted since the last flush and haven't been dropped. The stream is left as it was, so
you can skip that position. **But skipping may never recover,** since every later position may be
refused too. So after a few refusals, flush, keep the choices that the flush returns, and push the
refused position again, unless it's empty, as the next example does. The transition across that
break is neither priced nor checked, and each sequence has its own cost.

## Deciding early
The surviving paths may disagree for ever, so a `Decoder`'s delay and memory have no limit. A
`LimitedDecoder` never leaves more positions pending than its limit. If it has to, it *forces* the
oldest one to the guess's choice, and the sequence goes on from there.

**An early choice may be wrong.** It may make the total dearer than `best`'s, or leave a later
position unreachable that a `Decoder` would have accepted.

```stet
import me/viterbi { LimitedDecoder, Unreachable }

fn price(note: Int) -> Int { note }
fn leap(a: Int, b: Int) -> Int? { if (b - a).abs() <= 5 { 2 * (b - a).abs() } else { none } }

fn main() {
  var live = LimitedDecoder<Int>.new(1), skipped = 0
  notes: List<List<Int>> = [[1, 8], [2, 9], [12], [13], [], [14], [15]]
  for candidates in notes {
    if candidates.is_empty() { continue }  // Even a new sequence would refuse it.

    pushed = live.push(candidates, price, leap) catch Unreachable(_) {
      if skipped < 2 {
        Console.print("skipped")  // 12 and 13 are too far from 2, though they could follow 9.
        skipped += 1
        continue
      }

      // Skipping may never recover, so end this sequence and start a new one here.
      ending = live.flush()
      Console.print("{ending.choices} costs {ending.total_cost}")
      live.push(candidates, price, leap)
    }

    Console.print("emitted {pushed.choices}, forced: {pushed.forced}")
    skipped = 0
  }

  ending = live.flush()
  Console.print("{ending.choices} costs {ending.total_cost}")
}
```
```text
emitted [], forced: false
emitted [1, 2], forced: true
skipped
skipped
[] costs 5
emitted [14], forced: false
emitted [15], forced: false
[] costs 31
```

A `LimitedDecoder` has a `Decoder`'s `pending`, `guess`, `flush` and `drop_newest`, and these calls.

| Call | What it does |
|-|-|
| `LimitedDecoder<Candidate>.new(limit)` | Starts a stream with a limit of 0 or more, which lasts across flushes. A huge one reserves no memory. |
| `push(candidates, candidate_cost, transition_cost)` | Emits what is agreed. If too many are still pending, it forces the oldest, and emits that and whatever has become agreed. Returns `Pushed { choices, forced }`. |
| `settle(count)` | Emits the `count` oldest pending choices as the guess has them, or all if there are fewer, and then whatever has become agreed. |
| `pick(position, place)` | Rules out that position's other candidates, and emits whatever is then agreed, which includes everything up to the pick. The position is counted as in `Unreachable`, and the place in its list from 0. |

- **A large limit can be far slower than none.** A push that forces takes time in proportion to the
  limit, since it redoes the work of every pending position, and on some inputs every push forces.
  On one of those, 100,000 pushes took 0.15 s with a limit of 10 and 10 s with a limit of 1,000,
  against 0.06 s with a limit that was never reached.
- **A backlog is best settled in one call,** since each settle or pick redoes that work too. With
  10,000 pending, one `settle(10_000)` took 7 ms, and calling `settle(1)` until none was left took
  about 6 s.
- **Only the allowed sequences that keep every emitted choice count,** for agreement, the guess,
  refusals and the flush. All of those do, even one that had lost to a path that is now ruled out.
- **A pick may fail with a `PickRefusal`,** and then changes nothing. It's `:not_pending`,
  `:not_in_list`, or `:unreachable` if no sequence that counts runs through that candidate to the
  newest position.

## Backspace
`drop_newest()` removes the newest position of either kind of stream, which goes on exactly as if
that position had never been pushed. Dropping again removes the one before. A drop emits nothing and
prices nothing, and passes over a push that was refused or failed.

**A backspace is often refused,** because a drop never takes back an emitted choice. With random
prices and nothing forbidden, a drop straight after a push was refused 72% of the time with 2
candidates a position, and 32% with 20. So a keyboard should keep its input, and be ready to discard
what was emitted and push the input again into a new stream.

```stet
import me/viterbi { Decoder }

fn price(note: Int) -> Int { note }
fn leap(a: Int, b: Int) -> Int? { if (b - a).abs() <= 5 { 2 * (b - a).abs() } else { none } }

fn main() {
  var typed: List<List<Int>> = [[1, 8], [9, 10], [9, 15]]
  var decoder = Decoder<Int>.new(), emitted = List<Int>()
  for candidates in typed { emitted += decoder.push(candidates, price, leap) }

  for _ in 0..2 {  // The typist presses backspace twice.
    _ = typed.pop()
    decoder.drop_newest() catch refusal {
      Console.print("starting again, since {refusal}")
      (decoder, emitted) = (Decoder.new(), [])
      for candidates in typed { emitted += decoder.push(candidates, price, leap) }
    }

    Console.print("emitted {emitted}, and the guess is {decoder.guess().choices}")
  }
}
```
```text
emitted [8], and the guess is [9]
starting again, since a choice that was emitted depends on the newest position
emitted [], and the guess is [1]
```

A refused drop changes nothing, and fails with a `DropRefusal`. That's `:no_position` if the
sequence is empty. It's `:relied_on` if the newest position's push emitted a choice, or if a settle
or a pick since then would have answered differently without it. The position may still be pending,
as it is above. With a limit of 0 every push emits, so nothing can be dropped.

## What's proved
`stet prove` checks these claims. rules.stet defines "allowed" and "cost", and proved.stet has the
laws about several calls.

- **`best`** picks one candidate from each position, makes no forbidden transition, and reports the
  true cost. No allowed sequence is cheaper. It and `ranked` fail with `Unreachable` only at the
  first position that no allowed sequence reaches, unless they're passing on one that your own
  function failed with.
- **`ranked`** gives at most `count` paths, which are allowed, truly costed, all different and
  cheapest first, starting with `best`'s. An allowed sequence is only left out if there are `count`
  paths and none of them is dearer.
- **A stream without a limit** gives `best`'s answer for the positions that it accepted, ties and
  cost included, as what it emitted followed by its guess or flush. It refuses a position exactly
  when no allowed sequence reaches it. Both hold wherever it ends, after refusals and flushes, and
  if each push has its own functions. It holds no choice back: while any is pending, two surviving
  paths pick different places in the oldest pending list. `pending()` counts the positions that are
  still waiting.
- **A stream with a limit** never has more pending than that, after any calls. What it emitted,
  followed by its guess or flush, is allowed and costs what it says, and no allowed sequence that
  keeps the emitted choices is cheaper. It refuses a position exactly when no such sequence reaches
  it. Until you settle or pick, or a `Decoder` would go over the limit, it answers each call just as
  that one does.
- **`settle`** starts with the guess's choices for the positions that you asked for, and **`pick`**
  emits your candidate at your position. A pick fails with `:not_pending` exactly when the position
  isn't pending, and otherwise with `:not_in_list` exactly when its list has no such place.
- **A drop** straight after an accepted push succeeds exactly when that push emitted nothing, and
  the stream is then just as it was before. If one succeeds after a settle or a pick, the stream and
  the emitted choices are just as if you had dropped first. It fails with `:no_position` exactly
  when the sequence is empty.
- **A push, a pick or a drop that's refused changes nothing,** and nor does a push whose pricing
  fails.
- **`best`, `ranked`, `push`, `guess`, `settle`, `pick`, `drop_newest` and `flush` end, and don't
  panic,** if your functions do the same and memory lasts. The exceptions are a negative `count` or
  `limit`, and over 2^56 positions between two flushes. `best` and `push` don't panic even if your
  functions have side effects and change their answers. `stet add` doesn't use these proofs, so it
  still counts 6 calls of `panic` and 39 unproved guards, which stay in a build as checks at run
  time.

**The proofs are for Int candidates,** with any pricing functions that have no side effects. The
answers are also proved for the types and functions in demo/ and test/large.stet. They aren't
checked again for your own types, so they say nothing of one whose `==` calls unlike candidates
equal, or a candidate unequal to itself. That a stream gives `best`'s answer, and that a ranking
starts with it, is proved for functions that can't fail. That a stream with a limit gives the
cheapest allowed sequence at its true cost, refuses the right positions and matches a `Decoder` also
needs them to be the same at every push. If yours differ, as in demo/roads.stet, those rules are
only tested.

## What's only tested
`stet test --scripts` runs the tests. The times and percentages on this page were measured by hand.

- **The order of ties** is compared with trying every sequence on small generated inputs, and with a
  second model on longer ones.
- **Early choices** are compared with both models, in tests/limited_model.tests. It checks that a
  forced choice is the guess's, that nothing else is emitted before it's agreed or held back after,
  that those before a pick are the cheapest way to it, and when a pick is `:unreachable`. It also
  checks that a drop after a settle or a pick is only refused if it has to be.
- **Your functions' failures** are passed on in tests, but the claims would let a call ignore one.
- **Rankings** are also tested with prices that change, with equal candidates that have different
  prices, and with NaN and the two zeros.
- **Time** is checked by counting the pricing calls and what a guess allocates. The programs in
  test/ also time awkward shapes of input, guesses, and inputs of up to 200,000 positions.
- **Memory** is measured by test/memory.sh, which fails if a row of the table takes over a quarter
  more. That a limited stream's memory doesn't grow with its length was only measured by hand.
- **Other candidates and functions,** such as floats, borrowed text and functions with side effects,
  are tried from a new project by test/importer.sh. It also runs every example on this page.
- **The roads demo** is given generated drives, to check that it finds the car again after refusals.

## Details
### Prices and ties
- A tie goes to the path whose last choice is listed first, then to the one whose choice before that
  is, and so on.
- To price by a float, scale and round it, as in `(-1000.0 * probability.ln()).round().to_int()`.
  That's none for a probability of 0, which forbids a transition. Leave such a candidate out of its
  list.
- Your functions may be closures that keep a cache or fail, and their failures are passed on. `best`
  and `push` ask for each price at most once, and a stream only uses them during their own push.
- `ranked` may ask for a price twice, and has to get the same answer. It panics at a change that
  would make its list wrong.
- A negative `limit` or `count` is your mistake, and panics.

### Time
- A position takes time in proportion to its number of candidates times that of the position before,
  averaged over a stream. A `LimitedDecoder` keeps the prices, which makes it a few times slower.
- A push that ends a long-lived path may go back over every pending position. A drop goes back only
  as far as the paths that it brings back, so retyping such a position takes that long each time.
- Forcing, settling or picking goes over the pending positions' pairs once more. A settle or a pick
  also makes up to two passes over their candidates, to see which positions can still be dropped.
- A guess goes over the newest position's candidates once, and copies each pending choice, with or
  without a limit. So guessing after every push takes the square of the length, for as long as
  nothing is emitted.
- Each further path from `ranked` takes about one pass over the candidates, on average, so listing
  all of a very wide position takes the square of its width.

### Memory
Allow this many bytes at the peak, adding up the columns. A pair is a candidate and one at the
position before. A `LimitedDecoder`'s memory depends on its limit and its lists' sizes, and not on
its length.

| For | A position | A candidate | A pair |
|-|-:|-:|-:|
| The first path from `ranked`, with your lists | 120 | 45 | 0 |
| Each further path | 200 | 70 | 0 |
| What's pending in a `LimitedDecoder` | 260 | 80 | 16 |
| Forcing, settling or picking, on top of that while it runs | 50 | 50 | 0 |

So for a million positions of two candidates, allow 340 MB more for a second path, or 484 MB to
leave them all pending. A further path often takes less, if it has much in common with earlier ones.
`ranked` also needs 70 bytes, just once, for each candidate of the last position. A stream holds up
to two positions more than its limit: the last that it emitted, and the one that's being pushed. The
figures are for candidates of 8 bytes, such as Ints, in an optimized 64-bit build. Add the rest of a
larger one's size, with any text that it owns, for each copy in a list or a path.

### Equal candidates
Equal candidates at one position are one choice to `ranked`, and a path goes through the cheapest
copy. Give the transitions into them the same prices. Otherwise the paths are still real, different
and in order, and start with the best, but one that needs another copy may be left out, or listed at
a dearer price.

Two candidates are the same exactly when they compare equal. NaN equals nothing, so with every price
0, the top three for `[NaN, NaN, 1.0]` are NaN, NaN and 1.0. But 0.0 equals -0.0, so
`[0.0, -0.0, 1.0]` gives just 0.0 and 1.0. To avoid both, use ids as candidates, or a type whose
`equals` compares the floats' `bits()`, as `Reading` does in tests/repeats.tests.
