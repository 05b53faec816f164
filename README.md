# viterbi

A Stet package that picks one candidate for each position of a sequence, at the lowest total cost,
by the Viterbi algorithm. You bring the candidate type and two functions: one prices a candidate,
and the other prices a transition between neighbours, or returns `none` to forbid it.

Add it to your project with `stet add PATH/TO/THIS/FOLDER me/viterbi`, and then:

```stet
import me/viterbi { Decoder }

fn price(note: Int) -> Int { note }

// A tune may move by up to five steps at a time.
fn leap(before: Int, after: Int) -> Int? {
  size = (after - before).abs()
  if size <= 5 { 2 * size } else { none }
}

fn main() {
  positions: List<List<Int>> = [[1, 8], [9], [5, 9]]

  path = viterbi.best(positions, price, leap)
  Console.print("{path.choices} costs {path.cost}")  // [8, 9, 9] costs 28

  for other in viterbi.ranked(positions, 5, price, leap) {
    Console.print("{other.choices} costs {other.cost}")  // That one, then [8, 9, 5] costs 32
  }

  var decoder = Decoder<Int>.new()
  for candidates in positions {
    Console.print("{decoder.push(candidates, price, leap)}")  // [], then [8, 9], then []
  }

  Console.print("{decoder.flush().choices}")  // [9]
}
```

demo/keyboard.stet turns sounds into ranked sentences, and demo/roads.stet snaps location fixes to
roads as they arrive. Build one with `stet build demo/roads.stet -o tmp/roads`.

| Call | What it does |
|-|-|
| `best(positions, candidate_cost, transition_cost)` | Returns the cheapest `Path { choices, cost }`. |
| `ranked(positions, count, candidate_cost, transition_cost)` | Returns up to `count` different paths, cheapest first. Candidates need `==`. |
| `Decoder<Candidate>.new()` | Starts a stream. Its candidates own their data, so use Text and not Str. |
| `decoder.push(candidates, candidate_cost, transition_cost)` | Adds a position, and returns the choices that are now final, oldest first. |
| `decoder.pending()` | Counts the positions that have no choice yet. |
| `decoder.flush()` | Returns `Ending { choices, total_cost }`, with the remaining choices and the whole sequence's cost, and starts a new sequence. |

- **Prices are Ints,** and may be negative. Totals are i128s, so they're exact and can't overflow.
  Scale and round a float, as in `(-1000.0 * probability.ln()).round().to_int()`.
- **A tie** goes to the path whose last choice is listed first, then to the one whose choice before
  that is, and so on.
- **A position that no allowed sequence reaches,** such as an empty one, fails with
  `Unreachable { position }`, counted from 0. A decoder is left as it was, so you can skip that
  position, or flush and push it again to start a new sequence.
- **The functions may be closures** that keep a cache or fail, and their failures are passed on.
  Each push takes its own, so they can use the latest observation. Within one call of `ranked`, equal
  candidates have to get the same prices every time.
- **Time** for a position is its number of candidates times that of the position before, averaged
  over a stream, and `best` and `push` price each pair at most once. Each further path from `ranked`
  takes about one pass over the candidates, unless many of them are repeats.
- **A stream's delay and memory have no limit,** since the paths may disagree for ever. To set one,
  flush when `pending()` gets too large. The next position then starts afresh, and the transition
  into it is neither priced nor forbidden.

## What's proved
- `best` picks one candidate from each position, makes no forbidden transition, and reports the true
  cost. No allowed sequence is cheaper.
- If `best` or a stream fails with `Unreachable`, that is the first position that no allowed
  sequence reaches.
- What a stream emits, followed by its flush, is exactly `best`'s answer, ties and cost included. That
  holds wherever the stream ends, so no emitted choice is ever wrong later (proved.stet).
- A push that's refused, or whose pricing fails, leaves the decoder unchanged.

The proofs are checked for Int candidates with any pricing functions that have no side effects, and
cover the calls that don't panic. rules.stet defines "allowed" and "cost".

## What's only tested
These are compared with trying every sequence, on small generated inputs full of ties, forbidden
transitions, repeated candidates and extreme prices:
- everything about `ranked`: its paths are distinct, in order, and the cheapest that there are;
- that a stream emits each choice as soon as the surviving paths agree, and what `pending()` returns;
- the order of ties, and that nothing panics.

test/large.stet runs up to 200,000 positions, 1,000 candidates a position and 100,000 alternatives,
and a stream whose paths never agree. It prints the times, which are each under a second.
