# Reviews

## 2027-01-06, after the backspace ticket
**No bug found.**

Tried from a separate project that imports the package:
- 2.4 million generated pushes, drops, settles, picks and flushes on both kinds of stream, against a
  new model that keeps every sequence and replays the calls for a drop. Each push had its own prices.
  They included ties, the largest and smallest Ints, empty positions, failing prices, picks out of
  range and limits from 0 to the largest Int. Every answer, guess and number pending matched.
- `best` and `ranked` on 60,000 inputs with ties and repeated candidates, against every sequence.
- A million pushes of text and then a million drops (0.6 s), rankings of a million tied positions (8 s
  for 10 paths) and of a million tied paths (5 s), and 10,000 positions of 50 equal candidates.
- Five million rounds of pushing, dropping and settling with a limit of 10, in under 14 MB.
- Speed against the commit before the ticket. No difference stood out from the noise, of about 25%.

### For the owner to decide
README.md or NOTES.md names each of these gaps. Those likeliest to hurt a user come first.
1. **Backspace is often refused.** With README.md's `price` and `leap`, push [1, 8] and [9, 10]. The
   second emits 8, so a drop is `:relied_on`, though that position is still pending. With random prices
   below 100 and nothing forbidden, a drop straight after a push was refused 72% of the time with 2
   candidates a position, 45% with 5 and 32% with 20. So a keyboard still has to keep its input and be
   ready to push it all again, which the ticket wanted to end. Should a stream be able to hold back
   its last few choices, so that a drop of those positions works?
2. **A large limit can be far slower than none.** Push [A 1], and then [A 1, B 0] 100,000 times, where
   a letter follows itself for 0, A to B costs 1,000,000 and B to A is forbidden. Once the limit is
   reached, every push forces, and redoes all that's pending, as rule 6 allows. That took 0.15 s with
   a limit of 10, 10 s with 1,000 and 112 s with 10,000, against 0.06 s with one that's never reached.
3. **Retyping can cost the whole pending length for each key.** Where a letter can only follow itself,
   push [A, B, C] 100,000 times. Pushing [A, B] and dropping it then takes 11 ms each time, against
   0.08 ms with 1,000 pending.
4. **Listing all of a very wide position is slow.** `ranked` took 12 s to list one position of 100,000
   candidates, and 52 s for 200,000.
5. **`ranked` can leave out an alternative without warning,** under the condition in rule 3, which
   you've already accepted. Floats can meet it too. For [1.0, 2.0] and [0.0, -0.0], where only 1.0 to
   0.0 and 2.0 to -0.0 are allowed, it lists just the first of those two paths.

## 2027-01-06, a second look, where the first review didn't go
**No bug found.**

Tried from separate projects that import the package:
- 200,000 calls on streams with a limit, with up to 13 candidates a position and 68 positions pending,
  against a new model. They included 1,086 drops that succeeded after a settle or a pick. Every answer
  matched, and so did the prices that each push asked for.
- Eleven other candidate types, such as optionals, trees, Maps, large arrays and an empty record, for
  225,000 steps each. Streams were copied and restored along the way, and pricing failed part way
  through a call. Each type answered just as Ints do.
- A part of that run in development, release and JavaScript builds, which all gave the same answers.
- Three copies of one stream in three tasks at once, with pricing functions that wait.
- A million rounds of failed and refused calls on text, which took no more memory than 10,000.
- Candidates of 40 KB (about 0.1 s to stream a million pairs), and `ranked` with the largest Int as its
  count, which listed all of a million paths in 1 s.
- README.md's three examples, its way to price a probability, and both demos. The second example needs
  `LimitedDecoder` and `Unreachable` added to the import.

### For the owner to decide
Those likeliest to hurt a user come first.
1. **Skipping refused positions can lose the rest of the input.** With a limit of 1, where a letter can
   only follow itself, push [A 1, B 2] twice, which forces A, A. The next 1,000 pushes of [B 2] were all
   refused, and so was a drop. That follows rule 5. But README.md's example and the roads demo skip
   every refusal, so a caller who copies them gets nothing more. Should they flush after a few in a row?
2. **README.md's memory figures are about half the real ones for short lists.** Take a million positions
   of [A, B], where a letter can only follow itself. A second path from `ranked` took 110 bytes a
   candidate, where README.md says about 50, and asking for one with just [A] took 216. With all of the
   million pending, a `LimitedDecoder` took 370 MB, where README.md's figures give 184 MB.
3. **A nested decoding's `Unreachable` looks like the outer one's.** `best` on the one position [1, 2],
   where pricing 2 runs a decoding that's refused at its position 3, fails with position 3. README.md
   names this. The compiler refuses a `catch Unreachable` on that very call, but a caller further up
   gets the wrong position with no warning.
4. **Settling a backlog one choice at a time takes the square of its length.** With 10,000 positions
   pending of the input in the first review's item 2, calling `settle(1)` until none was left took
   5.8 s, against 7 ms for one `settle(10_000)`. Rule 6 allows it.
5. **A guess is slower with a limit, even one that's never reached.** Pushing [A, B] 10,000 times, where
   a letter can only follow itself, and guessing after each took 2 s, against a `Decoder`'s 0.5 s. After
   a first position of a million candidates, 2,000 of those took 2 s, against 0.03 s. README.md gives no
   time for a guess.
6. **A repeated candidate that holds NaN is ranked twice,** since it doesn't equal itself. With every
   price 0, the top two for [NaN, NaN, 1.0] are NaN and NaN, and 1.0 is left out.
