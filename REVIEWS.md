# Reviews

## 2027-01-06, after the backspace ticket
**No bug found.**

Tried from a separate project that imports the package:
- 2.4 million generated pushes, drops, settles, picks and flushes on both kinds of stream, against a
  new model that keeps every sequence and replays the calls for a drop. Each push had its own prices.
  They included ties, the largest and smallest Ints, empty positions, failing prices, picks out of
  range and limits from 0 to the largest Int. Every answer, guess and number pending matched.
- `best` and `ranked` on 60,000 inputs with ties and repeated candidates, against every sequence.
- A million pushes of text and then a million drops (0.6 s), rankings of a million tied positions (8 s
  for 10 paths) and of a million tied paths (5 s), and 10,000 positions of 50 equal candidates.
- Five million rounds of pushing, dropping and settling with a limit of 10, in under 14 MB.
- Speed against the commit before the ticket. No difference stood out from the noise, of about 25%.

### For the owner to decide
README.md or NOTES.md names each of these gaps. Those likeliest to hurt a user come first.
1. **Backspace is often refused.** With README.md's `price` and `leap`, push [1, 8] and [9, 10]. The
   second emits 8, so a drop is `:relied_on`, though that position is still pending. With random prices
   below 100 and nothing forbidden, a drop straight after a push was refused 72% of the time with 2
   candidates a position, 45% with 5 and 32% with 20. So a keyboard still has to keep its input and be
   ready to push it all again, which the ticket wanted to end. Should a stream be able to hold back
   its last few choices, so that a drop of those positions works?
2. **A large limit can be far slower than none.** Push [A 1], and then [A 1, B 0] 100,000 times, where
   a letter follows itself for 0, A to B costs 1,000,000 and B to A is forbidden. Once the limit is
   reached, every push forces, and redoes all that's pending, as rule 6 allows. That took 0.15 s with
   a limit of 10, 10 s with 1,000 and 112 s with 10,000, against 0.06 s with one that's never reached.
3. **Retyping can cost the whole pending length for each key.** Where a letter can only follow itself,
   push [A, B, C] 100,000 times. Pushing [A, B] and dropping it then takes 11 ms each time, against
   0.08 ms with 1,000 pending.
4. **Listing all of a very wide position is slow.** `ranked` took 12 s to list one position of 100,000
   candidates, and 52 s for 200,000.
5. **`ranked` can leave out an alternative without warning,** under the condition in rule 3, which
   you've already accepted. Floats can meet it too. For [1.0, 2.0] and [0.0, -0.0], where only 1.0 to
   0.0 and 2.0 to -0.0 are allowed, it lists just the first of those two paths.
