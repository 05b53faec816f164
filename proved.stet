// Laws that are stated on functions which call the package. Users can't import this file.
import ./priced { Priced }
import ./ranking
import ./rules { cost_of, is_allowed, is_first_unreachable }
import ./trellis { Cell, Column }
import ./viterbi { Decoder, DropRefusal, Ending, LimitedDecoder, Path, Pushed, Unreachable }
import ./window { Layer, Window }

part proofs/proved, proofs/kept_choices, proofs/side_by_side

// What a stream emits, followed by its flush, is the batch answer. This holds for every length, so
// no later position can take back what was emitted.
pub fn decode_as_stream<Candidate: Owned + Copy>(
  positions: [List<Candidate>],
  candidate_cost: fn(Candidate) -> Int,
  transition_cost: fn(Candidate, Candidate) -> Int?,
) -> Path<Candidate> fails Unreachable {
  claim if succeeds and viterbi.best(positions, candidate_cost, transition_cost) returns batch {
    identical(result, batch)
  }

  // It's refused just where the batch is.
  claim if succeeds {
    result.choices.size == positions.size and is_allowed(positions, result.choices, transition_cost)
  }

  claim if fails Unreachable(refusal) {
    is_first_unreachable(positions, refusal.position, transition_cost)
  }

  var decoder = Decoder<Candidate>.new(), emitted = List<Candidate>()
  spec var columns: List<Column> = []
  for position, candidates in positions {
    invariant columns.size == position
      and trellis.is_trellis(columns, positions, candidate_cost, transition_cost)
    invariant decoder.matches(positions[..position], columns, emitted)

    choices = decoder.push(candidates, candidate_cost, transition_cost) catch refusal {
      spec nothing: Cell? = none
      proof trellis.dead_end_is_real(
        positions,
        columns + [candidates.map(_ => nothing)],
        candidate_cost,
        transition_cost,
      )
      fail refusal
    }

    proof trellis.walks_grow(positions[..position], columns, candidates, decoder.cells())
    prove identical(positions[..position + 1], positions[..position] + [candidates])
    spec columns = columns + [decoder.cells()]
    emitted += choices
  }

  ending = decoder.flush()
  proof trellis.answer_is_best(
    emitted + ending.choices,
    ending.total_cost,
    positions,
    columns,
    candidate_cost,
    transition_cost,
  )
  Path { choices: emitted + ending.choices, cost: ending.total_cost }
}

// Even if there's a tie, a ranking starts with the path that `best` gives.
pub fn ranking_starts_with_best<Candidate: Copy + Equal>(
  positions: [List<Candidate>],
  count: Int,
  candidate_cost: fn(Candidate) -> Int,
  transition_cost: fn(Candidate, Candidate) -> Int?,
) -> Path<Candidate> fails Unreachable {
  require count > 0

  claim if succeeds and viterbi.best(positions, candidate_cost, transition_cost) returns batch {
    identical(result, batch)
  }

  viterbi.ranked(positions, count, candidate_cost, transition_cost)[0]
}

// A candidate, with the number of the push that offered it.
pub data Offered<Candidate> { push: Int, candidate: Candidate }

// The positions that a stream accepted, and what it emitted followed by its flush.
pub data Run<Candidate> { accepted: List<List<Offered<Candidate>>>, path: Path<Candidate> }

// A stream as README.md and demo/roads.stet use one. The decoder may have been used before its last
// flush, and a refused position is skipped. Each push has its own functions, since these may give
// any prices to the candidates that have its number.
pub fn decode_skipping<Candidate: Owned + Copy>(
  take used: Decoder<Candidate>,
  pushes: [List<Candidate>],
  candidate_cost: fn(Offered<Candidate>) -> Int,
  transition_cost: fn(Offered<Candidate>, Offered<Candidate>) -> Int?,
) -> Run<Candidate> {
  // A position is refused exactly when no allowed sequence reaches it.
  claim identical(result.accepted, reachable(pushes, pushes.size, transition_cost))

  // The others get the batch answer, as if the refused ones had never been pushed.
  claim if viterbi.best(result.accepted, candidate_cost, transition_cost) returns batch {
    identical(result.path.choices, batch.choices.map(offered => offered.candidate))
      and result.path.cost == batch.cost
  }

  var decoder = used, emitted = List<Candidate>()
  var accepted = List<List<Offered<Candidate>>>(), last_push = 0
  _ = decoder.flush()
  spec var columns: List<Column> = []
  spec var plain: List<List<Candidate>> = []
  for push, candidates in pushes {
    invariant identical(accepted, reachable(pushes, push, transition_cost))
    invariant columns.size == accepted.size and is_untagged(plain, accepted)
    invariant trellis.is_trellis(columns, accepted, candidate_cost, transition_cost)
    invariant decoder.matches(plain, columns, emitted)
    invariant if accepted.size > 0 {
      identical(accepted[accepted.size - 1], numbered(last_push, plain[plain.size - 1]))
    }

    offers = candidates.map(candidate => Offered { push, candidate })
    prove identical(offers, numbered(push, candidates))
    choices = decoder.push(
      candidates,
      candidate => candidate_cost(Offered { push, candidate }),
      (before, after) => transition_cost(
        Offered { push: last_push, candidate: before },
        Offered { push, candidate: after },
      ),
    ) catch Unreachable(_) {
      spec nothing: Cell? = none
      spec dead = candidates.map(_ => nothing)
      prove trellis.is_next_column(dead, columns, accepted, offers, candidate_cost, transition_cost)
      proof trellis.trellis_grows(accepted, columns, offers, dead, candidate_cost, transition_cost)
      proof trellis.dead_end_is_real(
        accepted + [offers],
        columns + [dead],
        candidate_cost,
        transition_cost,
      )
      prove not rules.has_allowed(accepted + [offers], transition_cost)
      proof reachable_step(pushes, push, accepted, offers, transition_cost)
      prove identical(accepted, reachable(pushes, push + 1, transition_cost))
      continue
    }

    spec cells = decoder.cells()
    prove trellis.is_next_column(cells, columns, accepted, offers, candidate_cost, transition_cost)
    proof trellis.trellis_grows(accepted, columns, offers, cells, candidate_cost, transition_cost)
    proof trellis.walks_grow(plain, columns, candidates, cells)
    spec columns = columns + [cells]
    spec plain = plain + [candidates]
    proof trellis.last_is_reached(accepted + [offers], columns, candidate_cost, transition_cost)
    proof reachable_step(pushes, push, accepted, offers, transition_cost)
    accepted.push(offers)
    prove identical(accepted, reachable(pushes, push + 1, transition_cost))
    last_push = push
    emitted += choices
  }

  ending = decoder.flush()
  proof walks_are_untagged(plain, accepted, columns, columns.size)
  Run { accepted, path: Path { choices: emitted + ending.choices, cost: ending.total_cost } }
}

// Those of the first `count` pushes that some allowed sequence reaches, if the others are left out.
spec fn reachable<Candidate, E>(
  pushes: [List<Candidate>],
  count: Int,
  transition_cost: fn(Offered<Candidate>, Offered<Candidate>) -> Int? fails E,
) -> [List<Offered<Candidate>>] {
  opaque

  if count <= 0 or count > pushes.size { return [] }

  earlier = reachable(pushes, count - 1, transition_cost)
  longer = earlier + [numbered(count - 1, pushes[count - 1])]
  if rules.has_allowed(longer, transition_cost) { longer } else { earlier }
}

spec fn numbered<Candidate>(push: Int, candidates: [Candidate]) -> [Offered<Candidate>] {
  candidates.map(candidate => Offered { push, candidate })
}

// What can be asked of a stream with a limit. A guess changes nothing, so it isn't listed.
pub type Call<Candidate> =
  | push(List<Candidate>)
  | settle(Size)
  | pick(Int, Int)
  | drop_newest
  | flush

// The positions that a stream has accepted since its last flush and not dropped, all that it has
// emitted since then, and its guess at the rest.
pub data Progress<Candidate> {
  accepted: List<List<Candidate>>,
  emitted: List<Candidate>,
  guess: Ending<Candidate>,
}

// Makes any calls at all on a stream with a limit, and goes on after those that are refused. This
// holds for every list of calls, and so after each one of them.
pub fn decode_with_limit<Candidate: Owned + Copy>(
  limit: Int,
  calls: [Call<Candidate>],
  candidate_cost: fn(Candidate) -> Int,
  transition_cost: fn(Candidate, Candidate) -> Int?,
) -> Progress<Candidate> {
  require limit >= 0

  claim result.accepted.size - result.emitted.size <= limit

  // What was emitted, followed by the guess, is allowed, and costs what the guess says.
  claim result.emitted.size + result.guess.choices.size == result.accepted.size
    and is_allowed(result.accepted, result.emitted + result.guess.choices, transition_cost)
    and result.guess.total_cost
      == cost_of(result.emitted + result.guess.choices, candidate_cost, transition_cost)

  // No sequence that keeps the emitted choices is cheaper.
  claim every other: List<Candidate> {
    if counts(other, result.accepted, result.emitted, transition_cost) {
      result.guess.total_cost <= cost_of(other, candidate_cost, transition_cost)
    }
  }

  var decoder = LimitedDecoder<Candidate>.new(limit)
  var accepted = List<List<Candidate>>(), emitted = List<Candidate>()
  for call in calls {
    invariant tracks(decoder.current_window(), accepted, emitted, candidate_cost, transition_cost)

    spec earlier = decoder
    match call {
      :push(candidates) => {
        pushed = decoder.push(candidates, candidate_cost, transition_cost) catch Unreachable(_) {
          // A position is only refused if no sequence that keeps the emitted choices reaches it.
          prove every other: List<Candidate> {
            not counts(other, accepted + [candidates], emitted, transition_cost)
          } by {
            refusal_is_right(
              decoder, accepted, emitted, candidates, other, candidate_cost, transition_cost,
            )
          }

          continue
        }

        proof push_tracks(
          decoder, earlier, accepted, emitted, candidates, pushed, candidate_cost, transition_cost,
        )
        accepted.push(candidates)
        emitted += pushed.choices
      }
      :settle(count) => {
        choices = decoder.settle(count)
        emitted += choices
      }
      :pick(position, place) => {
        choices = decoder.pick(position, place) catch _ { continue }
        emitted += choices
      }
      :drop_newest => {
        decoder.drop_newest() catch _ { continue }
        proof drop_tracks(
          decoder.current_window(),
          earlier.current_window(),
          accepted,
          emitted,
          candidate_cost,
          transition_cost,
        )
        _ = accepted.pop()
      }
      :flush => {
        _ = decoder.flush()
        (accepted, emitted) = ([], [])
      }
    }
  }

  guess = decoder.guess()
  proof ending_is_best(decoder, accepted, emitted, guess, candidate_cost, transition_cost)
  Progress { accepted, emitted, guess }
}

// The sequence is allowed, has a choice for every position, and keeps the emitted choices.
spec fn counts<Candidate, E>(
  sequence: [Candidate],
  positions: [List<Candidate>],
  emitted: [Candidate],
  transition_cost: fn(Candidate, Candidate) -> Int? fails E,
) -> Bool {
  emitted.size <= sequence.size == positions.size
    and identical(sequence[..emitted.size], emitted)
    and is_allowed(positions, sequence, transition_cost)
}

// What a call gave, and what the stream then says of itself.
pub data Answer<Candidate> { reply: Reply<Candidate>, pending: Size, guess: Ending<Candidate> }

pub type Reply<Candidate> =
  | pushed(Pushed<Candidate>)
  | refused(Unreachable)
  | dropped(DropRefusal?)
  | flushed(Ending<Candidate>)

// Makes the same calls on a stream without a limit and a stream with one, and returns the answers
// of each. It stops at a settle or a pick, or once the first has more positions pending than the
// limit.
pub fn decode_side_by_side<Candidate: Owned + Copy>(
  limit: Int,
  calls: [Call<Candidate>],
  candidate_cost: fn(Candidate) -> Int,
  transition_cost: fn(Candidate, Candidate) -> Int?,
) -> (List<Answer<Candidate>>, List<Answer<Candidate>>) {
  require limit >= 0

  claim identical(result.0, result.1)

  var plain = Decoder<Candidate>.new(), limited = LimitedDecoder<Candidate>.new(limit)
  var expected = List<Answer<Candidate>>(), answers = List<Answer<Candidate>>()
  for call in calls {
    // The streams have the same columns, and differ only in the prices that one of them keeps.
    invariant are_twins(plain, limited)
    invariant plain.droppable_count() == limited.droppable_count()

    spec plain_before = plain
    spec limited_before = limited
    (wanted, reply) = match call {
      :push(candidates) => {
        plain_reply: Reply<Candidate> = :pushed(Pushed {
          choices: plain.push(candidates, candidate_cost, transition_cost),
          forced: false,
        }) catch refusal {
          :refused(refusal)
        }

        if plain.pending() > limit { break }

        limited_reply: Reply<Candidate> = :pushed(
          limited.push(candidates, candidate_cost, transition_cost)
        ) catch refusal {
          :refused(refusal)
        }

        proof pushed_twins(
          plain, limited, plain_before, limited_before, candidates, plain_reply, limited_reply,
          candidate_cost, transition_cost,
        )
        (plain_reply, limited_reply)
      }
      :drop_newest => {
        var plain_refusal: DropRefusal? = none, refusal: DropRefusal? = none
        plain.drop_newest() catch reason { plain_refusal = reason }
        limited.drop_newest() catch reason { refusal = reason }
        prove if refusal is none { are_twins(plain, limited) } by {
          dropped_twins(plain, limited, plain_before, limited_before)
        }

        (Reply<Candidate>.dropped(plain_refusal), Reply<Candidate>.dropped(refusal))
      }
      :flush => {
        (plain_ending, ending) = (plain.flush(), limited.flush())
        proof same_endings(plain_before, limited_before, plain_ending, ending)
        (Reply<Candidate>.flushed(plain_ending), Reply<Candidate>.flushed(ending))
      }
      :settle(_) | :pick(_, _) => break
    }

    (plain_guess, guess) = (plain.guess(), limited.guess())
    proof same_endings(plain, limited, plain_guess, guess)
    expected.push(Answer { reply: wanted, pending: plain.pending(), guess: plain_guess })
    answers.push(Answer { reply, pending: limited.pending(), guess })
  }

  (expected, answers)
}

// A position can be dropped exactly when its push emitted nothing, and the stream then holds just
// what it did before that push. So every later call answers alike, and that includes another drop.
pub fn drop_undoes_push<Candidate: Owned + Copy, E>(
  before: Decoder<Candidate>,
  take candidates: List<Candidate>,
  candidate_cost: fn(Candidate) -> Int fails E,
  transition_cost: fn(Candidate, Candidate) -> Int? fails E,
) -> ProofOnly<Bool> fails Unreachable | E {
  claim if succeeds { result }

  var decoder = copy before
  choices = decoder.push(candidates, candidate_cost, transition_cost)
  decoder.drop_newest() catch _ { return proof_only(choices.size > 0) }
  proof window.same_windows(decoder.current_window(), before.current_window())
  proof_only(choices.size == 0 and decoder.is_same_as(before))
}

pub fn limited_drop_undoes_push<Candidate: Owned + Copy, E>(
  before: LimitedDecoder<Candidate>,
  take candidates: List<Candidate>,
  candidate_cost: fn(Candidate) -> Int fails E,
  transition_cost: fn(Candidate, Candidate) -> Int? fails E,
) -> ProofOnly<Bool> fails Unreachable | E {
  claim if succeeds { result }

  var decoder = copy before
  pushed = decoder.push(candidates, candidate_cost, transition_cost)
  decoder.drop_newest() catch _ { return proof_only(pushed.choices.size > 0) }
  proof window.same_windows(decoder.current_window(), before.current_window())
  proof_only(pushed.choices.size == 0 and decoder.is_same_as(before))
}

// If a drop is allowed after a pick, it could have come first. The pick would have emitted the
// same, and left the same stream. With the next law, that moves a drop back to just after its push.
pub fn drop_passes_pick<Candidate: Owned + Copy>(
  before: LimitedDecoder<Candidate>,
  position: Int,
  place: Int,
) -> ProofOnly<Bool> {
  claim result

  var late = copy before, early = copy before
  choices = late.pick(position, place) catch _ { return proof_only(true) }
  spec kept = late
  late.drop_newest() catch _ { return proof_only(true) }

  early.drop_newest() catch _ { return proof_only(false) }
  spec shorter = early
  spec picked = position - before.emitted_count()
  proof viterbi.can_keep_after_drop(kept, before, shorter, picked, place, before.pending(), choices)
  expected = early.pick(position, place) catch _ { return proof_only(false) }
  proof viterbi.keeps_alike(
    kept,
    before,
    choices,
    early,
    shorter,
    expected,
    picked,
    place,
    before.pending(),
  )
  proof viterbi.drop_is_unique(late, early, kept)
  proof_only(identical(choices, expected) and late.is_same_as(early))
}

pub fn drop_passes_settle<Candidate: Owned + Copy>(
  before: LimitedDecoder<Candidate>,
  count: Int,
) -> ProofOnly<Bool> {
  require count >= 0

  claim result

  var late = copy before, early = copy before
  choices = late.settle(count)
  spec kept = late
  late.drop_newest() catch _ { return proof_only(true) }

  early.drop_newest() catch _ { return proof_only(false) }
  spec shorter = early
  expected = early.settle(count)
  prove if count > 0 { early.is_dropped_from(kept) and identical(choices, expected) } by {
    place = before.current_window().guessed_place(count, before.pending())
    steady = before.current_window().steady_for(count, before.pending())
    window.same_guesses(before.current_window(), shorter.current_window(), count, shorter.pending())

    // The drop was allowed, so the guess picks the same place without the newest position.
    prove place == shorter.current_window().guessed_place(count, shorter.pending())
    viterbi.keeps_alike(kept, before, choices, early, shorter, expected, count - 1, place, steady)
  }

  proof viterbi.drop_is_unique(late, early, kept)
  proof_only(identical(choices, expected) and late.is_same_as(early))
}

// The rest say that each call ends, and doesn't panic. They aren't claims of the package's own
// functions, where they would also have to hold for a user's pricing function that panics.

pub fn best_returns<Candidate: Copy, E>(
  positions: [List<Candidate>],
  candidate_cost: fn(Candidate) -> Int fails E,
  transition_cost: fn(Candidate, Candidate) -> Int? fails E,
) -> Path<Candidate> fails Unreachable | E {
  claim never panics
  claim terminates

  viterbi.best(positions, candidate_cost, transition_cost)
}

pub fn ranked_returns<Candidate: Copy + Equal, E>(
  positions: [List<Candidate>],
  count: Size,
  candidate_cost: fn(Candidate) -> Int fails E,
  transition_cost: fn(Candidate, Candidate) -> Int? fails E,
) -> List<Path<Candidate>> fails Unreachable | E {
  claim never panics except [ranking.prices_changed]
  claim terminates

  viterbi.ranked(positions, count, candidate_cost, transition_cost)
}

pub fn push_returns<Candidate: Owned + Copy, E>(
  edit decoder: Decoder<Candidate>,
  take candidates: List<Candidate>,
  candidate_cost: fn(Candidate) -> Int fails E,
  transition_cost: fn(Candidate, Candidate) -> Int? fails E,
) -> List<Candidate> fails Unreachable | E {
  claim never panics except [viterbi.stream_is_full]
  claim terminates

  decoder.push(candidates, candidate_cost, transition_cost)
}

pub fn limited_push_returns<Candidate: Owned + Copy, E>(
  edit decoder: LimitedDecoder<Candidate>,
  take candidates: List<Candidate>,
  candidate_cost: fn(Candidate) -> Int fails E,
  transition_cost: fn(Candidate, Candidate) -> Int? fails E,
) -> Pushed<Candidate> fails Unreachable | E {
  claim never panics except [viterbi.stream_is_full]
  claim terminates

  decoder.push(candidates, candidate_cost, transition_cost)
}

// The same holds for functions that keep a cache, or do anything else. These give any answers at
// all, whatever they were asked before.
pub fn erratic_best_returns(
  positions: [List<Int>],
  edit prices: List<Int>,
  edit steps: List<Int?>,
) -> Path<Int> fails Unreachable {
  claim never panics

  viterbi.best(positions, _ => prices.pop() else 0, (_, _) => steps.pop() else none)
}

pub fn erratic_push_returns(
  edit decoder: Decoder<Int>,
  take candidates: List<Int>,
  edit prices: List<Int>,
  edit steps: List<Int?>,
) -> List<Int> fails Unreachable {
  claim never panics except [viterbi.stream_is_full]

  decoder.push(candidates, _ => prices.pop() else 0, (_, _) => steps.pop() else none)
}

pub fn erratic_limited_push_returns(
  edit decoder: LimitedDecoder<Int>,
  take candidates: List<Int>,
  edit prices: List<Int>,
  edit steps: List<Int?>,
) -> Pushed<Int> fails Unreachable {
  claim never panics except [viterbi.stream_is_full]

  decoder.push(candidates, _ => prices.pop() else 0, (_, _) => steps.pop() else none)
}
