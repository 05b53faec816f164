// Streams that decide early, without ending their sequence.

part of viterbi

// A Decoder that never leaves more than `limit` positions pending. Only the allowed sequences that
// keep every choice it has emitted count from then on.
//
// A choice that's made early may be wrong, and may leave a later position unreachable.
pub type LimitedDecoder<Candidate: Owned> { limit: Int, decoder: Decoder<Priced<Candidate>> }
  claim @decoder.pending() <= @limit
  claim @decoder.window.has_room(@decoder.accepted) and can_be_redone(@decoder.window)

// What a push emitted, oldest first, and whether the limit forced one of those choices.
pub data Pushed<Candidate> { choices: List<Candidate>, forced: Bool }

// Why a pick was refused. `unreachable` means that no allowed sequence keeps the emitted choices
// and runs through that candidate to the newest position.
pub type PickRefusal = not_pending | not_in_list | unreachable

PickRefusal is Shown {
  fn text(self) -> Text {
    match self {
      :not_pending => "that position isn't pending"
      :not_in_list => "that place isn't in the position's list"
      :unreachable =>
        "no allowed sequence that keeps the emitted choices runs through that candidate"
    }
  }
}

pub fn LimitedDecoder.new(limit: Int) -> LimitedDecoder<Candidate> {
  require limit >= 0

  claim result.is_new() and result.most_pending() == limit

  LimitedDecoder { limit, decoder: Decoder.new() }
}

// Adds a position, and emits what the surviving paths agree on, as `Decoder.push` does. If too many
// positions are still pending, it forces the oldest to the guess's choice, and emits that and
// whatever has become agreed.
//
// If the position is refused, or one of the functions fails, nothing changes.
pub fn LimitedDecoder.push<Candidate: Owned + Copy, E>(
  edit self,
  take candidates: List<Candidate>,
  candidate_cost: fn(Candidate) -> Int fails E,
  transition_cost: fn(Candidate, Candidate) -> Int? fails E,
) -> Pushed<Candidate> fails Unreachable | E {
  claim @most_pending() == (old self).most_pending()
  claim if fails { identical(self, old self) }
  claim if fails Unreachable(refusal) {
    refusal.position == @accepted_count() and @cannot_reach(old candidates, transition_cost)
  }

  claim if succeeds {
    @follows(old self, old candidates, result, candidate_cost, transition_cost)
  }

  claim if succeeds { result.choices.size + @pending() == (old self).pending() + 1 }
  claim if succeeds {
    @droppable_count()
      == if result.choices.size == 0 { (old self).droppable_count() + 1 } else { 0 }
  }

  claim if (old self).accepted_count() < longest_stream { stream_is_full never called }

  newest = @decoder.window.newest()
  offers =
    priced.price_all(newest.candidates, newest.cells, candidates, candidate_cost, transition_cost)

  spec earlier = @decoder.window
  taken = @decoder.push(offers, priced.price, priced.step)
  spec agreed = @decoder.window
  proof push_can_be_redone(agreed, earlier, @decoder.accepted, taken)
  proof push_is_accepted(agreed, earlier, old candidates, taken, candidate_cost, transition_cost)

  var choices = priced.unpriced(taken)
  spec first = choices
  forced = @decoder.pending() > @limit
  if forced {
    choices += priced.unpriced(@decoder.force_oldest(priced.price, priced.step))
  }

  prove first.size == earlier.size() + 1 - agreed.size() and identical(choices[..first.size], first)
  prove if forced {
    has_ruled_out(@decoder.window, agreed, choices[first.size..])
  }

  Pushed { choices, forced }
}

// Emits the `count` oldest pending choices as the guess has them, or all if there are fewer, and
// then whatever has become agreed.
pub fn LimitedDecoder.settle<Candidate: Owned + Copy>(edit self, count: Int) -> List<Candidate> {
  require count >= 0

  claim @is_narrowed(old self, result)
  claim result.size >= min(count, (old self).pending())
  claim (old self).guess_starts_with(result[..min(count, (old self).pending())])
  claim if min(count, (old self).pending()) > 0 {
    @has_settled(old self, min(count, (old self).pending()), result)
  } else {
    result.size == 0
  }

  claim never panics
  claim terminates

  settled = min(count, @pending())
  if settled == 0 { return [] }

  priced.unpriced(@decoder.settle_through(settled - 1, priced.price, priced.step))
}

// Rules out the other candidates of a pending position, and emits whatever is then agreed, which
// includes everything up to the pick. `position` is counted as in `Unreachable`, and `place` is
// counted from 0 in that position's list. A refusal changes nothing.
pub fn LimitedDecoder.pick<Candidate: Owned + Copy>(
  edit self,
  position: Int,
  place: Int,
) -> List<Candidate> fails PickRefusal {
  spec waiting = position - (old self).emitted_count()
  spec offers = (old self).current_window().layer(waiting + 1).candidates

  claim (fails :not_pending) == not (0 <= waiting < (old self).pending())
  claim (fails :not_in_list)
    == (0 <= waiting < (old self).pending() and not (0 <= place < offers.size))
  claim if fails { identical(self, old self) }
  claim if succeeds {
    @is_narrowed(old self, result)
      and waiting < result.size
      and identical(result[waiting], offers[place].candidate)
  }

  claim if succeeds {
    @has_kept(old self, waiting, place, (old self).pending(), result)
  }

  claim if fails :unreachable {
    @current_window().cannot_keep(waiting, place, priced.price, priced.step)
  }

  claim never panics
  claim terminates

  oldest = @decoder.accepted - @pending()
  if not (oldest <= position < @decoder.accepted) { fail :not_pending }

  at = position - oldest
  if not (0 <= place < @decoder.window.width(at)) { fail :not_in_list }

  choices = @decoder.pick_at(at, place, priced.price, priced.step) else fail :unreachable
  priced.unpriced(choices)
}

// Removes the newest position, and goes on as if it had never been pushed. A choice is never taken
// back, so this is refused if that position's push emitted any, or if a settle or a pick since then
// would have answered differently without it. A refusal changes nothing.
pub fn LimitedDecoder.drop_newest(edit self) fails DropRefusal {
  claim (fails :no_position) == ((old self).accepted_count() == 0)
  claim succeeds == ((old self).droppable_count() > 0)
  claim if succeeds { @is_dropped_from(old self) }
  claim if fails { identical(self, old self) }
  claim never panics
  claim terminates

  @decoder.drop_newest()
}

// Returns how many positions are still waiting for a choice.
pub fn LimitedDecoder.pending(self) -> Size { @decoder.pending() }

// Returns what a flush would give now. Later calls may still change those choices.
//
// It goes over the newest position's candidates once, and copies each pending choice.
pub fn LimitedDecoder.guess<Candidate: Owned + Copy>(self) -> Ending<Candidate> {
  claim @ends_with(result)
  claim never panics
  claim terminates

  // A whole offer has a price for each candidate of the position before, so it's slow to copy.
  @decoder.guess_by(offer => offer.candidate)
}

// Ends the sequence, and returns the rest of its cheapest path. The next push starts a new one,
// with the same limit.
pub fn LimitedDecoder.flush<Candidate: Owned + Copy>(edit self) -> Ending<Candidate> {
  claim @is_new() and @most_pending() == (old self).most_pending()
  claim (old self).ends_with(result)
  claim never panics
  claim terminates

  ending = @guess()
  @decoder = Decoder.new()
  ending
}
