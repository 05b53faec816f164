// Streams that decide early, without ending their sequence.

part of viterbi

// A Decoder that never leaves more than `limit` positions pending. Only the allowed sequences that
// keep every choice it has emitted count from then on.
//
// A choice that's made early may be wrong, and may leave a later position unreachable.
pub type LimitedDecoder<Candidate: Owned> { limit: Int, decoder: Decoder<Priced<Candidate>> }

// What a push emitted, oldest first, and whether the limit forced one of those choices.
pub data Pushed<Candidate> { choices: List<Candidate>, forced: Bool }

pub fn LimitedDecoder.new(limit: Int) -> LimitedDecoder<Candidate> {
  require limit >= 0

  LimitedDecoder { limit, decoder: Decoder.new() }
}

// Adds a position, and emits what the surviving paths agree on, as `Decoder.push` does. If too many
// positions are still pending, it forces the oldest to the guess's choice, and emits that and
// whatever has become agreed.
//
// If the position is refused, or one of the functions fails, nothing changes.
pub fn LimitedDecoder.push<Candidate: Owned + Copy, E>(
  edit self,
  take candidates: List<Candidate>,
  candidate_cost: fn(Candidate) -> Int fails E,
  transition_cost: fn(Candidate, Candidate) -> Int? fails E,
) -> Pushed<Candidate> fails Unreachable | E {
  newest = @decoder.window.newest()
  offers =
    priced.price_all(newest.candidates, newest.cells, candidates, candidate_cost, transition_cost)

  var choices = @decoder.push(offers, priced.price, priced.step)
  forced = @pending() > @limit
  if forced {
    choices += @decoder.window.keep_guess(0, priced.price, priced.step)
  }

  Pushed { choices: priced.unpriced(choices), forced }
}

// Returns how many positions are still waiting for a choice.
pub fn LimitedDecoder.pending(self) -> Size { @decoder.pending() }

// Returns what a flush would give now. Later calls may still change those choices.
pub fn LimitedDecoder.guess<Candidate: Owned + Copy>(self) -> Ending<Candidate> {
  ending = @decoder.guess()
  Ending { choices: priced.unpriced(ending.choices), total_cost: ending.total_cost }
}

// Ends the sequence, and returns the rest of its cheapest path. The next push starts a new one,
// with the same limit.
pub fn LimitedDecoder.flush<Candidate: Owned + Copy>(edit self) -> Ending<Candidate> {
  ending = @guess()
  @decoder = Decoder.new()
  ending
}
