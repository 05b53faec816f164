// Why a stream with a limit finds the cheapest sequence that keeps what it has emitted.

part of proved

// The window has the positions after those that were emitted, with every price that a path through
// it could pay, and starts from the cost of what was emitted.
spec fn tracks<Candidate: Owned, E>(
  window: Window<Priced<Candidate>>,
  positions: [List<Candidate>],
  emitted: [Candidate],
  candidate_cost: fn(Candidate) -> Int fails E,
  transition_cost: fn(Candidate, Candidate) -> Int? fails E,
) -> Bool {
  opaque

  positions.size == emitted.size + window.size()
    and is_allowed(positions, emitted, transition_cost)
    and starts_from(window, emitted, candidate_cost, transition_cost)
    and has_positions(window, positions[emitted.size..])
    and has_prices(window, candidate_cost, transition_cost)
}

spec fn starts_from<Candidate: Owned, E>(
  window: Window<Priced<Candidate>>,
  emitted: [Candidate],
  candidate_cost: fn(Candidate) -> Int fails E,
  transition_cost: fn(Candidate, Candidate) -> Int? fails E,
) -> Bool {
  if emitted.size == 0 { return window.layer(0).cells.size == 0 }

  window.emitted_place() is some(place)
    and ends_at(window.layer(0), place, emitted, candidate_cost, transition_cost)
}

// The sequence ends with this layer's candidate, and costs the total in its cell.
spec fn ends_at<Candidate: Owned, E>(
  layer: Layer<Priced<Candidate>>,
  place: Int,
  sequence: [Candidate],
  candidate_cost: fn(Candidate) -> Int fails E,
  transition_cost: fn(Candidate, Candidate) -> Int? fails E,
) -> Bool {
  sequence.size > 0
    and 0 <= place < layer.candidates.size
    and place < layer.cells.size
    and identical(layer.candidates[place].candidate, sequence[sequence.size - 1])
    and layer.cells[place] is some(cell)
    and cell.total == cost_of(sequence, candidate_cost, transition_cost)
}

spec fn has_positions<Candidate: Owned>(
  window: Window<Priced<Candidate>>,
  pending: [List<Candidate>],
) -> Bool {
  pending.size == window.size() and every level in 1..=window.size() {
    priced.are_for(window.layer(level).candidates, pending[level - 1])
  }
}

spec fn has_prices<Candidate: Owned, E>(
  window: Window<Priced<Candidate>>,
  candidate_cost: fn(Candidate) -> Int fails E,
  transition_cost: fn(Candidate, Candidate) -> Int? fails E,
) -> Bool {
  every level in 1..=window.size() {
    priced.are_right(
      window.layer(level).candidates,
      window.layer(level - 1).candidates,
      window.layer(level - 1).cells,
      candidate_cost,
      transition_cost,
    )
  }
}

// Whether a sequence is allowed doesn't depend on the positions after it.
proof fn allowed_ignores_later<Candidate, E>(
  positions: [List<Candidate>],
  later: [Candidate],
  choices: [Candidate],
  transition_cost: fn(Candidate, Candidate) -> Int? fails E,
) {
  require choices.size <= positions.size

  claim is_allowed(positions + [later], choices, transition_cost)
    == is_allowed(positions, choices, transition_cost)

  if choices.size > 0 {
    allowed_ignores_later(positions, later, choices[..choices.size - 1], transition_cost)
  }
}

// What was emitted, followed by a surviving path as far as any layer, is allowed and has its true
// cost.
proof fn path_is_real<Candidate: Owned, E>(
  window: Window<Priced<Candidate>>,
  positions: [List<Candidate>],
  emitted: [Candidate],
  level: Int,
  place: Int,
  candidate_cost: fn(Candidate) -> Int fails E,
  transition_cost: fn(Candidate, Candidate) -> Int? fails E,
) {
  spec choices = emitted + priced.candidates_of(window.path_at(level, place))

  require tracks(window, positions, emitted, candidate_cost, transition_cost)
  require window.is_joined(priced.price, priced.step)
  require 0 <= level <= window.size(), emitted.size + level > 0, window.survives(level, place)

  claim choices.size == emitted.size + level and is_allowed(positions, choices, transition_cost)
  claim ends_at(window.layer(level), place, choices, candidate_cost, transition_cost)

  if level > 0 and window.layer(level).cells[place] is some(cell) {
    offer = window.layer(level).candidates[place]
    before = emitted + priced.candidates_of(window.path_at(level - 1, cell.parent))
    prove identical(choices, before + [offer.candidate])
    prove identical(choices[..choices.size - 1], before)
    if emitted.size + level > 1 {
      path_is_real(
        window,
        positions,
        emitted,
        level - 1,
        cell.parent,
        candidate_cost,
        transition_cost,
      )
      parent = window.layer(level - 1).candidates[cell.parent]
      prove priced.step(parent, offer) is not none
      prove priced.step(parent, offer)
        == rules.step(parent.candidate, offer.candidate, transition_cost)
    }
  }
}

// The sequence ends with one of this layer's reachable candidates, and costs at least its total.
spec fn is_matched<Candidate: Owned, E>(
  layer: Layer<Priced<Candidate>>,
  place: Int,
  sequence: [Candidate],
  candidate_cost: fn(Candidate) -> Int fails E,
  transition_cost: fn(Candidate, Candidate) -> Int? fails E,
) -> Bool {
  sequence.size > 0
    and 0 <= place < layer.candidates.size
    and place < layer.cells.size
    and identical(layer.candidates[place].candidate, sequence[sequence.size - 1])
    and layer.cells[place] is some(cell)
    and cell.total <= cost_of(sequence, candidate_cost, transition_cost)
}

// No allowed sequence that keeps the emitted choices is missed, or is cheaper than its last cell.
proof fn nothing_kept_is_cheaper<Candidate: Owned, E>(
  window: Window<Priced<Candidate>>,
  positions: [List<Candidate>],
  emitted: [Candidate],
  other: [Candidate],
  candidate_cost: fn(Candidate) -> Int fails E,
  transition_cost: fn(Candidate, Candidate) -> Int? fails E,
) {
  spec level = other.size - emitted.size
  spec last = other.size - 1

  require tracks(window, positions, emitted, candidate_cost, transition_cost)
  require window.is_trellis(priced.price, priced.step)
  require 0 <= level <= window.size(), last >= 0, identical(other[..emitted.size], emitted)
  require is_allowed(positions, other, transition_cost)

  claim any place in 0..window.layer(level).cells.size {
    is_matched(window.layer(level), place, other, candidate_cost, transition_cost)
  }

  if level > 0 {
    if last > 0 {
      nothing_kept_is_cheaper(
        window,
        positions,
        emitted,
        other[..last],
        candidate_cost,
        transition_cost,
      )
    }

    prove every place, candidate in positions[last] {
      if identical(candidate, other[last]) {
        is_matched(window.layer(level), place, other, candidate_cost, transition_cost)
      }
    } by {
      offer = window.layer(level).candidates[place]
      before = window.layer(level - 1)
      prove trellis.is_cell(
        window.layer(level).cells[place],
        before.candidates,
        before.cells,
        offer,
        priced.price,
        priced.step,
      )
    }
  }
}

proof fn trellis_is_joined<Candidate: Owned>(window: Window<Priced<Candidate>>) {
  require window.is_trellis(priced.price, priced.step)

  claim window.is_joined(priced.price, priced.step)
}

// The agreed choices move from the window to what was emitted.
proof fn rest_tracks<Candidate: Owned, E>(
  rest: Window<Priced<Candidate>>,
  window: Window<Priced<Candidate>>,
  positions: [List<Candidate>],
  emitted: [Candidate],
  candidate_cost: fn(Candidate) -> Int fails E,
  transition_cost: fn(Candidate, Candidate) -> Int? fails E,
) {
  spec choices = emitted + priced.candidates_of(rest.taken_from(window))
  spec taken = window.size() - rest.size()

  require tracks(window, positions, emitted, candidate_cost, transition_cost)
  require window.is_joined(priced.price, priced.step), rest.gave_up_some_agreed(window)

  claim tracks(rest, positions, choices, candidate_cost, transition_cost)

  prove identical(rest.layer(0), window.layer(taken))
  if taken > 0 {
    prove rest.emitted_place() is not none
    if rest.emitted_place() is some(place) {
      path_is_real(window, positions, emitted, taken, place, candidate_cost, transition_cost)
    }
  } else {
    prove identical(choices, emitted)
  }

  prove choices.size == emitted.size + taken
  prove starts_from(rest, choices, candidate_cost, transition_cost)
  prove has_positions(rest, positions[choices.size..])
  prove has_prices(rest, candidate_cost, transition_cost)
}

// Ruling paths out makes no candidate reachable, so no price that's needed is missing.
proof fn redone_tracks<Candidate: Owned, E>(
  redone: Window<Priced<Candidate>>,
  earlier: Window<Priced<Candidate>>,
  positions: [List<Candidate>],
  emitted: [Candidate],
  candidate_cost: fn(Candidate) -> Int fails E,
  transition_cost: fn(Candidate, Candidate) -> Int? fails E,
) {
  require tracks(earlier, positions, emitted, candidate_cost, transition_cost),
    redone.is_within(earlier)

  claim tracks(redone, positions, emitted, candidate_cost, transition_cost)
}

proof fn accepting_tracks<Candidate: Owned, E>(
  window: Window<Priced<Candidate>>,
  earlier: Window<Priced<Candidate>>,
  positions: [List<Candidate>],
  emitted: [Candidate],
  candidates: [Candidate],
  choices: [Candidate],
  candidate_cost: fn(Candidate) -> Int fails E,
  transition_cost: fn(Candidate, Candidate) -> Int? fails E,
) {
  require tracks(earlier, positions, emitted, candidate_cost, transition_cost)
  require viterbi.has_accepted(
    window, earlier, candidates, choices, candidate_cost, transition_cost,
  )

  claim tracks(window, positions + [candidates], emitted + choices, candidate_cost, transition_cost)

  prove every longer: Window<Priced<Candidate>> {
    if viterbi.accepts_by(
      longer, window, earlier, candidates, choices, candidate_cost, transition_cost,
    ) {
      tracks(window, positions + [candidates], emitted + choices, candidate_cost, transition_cost)
    }
  } by {
    trellis_is_joined(longer)
    rest_tracks(window, longer, positions + [candidates], emitted, candidate_cost, transition_cost)
  }
}

proof fn ruling_out_tracks<Candidate: Owned, E>(
  window: Window<Priced<Candidate>>,
  earlier: Window<Priced<Candidate>>,
  positions: [List<Candidate>],
  emitted: [Candidate],
  choices: [Candidate],
  candidate_cost: fn(Candidate) -> Int fails E,
  transition_cost: fn(Candidate, Candidate) -> Int? fails E,
) {
  require tracks(earlier, positions, emitted, candidate_cost, transition_cost)
  require viterbi.has_ruled_out(window, earlier, choices)

  claim tracks(window, positions, emitted + choices, candidate_cost, transition_cost)

  prove every redone: Window<Priced<Candidate>> {
    if redone.is_within(earlier)
        and redone.is_joined(priced.price, priced.step)
        and window.gave_up_all_agreed(redone)
        and identical(choices, priced.candidates_of(window.taken_from(redone))) {
      tracks(window, positions, emitted + choices, candidate_cost, transition_cost)
    }
  } by {
    redone_tracks(redone, earlier, positions, emitted, candidate_cost, transition_cost)
    rest_tracks(window, redone, positions, emitted, candidate_cost, transition_cost)
  }
}

proof fn push_tracks<Candidate: Owned, E>(
  decoder: LimitedDecoder<Candidate>,
  earlier: LimitedDecoder<Candidate>,
  positions: [List<Candidate>],
  emitted: [Candidate],
  candidates: [Candidate],
  pushed: Pushed<Candidate>,
  candidate_cost: fn(Candidate) -> Int fails E,
  transition_cost: fn(Candidate, Candidate) -> Int? fails E,
) {
  require tracks(earlier.current_window(), positions, emitted, candidate_cost, transition_cost)
  require decoder.follows(earlier, candidates, pushed, candidate_cost, transition_cost)

  claim tracks(
    decoder.current_window(),
    positions + [candidates],
    emitted + pushed.choices,
    candidate_cost,
    transition_cost,
  )

  prove every agreed: Window<Priced<Candidate>> {
    if decoder.follows_by(agreed, earlier, candidates, pushed, candidate_cost, transition_cost) {
      tracks(
        decoder.current_window(),
        positions + [candidates],
        emitted + pushed.choices,
        candidate_cost,
        transition_cost,
      )
    }
  } by {
    count = earlier.pending() + 1 - agreed.size()
    first = pushed.choices[..count]
    accepting_tracks(
      agreed,
      earlier.current_window(),
      positions,
      emitted,
      candidates,
      first,
      candidate_cost,
      transition_cost,
    )
    if pushed.forced {
      ruling_out_tracks(
        decoder.current_window(),
        agreed,
        positions + [candidates],
        emitted + first,
        pushed.choices[count..],
        candidate_cost,
        transition_cost,
      )
    }
  }
}

proof fn drop_tracks<Candidate: Owned, E>(
  window: Window<Priced<Candidate>>,
  earlier: Window<Priced<Candidate>>,
  positions: [List<Candidate>],
  emitted: [Candidate],
  candidate_cost: fn(Candidate) -> Int fails E,
  transition_cost: fn(Candidate, Candidate) -> Int? fails E,
) {
  spec last = positions.size - 1

  require tracks(earlier, positions, emitted, candidate_cost, transition_cost)
  require earlier.extends(window)

  claim last >= 0 and tracks(window, positions[..last], emitted, candidate_cost, transition_cost)
}

proof fn refusal_is_right<Candidate: Owned, E>(
  decoder: LimitedDecoder<Candidate>,
  positions: [List<Candidate>],
  emitted: [Candidate],
  candidates: [Candidate],
  other: [Candidate],
  candidate_cost: fn(Candidate) -> Int fails E,
  transition_cost: fn(Candidate, Candidate) -> Int? fails E,
) {
  require tracks(decoder.current_window(), positions, emitted, candidate_cost, transition_cost)
  require decoder.cannot_reach(candidates, transition_cost)

  claim not counts(other, positions + [candidates], emitted, transition_cost)

  if counts(other, positions + [candidates], emitted, transition_cost) and positions.size > 0 {
    before = other[..positions.size]
    allowed_ignores_later(positions, candidates, before, transition_cost)
    nothing_kept_is_cheaper(
      decoder.current_window(),
      positions,
      emitted,
      before,
      candidate_cost,
      transition_cost,
    )
  }
}

proof fn ending_is_best<Candidate: Owned, E>(
  decoder: LimitedDecoder<Candidate>,
  positions: [List<Candidate>],
  emitted: [Candidate],
  ending: Ending<Candidate>,
  candidate_cost: fn(Candidate) -> Int fails E,
  transition_cost: fn(Candidate, Candidate) -> Int? fails E,
) {
  spec window = decoder.current_window()
  spec choices = emitted + ending.choices

  require tracks(window, positions, emitted, candidate_cost, transition_cost),
    decoder.ends_with(ending)

  claim positions.size == emitted.size + decoder.pending()
  claim choices.size == positions.size
    and is_allowed(positions, choices, transition_cost)
    and ending.total_cost == cost_of(choices, candidate_cost, transition_cost)
  claim every other: List<Candidate> {
    if counts(other, positions, emitted, transition_cost) {
      ending.total_cost <= cost_of(other, candidate_cost, transition_cost)
    }
  } by {
    if other.size > 0 {
      nothing_kept_is_cheaper(window, positions, emitted, other, candidate_cost, transition_cost)
    }
  }

  trellis_is_joined(window)
  cells = window.newest().cells
  prove every place in 0..cells.size {
    if trellis.is_cheapest_end(Cell { total: ending.total_cost, parent: place }, cells)
        and identical(ending.choices, priced.candidates_of(window.path(place))) {
      choices.size == positions.size
        and is_allowed(positions, choices, transition_cost)
        and ending.total_cost == cost_of(choices, candidate_cost, transition_cost)
    }
  } by {
    path_is_real(window, positions, emitted, window.size(), place, candidate_cost, transition_cost)
  }
}
