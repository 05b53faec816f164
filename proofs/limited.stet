// The terms of a LimitedDecoder's claims.

part of viterbi

internal spec fn LimitedDecoder.most_pending(self) -> Int { @limit }

internal spec fn LimitedDecoder.accepted_count(self) -> Int { @decoder.accepted }

internal spec fn LimitedDecoder.emitted_count(self) -> Int { @decoder.accepted - @pending() }

internal spec fn LimitedDecoder.droppable_count(self) -> Int { @decoder.droppable }

internal spec fn LimitedDecoder.current_window(self) -> Window<Priced<Candidate>> {
  @decoder.window
}

internal spec fn LimitedDecoder.is_new(self) -> Bool { @decoder.is_new() }

// The columns are those of the prices that the candidates carry.
internal spec fn can_be_redone<Candidate: Owned>(window: Window<Priced<Candidate>>) -> Bool {
  window.is_trellis(priced.price, priced.step)
    and every level in 0..=window.size() { priced.are_placed(window.layer(level).candidates) }
}

// Every transition from a reachable candidate into these is forbidden.
internal spec fn LimitedDecoder.cannot_reach<Candidate: Owned, E>(
  self,
  candidates: [Candidate],
  transition_cost: fn(Candidate, Candidate) -> Int? fails E,
) -> Bool {
  newest = @decoder.window.newest()
  every candidate in candidates {
    newest.cells.size > 0 and every parent, cell in newest.cells {
      cell is none
        or rules.step(newest.candidates[parent].candidate, candidate, transition_cost) is none
    }
  }
}

// `window` is `earlier` after it has accepted these candidates, and emitted what was agreed.
internal spec fn has_accepted<Candidate: Owned, E>(
  window: Window<Priced<Candidate>>,
  earlier: Window<Priced<Candidate>>,
  candidates: [Candidate],
  emitted: [Candidate],
  candidate_cost: fn(Candidate) -> Int fails E,
  transition_cost: fn(Candidate, Candidate) -> Int? fails E,
) -> Bool {
  any longer: Window<Priced<Candidate>> {
    accepts_by(longer, window, earlier, candidates, emitted, candidate_cost, transition_cost)
  }
}

// The same, where `longer` is the window before anything left it.
internal spec fn accepts_by<Candidate: Owned, E>(
  longer: Window<Priced<Candidate>>,
  window: Window<Priced<Candidate>>,
  earlier: Window<Priced<Candidate>>,
  candidates: [Candidate],
  emitted: [Candidate],
  candidate_cost: fn(Candidate) -> Int fails E,
  transition_cost: fn(Candidate, Candidate) -> Int? fails E,
) -> Bool {
  longer.extends(earlier)
    and can_be_redone(longer)
    and priced.are_for(longer.newest().candidates, candidates)
    and priced.are_right(
      longer.newest().candidates,
      earlier.newest().candidates,
      earlier.newest().cells,
      candidate_cost,
      transition_cost,
    )
    and window.gave_up_all_agreed(longer)
    and identical(emitted, priced.candidates_of(window.taken_from(longer)))
}

// `window` is `earlier` after some of its paths were ruled out, and it emitted what was then
// agreed.
internal spec fn has_ruled_out<Candidate: Owned>(
  window: Window<Priced<Candidate>>,
  earlier: Window<Priced<Candidate>>,
  emitted: [Candidate],
) -> Bool {
  any redone: Window<Priced<Candidate>> {
    redone.is_within(earlier)
      and redone.is_joined(priced.price, priced.step)
      and window.gave_up_all_agreed(redone)
      and identical(emitted, priced.candidates_of(window.taken_from(redone)))
  }
}

// This is `earlier` after a push, which forced a choice just if too many were still pending.
internal spec fn LimitedDecoder.follows<Candidate: Owned, E>(
  self,
  earlier: LimitedDecoder<Candidate>,
  candidates: [Candidate],
  pushed: Pushed<Candidate>,
  candidate_cost: fn(Candidate) -> Int fails E,
  transition_cost: fn(Candidate, Candidate) -> Int? fails E,
) -> Bool {
  @accepted_count() == earlier.accepted_count() + 1 and any agreed: Window<Priced<Candidate>> {
    @follows_by(agreed, earlier, candidates, pushed, candidate_cost, transition_cost)
  }
}

// The same, where `agreed` is the window before anything was forced.
internal spec fn LimitedDecoder.follows_by<Candidate: Owned, E>(
  self,
  agreed: Window<Priced<Candidate>>,
  earlier: LimitedDecoder<Candidate>,
  candidates: [Candidate],
  pushed: Pushed<Candidate>,
  candidate_cost: fn(Candidate) -> Int fails E,
  transition_cost: fn(Candidate, Candidate) -> Int? fails E,
) -> Bool {
  count = earlier.pending() + 1 - agreed.size()
  0 <= count <= pushed.choices.size
    and has_accepted(
      agreed,
      earlier.current_window(),
      candidates,
      pushed.choices[..count],
      candidate_cost,
      transition_cost,
    )
    and pushed.forced == (agreed.size() > @limit)
    and if pushed.forced {
      has_ruled_out(@current_window(), agreed, pushed.choices[count..])
    } else {
      identical(@current_window(), agreed) and count == pushed.choices.size
    }
}

// This is `earlier` after these choices, if there are any, were made early.
internal spec fn LimitedDecoder.is_narrowed(
  self,
  earlier: LimitedDecoder<Candidate>,
  emitted: [Candidate],
) -> Bool {
  if emitted.size == 0 { return identical(self, earlier) }

  @limit == earlier.limit
    and @accepted_count() == earlier.accepted_count()
    and has_ruled_out(@current_window(), earlier.current_window(), emitted)
}

// This is `earlier` after it has kept only `place` at the pending position `picked`. That choice
// would have been the same without `steady` of the newest positions.
internal spec fn LimitedDecoder.has_kept(
  self,
  earlier: LimitedDecoder<Candidate>,
  picked: Int,
  place: Int,
  steady: Int,
  emitted: [Candidate],
) -> Bool {
  @limit == earlier.limit
    and @accepted_count() == earlier.accepted_count()
    and (any taken: List<Priced<Candidate>> { @has_taken(earlier, picked, place, taken, emitted) })
    and any droppable: Size {
      @current_window().can_drop_just(droppable)
        and @droppable_count() == min(min(earlier.droppable_count(), steady), droppable)
    }
}

internal spec fn LimitedDecoder.has_settled(
  self,
  earlier: LimitedDecoder<Candidate>,
  count: Int,
  emitted: [Candidate],
) -> Bool {
  place = earlier.current_window().guessed_place(count, earlier.pending())
  @has_kept(
    earlier,
    count - 1,
    place,
    earlier.current_window().steady_for(count, earlier.pending()),
    emitted,
  )
}

spec fn LimitedDecoder.has_taken(
  self,
  earlier: LimitedDecoder<Candidate>,
  picked: Int,
  place: Int,
  taken: [Priced<Candidate>],
  emitted: [Candidate],
) -> Bool {
  @current_window()
      .has_kept(earlier.current_window(), picked, place, taken, priced.price, priced.step)
    and identical(emitted, priced.candidates_of(taken))
}

internal spec fn LimitedDecoder.is_same_as(self, other: LimitedDecoder<Candidate>) -> Bool {
  @limit == other.limit and @decoder.is_same_as(other.decoder)
}

// This is `earlier` without its newest position.
internal spec fn LimitedDecoder.is_dropped_from(self, earlier: LimitedDecoder<Candidate>) -> Bool {
  @limit == earlier.limit and @decoder.is_dropped_from(earlier.decoder)
}

// The ending is the rest of the cheapest surviving path.
internal spec fn LimitedDecoder.ends_with(self, ending: Ending<Candidate>) -> Bool {
  cells = @decoder.cells()
  any place in 0..max(cells.size, 1) {
    trellis.is_cheapest_end(Cell { total: ending.total_cost, parent: place }, cells)
      and identical(ending.choices, priced.candidates_of(@current_window().path(place)))
  }
}

// The guess starts with these choices.
internal spec fn LimitedDecoder.guess_starts_with(self, choices: [Candidate]) -> Bool {
  cells = @decoder.cells()
  choices.size == 0 or any place in 0..cells.size {
    path = priced.candidates_of(@current_window().path(place))
    cells[place] is some(cell)
      and trellis.is_cheapest_end(Cell { total: cell.total, parent: place }, cells)
      and choices.size <= path.size
      and identical(choices, path[..choices.size])
  }
}

// A push keeps what a redo needs, whatever prices the candidates carry.
proof fn push_can_be_redone<Candidate: Owned>(
  window: Window<Priced<Candidate>>,
  earlier: Window<Priced<Candidate>>,
  count: Int,
  taken: [Priced<Candidate>],
) {
  spec offers = window.newest().candidates
  spec previous = earlier.newest()

  require can_be_redone(earlier), earlier.has_room(count - 1), window.is_pushed(earlier, taken)
  require priced.are_placed(offers), trellis.has_room(window.newest().cells, count)
  require trellis.is_column(
    window.newest().cells,
    previous.candidates,
    previous.cells,
    offers,
    priced.price,
    priced.step,
  )

  claim can_be_redone(window) and window.has_room(count)
  claim every longer: Window<Priced<Candidate>> {
    if longer.extends(earlier) and window.gave_up_all_agreed(longer) {
      identical(longer.newest(), window.newest())
        and can_be_redone(longer)
        and longer.has_room(count)
    }
  }
}

proof fn push_is_accepted<Candidate: Owned, E>(
  window: Window<Priced<Candidate>>,
  earlier: Window<Priced<Candidate>>,
  candidates: [Candidate],
  taken: [Priced<Candidate>],
  candidate_cost: fn(Candidate) -> Int fails E,
  transition_cost: fn(Candidate, Candidate) -> Int? fails E,
) {
  spec offers = window.newest().candidates
  spec previous = earlier.newest()

  require window.is_pushed(earlier, taken), priced.are_for(offers, candidates)
  require priced.are_right(
    offers, previous.candidates, previous.cells, candidate_cost, transition_cost,
  )
  require every longer: Window<Priced<Candidate>> {
    if longer.extends(earlier) and window.gave_up_all_agreed(longer) {
      identical(longer.newest(), window.newest()) and can_be_redone(longer)
    }
  }

  claim has_accepted(
    window,
    earlier,
    candidates,
    priced.candidates_of(taken),
    candidate_cost,
    transition_cost,
  )
}

// If a drop is allowed after a choice is made early, that choice could be made after the drop.
internal proof fn can_keep_after_drop<Candidate: Owned>(
  kept: LimitedDecoder<Candidate>,
  longer: LimitedDecoder<Candidate>,
  shorter: LimitedDecoder<Candidate>,
  picked: Int,
  place: Int,
  steady: Int,
  choices: [Candidate],
) {
  spec can_keep = picked < shorter.pending()
    and not shorter.current_window().cannot_keep(picked, place, priced.price, priced.step)

  require kept.has_kept(longer, picked, place, steady, choices), kept.droppable_count() > 0
  require shorter.is_dropped_from(longer)

  claim can_keep

  prove every taken: List<Priced<Candidate>> {
    if kept.has_taken(longer, picked, place, taken, choices) { can_keep }
  } by {
    window.shorter_can_keep(
      kept.current_window(),
      longer.current_window(),
      shorter.current_window(),
      picked,
      place,
      taken,
      priced.price,
      priced.step,
    )
  }
}

// It then emits the same, and the streams differ by just the dropped position.
internal proof fn keeps_alike<Candidate: Owned>(
  a: LimitedDecoder<Candidate>,
  longer: LimitedDecoder<Candidate>,
  choices: [Candidate],
  b: LimitedDecoder<Candidate>,
  shorter: LimitedDecoder<Candidate>,
  expected: [Candidate],
  picked: Int,
  place: Int,
  steady: Int,
) {
  require a.has_kept(longer, picked, place, steady, choices), a.droppable_count() > 0
  require b.has_kept(shorter, picked, place, steady - 1, expected), shorter.is_dropped_from(longer)

  claim b.is_dropped_from(a) and identical(choices, expected)

  are_alike = a.current_window().extends(b.current_window()) and identical(choices, expected)
  prove every more: List<Priced<Candidate>> {
    if a.has_taken(longer, picked, place, more, choices) { are_alike }
  } by {
    prove every fewer: List<Priced<Candidate>> {
      if b.has_taken(shorter, picked, place, fewer, expected) { are_alike }
    } by {
      window.kept_extends(
        a.current_window(),
        longer.current_window(),
        more,
        b.current_window(),
        shorter.current_window(),
        fewer,
        picked,
        place,
        priced.price,
        priced.step,
      )
    }
  }

  prove every more: Size {
    if a.current_window().can_drop_just(more) {
      every fewer: Size {
        if b.current_window().can_drop_just(fewer) { more == fewer + 1 }
      }
    }
  } by {
    prove every fewer: Size {
      if b.current_window().can_drop_just(fewer) { more == fewer + 1 }
    } by {
      window.can_drop_one_more(a.current_window(), more, b.current_window(), fewer)
    }
  }
}

internal proof fn drop_is_unique<Candidate: Owned>(
  a: LimitedDecoder<Candidate>,
  b: LimitedDecoder<Candidate>,
  longer: LimitedDecoder<Candidate>,
) {
  require a.is_dropped_from(longer), b.is_dropped_from(longer)

  claim a.is_same_as(b)

  window.same_windows(a.current_window(), b.current_window())
}
