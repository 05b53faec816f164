// Why a stream with a limit answers as one without, until it decides something early.

part of proved

// The windows differ only in the prices that the second one's candidates carry.
spec fn are_alike<Candidate: Owned>(
  plain: Window<Candidate>,
  limited: Window<Priced<Candidate>>,
) -> Bool {
  window.have_same_cells(plain, limited) and every level in 0..=plain.size() {
    priced.are_for(limited.layer(level).candidates, plain.layer(level).candidates)
  }
}

spec fn are_twins<Candidate: Owned>(
  plain: Decoder<Candidate>,
  limited: LimitedDecoder<Candidate>,
) -> Bool {
  plain.accepted_count() == limited.accepted_count()
    and are_alike(plain.current_window(), limited.current_window())
}

proof fn same_paths<Candidate: Owned>(
  plain: Window<Candidate>,
  limited: Window<Priced<Candidate>>,
  level: Int,
  place: Int,
) {
  require are_alike(plain, limited), 0 <= level <= plain.size()

  claim identical(plain.path_at(level, place), priced.candidates_of(limited.path_at(level, place)))

  if level > 0 and plain.layer(level).cells.get(place) is some(some(cell)) {
    same_paths(plain, limited, level - 1, cell.parent)
  }
}

proof fn same_whole_paths<Candidate: Owned>(
  plain: Window<Candidate>,
  limited: Window<Priced<Candidate>>,
) {
  require are_alike(plain, limited)

  claim every place: Size {
    identical(plain.path(place), priced.candidates_of(limited.path(place)))
  } by {
    same_paths(plain, limited, plain.size(), place)
  }
}

proof fn same_endings<Candidate: Owned>(
  plain: Decoder<Candidate>,
  limited: LimitedDecoder<Candidate>,
  expected: Ending<Candidate>,
  ending: Ending<Candidate>,
) {
  require are_twins(plain, limited), plain.ends_with(expected), limited.ends_with(ending)

  claim identical(expected, ending) and plain.pending() == limited.pending()

  same_whole_paths(plain.current_window(), limited.current_window())
  prove plain.cells() == limited.current_window().newest().cells
}

// The prices that the candidates carry give the same column as the functions do.
proof fn same_column<Candidate: Owned, E>(
  plain: Window<Candidate>,
  limited: Window<Priced<Candidate>>,
  longer: Window<Priced<Candidate>>,
  candidates: [Candidate],
  candidate_cost: fn(Candidate) -> Int fails E,
  transition_cost: fn(Candidate, Candidate) -> Int? fails E,
) {
  spec offers = longer.newest().candidates
  spec cells = longer.newest().cells
  spec previous = limited.newest()

  require are_alike(plain, limited), longer.extends(limited), viterbi.can_be_redone(longer)
  require priced.are_for(offers, candidates)
  require priced.are_right(
    offers, previous.candidates, previous.cells, candidate_cost, transition_cost,
  )

  claim trellis.is_column(
    cells,
    plain.newest().candidates,
    plain.newest().cells,
    candidates,
    candidate_cost,
    transition_cost,
  )
  claim any cell in cells { cell is not none }

  prove previous.cells == plain.newest().cells
    and priced.are_for(previous.candidates, plain.newest().candidates)
  prove trellis.is_column(
    cells, previous.candidates, previous.cells, offers, priced.price, priced.step,
  )
  prove every place in 0..cells.size {
    trellis.is_cell(
      cells[place],
      plain.newest().candidates,
      previous.cells,
      candidates[place],
      candidate_cost,
      transition_cost,
    )
  }
}

// Both windows accept the position, and give up the same choices.
proof fn same_agreement<Candidate: Owned, E>(
  plain: Decoder<Candidate>,
  agreed: Window<Priced<Candidate>>,
  plain_before: Decoder<Candidate>,
  before: Window<Priced<Candidate>>,
  candidates: [Candidate],
  expected: [Candidate],
  choices: [Candidate],
  candidate_cost: fn(Candidate) -> Int fails E,
  transition_cost: fn(Candidate, Candidate) -> Int? fails E,
) {
  spec rest = plain.current_window()

  require are_alike(plain_before.current_window(), before)
  require plain.follows(plain_before, candidates, expected, candidate_cost, transition_cost)
  require rest.is_pushed(plain_before.current_window(), expected)
  require viterbi.has_accepted(agreed, before, candidates, choices, candidate_cost, transition_cost)

  claim are_alike(rest, agreed) and identical(expected, choices)

  prove every longer: Window<Priced<Candidate>> {
    if viterbi.accepts_by(
      longer, agreed, before, candidates, choices, candidate_cost, transition_cost,
    ) {
      are_alike(rest, agreed) and identical(expected, choices)
    }
  } by {
    same_column(
      plain_before.current_window(),
      before,
      longer,
      candidates,
      candidate_cost,
      transition_cost,
    )
    prove longer.newest().cells == plain.cells()
    prove every other: Window<Candidate> {
      if other.extends(plain_before.current_window()) and rest.gave_up_agreed_as(other, expected) {
        are_alike(rest, agreed) and identical(expected, choices)
      }
    } by {
      window.same_rest(rest, other, agreed, longer)
      same_paths(other, longer, other.size() - rest.size(), rest.emitted_place() else 0)
    }
  }
}

proof fn pushed_twins<Candidate: Owned, E>(
  plain: Decoder<Candidate>,
  limited: LimitedDecoder<Candidate>,
  plain_before: Decoder<Candidate>,
  before: LimitedDecoder<Candidate>,
  candidates: [Candidate],
  expected: Reply<Candidate>,
  reply: Reply<Candidate>,
  candidate_cost: fn(Candidate) -> Int fails E,
  transition_cost: fn(Candidate, Candidate) -> Int? fails E,
) {
  require are_twins(plain_before, before), plain.pending() <= limited.most_pending()
  require match expected {
    :pushed(pushed) => not pushed.forced
      and plain.follows(plain_before, candidates, pushed.choices, candidate_cost, transition_cost)
      and plain.current_window().is_pushed(plain_before.current_window(), pushed.choices)
    :refused(refusal) => identical(plain, plain_before)
      and refusal.position == plain.accepted_count()
      and plain.cannot_reach(candidates, candidate_cost, transition_cost)
    :dropped(_) | :flushed(_) => false
  }

  require match reply {
    :pushed(pushed) => limited.follows(before, candidates, pushed, candidate_cost, transition_cost)
    :refused(refusal) => identical(limited, before)
      and refusal.position == limited.accepted_count()
      and limited.cannot_reach(candidates, transition_cost)
    :dropped(_) | :flushed(_) => false
  }

  claim are_twins(plain, limited) and identical(expected, reply)

  earlier = plain_before.current_window()
  prove earlier.newest().cells == before.current_window().newest().cells
  prove priced.are_for(before.current_window().newest().candidates, earlier.newest().candidates)
  if reply is :pushed(pushed) {
    prove every agreed: Window<Priced<Candidate>> {
      if limited.follows_by(agreed, before, candidates, pushed, candidate_cost, transition_cost) {
        are_twins(plain, limited) and identical(expected, reply)
      }
    } by {
      choices = pushed.choices[..before.pending() + 1 - agreed.size()]
      if expected is :pushed(wanted) {
        same_agreement(
          plain,
          agreed,
          plain_before,
          before.current_window(),
          candidates,
          wanted.choices,
          choices,
          candidate_cost,
          transition_cost,
        )
      } else {
        prove every longer: Window<Priced<Candidate>> {
          not viterbi.accepts_by(
            longer,
            agreed,
            before.current_window(),
            candidates,
            choices,
            candidate_cost,
            transition_cost,
          )
        } by {
          if viterbi.accepts_by(
            longer,
            agreed,
            before.current_window(),
            candidates,
            choices,
            candidate_cost,
            transition_cost,
          ) {
            same_column(
              earlier,
              before.current_window(),
              longer,
              candidates,
              candidate_cost,
              transition_cost,
            )
          }
        }
      }
    }
  } else {
    prove expected is not :pushed(_)
  }
}

proof fn dropped_twins<Candidate: Owned>(
  plain: Decoder<Candidate>,
  limited: LimitedDecoder<Candidate>,
  plain_before: Decoder<Candidate>,
  before: LimitedDecoder<Candidate>,
) {
  require are_twins(plain_before, before)
  require plain.is_dropped_from(plain_before), limited.is_dropped_from(before)

  claim are_twins(plain, limited)
}
