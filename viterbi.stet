// Picks one candidate for each position of a sequence, at the lowest total cost.

pub module

import ./priced { Priced }
import ./ranking { Ranking }
import ./rules { cost_of, is_allowed, is_first_unreachable, longest_stream }
import ./trellis { Cell, Column }
import ./window { Window, agreement_lasts, layer_is_linked }

part drops, limited, proofs/viterbi, proofs/limited

// A choice for each position, and the sum of their prices and those of the transitions between
// them.
pub data Path<Candidate> { choices: List<Candidate>, cost: i128 }

// No allowed sequence reaches this position, which is counted from 0. Either it has no candidates,
// or every transition into it from a reachable candidate is forbidden.
//
// A stream can skip the position, but may then refuse every later one too. To start again, flush it
// and push the position again, unless it's empty. The transition across that break is neither
// priced nor checked.
pub data Unreachable { position: Size }

Unreachable is Shown {
  fn text(self) -> Text { "no allowed sequence reaches position {@position}" }
}

// Returns the cheapest way to pick one candidate from each position. `transition_cost` is given a
// candidate and one at the next position, and returns none to forbid that pair.
//
// A tie goes to the path whose last choice is listed first, then to the one whose choice before
// that is, and so on.
pub fn best<Candidate: Copy, E>(
  positions: [List<Candidate>],
  candidate_cost: fn(Candidate) -> Int fails E,
  transition_cost: fn(Candidate, Candidate) -> Int? fails E,
) -> Path<Candidate> fails Unreachable | E {
  claim if succeeds {
    result.choices.size == positions.size
      and is_allowed(positions, result.choices, transition_cost)
      and result.cost == cost_of(result.choices, candidate_cost, transition_cost)
  }

  claim if succeeds {
    every other: List<Candidate> {
      if other.size == positions.size and is_allowed(positions, other, transition_cost) {
        result.cost <= cost_of(other, candidate_cost, transition_cost)
      }
    }
  }

  claim if fails Unreachable(refusal) {
    is_first_unreachable(positions, refusal.position, transition_cost)
  }

  // This settles the ties too, which is what a stream has to match.
  claim if succeeds {
    trellis.is_the_answer(result.choices, result.cost, positions, candidate_cost, transition_cost)
  }

  columns = all_columns(positions, candidate_cost, transition_cost)
  last = columns.last() else return Path { choices: [], cost: 0 }
  end = trellis.cheapest_end(last)
  choices = trellis.path_to(positions, columns, end.parent)
  proof trellis.answer_is_best(
    choices, end.total, positions, columns, candidate_cost, transition_cost,
  )
  Path { choices, cost: end.total }
}

// Returns the `count` cheapest paths, or all of them if there are fewer, cheapest first. Ties are
// ordered as in `best`, whose answer is the first. No two have the same choices, even if a position
// lists a candidate twice. A path goes through the cheapest of equal candidates, which may have
// their own prices, but should share those of the transitions into them.
//
// Two candidates are the same exactly when they compare equal. So each copy of a NaN is listed, and
// 0.0 and -0.0 are one choice. To avoid that, use ids, or a type whose `==` compares their
// `bits()`.
//
// A candidate or a transition may be priced a second time, and has to get the same answer. A change
// that would make the ranking wrong panics.
pub fn ranked<Candidate: Copy + Equal, E>(
  positions: [List<Candidate>],
  count: Int,
  candidate_cost: fn(Candidate) -> Int fails E,
  transition_cost: fn(Candidate, Candidate) -> Int? fails E,
) -> List<Path<Candidate>> fails Unreachable | E {
  require count >= 0

  claim if succeeds {
    every path in result {
      path.choices.size == positions.size
        and is_allowed(positions, path.choices, transition_cost)
        and path.cost == cost_of(path.choices, candidate_cost, transition_cost)
    }
  }

  claim if succeeds {
    result.size <= count and every later in 0..result.size {
      every earlier in 0..later {
        result[earlier].cost <= result[later].cost
          and result[earlier].choices != result[later].choices
      }
    }
  }

  // A sequence is only left out if the list is full, and has nothing dearer.
  claim if succeeds {
    every other: List<Candidate> {
      if other.size == positions.size and is_allowed(positions, other, transition_cost) {
        (any path in result { identical(path.choices, other) })
          or (result.size == count and every path in result {
            path.cost <= cost_of(other, candidate_cost, transition_cost)
          })
      }
    }
  }

  // The first settles its ties as `best` does.
  claim if succeeds and count > 0 {
    result.first() is some(path)
      and trellis.is_the_answer(path.choices, path.cost, positions, candidate_cost, transition_cost)
  }

  claim if fails Unreachable(refusal) {
    is_first_unreachable(positions, refusal.position, transition_cost)
  }

  // The one panic that's left (proved.stet) needs a function whose answers change.
  claim ranking.prices_changed never called

  columns = all_columns(positions, candidate_cost, transition_cost)
  if count == 0 { return [] }
  if positions.is_empty() { return [Path { choices: [], cost: 0 }] }

  var search = Ranking.new(positions, columns), paths = List<Path<Candidate>>()

  found = search.find(count, candidate_cost, transition_cost)
  proof ranking.found_are_cheapest(search, found, count, candidate_cost, transition_cost)
  proof ranking.first_is_answer(search, found, count, candidate_cost, transition_cost)
  for done, way in found {
    invariant paths.size == done and every rank, path in paths {
      path.cost == found[rank].cost and identical(path.choices, search.whole_path(found[rank]))
    }

    places = search.places_along(way)
    var choices = List<Candidate>()
    choices.reserve(places.size)
    for at, place in places {
      invariant identical(choices, search.whole_path(way)[..at])

      choices.push(positions[at][place])
    }

    paths.push(Path { choices, cost: way.cost })
  }

  paths
}

fn all_columns<Candidate, E>(
  positions: [List<Candidate>],
  candidate_cost: fn(Candidate) -> Int fails E,
  transition_cost: fn(Candidate, Candidate) -> Int? fails E,
) -> List<Column> fails Unreachable | E {
  claim if succeeds {
    result.size == positions.size
      and trellis.is_trellis(result, positions, candidate_cost, transition_cost)
  }

  claim if succeeds {
    result.size == positions.size and trellis.is_well_formed(result, positions)
  }

  claim if succeeds {
    every column in result {
      any cell in column { cell is not none }
    }
  }

  claim if fails Unreachable(refusal) {
    is_first_unreachable(positions, refusal.position, transition_cost)
  }

  var columns = List<Column>()
  for position, candidates in positions {
    invariant columns.size == position and trellis.is_well_formed(columns, positions)

    // Every column so far is right, so each cell's total is the least that reaches its candidate.
    invariant columns.size == position
      and trellis.is_trellis(columns, positions, candidate_cost, transition_cost)

    column = if position == 0 {
      trellis.next_column([], [], candidates, candidate_cost, transition_cost)
    } else {
      before = position - 1
      trellis.next_column(
        positions[before],
        columns[before],
        candidates,
        candidate_cost,
        transition_cost,
      )
    }

    if not trellis.is_reachable(column) {
      proof trellis.dead_end_is_real(positions, columns + [column], candidate_cost, transition_cost)
      fail Unreachable { position }
    }

    columns.push(column)
  }

  columns
}

// Decodes positions as they arrive. It keeps only those that it hasn't made a choice for, but the
// paths may disagree for ever, and then those grow without limit. A LimitedDecoder has one.
//
// `droppable` counts the newest positions that no emitted choice depends on. drops.stet has its
// rules.
pub type Decoder<Candidate: Owned> { window: Window<Candidate>, accepted: Size, droppable: Size }
  claim trellis.has_room(@cells(), @accepted) and @window.has_room(@accepted)
  claim @window.can_drop(@droppable)
  // No choice is held back once the surviving paths agree on it.
  claim @window.size() == 0 or @window.paths_disagree()

// What a guess or a flush gives: the choices that weren't emitted, and the whole sequence's cost.
pub data Ending<Candidate> { choices: List<Candidate>, total_cost: i128 }

pub fn Decoder.new() -> Decoder<Candidate> {
  claim result.is_new()

  Decoder { window: Window.new(), accepted: 0, droppable: 0 }
}

// Adds a position, and returns the choices that no later position can change, oldest first. The
// functions price this position's candidates and the transitions into them, as in `best`.
//
// If the position is refused, or one of the functions fails, nothing changes.
pub fn Decoder.push<Candidate: Owned + Copy, E>(
  edit self,
  take candidates: List<Candidate>,
  candidate_cost: fn(Candidate) -> Int fails E,
  transition_cost: fn(Candidate, Candidate) -> Int? fails E,
) -> List<Candidate> fails Unreachable | E {
  claim if fails { identical(self, old self) }
  claim if fails Unreachable(refusal) {
    refusal.position == @accepted and @cannot_reach(old candidates, candidate_cost, transition_cost)
  }

  claim if succeeds {
    @follows(old self, old candidates, result, candidate_cost, transition_cost)
  }

  claim if succeeds { @window.is_pushed(old @window, result) }
  claim if succeeds { result.size + @pending() == (old self).pending() + 1 }
  claim if succeeds {
    @droppable == if result.size == 0 { old @droppable + 1 } else { 0 }
  }

  // The one panic that's left (proved.stet) needs a stream that's really this long.
  claim if (old @accepted) < longest_stream { stream_is_full never called }

  newest = @window.newest()
  cells = trellis.next_column(
    newest.candidates, newest.cells, candidates, candidate_cost, transition_cost,
  )
  if not trellis.is_reachable(cells) { fail Unreachable { position: @accepted } }

  @accepted = Size.of(@accepted + 1) else stream_is_full()
  @window.add(candidates, cells)
  prove @window.has_room(@accepted)
  proof window.quiet_push_is_droppable(@window, old @window, @droppable)
  choices = @window.take_agreed()
  @droppable = droppable_after_push(@droppable, not choices.is_empty())
  choices
}

// At a position every nanosecond, this limit is over two years away.
fn stream_is_full() -> never {
  panic("a stream has room for 2^56 positions between flushes")
}

// Returns how many positions are still waiting for a choice.
pub fn Decoder.pending(self) -> Size { @window.size() }

// Returns what a flush would give now. Later positions may still change those choices.
//
// It goes over the newest position's candidates once, and copies each pending choice.
pub fn Decoder.guess<Candidate: Owned + Copy>(self) -> Ending<Candidate> {
  claim @ends_with(result)
  claim never panics
  claim terminates

  @guess_by(candidate => candidate)
}

// Returns the guess, with what `choice_of` gives for each of its candidates.
fn Decoder.guess_by<Candidate: Owned, Choice: Owned>(
  self,
  choice_of: pure fn(Candidate) -> Choice,
) -> Ending<Choice> {
  end = trellis.cheapest_end(@window.newest().cells)
  Ending { choices: @window.path_to(end.parent, choice_of), total_cost: end.total }
}

// Ends the sequence, and returns the rest of its cheapest path. The next push starts a new one.
pub fn Decoder.flush<Candidate: Owned + Copy>(edit self) -> Ending<Candidate> {
  claim @is_new()
  claim (old self).ends_with(result)
  claim never panics
  claim terminates

  ending = @guess()
  self = Decoder.new()
  ending
}
