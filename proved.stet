// Laws that are stated on functions which call the package. Users can't import this file.
import ./rules { is_allowed, is_first_unreachable }
import ./trellis { Cell, Column }
import ./viterbi { Decoder, Path, Unreachable }

// What a stream emits, followed by its flush, is the batch answer. This holds for every length, so
// no later position can take back what was emitted.
pub fn decode_as_stream<Candidate: Owned + Copy>(
  positions: [List<Candidate>],
  candidate_cost: fn(Candidate) -> Int,
  transition_cost: fn(Candidate, Candidate) -> Int?,
) -> Path<Candidate> fails Unreachable {
  claim if succeeds and viterbi.best(positions, candidate_cost, transition_cost) returns batch {
    identical(result, batch)
  }

  // It's refused just where the batch is.
  claim if succeeds {
    result.choices.size == positions.size and is_allowed(positions, result.choices, transition_cost)
  }

  claim if fails Unreachable(refusal) {
    is_first_unreachable(positions, refusal.position, transition_cost)
  }

  var decoder = Decoder<Candidate>.new(), emitted = List<Candidate>()
  spec var columns: List<Column> = []
  for position, candidates in positions {
    invariant columns.size == position
      and trellis.is_trellis(columns, positions, candidate_cost, transition_cost)
    invariant decoder.matches(positions, columns, emitted)

    choices = decoder.push(candidates, candidate_cost, transition_cost) catch refusal {
      spec nothing: Cell? = none
      proof trellis.dead_end_is_real(
        positions,
        columns + [candidates.map(_ => nothing)],
        candidate_cost,
        transition_cost,
      )
      fail refusal
    }

    prove every index, entry in decoder.cells() {
      if entry is some(cell) {
        identical(
          trellis.walk_back(positions, columns + [decoder.cells()], position + 1, index),
          trellis.walk_back(positions, columns, position, cell.parent) + [candidates[index]],
        )
      }
    } by {
      if entry is some(way) {
        trellis.walk_ignores_later(positions, columns, decoder.cells(), position, way.parent)
      }
    }

    spec columns = columns + [decoder.cells()]
    emitted += choices
  }

  ending = decoder.flush()
  proof trellis.answer_is_best(
    emitted + ending.choices,
    ending.total_cost,
    positions,
    columns,
    candidate_cost,
    transition_cost,
  )
  Path { choices: emitted + ending.choices, cost: ending.total_cost }
}

// The rest say that each call ends, and doesn't panic. They aren't claims of the package's own
// functions, where they would also have to hold for a user's pricing function that panics.

pub fn best_returns<Candidate: Copy, E>(
  positions: [List<Candidate>],
  candidate_cost: fn(Candidate) -> Int fails E,
  transition_cost: fn(Candidate, Candidate) -> Int? fails E,
) -> Path<Candidate> fails Unreachable | E {
  claim never panics
  claim terminates

  viterbi.best(positions, candidate_cost, transition_cost)
}

pub fn push_returns<Candidate: Owned + Copy, E>(
  edit decoder: Decoder<Candidate>,
  take candidates: List<Candidate>,
  candidate_cost: fn(Candidate) -> Int fails E,
  transition_cost: fn(Candidate, Candidate) -> Int? fails E,
) -> List<Candidate> fails Unreachable | E {
  claim never panics except [viterbi.count_position]
  claim terminates

  decoder.push(candidates, candidate_cost, transition_cost)
}
