// A candidate that carries its own prices. A push's functions are gone once it returns, so a stream
// with a limit keeps their answers, for when it has to work out its paths again.

import ./rules
import ./trellis { Cell }

part proofs/priced

// `place` is where the candidate is in its list, and `steps` prices the transition from each place
// at the position before. What no path reaches isn't priced: a step from there is none, and its
// `price` is 0. Ruling paths out can't make it reachable, so neither is ever used.
pub data Priced<Candidate> { candidate: Candidate, place: Size, price: Int, steps: List<Int?> }

pub fn price<Candidate>(priced: Priced<Candidate>) -> Int { priced.price }

pub fn step<Candidate>(before: Priced<Candidate>, after: Priced<Candidate>) -> Int? {
  try after.steps.get(before.place)
}

// Asks for just the prices that `trellis.next_column` would, and in the same order.
internal fn price_all<Candidate: Owned, E>(
  previous: [Priced<Candidate>],
  previous_cells: [Cell?],
  take candidates: List<Candidate>,
  candidate_cost: fn(Candidate) -> Int fails E,
  transition_cost: fn(Candidate, Candidate) -> Int? fails E,
) -> List<Priced<Candidate>> fails E {
  require previous.size == previous_cells.size

  claim if succeeds { are_for(result, old candidates) and are_placed(result) }
  claim if succeeds and are_placed(previous) {
    are_right(result, previous, previous_cells, candidate_cost, transition_cost)
  }

  var all = List<Priced<Candidate>>()
  all.reserve(candidates.size)
  for place, candidate in take candidates {
    // Each candidate so far has its place, and every price that a path to it could pay.
    invariant are_for(all, (old candidates)[..place]) and are_placed(all)
    invariant if are_placed(previous) {
      are_right(all, previous, previous_cells, candidate_cost, transition_cost)
    }

    var steps = List<Int?>()
    steps.reserve(previous.size)
    for parent, before in previous {
      invariant steps.size == parent and every done in 0..parent {
        if previous_cells[done] is not none {
          steps[done] == rules.step(previous[done].candidate, candidate, transition_cost)
        }
      }

      is_reached = previous_cells[parent] is not none
      steps.push(if is_reached { transition_cost(before.candidate, candidate) } else { none })
    }

    is_reached = previous.is_empty() or steps.any(cost => cost is not none)
    cost = if is_reached { candidate_cost(candidate) } else { 0 }
    all.push(Priced { candidate, place, price: cost, steps })
  }

  all
}

pub fn unpriced<Candidate: Copy>(choices: [Priced<Candidate>]) -> List<Candidate> {
  claim identical(result, candidates_of(choices))

  choices.map(choice => choice.candidate)
}
