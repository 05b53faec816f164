// What the claims mean by a sequence and its cost. This follows SPEC.md, and knows nothing of how
// the package finds one.

// The most positions that a stream accepts between two flushes. It counts them in a Size, and this
// is the largest.
pub const longest_stream = 1 << 56

// A failure of a pricing function ends the call that met it. The defaults in these two only give a
// meaning to prices that the call never asked for.
pub spec fn price<Candidate, E>(
  candidate: Candidate,
  candidate_cost: fn(Candidate) -> Int fails E,
) -> Int {
  if candidate_cost(candidate) returns cost { return cost }
  0
}

pub spec fn step<Candidate, E>(
  before: Candidate,
  after: Candidate,
  transition_cost: fn(Candidate, Candidate) -> Int? fails E,
) -> Int? {
  if transition_cost(before, after) returns cost { return cost }
  none
}

// The choices pick one candidate from each of the first positions, and make no forbidden
// transition.
pub spec fn is_allowed<Candidate, E>(
  positions: [List<Candidate>],
  choices: [Candidate],
  transition_cost: fn(Candidate, Candidate) -> Int? fails E,
) -> Bool {
  last = choices.size - 1
  if last < 0 { return true }

  last < positions.size
    and is_allowed(positions, choices[..last], transition_cost)
    and (any candidate in positions[last] { identical(candidate, choices[last]) })
    and (last == 0 or step(choices[last - 1], choices[last], transition_cost) is not none)
}

// The price of each choice and of each transition, for an allowed sequence.
pub spec fn cost_of<Candidate, E>(
  choices: [Candidate],
  candidate_cost: fn(Candidate) -> Int fails E,
  transition_cost: fn(Candidate, Candidate) -> Int? fails E,
) -> Int {
  last = choices.size - 1
  if last < 0 { return 0 }

  into_last = if last == 0 {
    0
  } else {
    step(choices[last - 1], choices[last], transition_cost) else 0
  }

  cost_of(choices[..last], candidate_cost, transition_cost)
    + into_last
    + price(choices[last], candidate_cost)
}

// Some allowed sequence gets as far as the position before this one, and none gets further.
pub spec fn is_first_unreachable<Candidate, E>(
  positions: [List<Candidate>],
  position: Int,
  transition_cost: fn(Candidate, Candidate) -> Int? fails E,
) -> Bool {
  position < positions.size
    and (any choices: List<Candidate> {
      choices.size == position and is_allowed(positions, choices, transition_cost)
    })
    and (every choices: List<Candidate> {
      if choices.size == position + 1 { not is_allowed(positions, choices, transition_cost) }
    })
}

// Some allowed sequence picks a candidate at every position.
pub spec fn has_allowed<Candidate, E>(
  positions: [List<Candidate>],
  transition_cost: fn(Candidate, Candidate) -> Int? fails E,
) -> Bool {
  opaque

  any choices: List<Candidate> {
    choices.size == positions.size and is_allowed(positions, choices, transition_cost)
  }
}
