// Generated problems, and their answers as found by trying every sequence. Nothing here calls the
// package.

import random

// A candidate carries all the prices that concern it, so a list of these can describe any problem.
// `from` prices the transition from each name at the position before.
pub data Candidate { name: Size, price: Int, from: List<Int?> }

pub fn price(candidate: Candidate) -> Int { candidate.price }

pub fn transition(before: Candidate, after: Candidate) -> Int? { after.from[before.name] }

pub const most_candidates = 4

// Which prices a problem draws from.
pub type Prices = all_tied | often_tied | varied | extreme

pub fn draw_price(edit rng: random.Rng, prices: Prices) -> Int {
  match prices {
    :all_tied => 0
    :often_tied => rng.below(3) - 1
    :varied => rng.below(200) - 50
    :extreme => [Int.min_value(), Int.min_value() + 1, 0, Int.max_value()][rng.below(4)]
  }
}

// Makes a problem in which up to 60% of the transitions are forbidden. Now and then a position is
// empty, or lists a candidate twice.
pub fn problem(seed: u32, length: Size, prices: Prices) -> List<List<Candidate>> {
  var rng = random.new(seed), positions = List<List<Candidate>>()
  forbidden_percent = 20 * rng.below(4)
  for _ in 0..length {
    count = if rng.below(40) == 0 { 0 } else { 1 + rng.below(most_candidates) }
    var candidates = List<Candidate>()
    for name in 0..count {
      if name > 0 and rng.below(10) == 0 {
        candidates.push(candidates[rng.below(name)])
        continue
      }

      var from = List<Int?>()
      for _ in 0..most_candidates {
        from.push(
          if rng.below(100) < forbidden_percent { none } else { draw_price(edit rng, prices) }
        )
      }

      candidates.push(Candidate { name, price: draw_price(edit rng, prices), from })
    }

    positions.push(candidates)
  }

  positions
}

pub data Sequence { indexes: List<Size>, choices: List<Candidate>, cost: i128 }

// Returns none if the choices make a forbidden transition.
fn cost_of(choices: [Candidate]) -> i128? {
  var cost: i128 = 0
  for choice in choices { cost += price(choice) }
  for at in 1..choices.size { cost += try transition(choices[at - 1], choices[at]) }
  cost
}

// Lists every allowed sequence, in order.
pub fn every_sequence(positions: [List<Candidate>]) -> List<Sequence> {
  var picks: List<List<Size>> = [[]]
  for candidates in positions {
    picks = picks.flat_map(indexes => List.filled_by(candidates.size, index => indexes + [index]))
  }

  sequences = picks.filter_map(indexes => {
    choices = List.filled_by(indexes.size, at => positions[at][indexes[at]])
    Sequence { indexes, choices, cost: try cost_of(choices) }
  })

  in_order(sequences)
}

// Cheapest first, with ties in the order that README.md gives.
pub fn in_order(sequences: [Sequence]) -> List<Sequence> {
  sequences.sorted_by(sequence => (sequence.cost, sequence.indexes.reversed()))
}

pub fn first_unreachable(positions: [List<Candidate>]) -> Size? {
  for position in 0..positions.size {
    if every_sequence(positions[..position + 1]).is_empty() { return position }
  }

  none
}

// Returns the choices that the cheapest sequences to each last candidate all begin with.
pub fn agreed_choices(positions: [List<Candidate>]) -> List<Candidate> {
  var survivors = List<Sequence>()
  for sequence in every_sequence(positions) {
    if not survivors.any(other => other.indexes.last() == sequence.indexes.last()) {
      survivors.push(sequence)
    }
  }

  shared_choices(survivors)
}

// Returns the choices that all of these sequences begin with.
pub fn shared_choices(survivors: [Sequence]) -> List<Candidate> {
  first = survivors[0]
  for at, index in first.indexes {
    if survivors.any(other => other.indexes[at] != index) { return first.choices[..at] }
  }

  first.choices
}
