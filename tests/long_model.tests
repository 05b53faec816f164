// Answers for problems that are too long to try every sequence of. It carries whole sequences from
// one position to the next, so it has no parents, marks or frontiers to get wrong. Nothing here
// calls the package.

import random
import ./model { Candidate, Prices, Sequence, price, transition }

// Makes a problem whose paths disagree for long stretches. A candidate can always be reached from
// its own name, and only now and then from another, or is cut off from everything.
pub fn lanes(seed: u32, length: Size, prices: Prices) -> List<List<Candidate>> {
  var rng = random.new(seed), positions = List<List<Candidate>>()
  width = 2 + rng.below(7)
  rarity = [4, 20, 100, 500][rng.below(4)]
  for _ in 0..length {
    var candidates = List<Candidate>()
    for name in 0..width {
      is_cut_off = rng.below(5 * rarity) == 0
      var from = List<Int?>()
      for before in 0..width {
        is_open = not is_cut_off and (before == name or rng.below(rarity) == 0)
        from.push(if is_open { model.draw_price(edit rng, prices) } else { none })
      }

      candidates.push(Candidate { name, price: model.draw_price(edit rng, prices), from })
    }

    if rng.below(rarity) == 0 { candidates.push(candidates[rng.below(width)]) }
    rng.shuffle(edit candidates)
    if rng.below(30) == 0 { positions.push([]) }
    positions.push(candidates)
  }

  positions
}

// The one sequence of no positions.
pub fn start() -> List<Sequence> { [Sequence { indexes: [], choices: [], cost: 0 }] }

// Returns every allowed way to add this candidate to one of the sequences, in order.
fn continued(sequences: [Sequence], index: Size, candidate: Candidate) -> List<Sequence> {
  model.in_order(sequences.filter_map(sequence => {
    step = if sequence.choices.last() is some(last) { try transition(last, candidate) } else { 0 }
    Sequence {
      indexes: sequence.indexes + [index],
      choices: sequence.choices + [candidate],
      cost: sequence.cost + step + price(candidate),
    }
  }))
}

// Returns the surviving paths after one more position: the cheapest to each reachable candidate.
pub fn next_survivors(survivors: [Sequence], candidates: [Candidate]) -> List<Sequence> {
  var next = List<Sequence>()
  for index, candidate in candidates {
    next.extend(continued(survivors, index, candidate).first_items(1))
  }

  next
}

// Returns the first `count` different sequences. Only that many into each candidate can matter.
pub fn cheapest(positions: [List<Candidate>], count: Size) -> List<Sequence> {
  var sequences = start()
  for candidates in positions {
    var next = List<Sequence>(), seen = Set<Size>()
    for index, candidate in candidates {
      if seen.add(candidate.name) {
        next.extend(continued(sequences, index, candidate).first_items(count))
      }
    }

    sequences = next
  }

  model.in_order(sequences).first_items(count)
}

test "the survivors agree as those among every sequence do" (seed: u32, prices: Prices) {
  positions = model.problem(seed, 5, prices)
  var survivors = start()
  for position, candidates in positions {
    survivors = next_survivors(survivors, candidates)
    so_far = positions[..position + 1]
    expect model.in_order(survivors).first() == model.every_sequence(so_far).first()
    if survivors.is_empty() { break }
    expect model.shared_choices(survivors) == model.agreed_choices(so_far)
  }
}
