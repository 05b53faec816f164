// When the prices that candidates carry are those of the user's functions.

part of priced

pub spec fn candidates_of<Candidate>(offers: [Priced<Candidate>]) -> [Candidate] {
  offers.map(offer => offer.candidate)
}

pub spec fn are_for<Candidate>(offers: [Priced<Candidate>], candidates: [Candidate]) -> Bool {
  offers.size == candidates.size
    and every place in 0..offers.size { identical(offers[place].candidate, candidates[place]) }
}

pub spec fn are_placed<Candidate>(offers: [Priced<Candidate>]) -> Bool {
  every place, offer in offers { offer.place == place }
}

// Each price that a path through `previous_cells` could pay is the functions' own.
pub spec fn are_right<Candidate, E>(
  offers: [Priced<Candidate>],
  previous: [Priced<Candidate>],
  previous_cells: [Cell?],
  candidate_cost: fn(Candidate) -> Int fails E,
  transition_cost: fn(Candidate, Candidate) -> Int? fails E,
) -> Bool {
  previous.size == previous_cells.size and every offer in offers {
    has_price = offer.price == rules.price(offer.candidate, candidate_cost)
    (previous.size > 0 or has_price) and every parent in 0..previous.size {
      if previous_cells[parent] is not none {
        cost = rules.step(previous[parent].candidate, offer.candidate, transition_cost)
        step(previous[parent], offer) == cost and (cost is none or has_price)
      }
    }
  }
}
