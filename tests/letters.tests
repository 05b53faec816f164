// Worked problems whose candidates are letters. A stream only sees the letters, so each push has to
// bring the prices of its own position.
import viterbi { Ending, LimitedDecoder, Pushed }

// A letter and its price.
pub type Offer = (Char, Int)

// A letter, one that may follow it, and the price of that transition.
pub type Change = (Char, Char, Int)

pub data Problem { positions: List<List<Offer>>, changes: List<Change> = [] }

pub const roads = Problem {
  positions: [[('H', 1), ('S', 2)], [('H', 1), ('S', 2)], [('H', 9), ('S', 0)]],
}

pub fn names(offers: [Offer]) -> List<Char> { offers.map(((name, _)) => name) }

pub fn price(offers: [Offer], name: Char) -> Int {
  offers.first_where(offer => offer.0 == name)?.1 else panic("not at this position")
}

// A letter follows itself for free. Any other transition is forbidden, unless it's in `changes`.
pub fn step(changes: [Change], before: Char, after: Char) -> Int? {
  if before == after { return 0 }
  changes.first_where(change => change.0 == before and change.1 == after)?.2
}

pub fn Problem.names(self, at: Size) -> List<Char> { names(@positions[at]) }

pub fn Problem.price(self, at: Size, name: Char) -> Int { price(@positions[at], name) }

pub fn Problem.step(self, before: Char, after: Char) -> Int? { step(@changes, before, after) }

pub fn push(edit stream: LimitedDecoder<Char>, problem: Problem, at: Size) -> Pushed<Char> {
  stream.push(problem.names(at), name => problem.price(at, name), (a, b) => problem.step(a, b))
}

pub fn agreed(choices: Str) -> Pushed<Char> {
  Pushed { choices: choices.char_list(), forced: false }
}

pub fn forced(choices: Str) -> Pushed<Char> {
  Pushed { choices: choices.char_list(), forced: true }
}

pub fn ending(choices: Str, cost: i128) -> Ending<Char> {
  Ending { choices: choices.char_list(), total_cost: cost }
}
