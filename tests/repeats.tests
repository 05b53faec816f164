// Ranks candidates that are equal, but that the pricing functions can tell apart.

import viterbi
import ./model { Candidate, Prices, price, transition }

// Two dictionaries may list one word, each with its own rarity.
type Word { text: Text, rarity: Int }

Word is Equal {
  fn equals(self, other: Word) -> Bool { @text == other.text }
}

fn suggestions(entries: [(Text, Int)]) -> List<Text> {
  words = entries.map(((text, rarity)) => Word { text, rarity })
  paths = viterbi.ranked([words], 9, word => word.rarity, (_, _) => 0)
  paths.map(path => "{path.choices[0].text} {path.cost}")
}

test "a word with two prices is suggested once" {
  expect suggestions([("to", 5), ("to", 1), ("two", 3)]) == ["to 1", "two 3"]
}

test "a word with two prices is suggested at the lower one" {
  expect suggestions([("to", 5), ("to", 1), ("two", 0)]) == ["two 0", "to 1"]
}

test "a candidate isn't lost because an equal one can't be reached" {
  positions: List<List<F64>> = [[1.0], [0.0, -0.0, 2.0]]
  paths = viterbi.ranked(
    positions,
    9,
    _ => 0,
    (_, after) => if after.bits() == 0 { none } else { Int(after == 0.0) },
  )
  expect paths.map(path => path.choices) == [[1.0, 2.0], [1.0, -0.0]]
}

// The model's candidates, with names 0 and 1 counted as equal, and 2 and 3.
type Twin { candidate: Candidate }

Twin is Equal {
  fn equals(self, other: Twin) -> Bool { @candidate.name / 2 == other.candidate.name / 2 }
}

data Ranked { choices: List<Candidate>, cost: i128 }

fn ranked_as_twins(positions: [List<Candidate>], count: Int) -> List<Ranked> {
  paths = viterbi.ranked(
    positions.map(candidates => candidates.map(candidate => Twin { candidate })),
    count,
    twin => price(twin.candidate),
    (before, after) => transition(before.candidate, after.candidate),
  )
  paths.map(path => Ranked { choices: path.choices.map(twin => twin.candidate), cost: path.cost })
}

fn every_path(positions: [List<Candidate>]) -> List<Ranked> {
  model.every_sequence(positions)
    .map(sequence => Ranked { choices: sequence.choices, cost: sequence.cost })
}

// Keeps the first of the paths that a user would see as the same.
fn without_repeats(paths: [Ranked]) -> List<Ranked> {
  var seen = Set<List<Int>>()
  paths.filter(path => seen.add(path.choices.map(choice => choice.name / 2)))
}

// Twins keep their own prices and those of the transitions out of them.
fn with_same_ways_in(candidates: [Candidate]) -> List<Candidate> {
  candidates.map(candidate => {
    first = candidates.first_where(other => other.name / 2 == candidate.name / 2) else candidate
    Candidate { ..candidate, from: first.from }
  })
}

test "each alternative is listed once, through its cheapest copies" (seed: u32, prices: Prices) {
  for length in 1..=4 {
    positions = model.problem(seed, length, prices).map(with_same_ways_in)
    expected = without_repeats(every_path(positions))
    if expected.is_empty() { continue }
    for count in [1, 2, 5, 99] {
      expect ranked_as_twins(positions, count) == expected.first_items(count)
    }
  }
}

test "however twins are priced, paths are real, different and in order" (
  seed: u32,
  prices: Prices,
) {
  for length in 1..=4 {
    positions = model.problem(seed, length, prices)
    real = every_path(positions)
    if real.is_empty() { continue }
    paths = ranked_as_twins(positions, 99)
    expect paths[0] == real[0]
    expect paths == without_repeats(paths)
    places = paths.filter_map(path => real.find(path))
    expect places.size == paths.size and places.is_sorted()
  }
}

// The choices are given as bits, since == can't tell the zeros apart, or match a NaN.
fn top_three(candidates: List<F64>) -> List<u64> {
  viterbi.ranked([candidates], 3, _ => 0, (_, _) => 0).map(path => path.choices[0].bits())
}

fn bits_of(numbers: [F64]) -> List<u64> { numbers.map(number => number.bits()) }

test "each NaN is its own alternative, since it equals nothing" {
  nan = 0.0 / 0.0
  expect top_three([nan, nan, 1.0]) == bits_of([nan, nan, 1.0])
}

test "the two zeros are one alternative, since they're equal" {
  expect top_three([0.0, -0.0, 1.0]) == bits_of([0.0, 1.0])
}

// README.md's way to avoid both.
type Reading { value: F64 }

Reading is Equal {
  fn equals(self, other: Reading) -> Bool { @value.bits() == other.value.bits() }
}

test "comparing bits makes copies of a NaN one alternative, and the zeros two" {
  nan = 0.0 / 0.0
  readings = [nan, nan, 0.0, -0.0].map(value => Reading { value })
  paths = viterbi.ranked([readings], 9, _ => 0, (_, _) => 0)
  expect paths.map(path => path.choices[0].value.bits()) == bits_of([nan, 0.0, -0.0])
}
