import viterbi { Path, Unreachable }
import ../test/transitions { only_rising, only_same }
import ./failure { NoPrice }
import ./long_model
import ./model { Candidate, Prices, price, transition }

fn free(_before: Int, _after: Int) -> Int? { 0 }

const all = Int.max_value()

test "alternatives come cheapest first, without the forbidden ones" {
  expect viterbi.ranked([[4, 1], [2, 10]], all, n => n, only_rising) == [
    Path { choices: [1, 2], cost: 3 },
    Path { choices: [1, 10], cost: 11 },
    Path { choices: [4, 10], cost: 14 },
  ]
}

test "ties are ordered by the last position first" {
  paths = viterbi.ranked([[1, 2], [3, 4]], all, _ => 0, free)
  expect paths.map(path => path.choices) == [[1, 3], [2, 3], [1, 4], [2, 4]]
}

test "a candidate that's listed twice gives one alternative" {
  paths = viterbi.ranked([[1, 1, 2], [5, 5]], all, n => n, free)
  expect paths.map(path => path.choices) == [[1, 5], [2, 5]]
}

test "no positions have one path, which is empty" {
  nothing = List<List<Int>>()
  expect viterbi.ranked(nothing, 3, n => n, free) == [Path { choices: [], cost: 0 }]
  expect viterbi.ranked(nothing, 0, n => n, free) == []
}

test "an unreachable position is refused, even if no paths are asked for" {
  expect viterbi.ranked([[2], [1]], each(0, 1), n => n, only_rising) fails Unreachable {
    position: 1,
  }
}

test "a few of 2^5000 paths are found without asking for any price more than twice" {
  var candidates = 0, priced = 0
  paths = viterbi.ranked(
    List.filled(5000, [0, 1].list()),
    20,
    n => {
      candidates += 1
      n
    },
    (_, _) => {
      priced += 1
      0
    },
  )
  expect paths.map(path => path.cost) == [i128(0)].list() + List.filled(19, i128(1))
  expect candidates <= 2 * 2 * 5000 and priced <= 2 * 4 * 4999
}

test "a failure in the second pricing of a transition is passed on" {
  var priced = 0
  expect viterbi.ranked(
    [[1], [2]],
    2,
    n => n,
    (_, _) => {
      priced += 1
      if priced == 2 { fail NoPrice {} }
      0
    },
  ) fails NoPrice {}
}

test "a failure in the second pricing of a candidate is passed on" {
  var priced = Set<Int>()
  expect viterbi.ranked(
    [[1], [2]],
    2,
    n => if priced.add(n) { n } else { fail NoPrice {} },
    free,
  ) fails NoPrice {}
}

test "the alternatives are the start of the list of every sequence" (seed: u32, prices: Prices) {
  for length in 0..=5 {
    positions = model.problem(seed, length, prices)
    if model.first_unreachable(positions) is some(position) {
      expect viterbi.ranked(positions, all, price, transition) fails Unreachable { position }
      continue
    }

    var expected = List<Path<Candidate>>(), seen = Set<List<Size>>()
    for sequence in model.every_sequence(positions) {
      if seen.add(sequence.choices.map(choice => choice.name)) {
        expected.push(Path { choices: sequence.choices, cost: sequence.cost })
      }
    }

    for count in [0, 1, 2, 7, all] {
      expect viterbi.ranked(positions, count, price, transition) == expected.first_items(count)
    }
  }
}

fn check_ranking(positions: [List<Candidate>], count: Size) {
  expected = long_model.cheapest(positions, count)
  if expected.is_empty() {
    expect viterbi.ranked(positions, count, price, transition) fails Unreachable { .. }
  } else {
    expect viterbi.ranked(positions, count, price, transition)
      == expected.map(sequence => Path { choices: sequence.choices, cost: sequence.cost })
  }
}

test "long and wide inputs are ranked as the model ranks them" (seed: u32, prices: Prices) {
  check_ranking(model.problem(seed, 12, prices), 60)
  positions = long_model.lanes(seed, 40, prices).filter(candidates => not candidates.is_empty())
  check_ranking(positions, 15)
}

test "the ranking ends when the paths run out, however long they are" {
  positions = List.filled(3000, [2, 1, 2, 3].list())
  paths = viterbi.ranked(positions, all, n => n, only_same)
  expect paths == [1, 2, 3].map(n => Path { choices: List.filled(3000, n), cost: 3000 * n })
}

test "candidates may be borrowed" {
  positions = "to two,a be".split(',').map(words => words.words().list())
  expect viterbi.best(positions, word => word.size, (_, _) => 0).choices == ["to", "a"]
  expect viterbi.ranked(positions, 2, word => word.size, (_, _) => 0)[1].choices == ["two", "a"]
}
