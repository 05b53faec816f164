import viterbi { Path, Unreachable }
import ../test/transitions { distance, only_rising }
import ./failure { NoPrice }
import ./model { Prices, price, transition }

test "a dearer candidate wins if it makes the rest cheaper" {
  path = viterbi.best([[1, 8], [9], [2, 9]], n => n, (before, after) => 2 * (after - before).abs())
  expect path == Path { choices: [8, 9, 9], cost: 28 }
}

test "a forbidden transition is avoided at any price" {
  path = viterbi.best([[5], [1, 1000]], n => n, only_rising)
  expect path == Path { choices: [5, 1000], cost: 1005 }
}

test "no positions give an empty path" {
  expect viterbi.best(List<List<Int>>(), n => n, distance) == Path { choices: [], cost: 0 }
}

test "the first unreachable position is named" {
  expect viterbi.best([[], [1]], n => n, only_rising) fails Unreachable { position: 0 }
  expect viterbi.best([[1], [2], []], n => n, only_rising) fails Unreachable { position: 2 }

  // 0 could go on to 1, but nothing reaches 0.
  expect viterbi.best([[5], [0, 6], [1], []], n => n, only_rising) fails Unreachable { position: 2 }
  expect "{Unreachable { position: 2 }}" == "no allowed sequence reaches position 2"
}

test "a tie is settled by the last position first" {
  path = viterbi.best([[1, 2], [1, 2]], _ => 0, (before, after) => Int(before == after))
  expect path.choices == [2, 1]
}

test "a total can go past the range of an Int" {
  top = Int.max_value()
  path = viterbi.best([[top], [top, top - 1]], n => n, (_, _) => top)
  expect path == Path { choices: [top, top - 1], cost: 3 * i128(top) - 1 }
}

test "each candidate and each pair of neighbours is priced once" {
  var candidates = 0, transitions = 0
  _ = viterbi.best(
    [[1, 2], [1, 2, 3], [1, 2, 3, 4]],
    n => {
      candidates += 1
      n
    },
    (_, _) => {
      transitions += 1
      0
    },
  )

  expect candidates == 2 + 3 + 4 and transitions == 2 * 3 + 3 * 4
}

test "an unreachable candidate isn't priced, and nor are the transitions out of it" {
  var priced = List<Int>(), left = List<Int>()
  _ = viterbi.best(
    [[5], [0, 6], [7]],
    n => {
      priced.push(n)
      n
    },
    (before, after) => {
      left.push(before)
      only_rising(before, after)
    },
  )

  expect priced == [5, 6, 7] and left == [5, 5, 6]
}

test "a pricing function's failure is passed on" {
  expect viterbi.best([[1], [2]], n => n, (_, _) => fail NoPrice {}) fails NoPrice {}
  expect viterbi.best([[1], [2]], _ => fail NoPrice {}, distance) fails NoPrice {}
}

test "a nested decoding's Unreachable is passed on as it is" {
  expect viterbi.best(
    [[1]],
    n => viterbi.best([[n], [2], [0]], _ => 0, only_rising).choices[0],
    distance,
  ) fails Unreachable { position: 2 }
}

test "the answer is the best of every sequence" (seed: u32, prices: Prices) {
  for length in 0..=5 {
    positions = model.problem(seed, length, prices)
    if model.first_unreachable(positions) is some(position) {
      expect viterbi.best(positions, price, transition) fails Unreachable { position }
    } else {
      cheapest = model.every_sequence(positions)[0]
      path = viterbi.best(positions, price, transition)
      expect path == Path { choices: cheapest.choices, cost: cheapest.cost }
    }
  }
}
