import random
import viterbi { Decoder, Ending, Path, Unreachable }
import ../test/transitions { distance, only_same }
import ./failure { NoPrice }
import ./long_model
import ./model { Candidate, Prices, price, transition }

test "a choice waits until the surviving paths agree on it" {
  var decoder = Decoder<Int>.new()
  expect decoder.push([1, 50], n => n, only_same) == []
  expect decoder.push([1, 50], n => n, only_same) == []
  expect decoder.pending() == 2

  // Both new candidates are best reached from 50, although 1 was far ahead.
  expect decoder.push([50, 51], _ => 0, (before, after) => 100 * (after - before).abs()) == [50, 50]
  expect decoder.pending() == 1
  expect decoder.flush() == Ending { choices: [50], total_cost: 100 }
}

test "a position with one reachable candidate is emitted at once, and still prices the next" {
  var decoder = Decoder<Int>.new()
  expect decoder.push([3], n => n, distance) == [3]
  expect decoder.push([3, 4], n => n, only_same) == [3]
  expect decoder.push([10], n => n, distance) == [10]
  expect decoder.flush() == Ending { choices: [], total_cost: 3 + 3 + 10 + 7 }
}

test "a flush starts a new sequence" {
  var decoder = Decoder<Int>.new()
  expect decoder.flush() == Ending { choices: [], total_cost: 0 }
  _ = decoder.push([1, 2], n => n, only_same)
  expect decoder.flush() == Ending { choices: [1], total_cost: 1 }
  expect decoder.push([], n => n, only_same) fails Unreachable { position: 0 }
  expect decoder.push([7], n => n, only_same) == [7]
  expect decoder.flush() == Ending { choices: [], total_cost: 7 }
}

test "a guess is what a flush would give, and changes nothing" {
  var decoder = Decoder<Int>.new()
  expect decoder.guess() == Ending { choices: [], total_cost: 0 }
  for _ in 0..2 { _ = decoder.push([1, 2], n => n, only_same) }
  expect decoder.guess() == Ending { choices: [1, 1], total_cost: 2 }
  expect decoder.push([1, 2], n => if n == 1 { 9 } else { 0 }, only_same) == []
  for _ in 0..2 {
    expect decoder.guess() == Ending { choices: [2, 2, 2], total_cost: 4 }
  }

  expect decoder.flush() == Ending { choices: [2, 2, 2], total_cost: 4 }
  expect decoder.guess() == Ending { choices: [], total_cost: 0 }
}

test "a refusal, or a failure halfway through the pricing, changes nothing" {
  var decoder = Decoder<Int>.new()
  _ = decoder.push([1, 2], n => n, only_same)
  expect decoder.push([], n => n, only_same) fails Unreachable { position: 1 }
  expect decoder.push([3], n => n, only_same) fails Unreachable { position: 1 }
  expect decoder.push(
    [1, 2],
    n => if n == 2 { fail NoPrice {} } else { n },
    only_same,
  ) fails NoPrice {}
  expect decoder.push(
    [1, 2],
    n => n,
    (_, n) => if n == 2 { fail NoPrice {} } else { 0 },
  ) fails NoPrice {}
  expect decoder.pending() == 1
  expect decoder.push([2], n => n, only_same) == [2, 2]
  expect decoder.flush() == Ending { choices: [], total_cost: 4 }
}

test "paths that disagree for a long time are settled by one position" {
  var decoder = Decoder<Int>.new()
  for _ in 0..20_000 { expect decoder.push([1, 2], n => n, only_same) == [] }
  expect decoder.pending() == 20_000
  expect decoder.push([2], n => n, only_same) == List.filled(20_001, 2)
  expect decoder.pending() == 0
}

test "a push prices each of its candidates and each pair once, however many are pending" {
  var decoder = Decoder<Int>.new(), previous = 0
  for width in [50, 3, 4, 2, 2, 50, 2] {
    var candidates = 0, transitions = 0
    emitted = decoder.push(
      List.filled_by(width, n => n),
      _ => {
        candidates += 1
        0
      },
      (before, after) => {
        transitions += 1
        Int(before != after)
      },
    )

    expect emitted == [] and candidates == width and transitions == previous * width
    previous = width
  }
}

test "a push prices no unreachable candidate, nor the transitions out of one" {
  var decoder = Decoder<Int>.new(), priced = List<Int>(), left = List<Int>()
  positions: List<List<Int>> = [[5], [0, 5], [9], [5]]
  for candidates in positions {
    _ = decoder.push(
      candidates,
      n => {
        priced.push(n)
        n
      },
      (before, after) => {
        left.push(before)
        only_same(before, after)
      },
    ) catch Unreachable(_) {
      continue
    }
  }

  expect priced == [5, 5, 5] and left == [5, 5, 5, 5]
}

test "exactly what the surviving paths agree on is emitted" (seed: u32, prices: Prices) {
  var decoder = Decoder<Candidate>.new()
  var accepted = List<List<Candidate>>(), emitted = List<Candidate>()
  for candidates in model.problem(seed, 6, prices) {
    if model.every_sequence(accepted + [candidates]).is_empty() {
      expect decoder.push(candidates, price, transition) fails Unreachable {
        position: accepted.size,
      }
    } else {
      emitted += decoder.push(candidates, price, transition)
      accepted.push(candidates)
    }

    expect emitted == model.agreed_choices(accepted)
    expect decoder.pending() == accepted.size - emitted.size
  }
}

// Compares each push, and the flush, with the model. Returns the most choices emitted at once.
fn check_stream(positions: [List<Candidate>]) -> Size {
  var decoder = Decoder<Candidate>.new(), survivors = long_model.start()
  var accepted: Size = 0, emitted = List<Candidate>(), most_at_once: Size = 0
  for candidates in positions {
    next = long_model.next_survivors(survivors, candidates)
    if next.is_empty() {
      expect decoder.push(candidates, price, transition) fails Unreachable { position: accepted }
    } else {
      choices = decoder.push(candidates, price, transition)
      most_at_once = max(most_at_once, choices.size)
      emitted += choices
      accepted += 1
      survivors = next
    }

    expect emitted == model.shared_choices(survivors)
    expect decoder.pending() == accepted - emitted.size
  }

  cheapest = model.in_order(survivors)[0]
  ending = decoder.flush()
  expect emitted + ending.choices == cheapest.choices and ending.total_cost == cheapest.cost
  most_at_once
}

test "a long stream emits each choice as soon as the paths agree" (seed: u32, prices: Prices) {
  _ = check_stream(model.problem(seed, 40, prices))
  _ = check_stream(long_model.lanes(seed, 80, prices))
}

test "a choice is emitted on time even after a hundred positions of disagreement" {
  expect [1, 2, 3, 4]
    .map(seed => check_stream(long_model.lanes(u32(seed), 300, :often_tied)))
    .any(most_at_once => most_at_once > 100)
}

test "two copies of a candidate are different paths, so they hold a choice back" {
  var decoder = Decoder<Int>.new()
  expect decoder.push([7, 7], n => n, only_same) == []
  expect decoder.push([7, 7], n => n, only_same) == [7]
}

test "wherever a stream ends, it gives the batch answer" (seed: u32, prices: Prices) {
  var decoder = Decoder<Candidate>.new()
  var accepted = List<List<Candidate>>(), emitted = List<Candidate>()
  for candidates in model.problem(seed, 60, prices) {
    emitted += decoder.push(candidates, price, transition) catch _ { continue }
    accepted.push(candidates)

    var ended = copy decoder
    ending = ended.flush()
    expect decoder.guess() == ending
    streamed = Path { choices: emitted + ending.choices, cost: ending.total_cost }
    expect streamed == viterbi.best(accepted, price, transition)
  }
}

// The decoder only sees names, so each push has to bring the prices of its own position.
test "pushes with their own functions, between failures and flushes, give the batch answer" (
  seed: u32,
  prices: Prices,
) {
  var rng = random.new(seed), decoder = Decoder<Size>.new()
  var accepted = List<List<Candidate>>(), emitted = List<Size>()
  for candidates in model.problem(seed, 60, prices) {
    names = candidates.map(candidate => candidate.name)
    broken_name = rng.below(20)
    emitted += decoder.push(
      names,
      name => if name == broken_name { fail NoPrice {} } else { candidates[name].price },
      (before, after) => candidates[after].from[before],
    ) catch failure {
      if failure is Unreachable(refusal) {
        expect viterbi.best(accepted + [candidates], price, transition) fails Unreachable {
          position: accepted.size,
        }

        expect refusal.position == accepted.size
      }

      continue
    }

    accepted.push(candidates)
    if rng.below(10) == 0 {
      batch = viterbi.best(accepted, price, transition)
      ending = decoder.flush()
      expect emitted + ending.choices == batch.choices.map(choice => choice.name)
      expect ending.total_cost == batch.cost
      (accepted, emitted) = ([], [])
    }
  }
}

test "after drops, a stream answers as one that was never given those positions" (
  seed: u32,
  prices: Prices,
) {
  var rng = random.new(seed), decoder = Decoder<Candidate>.new()

  // A stream that never drops, as it was after each position, and whether that emitted anything.
  var history: List<(Decoder<Candidate>, Bool)> = [(Decoder.new(), false)]
  for candidates in each(model.problem(seed, 40, prices), long_model.lanes(seed, 40, prices)) {
    var fresh = copy history[history.size - 1].0
    expected: List<Candidate>? = fresh.push(candidates, price, transition) catch _ { none }
    if expected is some(choices) {
      expect decoder.push(candidates, price, transition) == choices
      history.push((fresh, not choices.is_empty()))
    } else {
      expect decoder.push(candidates, price, transition) fails Unreachable {
        position: history.size - 1,
      }
    }

    loop {
      (twin, has_emitted) = history[history.size - 1]
      expect decoder.pending() == twin.pending() and decoder.guess() == twin.guess()
      if rng.below(5) >= 2 { break }

      if history.size == 1 {
        expect decoder.drop_newest() fails :no_position
      } else if has_emitted {
        expect decoder.drop_newest() fails :relied_on
      } else {
        decoder.drop_newest()
        _ = history.pop()
      }
    }
  }
}
