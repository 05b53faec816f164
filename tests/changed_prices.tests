// `ranked` asks for some prices twice. These tests give it a different answer the second time.

import random
import runtime
import sim
import tasks
import viterbi { Path, Unreachable }
import ./model { Candidate, Prices }

// Returns none if the ranking stops, and says that a price changed.
fn unless_stopped<R: Copy + Owned>(rank: concurrent fn() -> R fails Unreachable) -> R? {
  sim.allow_panics(1000)
  tasks.isolated(rank) catch tasks.StopReport(_) {
    expect runtime.last_stop() is some(stop)
      and stop.message.contains("two different answers to one question")
    return none
  }
}

// The step from either start costs 10, until it's asked about again.
fn ranked_with_second_prices(from_one: Int?, from_two: Int?) -> List<Path<Int>>? {
  unless_stopped(() => {
    var calls = 0
    viterbi.ranked(
      [[1, 2], [3]],
      5,
      n => n,
      (before, _) => {
        calls += 1
        if calls <= 2 { 10 } else if before == 1 { from_one } else { from_two }
      },
    )
  })
}

test "a price that changes which path is best stops the ranking" {
  expect ranked_with_second_prices(10, 0) is none
  expect ranked_with_second_prices(none, 10) is none
}

test "a change to the best path's price stops the ranking" {
  expect ranked_with_second_prices(5, 10) is none
}

// Ranks the places of a problem's candidates. This percentage of the prices that are asked for
// again have changed. Returns the paths, and the problem with its prices as last given.
fn ranked_with_drift(
  problem: [List<Candidate>],
  percent: Int,
  seed: u32,
  prices: Prices,
) -> (List<Path<Size>>, List<List<Candidate>>) {
  var rng = random.new(seed), latest = copy problem, asked = Set<(Int, Int, Int)>()
  var price_rng = random.new(seed ^ 1), repriced = copy problem, priced = Set<(Int, Int)>()
  paths = viterbi.ranked(
    List.filled_by(problem.size, at => List.filled_by(problem[at].size, index => (at, index))),
    20,
    ((at, index)) => {
      edit price = repriced[at][index].price
      if not priced.add((at, index)) and price_rng.below(100) < percent {
        price = model.draw_price(edit price_rng, prices)
      }

      price
    },
    ((_, before), (at, index)) => {
      edit step = latest[at][index].from[before]
      if not asked.add((at, index, before)) and rng.below(100) < percent {
        step = if rng.below(4) == 0 { none } else { model.draw_price(edit rng, prices) }
      }

      step
    },
  )

  for (at, index) in priced { latest[at][index].price = repriced[at][index].price }
  (paths.map(path => Path { choices: path.choices.map(place => place.1), cost: path.cost }), latest)
}

test "a ranking either stops, or is right for the prices last given" (seed: u32, prices: Prices) {
  problem = model.problem(seed, 4, prices)
    .map(candidates => List.filled_by(candidates.size, name => Candidate {
      ..candidates[name],
      name,
    }))

  if model.every_sequence(problem).is_empty() { return }

  for percent in [0, 5, 20, 100] {
    (paths, latest) = unless_stopped(() => ranked_with_drift(problem, percent, seed, prices)) else {
      expect percent > 0
      continue
    }

    expected = model.every_sequence(latest).first_items(20)
    expect paths
      == expected.map(sequence => Path { choices: sequence.indexes, cost: sequence.cost })
  }
}
