// `ranked` prices some transitions twice. These tests give it a different answer the second time.

import runtime
import sim
import tasks
import viterbi { Path }

// Returns none if the ranking stops, and says that a price changed.
fn unless_stopped(
  rank: concurrent fn() -> List<Path<Int>> fails viterbi.Unreachable,
) -> List<Path<Int>>? {
  sim.allow_panics(1000)
  tasks.isolated(rank) catch tasks.StopReport(_) {
    expect runtime.last_stop() is some(stop)
      and stop.message.contains("two different answers for one transition")
    return none
  }
}

// The step from either start costs 10, until it's asked about again.
fn ranked_with_second_prices(from_one: Int?, from_two: Int?) -> List<Path<Int>>? {
  unless_stopped(() => {
    var calls = 0
    viterbi.ranked(
      [[1, 2], [3]],
      5,
      n => n,
      (before, _) => {
        calls += 1
        if calls <= 2 { 10 } else if before == 1 { from_one } else { from_two }
      },
    )
  })
}

test "a price that changes which path is best stops the ranking" {
  expect ranked_with_second_prices(10, 0) is none
  expect ranked_with_second_prices(none, 10) is none
}

test "a change to the best path's price stops the ranking" {
  expect ranked_with_second_prices(5, 10) is none
}
