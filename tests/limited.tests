// Worked cases of streams with a limit. tests/limited_model.tests has the generated ones.
import viterbi { Decoder, LimitedDecoder, Unreachable }
import ./failure { NoPrice }
import ./letters { Problem, agreed, ending, forced, push, roads }

const fork = Problem {
  positions: [[('A', 0), ('B', 1)], [('C', 0), ('D', 0)], [('E', 0)]],
  changes: [('A', 'C', 0), ('A', 'D', 5), ('B', 'D', 0), ('D', 'E', 0)],
}

test "a limit that isn't reached makes no difference" {
  var stream = LimitedDecoder<Char>.new(each(3, Int.max_value())), plain = Decoder<Char>.new()
  for at in 0..3 {
    expect push(edit stream, roads, at) == agreed("")
    expect plain.push(roads.names(at), c => roads.price(at, c), (a, b) => roads.step(a, b)) == []
  }

  for _ in 0..2 {
    expect stream.guess() == ending("SSS", 4) and plain.guess() == ending("SSS", 4)
  }

  expect stream.flush() == ending("SSS", 4) and plain.flush() == ending("SSS", 4)
  expect stream.guess() == ending("", 0) and plain.guess() == ending("", 0)
}

test "a forced choice is kept, even when it turns out to be wrong" {
  var stream = LimitedDecoder<Char>.new(1)
  expect push(edit stream, roads, 0) == agreed("")
  expect push(edit stream, roads, 1) == forced("HH")
  expect push(edit stream, roads, 2) == agreed("H")
  expect stream.flush() == ending("", 11)
}

test "a forced choice may leave a later position unreachable" {
  var stream = LimitedDecoder<Char>.new(1)
  for at in 0..2 { _ = push(edit stream, roads, at) }
  expect stream.push(['S'], _ => 0, (a, b) => roads.step(a, b)) fails Unreachable { position: 2 }
  expect stream.guess() == ending("", 2)
  expect push(edit stream, roads, 2) == agreed("H")
  expect stream.flush() == ending("", 11)
}

test "a sequence that had lost counts again once the winner is ruled out" {
  var stream = LimitedDecoder<Char>.new(1)
  expect push(edit stream, fork, 0) == agreed("")
  expect push(edit stream, fork, 1) == forced("A")
  expect stream.pending() == 1 and stream.guess() == ending("C", 0)
  expect push(edit stream, fork, 2) == agreed("DE")
  expect stream.flush() == ending("", 5)

  batch = viterbi.best(fork.positions, offer => offer.1, (a, b) => fork.step(a.0, b.0))
  expect batch.choices.map(offer => offer.0) == "BDE".char_list() and batch.cost == 1
}

test "a forced tie goes as the guess's does, and the limit lasts across flushes" {
  ties = Problem {
    positions: [[('A', 0), ('B', 0)], [('C', 0), ('D', 0)]],
    changes: [('A', 'D', 0), ('B', 'C', 0)],
  }

  var one = LimitedDecoder<Char>.new(1), zero = LimitedDecoder<Char>.new(0)
  for _ in 0..2 {
    expect push(edit one, ties, 0) == agreed("")
    expect push(edit one, ties, 1) == forced("BC")
    expect push(edit zero, ties, 0) == forced("A")
    expect push(edit zero, ties, 1) == agreed("D")
    expect one.flush() == ending("", 0) and zero.flush() == ending("", 0)
  }
}

test "a push that's refused, or whose pricing fails, forces nothing" {
  var stream = LimitedDecoder<Char>.new(1)
  _ = push(edit stream, roads, 0)
  names = roads.names(1)
  expect stream.push([], _ => 0, (_, _) => 0) fails Unreachable { position: 1 }
  expect stream.push(names, _ => 0, (_, _) => none) fails Unreachable { position: 1 }
  expect stream.push(
    names,
    c => if c == 'S' { fail NoPrice {} } else { 0 },
    (_, _) => 0,
  ) fails NoPrice {}
  expect stream.push(
    names,
    _ => 0,
    (_, c) => if c == 'S' { fail NoPrice {} } else { 0 },
  ) fails NoPrice {}
  expect stream.pending() == 1 and stream.guess() == ending("H", 1)
  expect stream.push(['S'], _ => 0, (a, b) => roads.step(a, b)) == agreed("SS")
}

test "a push that forces asks for each price once, and for none that's been ruled out" {
  var stream = LimitedDecoder<Char>.new(1), asked = List<Text>(), steps = List<Text>()
  for at in 0..3 {
    _ = stream.push(
      roads.names(at),
      name => {
        asked.push("{name}{at}")
        roads.price(at, name)
      },
      (before, after) => {
        steps.push("{before}{after}{at}")
        roads.step(before, after)
      },
    )
  }

  expect asked.join(" ") == "H0 S0 H1 S1 H2"
  expect steps.join(" ") == "HH1 SH1 HS1 SS1 HH2 HS2"
}

fn started(problem: Problem, count: Size) -> LimitedDecoder<Char> {
  var stream = LimitedDecoder<Char>.new(9)
  for at in 0..count { expect push(edit stream, problem, at) == agreed("") }
  stream
}

test "settling emits the oldest choices as the guess has them" {
  var stream = started(fork, 2)
  expect stream.settle(0) == []
  expect stream.settle(1) == ['A']
  expect stream.guess() == ending("C", 0)
  expect stream.settle(each(5, Int.max_value())) == ['C']
  expect stream.settle(1) == []
  expect push(edit stream, fork, 2) fails Unreachable { position: 2 }
}

test "a pick emits everything up to it" {
  var stream = started(fork, 2)
  expect stream.pick(1, 1) == ['B', 'D']
  expect stream.guess() == ending("", 1)
}

test "a pick has to be pending and in its list, and keeps what was settled" {
  var stream = started(fork, 2)
  expect stream.settle(1) == ['A']
  for position in [0, 2, -1, Int.min_value(), Int.max_value()] {
    expect stream.pick(position, 0) fails :not_pending
  }

  for place in [2, -1, Int.min_value(), Int.max_value()] {
    expect stream.pick(1, place) fails :not_in_list
  }

  expect stream.pick(1, 1) == ['D']
  expect stream.guess() == ending("", 5)
}

test "a pick keeps a choice that was agreed, though the cheapest path to the pick didn't" {
  detour = Problem {
    positions: [
      [('A', 0), ('B', 1)],
      [('C', 0), ('D', 0), ('X', 0), ('Y', 0)],
      [('E', 0), ('F', 0)],
    ],
    changes: [
      ('A', 'C', 0),
      ('A', 'D', 0),
      ('B', 'X', 0),
      ('B', 'Y', 0),
      ('C', 'E', 0),
      ('D', 'F', 0),
      ('A', 'X', 7),
      ('X', 'E', 9),
      ('Y', 'F', 3),
    ],
  }

  var stream = started(detour, 2)
  expect push(edit stream, detour, 2) == agreed("A")
  expect stream.pick(1, 3) fails :unreachable
  expect stream.guess() == ending("CE", 0)
  expect stream.pick(1, 2) == ['X', 'E']
  expect stream.flush() == ending("", 16)
}

test "a pick is refused if its paths end before the newest position" {
  dead_end = Problem {
    positions: [[('A', 0), ('B', 1), ('X', 0)], [('C', 0), ('D', 0)]],
    changes: [('A', 'C', 0), ('B', 'D', 0)],
  }

  var stream = started(dead_end, 2)
  expect stream.pick(0, 2) fails :unreachable
  expect stream.pending() == 2 and stream.guess() == ending("AC", 0)
  expect stream.pick(0, 1) == ['B', 'D']
}

test "a dropped position can't be picked in, and doesn't count toward the limit" {
  var stream = LimitedDecoder<Char>.new(2)
  for at in 0..2 { expect push(edit stream, roads, at) == agreed("") }
  stream.drop_newest()
  expect stream.pick(1, 0) fails :not_pending
  expect push(edit stream, roads, 1) == agreed("")
  expect push(edit stream, roads, 2) == forced("SSS")
  expect stream.flush() == ending("", 4)
}

test "a position that forced a choice can't be dropped" {
  var one = LimitedDecoder<Char>.new(1), zero = LimitedDecoder<Char>.new(0)
  expect push(edit one, fork, 0) == agreed("")
  expect push(edit one, fork, 1) == forced("A")
  expect one.drop_newest() fails :relied_on
  expect one.pending() == 1 and one.guess() == ending("C", 0)

  expect zero.drop_newest() fails :no_position
  expect push(edit zero, fork, 0) == forced("A")
  expect zero.drop_newest() fails :relied_on
}

// Either first choice leads to both C and D, which never meet again. A is the cheaper way to C, and
// B to D. The guess starts with A, until the fourth position turns it to B, and the sixth back.
const swing = Problem {
  positions: [
    [('A', 0), ('B', 1)],
    [('C', 0), ('D', 0)],
    [('C', 0), ('D', 0)],
    [('C', 9), ('D', 0)],
    [('C', 0), ('D', 0)],
    [('C', 0), ('D', 9)],
  ],
  changes: [('A', 'C', 0), ('A', 'D', 5), ('B', 'C', 5), ('B', 'D', 0)],
}

test "after a pick, the later positions can still be dropped" {
  var stream = started(swing, 3)
  expect stream.pick(0, 1) == ['B']
  stream.drop_newest()
  expect stream.guess() == ending("D", 1)
  stream.drop_newest()
  expect stream.drop_newest() fails :relied_on
  expect stream.pending() == 0 and stream.flush() == ending("", 1)
}

test "after a settle, drops stop at the position that turned the guess" {
  var stream = started(swing, 5)
  expect stream.settle(1) == ['B']
  stream.drop_newest()
  expect stream.drop_newest() fails :relied_on
  expect stream.flush() == ending("DDD", 1)
}

test "a position that turned the guess back to an earlier one can't be dropped after a settle" {
  var stream = started(swing, 6)
  expect stream.settle(1) == ['A']
  expect stream.drop_newest() fails :relied_on
}

test "settling nothing, or a refused pick, doesn't stop a drop" {
  var stream = started(roads, 3)
  expect stream.settle(0) == []
  expect stream.pick(2, 2) fails :not_in_list
  stream.drop_newest()
  expect stream.guess() == ending("HH", 2)
}

// Only the last position ends the path through D, so without it the first call would emit just A.
test "a position can't be dropped if it made more choices agreed after an early one" {
  late = Problem {
    positions: [
      [('A', 0), ('B', 1)],
      [('C', 0), ('D', 0), ('B', 0)],
      [('E', 0), ('F', 0), ('D', 0), ('B', 0)],
      [('E', 0), ('F', 0), ('G', 0), ('B', 0)],
    ],
    changes: [('A', 'C', 0), ('A', 'D', 0), ('C', 'E', 0), ('C', 'F', 0), ('E', 'G', 0)],
  }

  var stream = started(late, 4)
  expect (if each(true, false) { stream.settle(1) } else { stream.pick(0, 0) }) == ['A', 'C']
  expect stream.drop_newest() fails :relied_on

  // This pick doesn't depend on the last position, but the first call still does.
  expect stream.pick(2, 0) == ['E']
  expect stream.drop_newest() fails :relied_on
}

const two_letters = Problem {
  positions: [[('A', 1), ('B', 2)], [('A', 1), ('B', 2)], [('A', 3), ('B', 5)]],
}

test "a pick in a copy of a stream leaves the original alone" {
  var stream = started(two_letters, 2), other = copy stream
  expect other.pick(0, 1) == ['B', 'B']
  expect other.flush() == ending("", 4)
  expect stream.pending() == 2 and stream.guess() == ending("AA", 2)
  stream.drop_newest()
  expect stream.guess() == ending("A", 1)
}

test "forcing or picking one copy of a candidate rules out the other" {
  twice = Problem { positions: [[('A', 1), ('A', 1)]] }
  var zero = LimitedDecoder<Char>.new(0), one = LimitedDecoder<Char>.new(1)
  expect push(edit zero, twice, 0) == forced("A")
  expect push(edit one, twice, 0) == agreed("")
  expect one.pick(0, 1) == ['A']
  expect zero.flush() == ending("", 1) and one.flush() == ending("", 1)
}

test "a pick counts positions from the last flush, and its position is checked first" {
  var stream = started(two_letters, 2)
  _ = stream.flush()
  expect push(edit stream, two_letters, 2) == agreed("")
  for place in [0, 7] { expect stream.pick(2, place) fails :not_pending }
  expect stream.pick(0, 7) fails :not_in_list
  expect stream.pick(0, 1) == ['B']
  expect stream.flush() == ending("", 5)
}

test "a position can't be dropped once its push and a pick have each emitted a choice" {
  split = Problem {
    positions: [[('A', 1), ('B', 2)], [('C', 3), ('D', 4)]],
    changes: [('A', 'C', 0), ('A', 'D', 0)],
  }

  var stream = started(split, 1)
  expect push(edit stream, split, 1) == agreed("A")
  expect stream.pick(1, 1) == ['D']
  expect stream.drop_newest() fails :relied_on
  expect stream.flush() == ending("", 5)
}

test "a total can go past the range of an Int when choices are forced" {
  dearest = Problem { positions: [[('A', Int.max_value()), ('B', Int.max_value())]] }
  var stream = LimitedDecoder<Char>.new(1)
  expect push(edit stream, dearest, 0) == agreed("")
  expect push(edit stream, dearest, 0) == forced("AA")
  expect push(edit stream, dearest, 0) == agreed("A")
  expect stream.flush() == ending("", 27670116110564327421)
}
