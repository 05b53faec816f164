// Checks that a guess takes about as long with a limit as without one, however wide the earlier
// positions are.
import viterbi { Decoder, Ending, LimitedDecoder }
import ./transitions { only_same }

// The letters are numbers, and A is 0.
fn letters(count: Size) -> List<Int> { List.filled_by(count, letter => Int(letter)) }

// The same positions in both kinds of stream, and the time that each has taken.
type Race {
  plain: Decoder<Int>,
  limited: LimitedDecoder<Int>,
  plain_time: Duration = 0s,
  limited_time: Duration = 0s,
}

// The clocks start after these positions.
fn Race.new(limit: Int, positions: [List<Int>]) -> Race {
  var race = Race { plain: Decoder.new(), limited: LimitedDecoder.new(limit) }
  for candidates in positions { race.push(candidates) }
  Race { ..race, plain_time: 0s, limited_time: 0s }
}

fn timed<T, E>(edit total: Duration, work: fn() -> T fails E) -> T fails E {
  start = Clock.monotonic()
  answer = work()
  total += Clock.monotonic() - start
  answer
}

fn Race.push(edit self, candidates: [Int]) {
  _ = timed(edit @plain_time, () => @plain.push(candidates, _ => 0, only_same))
  _ = timed(edit @limited_time, () => @limited.push(candidates, _ => 0, only_same))
}

fn Race.guess(edit self, length: Size) {
  all_a = Ending { choices: List.filled(length, 0), total_cost: 0 }
  if timed(edit @plain_time, () => @plain.guess()) != all_a { panic("a guess is wrong") }
  if timed(edit @limited_time, () => @limited.guess()) != all_a {
    panic("a limited guess is wrong")
  }
}

fn after_a_wide_start() -> Race {
  var race = Race.new(10_000, [letters(1_000_000)])
  for round in 1..=2000 {
    race.push(letters(2))
    race.guess(1 + round)
  }

  race
}

fn over_wide_positions() -> Race {
  var race = Race.new(100, List.filled(100, letters(300)))
  for _ in 0..100_000 { race.guess(100) }
  race
}

// Times just the guesses.
fn starting_with(width: Size) -> Race {
  var race = Race.new(1000, [letters(width)].list() + List.filled(99, letters(2)))
  for _ in 0..100_000 { race.guess(100) }
  race
}

data Seconds { plain: F64, limited: F64 }

fn quickest<E>(run: fn() -> Race fails E) -> Seconds fails E {
  var plain = F64.infinity(), limited = F64.infinity()
  for _ in 0..5 {
    race = run()
    plain = min(plain, race.plain_time.float_seconds())
    limited = min(limited, race.limited_time.float_seconds())
  }

  Seconds { plain, limited }
}

fn main() -> u8 {
  rounds = quickest(after_a_wide_start)
  all_wide = quickest(over_wide_positions)
  wide = quickest(() => starting_with(50_000))
  narrow = quickest(() => starting_with(2))

  // The guesses take the same time, and these leave room for a noisy machine. The first of the
  // rounds also keeps two million prices, which takes longer than all their guesses together.
  var code: u8 = 0
  for (name, time, baseline, most_times) in [
    ("rounds after a wide start, with a limit", rounds.limited, rounds.plain, 5.0),
    ("wide positions, with a limit", all_wide.limited, all_wide.plain, 2.0),
    ("a wide start, with no limit", wide.plain, narrow.plain, 5.0),
    ("a wide start, with a limit", wide.limited, narrow.plain, 5.0),
  ] {
    Console.print("{name}: {time.to_fixed(3)} s, against {baseline.to_fixed(3)} s")
    if time > most_times * baseline {
      Log.line("too slow: {name}")
      code = 1
    }
  }

  code
}
