// Checks that a guess takes about as long with a limit as without one, where the positions are or
// were wide.
import viterbi { Decoder, Ending, LimitedDecoder }

fn keep_letter(before: Int, after: Int) -> Int? {
  if before == after { 0 } else { none }
}

// The letters are numbers, and A is 0.
fn letters(count: Size) -> List<Int> { List.filled_by(count, letter => Int(letter)) }

// The same positions in both kinds of stream, and the time that each has taken.
type Race {
  plain: Decoder<Int>,
  limited: LimitedDecoder<Int>,
  plain_time: Duration = 0s,
  limited_time: Duration = 0s,
}

// The clocks start after these positions.
fn Race.new(limit: Int, positions: [List<Int>]) -> Race {
  var race = Race { plain: Decoder.new(), limited: LimitedDecoder.new(limit) }
  for candidates in positions { race.push(candidates) }
  Race { ..race, plain_time: 0s, limited_time: 0s }
}

fn timed<T, E>(edit total: Duration, work: fn() -> T fails E) -> T fails E {
  start = Clock.monotonic()
  answer = work()
  total += Clock.monotonic() - start
  answer
}

fn Race.push(edit self, candidates: [Int]) {
  _ = timed(edit @plain_time, () => @plain.push(candidates, _ => 0, keep_letter))
  _ = timed(edit @limited_time, () => @limited.push(candidates, _ => 0, keep_letter))
}

fn Race.guess(edit self, length: Size) {
  all_a = Ending { choices: List.filled(length, 0), total_cost: 0 }
  if timed(edit @plain_time, () => @plain.guess()) != all_a { panic("a guess is wrong") }
  if timed(edit @limited_time, () => @limited.guess()) != all_a {
    panic("a limited guess is wrong")
  }
}

fn after_a_wide_start() -> Race {
  var race = Race.new(10_000, [letters(1_000_000)])
  for round in 1..=2000 {
    race.push(letters(2))
    race.guess(1 + round)
  }

  race
}

fn over_wide_positions() -> Race {
  var race = Race.new(100, List.filled(100, letters(300)))
  for _ in 0..100_000 { race.guess(100) }
  race
}

// Compares the quickest of a few runs.
fn is_even<E>(name: Str, most_times_plain: F64, run: fn() -> Race fails E) -> Bool fails E {
  var plain = F64.infinity(), limited = F64.infinity()
  for _ in 0..5 {
    race = run()
    plain = min(plain, race.plain_time.float_seconds())
    limited = min(limited, race.limited_time.float_seconds())
  }

  Console.print("{name}: {limited.to_fixed(3)} s with a limit, and {plain.to_fixed(3)} s without")
  limited <= most_times_plain * plain
}

fn main() -> u8 {
  // The guesses take the same time, and these leave room for a noisy machine. The push after the
  // wide start also keeps two million prices, which takes as long as all the guesses together.
  verdicts = [
    is_even("after a wide start", 5.0, after_a_wide_start),
    is_even("over wide positions", 2.0, over_wide_positions),
  ]

  if verdicts.has(false) {
    Log.line("a guess is too slow with a limit")
    return 1
  }

  0
}
