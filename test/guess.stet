// Checks that a guess takes about as long with a limit as without one, however wide the earlier
// positions are.
import viterbi { Decoder, Ending, LimitedDecoder }
import ./timing { Report, quickest, timed }
import ./transitions { only_same }

// The letters are numbers, and A is 0.
fn letters(count: Size) -> List<Int> { List.filled_by(count, letter => Int(letter)) }

// The same positions in both kinds of stream, and the time that each has taken.
type Race {
  plain: Decoder<Int>,
  limited: LimitedDecoder<Int>,
  plain_time: Duration = 0s,
  limited_time: Duration = 0s,
}

// The clocks start after these positions.
fn Race.new(limit: Int, positions: [List<Int>]) -> Race {
  var race = Race { plain: Decoder.new(), limited: LimitedDecoder.new(limit) }
  for candidates in positions { race.push(candidates) }
  Race { ..race, plain_time: 0s, limited_time: 0s }
}

fn Race.push(edit self, candidates: [Int]) {
  _ = timed(edit @plain_time, () => @plain.push(candidates, _ => 0, only_same))
  _ = timed(edit @limited_time, () => @limited.push(candidates, _ => 0, only_same))
}

fn Race.guess(edit self, length: Size) {
  all_a = Ending { choices: List.filled(length, 0), total_cost: 0 }
  if timed(edit @plain_time, () => @plain.guess()) != all_a { panic("a guess is wrong") }
  if timed(edit @limited_time, () => @limited.guess()) != all_a {
    panic("a limited guess is wrong")
  }
}

fn Race.times(self) -> [Duration; 2] { [@plain_time, @limited_time] }

fn after_a_wide_start() -> Race {
  var race = Race.new(10_000, [letters(1_000_000)])
  for round in 1..=2000 {
    race.push(letters(2))
    race.guess(1 + round)
  }

  race
}

fn over_wide_positions() -> Race {
  var race = Race.new(100, List.filled(100, letters(300)))
  for _ in 0..100_000 { race.guess(100) }
  race
}

// Times just the guesses.
fn starting_with(width: Size) -> Race {
  var race = Race.new(1000, [letters(width)].list() + List.filled(99, letters(2)))
  for _ in 0..100_000 { race.guess(100) }
  race
}

fn main() -> u8 {
  [rounds, limited_rounds] = quickest(() => after_a_wide_start().times())
  [all_wide, limited_all_wide] = quickest(() => over_wide_positions().times())
  [wide, limited_wide] = quickest(() => starting_with(50_000).times())
  [narrow, _] = quickest(() => starting_with(2).times())

  // The guesses take the same time, and these leave room for a noisy machine. The first of the
  // rounds also keeps two million prices, which takes longer than all their guesses together.
  var report = Report.new()
  report.check("rounds after a wide start, with a limit", limited_rounds, 5.0 * rounds, "s")
  report.check("wide positions, with a limit", limited_all_wide, 2.0 * all_wide, "s")
  report.check("a wide start, with no limit", wide, 5.0 * narrow, "s")
  report.check("a wide start, with a limit", limited_wide, 5.0 * narrow, "s")
  report.exit_code()
}
