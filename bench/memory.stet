// Decodes LENGTH positions of the same WIDTH letters, and prints the program's peak memory in
// bytes. test/memory.sh compares that with README.md's figures.
//
//   memory ranked LENGTH WIDTH COUNT   lists COUNT paths, where a letter can only follow itself
//   memory dense LENGTH WIDTH COUNT    does the same where every transition is allowed
//   memory limited LENGTH WIDTH COUNT  leaves every position pending, and then settles COUNT
import unix { Process }
import viterbi { LimitedDecoder }
import ../test/transitions { only_same }

fn prefer_letter(before: Int, after: Int) -> Int? { Int(before != after) }

fn stream(length: Int, letters: [Int], settled: Int) {
  var live = LimitedDecoder<Int>.new(length)
  for _ in 0..length { _ = live.push(letters, _ => 0, only_same) }
  if live.pending() != length { panic("a position isn't pending") }
  _ = live.settle(settled)
}

fn main() {
  words = Env.args()
  [length, width, count] = words[1..].map(word => word.to_int() else panic("not a number"))
    else panic("expected three numbers")

  letters = List.filled_by(width, letter => Int(letter))
  match words[0] {
    "ranked" => _ = viterbi.ranked(List.filled(length, letters), count, _ => 0, only_same)
    "dense" => _ = viterbi.ranked(List.filled(length, letters), count, _ => 0, prefer_letter)
    "limited" => stream(length, letters, count)
    else => panic("not a way to decode")
  }

  :ok(_, _, peak) = Process.resource_usage() else panic("the peak can't be read")
  Console.print("{peak}")
}
