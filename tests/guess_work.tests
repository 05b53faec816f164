// Checks that a guess copies nothing but its choices. test/guess.stet checks its real time.
import random
import sim
import viterbi { Decoder, LimitedDecoder }
import ../test/transitions { only_same }

// A choice takes 8 bytes, and a list that grows by doubling asks for up to four times its size.
fn most_bytes(pending: Size) -> Int { 32 * (pending + 2) }

test "what a guess allocates depends only on how many choices are pending" (seed: u32) {
  var rng = random.new(seed)
  var plain = Decoder<Int>.new(), limited = LimitedDecoder<Int>.new(rng.below(40))
  for _ in 0..30 {
    match rng.below(10) {
      0 => _ = limited.settle(1)
      1 => {
        plain.drop_newest() catch _ {}
        limited.drop_newest() catch _ {}
      }
      else => {
        lanes = List.filled_by([2, 3, 10, 100][rng.below(4)], lane => Int(lane))
        can_switch = rng.below(5) == 0
        _ = plain.push(lanes, _ => 0, (a, b) => if can_switch { 0 } else { only_same(a, b) })
        _ = limited.push(lanes, _ => 0, (a, b) => if can_switch { 0 } else { only_same(a, b) })
      }
    }

    expect sim.bytes_allocated(() => { _ = plain.guess() }) <= most_bytes(plain.pending())
    expect sim.bytes_allocated(() => { _ = limited.guess() }) <= most_bytes(limited.pending())
  }
}
