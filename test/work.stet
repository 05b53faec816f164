// Checks rule 6 of NOTES.md: the work for a position is the product of its candidate count and the
// one before it. Each input here is shaped to tempt a decoder into looking further back, and has to
// take about as long for each pair of neighbours as a short, plain input does on this machine. It
// checks the time that README.md gives for a ranking in the same way.
import viterbi { Decoder, LimitedDecoder, Unreachable }
import ./timing { Report, quickest, timed }
import ./transitions { only_same }

// Every shape takes under twice the plain time. Work that grows with the length, or with an old
// position's width, takes 30 times or more, so this leaves room for a noisy machine.
const most_times_plain = 10.0

// Each candidate is a lane that can't be left, so the paths only agree once one lane remains.
fn lanes(from: Int, to: Int) -> List<Int> { List.filled_by(to - from, at => from + at) }

fn pair_count(positions: [List<Int>]) -> Int {
  var pairs = positions[0].size
  for at in 1..positions.size { pairs += positions[at - 1].size * positions[at].size }
  pairs
}

fn batch(positions: [List<Int>]) -> Size { viterbi.best(positions, _ => 0, only_same).choices.size }

// Every position is followed by an empty one, which is refused.
fn stream(positions: [List<Int>]) -> Size {
  var decoder = Decoder<Int>.new(), emitted: Size = 0
  for candidates in positions {
    emitted += decoder.push(candidates, _ => 0, only_same).size
    _ = decoder.push([], _ => 0, only_same) catch _ { continue }
    panic("an empty position was accepted")
  }

  emitted + decoder.flush().choices.size
}

// Holds the key down until a drop is refused. A drop only goes back as far as its push did, so
// this takes no longer than the pushes.
fn dropped(positions: [List<Int>]) -> Size {
  var decoder = Decoder<Int>.new(), gone: Size = 0
  for candidates in positions { gone += decoder.push(candidates, _ => 0, only_same).size }
  loop {
    decoder.drop_newest() catch _ { break }
    gone += 1
  }

  gone + decoder.flush().choices.size
}

// The limit is never reached, so no push may redo the pending positions' work, and nor may settling
// nothing. Settling this percentage of them at the end may only redo it once.
fn limited(positions: [List<Int>], settled_percent: Int) -> Size {
  var decoder = LimitedDecoder<Int>.new(Int.max_value()), emitted: Size = 0
  for candidates in positions {
    emitted += decoder.push(candidates, _ => 0, only_same).choices.size + decoder.settle(0).size
  }

  emitted += decoder.settle(decoder.pending() * settled_percent / 100).size
  emitted + decoder.flush().choices.size
}

// Returns the nanoseconds that the quickest of a few runs took.
fn quickest_time(positions: [List<Int>], decode: fn([List<Int>]) -> Size fails Unreachable) -> F64 {
  [seconds] = quickest(() => {
    var time = 0s
    if timed(edit time, () => decode(positions)) != positions.size {
      panic("a position got no choice")
    }

    [time]
  })

  1e9 * seconds
}

fn time_per_pair(positions: [List<Int>], decode: fn([List<Int>]) -> Size fails Unreachable) -> F64 {
  quickest_time(positions, decode) / F64(pair_count(positions))
}

const alternatives = 4

// The highest lane is the cheapest, and any may follow any other.
fn ranking(positions: [List<Int>]) -> Size {
  viterbi.ranked(positions, alternatives, lane => -lane, (_, _) => 0)[alternatives - 1].choices.size
}

// A ranking may take a step for each pair, and for each candidate once for every path.
fn time_per_ranking_step(positions: [List<Int>]) -> F64 {
  steps = pair_count(positions) + alternatives * positions.sum(candidates => candidates.size)
  quickest_time(positions, ranking) / F64(steps)
}

data Shape { name: Text, positions: List<List<Int>> }

fn shapes() -> List<Shape> {
  length = 100_000
  wide = 1_000_000
  last_two = List.filled(length, lanes(wide - 2, wide))
  [
    Shape { name: "two lanes that never agree", positions: last_two },
    Shape { name: "two lanes that agree at the end", positions: last_two + [[wide - 1]] },
    Shape { name: "a wide start", positions: [lanes(0, wide)].list() + last_two },
    Shape {
      name: "a wide start, whose first two lanes survive",
      positions: [lanes(0, wide)].list() + List.filled(length, lanes(0, 2)),
    },
    Shape {
      name: "a wide position in the middle",
      positions: last_two + [lanes(0, wide)] + last_two,
    },
    Shape {
      name: "lanes that end one by one",
      positions: List.filled_by(length, at => lanes(10 * at / length, 10)),
    },
  ]
}

// Puts each kind of wide position in each kind of place.
fn ranking_shapes() -> List<Shape> {
  half = 100_000
  rising = lanes(0, half)
  copies = List.filled(half, half)
  var found = List<Shape>()
  for (name, wide) in [
    ("no copies", lanes(0, 2 * half)),
    ("each candidate twice", rising + rising.reversed()),
    ("copies of the cheapest, listed first", copies + rising),
    ("copies of the cheapest, listed last", rising + copies),
    ("copies of the two cheapest, in turn", rising + List.filled_by(half, at => half + at % 2)),
  ] {
    found.push(Shape { name: "{name}, alone", positions: [wide] })
    found.push(Shape { name: "{name}, at the start", positions: [wide, [0], [0]] })
    found.push(Shape { name: "{name}, between others", positions: [[0], wide, [0, 0], wide, [0]] })
  }

  found
}

fn main() -> u8 {
  short = List.filled(2000, lanes(0, 2))
  most = most_times_plain * time_per_pair(short, stream)

  // Keeping the prices costs more for each pair, so a stream with a limit has its own plain time.
  most_limited = most_times_plain * time_per_pair(short, positions => limited(positions, 0))

  var report = Report.new()
  for shape in shapes() {
    for (way, time, allowed) in [
      ("best", time_per_pair(shape.positions, batch), most),
      ("stream", time_per_pair(shape.positions, stream), most),
      ("dropped", time_per_pair(shape.positions, dropped), most),
      ("limited", time_per_pair(shape.positions, positions => limited(positions, 0)), most_limited),
      (
        "settled",
        time_per_pair(shape.positions, positions => limited(positions, 50)),
        most_limited,
      ),
    ] {
      report.check("{shape.name}, {way}", time, allowed, "ns a pair")
    }
  }

  for shape in ranking_shapes() {
    report.check("{shape.name}, ranked", time_per_ranking_step(shape.positions), most, "ns a step")
  }

  report.exit_code()
}
