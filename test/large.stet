// Runs each way of decoding on inputs that are far too large to try every sequence of, checks that
// they agree, and prints how long each took. Work that grew with the square of the length would
// keep this from finishing.
import random
import viterbi { Decoder, Path }

data Point { lane: Int, price: Int }

fn price(point: Point) -> Int { point.price }

fn change_lane(before: Point, after: Point) -> Int? { (after.lane - before.lane).abs() }

// Under this rule the paths never agree.
fn keep_lane(before: Point, after: Point) -> Int? {
  if before.lane == after.lane { 0 } else { none }
}

fn random_positions(length: Size, width: Size) -> List<List<Point>> {
  var rng = random.new(1)
  List.filled_by(length, _ => List.filled_by(width, lane => Point { lane, price: rng.below(1000) }))
}

fn timed<T, E>(label: Str, work: fn() -> T fails E) -> T fails E {
  start = Clock.monotonic()
  answer = work()
  Console.print("  {label}: {(Clock.monotonic() - start).ms()} ms")
  answer
}

fn streamed(positions: [List<Point>], transition: fn(Point, Point) -> Int?) -> Path<Point> {
  var decoder = Decoder<Point>.new(), emitted = List<Point>()
  for points in positions { emitted += decoder.push(points, price, transition) }
  ending = decoder.flush()
  Path { choices: emitted + ending.choices, cost: ending.total_cost }
}

fn costs_what_it_says(path: Path<Point>, transition: fn(Point, Point) -> Int?) -> Bool {
  var cost = path.choices.sum(price)
  for at in 1..path.choices.size {
    cost += transition(path.choices[at - 1], path.choices[at]) else return false
  }

  cost == path.cost
}

fn run(length: Size, width: Size, count: Size, transition: fn(Point, Point) -> Int?) {
  Console.print("{length} positions of {width} candidates")
  positions = random_positions(length, width)
  best = timed("best", () => viterbi.best(positions, price, transition))
  stream = timed("stream", () => streamed(positions, transition))
  paths = timed("{count} ranked", () => viterbi.ranked(positions, count, price, transition))

  if stream != best { panic("the stream differs from the batch answer") }
  if paths.size != count or paths[0] != best { panic("the ranking doesn't start with the best") }
  if not paths.map(path => path.cost).is_sorted() { panic("the ranking is out of order") }
  if Set.of(paths.map(path => path.choices)).size != count { panic("a path is listed twice") }
  if not paths.all(path => costs_what_it_says(path, transition)) { panic("a cost is wrong") }
}

fn main() {
  run(200_000, 8, 5, change_lane)
  run(200_000, 4, 4, keep_lane)
  run(30, 1000, 10, change_lane)
  run(20, 10, 100_000, change_lane)
}
