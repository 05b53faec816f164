// Runs each way of decoding on inputs that are far too large to try every sequence of, checks that
// they agree, and prints how long each took. Work that grew with the square of the length would
// keep this from finishing.
import random
import viterbi { Decoder, LimitedDecoder, Path }
import ./timing { timed }
import ./transitions { distance, only_same }

data Point { lane: Int, price: Int }

fn price(point: Point) -> Int { point.price }

fn change_lane(before: Point, after: Point) -> Int? { distance(before.lane, after.lane) }

// Under this rule the paths never agree.
fn keep_lane(before: Point, after: Point) -> Int? { only_same(before.lane, after.lane) }

fn random_positions(length: Size, width: Size) -> List<List<Point>> {
  var rng = random.new(1)
  List.filled_by(length, _ => List.filled_by(width, lane => Point { lane, price: rng.below(1000) }))
}

fn printing_time<T, E>(label: Str, work: fn() -> T fails E) -> T fails E {
  var time = 0s
  answer = timed(edit time, work)
  Console.print("  {label}: {time.ms()} ms")
  answer
}

fn streamed(positions: [List<Point>], transition: fn(Point, Point) -> Int?) -> Path<Point> {
  var decoder = Decoder<Point>.new(), emitted = List<Point>()
  for points in positions { emitted += decoder.push(points, price, transition) }
  ending = decoder.flush()
  Path { choices: emitted + ending.choices, cost: ending.total_cost }
}

fn costs_what_it_says(path: Path<Point>, transition: fn(Point, Point) -> Int?) -> Bool {
  var cost = path.choices.sum(price)
  for at in 1..path.choices.size {
    cost += transition(path.choices[at - 1], path.choices[at]) else return false
  }

  cost == path.cost
}

fn run(length: Size, width: Size, count: Size, transition: fn(Point, Point) -> Int?) {
  Console.print("{length} positions of {width} candidates")
  positions = random_positions(length, width)
  best = printing_time("best", () => viterbi.best(positions, price, transition))
  stream = printing_time("stream", () => streamed(positions, transition))
  paths = printing_time("{count} ranked", () => viterbi.ranked(positions, count, price, transition))

  if stream != best { panic("the stream differs from the batch answer") }
  if paths.size != count or paths[0] != best { panic("the ranking doesn't start with the best") }
  if not paths.map(path => path.cost).is_sorted() { panic("the ranking is out of order") }
  if Set.of(paths.map(path => path.choices)).size != count { panic("a path is listed twice") }
  if not paths.all(path => costs_what_it_says(path, transition)) { panic("a cost is wrong") }
}

// A point that knows its position, since a lane can only be changed at every 30th.
data Stop { position: Size, point: Point }

fn change_rarely(before: Stop, after: Stop) -> Int? {
  if after.position % 30 == 0 {
    change_lane(before.point, after.point)
  } else {
    keep_lane(before.point, after.point)
  }
}

fn run_limited(length: Size, width: Size, limit: Size) {
  Console.print("{length} positions of {width} candidates, with a limit of {limit}")
  var rng = random.new(1), decoder = LimitedDecoder<Stop>.new(limit)
  var choices = List<Stop>(), forced = 0, time = 0s
  ending = timed(edit time, () => {
    for position in 0..length {
      stops = List.filled_by(width, lane => Stop {
        position,
        point: Point { lane, price: rng.below(1000) },
      })

      pushed = decoder.push(stops, stop => stop.point.price, change_rarely)
      choices += pushed.choices
      forced += Int(pushed.forced)
      if position + 1 - choices.size > limit { panic("too many positions are pending") }
    }

    decoder.flush()
  })

  choices += ending.choices
  Console.print("  stream: {time.ms()} ms, with {forced} choices forced")

  var cost = choices.sum(stop => stop.point.price)
  for at in 1..choices.size {
    cost += change_rarely(choices[at - 1], choices[at]) else panic("a transition is forbidden")
  }

  if choices.map(stop => stop.position) != List.filled_by(length, at => Size(at)) {
    panic("a position's choice is missing")
  }

  if cost != ending.total_cost { panic("the cost is wrong") }
  if forced == 0 { panic("the limit was never reached") }
  if time > 10s { panic("the limited stream is too slow") }
}

// Drops all but the first position, and asks for the guess each time, as a keyboard would.
fn run_drops(length: Size, width: Size) {
  Console.print("{length} positions of {width} candidates, dropped one by one")
  points = List.filled_by(width, lane => Point { lane, price: lane + 1 })
  var decoder = Decoder<Point>.new(), time = 0s
  timed(edit time, () => {
    for _ in 0..length { _ = decoder.push(points, price, keep_lane) }
    for left in reverse 1..length {
      decoder.drop_newest()
      guess = decoder.guess()
      if guess.choices != List.filled(left, points[0]) or guess.total_cost != left {
        panic("the guess is wrong after a drop")
      }
    }
  })

  Console.print("  stream: {time.ms()} ms")
  if time > 10s { panic("dropping is too slow") }
}

fn main() {
  run(200_000, 8, 5, change_lane)
  run(200_000, 4, 4, keep_lane)
  run(30, 1000, 10, change_lane)
  run(20, 10, 100_000, change_lane)
  run_limited(200_000, 8, 10)
  run_limited(40, 500, 3)
  run_drops(2000, 8)
}
