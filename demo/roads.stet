// Snaps location fixes to roads as they arrive. A highway and a side road run east, 30 m apart, and
// a ramp joins them. The second fix is nearer the side road, but the car can't have got there yet.
// The drive is decoded twice: once waiting for as long as it takes, and once with a limit.
import viterbi { Decoder, Ending, LimitedDecoder, Pushed, Unreachable }

// Positions are in metres.
data Fix { east: Int, north: Int }

table Road | north: Int {
  highway  | 0
  side     | 30
}

const ramp_east = 250
const search_radius = 50

// A place where the car may have been.
data Spot { road: Road, east: Int }

fn distance(spot: Spot, fix: Fix) -> Int { (spot.road.north - fix.north).abs() }

fn spots_near(fix: Fix) -> List<Spot> {
  spots = Road.all.map(road => Spot { road, east: fix.east })
  spots.filter(spot => distance(spot, fix) <= search_radius)
}

// A car can only change roads by the ramp.
fn drive(start: Spot, end: Spot) -> Int? {
  if start.road == end.road { 0 } else if start.east <= ramp_east < end.east { 10 } else { none }
}

fn describe(spots: [Spot]) -> Text {
  if spots.is_empty() { return "nothing new" }
  spots.map(spot => "{spot.road.name} at {spot.east}").join(", ")
}

fn print_ending(heading: Str, ending: Ending<Spot>) {
  Console.print("{heading}: {describe(ending.choices)}, for a total cost of {ending.total_cost}")
}

// An app only needs one of these kinds. The demo has both, so that it can compare them.
type Stream = plain(Decoder<Spot>) | limited(LimitedDecoder<Spot>)

// With a limit, a forced choice may be wrong, and may leave a later fix unreachable.
fn Stream.new(limit: Int?) -> Stream {
  if limit is some(most) { :limited(LimitedDecoder.new(most)) } else { :plain(Decoder.new()) }
}

fn Stream.push(edit self, spots: [Spot], fix: Fix) -> Pushed<Spot> {
  match edit self {
    :plain(decoder) => Pushed {
      choices: decoder.push(spots, spot => distance(spot, fix), drive),
      forced: false,
    }
    :limited(decoder) => decoder.push(spots, spot => distance(spot, fix), drive)
  }
}

fn Stream.flush(edit self) -> Ending<Spot> {
  match edit self {
    :plain(decoder) => decoder.flush()
    :limited(decoder) => decoder.flush()
  }
}

fn print_skipped(fix: Fix) {
  Console.print("fix at {fix.east}: skipped, since no road leads there")
}

fn print_accepted(fix: Fix, pushed: Pushed<Spot>, stream: Stream) {
  note = if pushed.forced { " (forced)" } else { "" }
  Console.print("fix at {fix.east}: {describe(pushed.choices)}{note}")
  if stream is :limited(decoder) and decoder.guess().choices.last() is some(spot) {
    Console.print("  probably on {spot.road.name}")
  }
}

const most_misses = 2

// Counts the refused fixes that had a road nearby, since the last one that was accepted.
type Misses = Int where 0 <= it <= most_misses

fn snap(fixes: [(Int, Int)], limit: Int?) {
  var stream = Stream.new(limit), misses: Misses = 0
  for (east, north) in fixes {
    fix = Fix { east, north }
    spots = spots_near(fix)

    // Even a new sequence would refuse this fix, so it isn't a miss.
    if spots.is_empty() {
      print_skipped(fix)
      continue
    }

    pushed = stream.push(spots, fix) catch Unreachable(_) {
      if misses < most_misses {
        misses += 1
        print_skipped(fix)
        continue
      }

      // A sequence that's on the wrong road may refuse every later fix, so start a new one here.
      print_ending("sequence ended before {east}", stream.flush())
      stream.push(spots, fix)
    }

    misses = 0
    print_accepted(fix, pushed, stream)
  }

  print_ending("at the end", stream.flush())
}

fn main() {
  fixes = [(0, 2), (100, 19), (200, 4), (300, 24), (350, 400), (400, 13), (500, 31)]
  Console.print("With no limit:")
  snap(fixes, none)
  Console.print("With a limit of 2:")
  snap(fixes, 2)
}
