// Snaps location fixes to roads as they arrive. A highway and a side road run east, 30 m apart, and
// a ramp joins them. The second fix is nearer the side road, but the car can't have got there yet.
// The drive is decoded twice: once waiting for as long as it takes, and once with a limit.
import viterbi { Decoder, LimitedDecoder, Unreachable }

// Positions are in metres.
data Fix { east: Int, north: Int }

table Road | north: Int {
  highway  | 0
  side     | 30
}

const ramp_east = 250
const search_radius = 50

// A place where the car may have been.
data Spot { road: Road, east: Int }

fn distance(spot: Spot, fix: Fix) -> Int { (spot.road.north - fix.north).abs() }

fn spots_near(fix: Fix) -> List<Spot> {
  spots = Road.all.map(road => Spot { road, east: fix.east })
  spots.filter(spot => distance(spot, fix) <= search_radius)
}

// A car can only change roads by the ramp.
fn drive(start: Spot, end: Spot) -> Int? {
  if start.road == end.road { 0 } else if start.east <= ramp_east < end.east { 10 } else { none }
}

fn describe(spots: [Spot]) -> Text {
  if spots.is_empty() { return "nothing new" }
  spots.map(spot => "{spot.road.name} at {spot.east}").join(", ")
}

fn snap_without_limit(fixes: [(Int, Int)]) {
  var decoder = Decoder<Spot>.new()
  for (east, north) in fixes {
    fix = Fix { east, north }
    settled = decoder.push(
      spots_near(fix),
      spot => distance(spot, fix),
      drive,
    ) catch Unreachable(_) {
      Console.print("fix at {east}: skipped, since no road leads there")
      continue
    }

    Console.print("fix at {east}: {describe(settled)}")
  }

  ending = decoder.flush()
  Console.print("at the end: {describe(ending.choices)}, for a total cost of {ending.total_cost}")
}

// A forced choice may be wrong, and may leave a later fix unreachable.
fn snap_with_limit(fixes: [(Int, Int)], limit: Int) {
  var decoder = LimitedDecoder<Spot>.new(limit)
  for (east, north) in fixes {
    fix = Fix { east, north }
    pushed = decoder.push(
      spots_near(fix),
      spot => distance(spot, fix),
      drive,
    ) catch Unreachable(_) {
      Console.print("fix at {east}: skipped, since no road leads there")
      continue
    }

    note = if pushed.forced { " (forced)" } else { "" }
    Console.print("fix at {east}: {describe(pushed.choices)}{note}")
    if decoder.guess().choices.last() is some(spot) {
      Console.print("  probably on {spot.road.name}")
    }
  }

  ending = decoder.flush()
  Console.print("at the end: {describe(ending.choices)}, for a total cost of {ending.total_cost}")
}

fn main() {
  fixes = [(0, 2), (100, 19), (200, 4), (300, 24), (350, 400), (400, 13), (500, 31)]
  Console.print("With no limit:")
  snap_without_limit(fixes)
  Console.print("With a limit of 2:")
  snap_with_limit(fixes, 2)
}
