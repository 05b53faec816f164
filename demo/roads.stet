// Snaps location fixes to roads as they arrive. A highway and a side road run east, 30 m apart, and
// a ramp joins them. The second fix is nearer the side road, but the car can't have got there yet.
// The drive is decoded twice: once waiting for as long as it takes, and once with a limit.
import viterbi { Decoder, Ending, LimitedDecoder, Unreachable }

// Positions are in metres.
data Fix { east: Int, north: Int }

table Road | north: Int {
  highway  | 0
  side     | 30
}

const ramp_east = 250
const search_radius = 50

// A place where the car may have been.
data Spot { road: Road, east: Int }

fn distance(spot: Spot, fix: Fix) -> Int { (spot.road.north - fix.north).abs() }

fn spots_near(fix: Fix) -> List<Spot> {
  spots = Road.all.map(road => Spot { road, east: fix.east })
  spots.filter(spot => distance(spot, fix) <= search_radius)
}

// A car can only change roads by the ramp.
fn drive(start: Spot, end: Spot) -> Int? {
  if start.road == end.road { 0 } else if start.east <= ramp_east < end.east { 10 } else { none }
}

fn describe(spots: [Spot]) -> Text {
  if spots.is_empty() { return "nothing new" }
  spots.map(spot => "{spot.road.name} at {spot.east}").join(", ")
}

fn print_ending(heading: Str, ending: Ending<Spot>) {
  Console.print("{heading}: {describe(ending.choices)}, for a total cost of {ending.total_cost}")
}

const most_misses = 2

// Counts the refused fixes that had a road nearby, since the last one that was accepted.
type Misses = Int where 0 <= it <= most_misses

// Skips a refused fix, or returns false if it has to start a new sequence. A sequence that's on the
// wrong road may refuse every later fix, so skipping alone could lose the rest of the drive.
fn try_to_skip(fix: Fix, edit misses: Misses) -> Bool {
  if not spots_near(fix).is_empty() {
    if misses == most_misses { return false }
    misses += 1
  }

  Console.print("fix at {fix.east}: skipped, since no road leads there")
  true
}

fn snap_without_limit(fixes: [(Int, Int)]) {
  var decoder = Decoder<Spot>.new(), misses: Misses = 0
  for (east, north) in fixes {
    fix = Fix { east, north }
    spots = spots_near(fix)
    settled = decoder.push(spots, spot => distance(spot, fix), drive) catch Unreachable(_) {
      if try_to_skip(fix, edit misses) { continue }
      print_ending("sequence ended before {east}", decoder.flush())
      decoder.push(spots, spot => distance(spot, fix), drive)
    }

    misses = 0
    Console.print("fix at {east}: {describe(settled)}")
  }

  print_ending("at the end", decoder.flush())
}

// A forced choice may be wrong, and may leave a later fix unreachable.
fn snap_with_limit(fixes: [(Int, Int)], limit: Int) {
  var decoder = LimitedDecoder<Spot>.new(limit), misses: Misses = 0
  for (east, north) in fixes {
    fix = Fix { east, north }
    spots = spots_near(fix)
    pushed = decoder.push(spots, spot => distance(spot, fix), drive) catch Unreachable(_) {
      if try_to_skip(fix, edit misses) { continue }
      print_ending("sequence ended before {east}", decoder.flush())
      decoder.push(spots, spot => distance(spot, fix), drive)
    }

    misses = 0
    note = if pushed.forced { " (forced)" } else { "" }
    Console.print("fix at {east}: {describe(pushed.choices)}{note}")
    if decoder.guess().choices.last() is some(spot) {
      Console.print("  probably on {spot.road.name}")
    }
  }

  print_ending("at the end", decoder.flush())
}

fn main() {
  fixes = [(0, 2), (100, 19), (200, 4), (300, 24), (350, 400), (400, 13), (500, 31)]
  Console.print("With no limit:")
  snap_without_limit(fixes)
  Console.print("With a limit of 2:")
  snap_with_limit(fixes, 2)
}
