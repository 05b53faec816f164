import random
import system { FakeLog, FakeStdout }

test "the car stays on the highway until the ramp, and a stray fix is skipped" {
  var stdout = FakeStdout.new()
  with Console = edit stdout, Log = FakeLog.new() { expect main() == 0 }
  expect stdout.out.utf8_lossy().lines() == [
    "With no limit:",
    "fix at 0: nothing new",
    "fix at 100: nothing new",
    "fix at 200: nothing new",
    "fix at 300: highway at 0, highway at 100, highway at 200",
    "fix at 350: skipped, since no road leads there",
    "fix at 400: nothing new",
    "fix at 500: nothing new",
    "at the end: side at 300, side at 400, side at 500, for a total cost of 59",
    "With a limit of 2:",
    "fix at 0: nothing new",
    "  probably on highway",
    "fix at 100: nothing new",
    "  probably on highway",
    "fix at 200: highway at 0, highway at 100, highway at 200 (forced)",
    "fix at 300: nothing new",
    "  probably on side",
    "fix at 350: skipped, since no road leads there",
    "fix at 400: nothing new",
    "  probably on side",
    "fix at 500: side at 300, side at 400, side at 500 (forced)",
    "at the end: nothing new, for a total cost of 59",
  ]
}

// Returns what the demo prints for a drive, apart from its guesses.
fn printed(fixes: [(Int, Int)], limit: Int?) -> List<Text> {
  var stdout = FakeStdout.new()
  with Console = edit stdout, Log = FakeLog.new() { snap(fixes, limit) }

  stdout.out.utf8_lossy()
    .lines()
    .filter(line => not line.starts_with("  probably"))
    .map(line => "{line}")
}

const along_side_road = [
  (300, 10),
  (400, 12),
  (500, 14),
  (600, 55),
  (700, 55),
  (800, 55),
  (900, 55),
]

test "the car is found again after a wrong forced choice" {
  expect printed(along_side_road, 2) == [
    "fix at 300: nothing new",
    "fix at 400: nothing new",
    "fix at 500: highway at 300, highway at 400, highway at 500 (forced)",
    "fix at 600: skipped, since no road leads there",
    "fix at 700: skipped, since no road leads there",
    "sequence ended before 800: nothing new, for a total cost of 36",
    "fix at 800: side at 800",
    "fix at 900: side at 900",
    "at the end: nothing new, for a total cost of 50",
  ]
}

test "with no limit, that drive stays on the side road" {
  expect printed(along_side_road, none) == [
    "fix at 300: nothing new",
    "fix at 400: nothing new",
    "fix at 500: nothing new",
    "fix at 600: side at 300, side at 400, side at 500, side at 600",
    "fix at 700: side at 700",
    "fix at 800: side at 800",
    "fix at 900: side at 900",
    "at the end: nothing new, for a total cost of 154",
  ]
}

test "an accepted fix starts the count of skipped ones again" {
  fixes = [(0, -25), (10, 55), (20, 55), (30, -25), (40, 55), (50, 55), (60, -25)]
  expect printed(fixes, each(none, 2)) == [
    "fix at 0: highway at 0",
    "fix at 10: skipped, since no road leads there",
    "fix at 20: skipped, since no road leads there",
    "fix at 30: highway at 30",
    "fix at 40: skipped, since no road leads there",
    "fix at 50: skipped, since no road leads there",
    "fix at 60: highway at 60",
    "at the end: nothing new, for a total cost of 75",
  ]
}

test "a fix with no road nearby leaves the count alone" {
  fixes = [(0, -25), (10, 55), (20, 400), (30, 400), (40, 400), (50, 55), (60, 55), (70, 55)]
  expect printed(fixes, each(none, 2)) == [
    "fix at 0: highway at 0",
    "fix at 10: skipped, since no road leads there",
    "fix at 20: skipped, since no road leads there",
    "fix at 30: skipped, since no road leads there",
    "fix at 40: skipped, since no road leads there",
    "fix at 50: skipped, since no road leads there",
    "sequence ended before 60: nothing new, for a total cost of 25",
    "fix at 60: side at 60",
    "fix at 70: side at 70",
    "at the end: nothing new, for a total cost of 50",
  ]
}

test "the car can change roads only as it leaves the ramp" {
  limit = each(none, 2)
  expect printed([(250, -25), (251, 55)], limit) == [
    "fix at 250: highway at 250",
    "fix at 251: side at 251",
    "at the end: nothing new, for a total cost of 60",
  ]

  expect printed([(249, -25), (250, 55), (251, 55)], limit) == [
    "fix at 249: highway at 249",
    "fix at 250: skipped, since no road leads there",
    "fix at 251: side at 251",
    "at the end: nothing new, for a total cost of 60",
  ]
}

test "a drive that's never near a road ends no sequence early" {
  expect printed([(0, 400), (10, 400), (20, 400), (30, 400)], each(none, 2)) == [
    "fix at 0: skipped, since no road leads there",
    "fix at 10: skipped, since no road leads there",
    "fix at 20: skipped, since no road leads there",
    "fix at 30: skipped, since no road leads there",
    "at the end: nothing new, for a total cost of 0",
  ]
}

// Where a fix may lie, including each edge of the search radius.
table Place      | north: Int | has_road: Bool {
  far_south      | -51        | false
  highway_only   | -50        | true
  nearer_highway | 10         | true
  midway         | 15         | true
  nearer_side    | 20         | true
  side_only      | 80         | true
  far_north      | 81         | false
}

test "any drive loses at most two fixes near a road before one is accepted" (seed: u32) {
  var rng = random.new(seed)
  places = List.filled_by(60, _ => Place.all[rng.below(Place.all.size)])
  fixes = List.filled_by(places.size, at => (20 * at, places[at].north))
  for limit in [none, 0, 1, 2, 5] {
    lines = printed(fixes, limit)
    var lost = 0
    for at, (east, _) in fixes {
      is_skipped = lines.has("fix at {east}: skipped, since no road leads there")
      has_road = places[at].has_road
      expect is_skipped or has_road

      // A sequence isn't given up early, or for a fix that can't start the next.
      if lines.any(line => line.starts_with("sequence ended before {east}:")) {
        expect lost == 2 and not is_skipped
      }

      lost = if is_skipped { lost + Int(has_road) } else { 0 }
      expect lost <= 2
      expect times_snapped(east, lines) == if is_skipped { 0 } else { 1 }
    }
  }
}

// Counts the choices that were printed for this fix.
fn times_snapped(east: Int, lines: [Text]) -> Int {
  lines.sum(line => {
    (_, choices) = line.cut(':')
    "{choices else ""},".replace(" (forced)", "").count(" at {east},")
  })
}
