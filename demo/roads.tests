import system { FakeLog, FakeStdout }

test "the car stays on the highway until the ramp, and a stray fix is skipped" {
  var stdout = FakeStdout.new()
  with Console = edit stdout, Log = FakeLog.new() { main() }
  expect stdout.out.utf8_lossy().lines() == [
    "With no limit:",
    "fix at 0: nothing new",
    "fix at 100: nothing new",
    "fix at 200: nothing new",
    "fix at 300: highway at 0, highway at 100, highway at 200",
    "fix at 350: skipped, since no road leads there",
    "fix at 400: nothing new",
    "fix at 500: nothing new",
    "at the end: side at 300, side at 400, side at 500, for a total cost of 59",
    "With a limit of 2:",
    "fix at 0: nothing new",
    "  probably on highway",
    "fix at 100: nothing new",
    "  probably on highway",
    "fix at 200: highway at 0, highway at 100, highway at 200 (forced)",
    "fix at 300: nothing new",
    "  probably on side",
    "fix at 350: skipped, since no road leads there",
    "fix at 400: nothing new",
    "  probably on side",
    "fix at 500: side at 300, side at 400, side at 500 (forced)",
    "at the end: nothing new, for a total cost of 59",
  ]
}
