import system { FakeLog, FakeStdout }

test "the sentence that makes sense beats the commonest spellings, and a wrong sound is corrected" {
  var stdout = FakeStdout.new()
  code = with Console = edit stdout, Log = FakeLog.new() { main() }
  expect code == 0
  printed = stdout.out.utf8_lossy()
  expect printed.lines()[..3]
    == ["I write two tales (cost 3)", "I write two tails (cost 4)", "I write to tails (cost 8)"]
  expect printed.lines()[3..] == [
    "ai: I (cost 0)",
    "rait: I write (cost 1)",
    "tu: I write two (cost 2)",
    "seilz: I write to sales (cost 3)",
    "backspace: I write two (cost 2)",
    "teilz: I write two tales (cost 3)",
    "backspace: refused, since a choice that was emitted depends on the newest position",
  ]
}
