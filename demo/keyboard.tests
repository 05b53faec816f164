import system { FakeLog, FakeStdout }

test "the sentence that makes sense beats the commonest spellings" {
  var stdout = FakeStdout.new()
  code = with Console = edit stdout, Log = FakeLog.new() { main() }
  expect code == 0
  expect stdout.out.utf8_lossy().lines()
    == ["I write two tales (cost 3)", "I write two tails (cost 4)", "I write to tails (cost 8)"]
}
