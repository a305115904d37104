import system { FakeLog, FakeStdout }

test "the demo of scratch skips its test, and reports the leftover" {
  var stdout = FakeStdout.new()
  code = with Console = edit stdout, Log = FakeLog.new() { main() }
  expect code == 0
  expect stdout.out.utf8_lossy().lines() == ["skip export", "unwatched: work/log.txt was created"]
}
