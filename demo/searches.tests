import system { FakeLog, FakeStdout }

test "the demo of searches and checks prints what they notice" {
  var stdout = FakeStdout.new()
  code = with Console = edit stdout, Log = FakeLog.new() { main() }
  expect code == 0
  expect stdout.out.utf8_lossy().lines() == [
    "run fixtures: plugins is now a group",
    "run fixtures: fx/b.json now matches fx/*.json",
    "unwatched: fx/README was created",
    "unwatched: data/big.bin was edited",
  ]
}
