import system { FakeLog, FakeStdout }

test "the demo explains each decision" {
  var stdout = FakeStdout.new()
  code = with Console = edit stdout, Log = FakeLog.new() { main() }
  expect code == 0
  expect stdout.out.utf8_lossy().lines() == [
    "run parser: two.txt was added to fixtures",
    "run settings: local/app.toml now shadows defaults/app.toml",
    "run download: its record is incomplete: it used the network",
    "run export: it has never been run",
    "skip dates",
    "unwatched: deploy.sh was edited",
  ]
}
