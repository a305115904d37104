// Records 20,000 tests that each read back 100 scratch items, and one that makes 200,000 names.

import json
import rerun { Record, Run, Snapshot }

const test_count = 20_000
const items_per_test = 100
const leftover_count = 200_000

data WrongPlan { detail: Text }

fn tidy_run(number: Int) -> Run {
  var record = Record()
  record.read("t.py", "1")
  record.made("tmp/{number}")
  for item in 0..items_per_test {
    name = "tmp/{number}/a/b/file{item}.txt"
    record.made(name)
    record.read(name, "1")
  }

  Run { verdict: :passed, record }
}

fn untidy_run(leftovers: [Text]) -> Run {
  var record = Record()
  record.read("t.py", "1")
  for name in leftovers {
    record.made(name)
    record.read(name, "1")
  }

  Run { verdict: :passed, record }
}

fn main() {
  leftovers = List.filled_by(leftover_count, number => "out/logs/{number}.txt")
  var before = Snapshot()
  before.add("t.py", "1")
  for group in ["tmp", "out/logs"] { before.add_group(group) }

  var now = copy before
  for name in leftovers { now.add(name, "2") }

  started = Clock.monotonic()
  var runs = Map<Text, Run>()
  for number in 0..test_count { runs["test {number}"] = tidy_run(number) }
  runs["untidy"] = untidy_run(leftovers)
  runs = json.decode<Map<Text, Run>>(json.encode(runs))
  plan = rerun.plan(runs.keys(), runs, before, now)
  elapsed = Clock.monotonic() - started
  Console.print("recorded, saved and planned in {elapsed}")

  if elapsed > 30s { fail WrongPlan { detail: "it took {elapsed}" } }
  if plan.skipped != runs.keys() { fail WrongPlan { detail: "{plan.reruns.size} reruns" } }
  if plan.unwatched.map((item, _) => Text(item)) != leftovers {
    fail WrongPlan { detail: "{plan.unwatched.size} unwatched changes" }
  }
}
