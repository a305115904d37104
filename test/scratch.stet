// Records 20,000 tests that each read back 100 scratch items, and one that makes 200,000 names.

import json
import rerun { Record, Run, Snapshot }
import ./support/timing { expect_skipped, expect_unwatched, timed }

const test_count = 20_000
const items_per_test = 100
const leftover_count = 200_000

fn tidy_run(number: Int) -> Run {
  var record = Record()
  record.read("t.py", "1")
  record.made("tmp/{number}")
  for item in 0..items_per_test {
    name = "tmp/{number}/a/b/file{item}.txt"
    record.made(name)
    record.read(name, "1")
  }

  Run { verdict: :passed, record }
}

fn untidy_run(leftovers: [Text]) -> Run {
  var record = Record()
  record.read("t.py", "1")
  for name in leftovers {
    record.made(name)
    record.read(name, "1")
  }

  Run { verdict: :passed, record }
}

fn main() {
  leftovers = List.filled_by(leftover_count, number => "out/logs/{number}.txt")
  var before = Snapshot()
  before.add("t.py", "1")
  for group in ["tmp", "out/logs"] { before.add_group(group) }

  var now = copy before
  for name in leftovers { now.add(name, "2") }

  tests = List.filled_by(test_count, number => "test {number}") + ["untidy"]
  plan = timed("recorded, saved and planned", 30s, () => {
    var runs = Map<Text, Run>()
    for number in 0..test_count { runs[tests[number]] = tidy_run(number) }
    runs["untidy"] = untidy_run(leftovers)
    rerun.plan(tests, json.decode<Map<Text, Run>>(json.encode(runs)), before, now)
  })

  expect_skipped(plan, tests)
  expect_unwatched(plan, leftovers)
}
