// Plans 20,000 tests that each listed one group, after 10,000 items are added to it.

import rerun { Record, Run, Snapshot }
import ./support/timing { expect_reason, expect_reruns, expect_unwatched, timed_plan }

const test_count = 20_000
const new_item_count = 10_000

fn main() {
  var record = Record()
  record.listed("gen", ["a"])

  tests = List.filled_by(test_count, number => "test {number}")
  var runs = Map<Text, Run>()
  for name in tests { runs[name] = Run { verdict: :passed, record } }

  var before = Snapshot()
  before.add("gen/a", "1")

  var now = copy before
  for number in 0..new_item_count { now.add("gen/n{number}", "1") }

  plan = timed_plan("planned", 3s, runs, before, now)
  expect_reruns(plan, tests)
  expect_unwatched(plan, [])
  for name in tests {
    expect_reason(plan, name, "the group gen has changed: 10000 added, 0 removed")
  }
}
