// Plans a large project: 200,000 items, and 20,000 tests that make 2 million observations.

import json
import rerun { Record, Run, Snapshot }
import ./support/timing { expect_reruns, expect_unwatched, timed_plan }

const group_count = 2_000
const group_size = 100
const test_count = 20_000
const reads_per_test = 90
const misses_per_test = 10

fn item_name(group: Int, item: Int) -> Text { "src/package{group}/file{item}.txt" }

fn project(edited: [Text]) -> Snapshot {
  var snapshot = Snapshot()
  for group in 0..group_count {
    for item in 0..group_size {
      name = item_name(group, item)
      snapshot.add(name, if edited.has(name) { "new" } else { "old" })
    }
  }

  snapshot
}

// Ten tests use each group. They list it and read all but its last few items.
fn run_of(group: Int) -> Run {
  var record = Record()
  record.listed("src/package{group}", List.filled_by(group_size, item => "file{item}.txt"))
  for item in 0..reads_per_test { record.read(item_name(group, item), "old") }
  for item in 0..misses_per_test { record.missed("local/package{group}/file{item}.txt") }
  Run { verdict: :passed, record }
}

fn main() {
  tests = List.filled_by(test_count, number => "test {number}")
  var runs = Map<Text, Run>()
  for number, name in tests { runs[name] = run_of(number % group_count) }
  runs = json.decode<Map<Text, Run>>(json.encode(runs))
  before = json.decode<Snapshot>(json.encode(project([])))

  var now = project([item_name(1, 0), item_name(2, 99)])
  now.add(item_name(3, 100), "new")
  now.add("local/package4/file0.txt", "new")

  plan = timed_plan("planned", forever, runs, before, now)
  numbers = List.filled_by(test_count, number => number)
  affected = numbers.filter(number => number % group_count is 1 | 3 | 4)
  expect_reruns(plan, affected.map(number => tests[number]))
  expect_unwatched(plan, [item_name(2, 99)])
}
