// Plans 20,000 tests that each have patterns of their own, among 200,000 items. Then plans some
// patterns that would make a backtracking matcher hang.

import json
import rerun { Record, Run, Snapshot }
import ./support/timing { expect_counts, expect_reason, expect_unwatched, filled_in, timed_plan }

const group_count = 2_000
const group_size = 100
const tests_per_group = 10
const time_limit = 10s

// In each name and pattern, the first "#" is a group's number and the second is a module's.
data Layout {
  item: Text,
  pattern: Text,
  // A new item that just one test's pattern matches, as "app/g7/m3.so" does.
  new_match: Text,
}

fn project(layout: Layout) -> Snapshot {
  var snapshot = Snapshot()
  for group in 0..group_count {
    for module in 0..group_size { snapshot.add(filled_in(layout.item, [group, module]), "1") }
  }

  snapshot
}

fn runs_of(layout: Layout) -> Map<Text, Run> {
  var runs = Map<Text, Run>()
  for group in 0..group_count {
    for module in 0..tests_per_group {
      var record = Record()
      pattern = filled_in(layout.pattern, [group, module])
      record.searched_by_pattern(pattern, [filled_in(layout.item, [group, module])])
      record.searched_by_pattern("**/conftest.py", [])
      runs["test {group} {module}"] = Run { verdict: :passed, record }
    }
  }

  json.decode<Map<Text, Run>>(json.encode(runs))
}

fn try_layout(layout: Layout) {
  before = project(layout)
  runs = runs_of(layout)

  var now = copy before
  now.add(layout.new_match, "1")
  now.add("docs/x.md", "1")
  few = timed_plan("{layout.pattern}, two new items", time_limit, runs, before, now)
  expect_counts(few, 1, 1)
  matched = filled_in(layout.pattern, [7, 3])
  expect_reason(few, "test 7 3", "{layout.new_match} now matches {matched}")
  expect_unwatched(few, ["docs/x.md"])

  emptied = timed_plan("{layout.pattern}, every item gone", time_limit, runs, before, Snapshot())
  expect_counts(emptied, 20_000, 180_000)
  for group in 0..group_count {
    for module in 0..tests_per_group {
      item = filled_in(layout.item, [group, module])
      pattern = filled_in(layout.pattern, [group, module])
      expect_reason(emptied, "test {group} {module}", "{item} no longer matches {pattern}")
    }
  }

  // Every test shares this pattern, so its new matches mustn't be visited for each.
  var flooded = copy before
  for number in 0..10_000 { flooded.add("new/{number}/conftest.py", "1") }
  many = timed_plan("{layout.pattern}, 10,000 new matches", time_limit, runs, before, flooded)
  expect_counts(many, 20_000, 0)
  for name, _ in runs {
    expect_reason(many, name, "the matches of **/conftest.py have changed: 10000 added, 0 removed")
  }
}

// Each piece is repeated and then followed by `end`, and the pattern finds nothing.
fn try_repeats(repeats: Size, end: Str, now: Snapshot, limit: Duration) {
  var record = Record()
  for piece in ["*a", "**/a/", "**/", "*?", "**/*/"] {
    record.searched_by_pattern("{piece.repeat(repeats)}{end}", [])
  }

  runs: Map<Text, Run> = Map.of_pairs([("t", Run { verdict: :passed, record })])
  expect_counts(timed_plan("{repeats} repeats", limit, runs, now, now), 0, 0)
}

fn main() {
  app = Layout { item: "app/g#/m#.py", pattern: "app/g#/m#.*", new_match: "app/g7/m3.so" }
  try_layout(app)

  // These don't start with a small group that would hold all of their matches.
  try_layout(Layout { item: "app/g#/m#.py", pattern: "**/g#/m#.*", new_match: "g7/m3.so" })
  try_layout(Layout { item: "fx/in_#_#.json", pattern: "fx/*_#_#.*", new_match: "fx/out_7_3.txt" })

  var repetitive = Snapshot()
  repetitive.add("a".repeat(200), "1")
  repetitive.add("{"a/".repeat(59)}a", "1")
  try_repeats(30, "b", repetitive, 1s)

  // Every item has the plain text of most of these huge patterns, so those are tried on each one.
  try_repeats(100_000, "?y?", project(app), time_limit)
}
