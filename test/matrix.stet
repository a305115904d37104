// Plans about 20,000 tests among 200,000 golden files, where every part of each test's pattern is
// common, and only their combination is rare.

import rerun { Record, Run, Snapshot }
import ./support/timing { expect_skipped, filled_in, timed_plan }

const golden = "packages/integration/src/test/resources/golden"
const items_per_test = 10
const time_limit = 10s

// There's a test for each way to put a number in place of each "#" in the pattern. Its items have
// the same numbers, and any digit in place of "%".
data Matrix { item: Text, pattern: Text, values: Size }

fn try_matrix(matrix: Matrix) {
  mark_count = matrix.pattern.count("#")
  var snapshot = Snapshot(), runs = Map<Text, Run>()
  for test_number in 0..matrix.values.pow(mark_count) {
    numbers = List.filled_by(mark_count, at => test_number / matrix.values.pow(at) % matrix.values)
    item = filled_in(matrix.item, numbers)
    found = List.filled_by(items_per_test, digit => item.replace("%", "{digit}"))
    for name in found { snapshot.add(name, "1") }

    var record = Record()
    record.searched_by_pattern(filled_in(matrix.pattern, numbers), found)
    runs["test {test_number}"] = Run { verdict: :passed, record }
  }

  plan = timed_plan("{runs.size} tests like {matrix.pattern}", time_limit, runs, snapshot, snapshot)
  expect_skipped(plan, runs.keys())
}

fn main() {
  try_matrix(Matrix {
    item: "tests/golden/os#/v1/arch#/v1/py#/v1/case#/out%.json",
    pattern: "tests/golden/os#/*/arch#/*/py#/*/case#/*.json",
    values: 12,
  })

  try_matrix(Matrix {
    item: "{golden}/target_#/v%/config_#/x/case_#.json",
    pattern: "{golden}/target_#/*/config_#/*/case_#.json",
    values: 27,
  })

  try_matrix(Matrix {
    item: "{golden}/suite_#/a/case_#.%.json",
    pattern: "{golden}/suite_#/**/case_#.*.json",
    values: 141,
  })

  // These numbers have no labels, so only their order tells the tests apart.
  for (in_item, in_pattern) in [("/v/", "/*/"), ("/v/", "/**/"), ("_v_", "_*_"), ("v", "?")] {
    for start in ["golden/", "**/"] {
      try_matrix(Matrix {
        item: "golden/{"#{in_item}".repeat(4)}out%.json",
        pattern: "{start}{"#{in_pattern}".repeat(4)}out*.json",
        values: 12,
      })
    }
  }

  // With fourteen switches, nearly every name has all of every pattern's plain text.
  for (in_item, in_pattern) in [("/v/", "/*/"), ("v", "?")] {
    try_matrix(Matrix {
      item: "golden/{"#{in_item}".repeat(14)}out%.json",
      pattern: "golden/{"#{in_pattern}".repeat(14)}out*.json",
      values: 2,
    })
  }
}
