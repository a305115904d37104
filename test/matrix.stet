// Plans about 20,000 tests among 200,000 golden files, where every part of each test's pattern is
// common, and only their combination is rare.

import rerun { Record, Run, Snapshot }

const golden = "packages/integration/src/test/resources/golden"
const items_per_test = 10
const time_limit = 10s

data WrongPlan { detail: Text }

// There's a test for each way to put a number in place of each "#" in the pattern. Its items have
// the same numbers, and any digit in place of "%".
data Matrix { item: Text, pattern: Text, values: Size }

fn filled_in(template: Str, values: Size, test_number: Int) -> Text {
  var text = "", left = test_number
  for byte in template.bytes {
    if byte == '#' {
      text.add_int(left % values)
      left /= values
    } else {
      text.push(byte)
    }
  }

  text
}

fn try_matrix(matrix: Matrix) {
  var snapshot = Snapshot(), runs = Map<Text, Run>()
  for number in 0..matrix.values.pow(matrix.pattern.count("#")) {
    item = filled_in(matrix.item, matrix.values, number)
    found = List.filled_by(items_per_test, digit => item.replace("%", "{digit}"))
    for name in found { snapshot.add(name, "1") }

    var record = Record()
    record.searched_by_pattern(filled_in(matrix.pattern, matrix.values, number), found)
    runs["test {number}"] = Run { verdict: :passed, record }
  }

  started = Clock.monotonic()
  plan = rerun.plan(runs.keys(), runs, snapshot, snapshot)
  elapsed = Clock.monotonic() - started
  Console.print("{matrix.pattern}: planned {runs.size} tests in {elapsed}")

  if elapsed > time_limit { fail WrongPlan { detail: "it took {elapsed}" } }
  if plan.skipped != runs.keys() { fail WrongPlan { detail: "{plan.reruns.size} reruns" } }
}

fn main() {
  try_matrix(Matrix {
    item: "tests/golden/os#/v1/arch#/v1/py#/v1/case#/out%.json",
    pattern: "tests/golden/os#/*/arch#/*/py#/*/case#/*.json",
    values: 12,
  })

  try_matrix(Matrix {
    item: "{golden}/target_#/v%/config_#/x/case_#.json",
    pattern: "{golden}/target_#/*/config_#/*/case_#.json",
    values: 27,
  })

  try_matrix(Matrix {
    item: "{golden}/suite_#/a/case_#.%.json",
    pattern: "{golden}/suite_#/**/case_#.*.json",
    values: 141,
  })

  // These numbers have no labels, so only their order tells the tests apart.
  for (in_item, in_pattern) in [("/v/", "/*/"), ("/v/", "/**/"), ("_v_", "_*_"), ("v", "?")] {
    for start in ["golden/", "**/"] {
      try_matrix(Matrix {
        item: "golden/{"#{in_item}".repeat(4)}out%.json",
        pattern: "{start}{"#{in_pattern}".repeat(4)}out*.json",
        values: 12,
      })
    }
  }

  // With fourteen switches, nearly every name has all of every pattern's plain text.
  for (in_item, in_pattern) in [("/v/", "/*/"), ("v", "?")] {
    try_matrix(Matrix {
      item: "golden/{"#{in_item}".repeat(14)}out%.json",
      pattern: "golden/{"#{in_pattern}".repeat(14)}out*.json",
      values: 2,
    })
  }
}
