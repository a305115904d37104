// Plans 20,000 tests that each listed one group, after 10,000 items are added to it.

import rerun { Record, Run, Snapshot }

const test_count = 20_000
const new_item_count = 10_000

data WrongPlan { detail: Text }

fn main() {
  var record = Record()
  record.listed("gen", ["a"])

  tests = List.filled_by(test_count, number => "test {number}")
  var runs = Map<Text, Run>()
  for name in tests { runs[name] = Run { verdict: :passed, record } }

  var before = Snapshot()
  before.add("gen/a", "1")

  var now = copy before
  for number in 0..new_item_count { now.add("gen/n{number}", "1") }

  started = Clock.monotonic()
  plan = rerun.plan(tests, runs, before, now)
  elapsed = Clock.monotonic() - started
  Console.print("planned in {elapsed}")

  if elapsed > 3s { fail WrongPlan { detail: "it took {elapsed}" } }
  if plan.reruns.keys() != tests { fail WrongPlan { detail: "{plan.reruns.size} reruns" } }
  if not plan.unwatched.is_empty() {
    fail WrongPlan { detail: "{plan.unwatched.size} unwatched changes" }
  }

  for name, reasons in plan.reruns {
    if reasons.map(reason => "{reason}") != ["the group gen has changed: 10000 added, 0 removed"] {
      fail WrongPlan { detail: "wrong reasons for {name}" }
    }
  }
}
