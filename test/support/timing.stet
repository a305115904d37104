// What the timing scripts in test/ share. It's in a subfolder so that it isn't taken for a script.

import rerun { Plan, Run, Snapshot }

pub data WrongPlan { detail: Text }

// Prints how long some work takes, and fails if that's over the limit.
pub fn timed<E>(label: Str, limit: Duration, work: fn() -> Plan fails E) -> Plan {
  started = Clock.monotonic()
  plan = work()
  elapsed = Clock.monotonic() - started
  Console.print("{label}: {elapsed}")
  if elapsed > limit { fail WrongPlan { detail: "{label} took {elapsed}" } }
  plan
}

// Times a plan of every test that has a run.
pub fn timed_plan(
  label: Str,
  limit: Duration,
  runs: Map<Text, Run>,
  before: Snapshot,
  now: Snapshot,
) -> Plan {
  tests = runs.keys()
  timed(label, limit, () => rerun.plan(tests, runs, before, now))
}

pub fn expect_reruns(plan: Plan, tests: [Text]) {
  if plan.reruns.keys() != tests { fail WrongPlan { detail: "{plan.reruns.size} reruns" } }
}

pub fn expect_skipped(plan: Plan, tests: [Text]) {
  if plan.skipped != tests { fail WrongPlan { detail: "{plan.skipped.size} skipped" } }
}

pub fn expect_unwatched(plan: Plan, items: [Text]) {
  if plan.unwatched.map((item, _) => Text(item)) != items {
    fail WrongPlan { detail: "{plan.unwatched.size} unwatched changes" }
  }
}

pub fn expect_counts(plan: Plan, reruns: Size, unwatched: Size) {
  if plan.reruns.size != reruns or plan.unwatched.size != unwatched {
    fail WrongPlan { detail: "{plan.reruns.size} reruns, and {plan.unwatched.size} unwatched" }
  }
}

// Expects the test to be rerun for this reason alone.
pub fn expect_reason(plan: Plan, name: Str, expected: Str) {
  reasons = plan.reruns.get(name) else fail WrongPlan { detail: "{name} was skipped" }
  if reasons.map(reason => "{reason}") != [expected] {
    fail WrongPlan { detail: "{name} got {reasons}" }
  }
}

// Puts the numbers in place of the template's "#" marks, in order.
pub fn filled_in(template: Str, numbers: [Int]) -> Text {
  require template.count("#") == numbers.size

  var text = ""
  for at, part in template.split('#').list() {
    text.add(part)
    if numbers.get(at) is some(number) { text.add_int(number) }
  }

  text
}
