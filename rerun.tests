// How a plan treats a suite as a whole. Cases about what one test observed are in tests/.

import ./tests/helpers { passed, snapshot_of }

fn reader_of(item: Str, fingerprint: Str) -> Run {
  passed(record => record.read(item, fingerprint))
}

test "only new tests and those that saw a change are run" {
  runs: Map<Text, Run> = Map.of_pairs([("b", reader_of("b", "1")), ("a", reader_of("a", "1"))])
  result = plan(["new", "a", "b"], runs, Snapshot(), snapshot_of("a=2 b=1"))
  expect result.reruns.keys() == ["new", "a"] and result.skipped == ["b"]
  expect result.reruns["new"] == [:new_test] and result.reruns["a"] == [:changed("a")]
}

test "each test is judged by what it saw, whenever it last ran" {
  runs: Map<Text, Run> =
    Map.of_pairs([("earlier", reader_of("a", "1")), ("later", reader_of("a", "2"))])
  expect plan(["earlier", "later"], runs, Snapshot(), snapshot_of("a=1")).skipped == ["earlier"]
  expect plan(["earlier", "later"], runs, Snapshot(), snapshot_of("a=2")).skipped == ["later"]
}

test "a deleted test is neither run nor skipped, and watches nothing" {
  runs: Map<Text, Run> = Map.of_pairs([("gone", reader_of("a", "1"))])
  result = plan([], runs, snapshot_of("a=0"), snapshot_of(each("a=1", "a=2")))
  expect result.reruns.is_empty() and result.skipped.is_empty()
  expect result.unwatched.keys() == ["a"]
}

test "a failed test still watches what it observed" {
  runs: Map<Text, Run> = Map.of_pairs([("t", Run { ..reader_of("a", "1"), verdict: :failed })])
  result = plan(["t"], runs, snapshot_of("a=1 b=1"), snapshot_of("a=2 b=2"))
  expect result.unwatched.keys() == ["b"]
}

test "two tests can't share a name" {
  expect plan(["a", "b", "a"], Map(), Snapshot(), Snapshot()) fails DuplicateTest { name: "a" }
  expect "{DuplicateTest { name: "a" }}" == `two tests are named "a"`
}
