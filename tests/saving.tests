import json
import rerun { Run, Snapshot }
import ../src/helpers { passed, snapshot_of }

const saved_run = `{"verdict":"passed","record":{"reads":{"b":"1"},"listings":{"g":["x","y/"]},"misses":{"a":["b"]},"gaps":[{"reported":"no trace"}]}}`

test "a run is saved in a stable form, and reads back the same" {
  run = passed(record => {
    record.searched(["a"], "b", "1")
    record.listed("g", ["x", "y/"])
    record.mark_incomplete("no trace")
  })

  expect json.encode(run) == saved_run
  expect json.decode<Run>(saved_run) == run
}

test "a saved run that has lost a field is refused" {
  field = each("verdict", "record", "reads", "listings", "misses", "gaps")
  expect json.try_decode<Run>(saved_run.replace(field, "other")) is none
}

test "a saved run that's cut short is refused" {
  for size in 0..saved_run.size { expect json.try_decode<Run>(saved_run[..size]) is none }
}

test "a saved miss is refused if its spelling could never match" {
  name = each("./a", "a/", "/a", "../a", "")
  expect json.try_decode<Run>(saved_run.replace(`"a":`, "\"{name}\":")) is none
}

test "a saved run can't give one item two fingerprints" {
  expect json.try_decode<Run>(saved_run.replace(`"b":"1"`, `"b":"0","b":"1"`)) is none
}

test "a snapshot reads back with all of its groups" {
  snapshot = snapshot_of(each("", "a=1 a/b=2", "a/b/c=1 a/empty/ x/y/z/"))
  expect json.decode<Snapshot>(json.encode(snapshot)) == snapshot
}

test "a snapshot is saved as its items and empty groups" {
  expect json.encode(snapshot_of("a/b=1 c/")) == `{"items":{"a/b":"1"},"empty_groups":["c"]}`
  expect json.try_decode<Snapshot>(`{"items":{".":"1"},"empty_groups":[]}`) is none
}
