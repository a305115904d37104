// What a plan says of the groups that a test listed.

import ./helpers { numbered_items, outcome, passed, reasons_for, why }

test "a listing depends on the direct members, and not on their contents" {
  run = passed(record => record.listed("g", ["x", "sub/"]))
  expect why(run, each("g/x=1 g/sub/", "g/sub/y=1 g/x=2 gx=1")).is_empty()
  expect why(run, "g/y=1 g/sub/") == ["y was added to g", "x was removed from g"]
  expect why(run, each("", "g=1")) == ["the group g is gone"]
}

test "a listing notices an item that turns into a group" {
  run = passed(record => record.listed(".", ["x"]))
  expect why(run, "x/y=1") == ["x/ was added to .", "x was removed from ."]
}

test "an empty group isn't the same as none" {
  run = passed(record => record.listed("g", []))
  expect why(run, "g/").is_empty()
  expect why(run, "") == ["the group g is gone"]
}

test "five new members get a reason each, and six are summed up" {
  run = passed(record => record.listed("gen", ["a"]))
  expect why(run, "gen/a=1 {numbered_items("gen", 5)}") == [
    "n1 was added to gen",
    "n2 was added to gen",
    "n3 was added to gen",
    "n4 was added to gen",
    "n5 was added to gen",
  ]

  expect why(run, "gen/a=1 {numbered_items("gen", 6)}")
    == ["the group gen has changed: 6 added, 0 removed"]
}

test "added and removed members count together toward a summary, and those that stayed don't" {
  (added, removed) = (each(0..8), each(0..8))
  kept = each(0, 9)
  run = passed(record => {
    gone = List.filled_by(removed, at => "gone{at}")
    record.listed("g", gone + List.filled_by(kept, at => "n{at + 1}"))
  })

  found = reasons_for(run, "g/ {numbered_items("g", kept + added)}")
  if added + removed >= 6 {
    expect found == [:group_changed("g", added, removed)]
  } else {
    expect found.size == added + removed
    expect found.count(reason => reason is :member_added(_, _)) == added
    expect found.count(reason => reason is :member_removed(_, _)) == removed
  }
}

test "a summary counts an item that became a group twice, and leaves the other reasons" {
  run = passed(record => {
    record.listed("g", ["a", "b", "c", "k"])
    record.read("g/b", "1")
  })

  expect why(run, "g/a/z=1 g/k=1 g/x=1 g/y=1")
    == ["g/b is gone", "the group g has changed: 3 added, 3 removed"]
}

test "the limit of five reasons is for each group, and one that's gone isn't summed up" {
  run = passed(record => {
    for group in ["g", "h"] { record.listed(group, []) }
    record.listed("old", ["a", "b", "c", "d", "e", "f", "g"])
  })

  expect why(run, "{numbered_items("g", 4)} {numbered_items("h", 4)}") == [
    "n1 was added to g",
    "n2 was added to g",
    "n3 was added to g",
    "n4 was added to g",
    "n1 was added to h",
    "n2 was added to h",
    "n3 was added to h",
    "n4 was added to h",
    "the group old is gone",
  ]
}

test "what a new group holds is reported, though a test listed its parent" {
  run = passed(record => {
    record.read("t.py", "1")
    record.listed(".", ["t.py"])
  })

  now = "t.py=1 notes.txt=1 deploy/prod.sh=1 deploy/keys/rotate.sh=1"
  (reasons, unwatched) = outcome(run, "t.py=1", now)
  expect reasons == ["notes.txt was added to .", "deploy/ was added to ."]
  expect unwatched == ["deploy/prod.sh created", "deploy/keys/rotate.sh created"]
}

test "what a removed group held is reported, unless a test listed it as a direct member" {
  run = passed(record => {
    record.listed(".", ["t.py", "deploy/"])
    record.listed("deploy", ["prod.sh", "keys/"])
  })

  before = "t.py=1 deploy/prod.sh=1 deploy/keys/rotate.sh=1"
  (reasons, unwatched) = outcome(run, before, "t.py=1")
  expect reasons == ["deploy/ was removed from .", "the group deploy is gone"]
  expect unwatched == ["deploy/keys/rotate.sh removed"]
}
