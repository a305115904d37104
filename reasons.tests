import ./tests/helpers { numbered_items, passed, reasons_for, why }

test "a verdict stands until an item that was read changes" {
  run = passed(record => record.read("a", "1"))
  expect why(run, each("a=1", "a=1 b=2")).is_empty()
  expect why(run, "a=2") == ["a has changed"]
  expect why(run, each("", "a/b=1")) == ["a is gone"]
}

test "only a pass stands" {
  run = passed(record => record.read("a", "1"))
  expect why(Run { ..run, verdict: :failed }, "a=1") == ["it failed last time"]
  expect why(Run { ..run, verdict: :unfinished }, "a=1") == ["it didn't finish last time"]
}

test "an incomplete or empty record is never trusted" {
  var run = passed(_ => {})
  expect why(run, "") == ["its record is empty"]
  run.record.read("a", "1")
  run.record.mark_incomplete("used the clock")
  expect why(run, "a=1") == ["its record is incomplete: used the clock"]
}

test "a listing depends on the direct members, and not on their contents" {
  run = passed(record => record.listed("g", ["x", "sub/"]))
  expect why(run, each("g/x=1 g/sub/", "g/sub/y=1 g/x=2 gx=1")).is_empty()
  expect why(run, "g/y=1 g/sub/") == ["y was added to g", "x was removed from g"]
  expect why(run, each("", "g=1")) == ["the group g is gone"]
}

test "a listing notices an item that turns into a group" {
  run = passed(record => record.listed(".", ["x"]))
  expect why(run, "x/y=1") == ["x/ was added to .", "x was removed from ."]
}

test "five new members get a reason each, and six are summed up" {
  run = passed(record => record.listed("gen", ["a"]))
  expect why(run, "gen/a=1 {numbered_items("gen", 5)}") == [
    "n1 was added to gen",
    "n2 was added to gen",
    "n3 was added to gen",
    "n4 was added to gen",
    "n5 was added to gen",
  ]

  expect why(run, "gen/a=1 {numbered_items("gen", 6)}")
    == ["the group gen has changed: 6 added, 0 removed"]
}

test "added and removed members count together, and those that stayed don't" {
  (added, removed) = (each(0..8), each(0..8))
  kept = each(0, 9)
  run = passed(record => {
    gone = List.filled_by(removed, at => "gone{at}")
    record.listed("g", gone + List.filled_by(kept, at => "n{at + 1}"))
  })

  found = reasons_for(run, "g/ {numbered_items("g", kept + added)}")
  if added + removed >= 6 {
    expect found == [:group_changed("g", added, removed)]
  } else {
    expect found.size == added + removed
    expect found.count(reason => reason is :member_added(_, _)) == added
    expect found.count(reason => reason is :member_removed(_, _)) == removed
  }
}

test "a summary counts an item that became a group twice, and leaves the other reasons" {
  run = passed(record => {
    record.listed("g", ["a", "b", "c", "k"])
    record.read("g/b", "1")
  })

  expect why(run, "g/a/z=1 g/k=1 g/x=1 g/y=1")
    == ["g/b is gone", "the group g has changed: 3 added, 3 removed"]
}

test "the limit is for each group, and one that's gone isn't summed up" {
  run = passed(record => {
    for group in ["g", "h"] { record.listed(group, []) }
    record.listed("old", ["a", "b", "c", "d", "e", "f", "g"])
  })

  expect why(run, "{numbered_items("g", 4)} {numbered_items("h", 4)}") == [
    "n1 was added to g",
    "n2 was added to g",
    "n3 was added to g",
    "n4 was added to g",
    "n1 was added to h",
    "n2 was added to h",
    "n3 was added to h",
    "n4 was added to h",
    "the group old is gone",
  ]
}

test "an empty group isn't the same as none" {
  run = passed(record => record.listed("g", []))
  expect why(run, "g/").is_empty()
  expect why(run, "") == ["the group g is gone"]
}

test "a miss stands until an item or a group takes the name" {
  run = passed(record => record.missed("./a//b"))
  expect why(run, each("", "a/c=1", "a/bc=1", "b=1")).is_empty()
  expect why(run, each("a/b=1", "a/b=", "a/b/", "a/b/c/d=1")) == ["a/b now exists"]
}

test "a new item shadows an old one only if it comes earlier in the search" {
  run = passed(record => record.searched(["first/x"], "second/x", "1"))
  expect why(run, "second/x=1 third/x=1").is_empty()
  expect why(run, "first/x=1 second/x=1") == ["first/x now shadows second/x"]
  expect why(run, "first/x=1") == ["second/x is gone", "first/x now exists"]
}

test "a name that was both read and missed never matches" {
  var run = passed(record => record.missed("a"))
  run.record.read("a", "1")
  (now, mismatch) = each(("", "a is gone"), ("a=1", "a now exists"))
  expect why(run, now) == ["its record is incomplete: a changed while the test ran", mismatch]
}

test "a run that failed or didn't finish gets every other reason too" {
  var run = passed(record => {
    for item in ["a", "b", "c", "d"] { record.read(item, "1") }
    record.listed("g", ["w", "x"])
    record.listed("h", [])
    for name in ["m", "n"] { record.missed(name) }
    for cause in ["used the clock", "used the network"] { record.mark_incomplete(cause) }
  })

  run.verdict = each(:failed, :unfinished)
  expect why(run, "a=2 b=2 g/y=1 g/z=1 m=1 n/")[1..] == [
    "its record is incomplete: used the clock",
    "its record is incomplete: used the network",
    "a has changed",
    "b has changed",
    "c is gone",
    "d is gone",
    "y was added to g",
    "z was added to g",
    "w was removed from g",
    "x was removed from g",
    "the group h is gone",
    "m now exists",
    "n now exists",
  ]
}

test "a new item shadows each item that was used in its place, and is still there" {
  run = passed(record => {
    for found in ["a", "b", "c"] { record.searched(["x"], found, "1") }
  })

  expect why(run, "x=1 a=1 c=1") == ["b is gone", "x now shadows a", "x now shadows c"]
}

test "a gap says what went wrong" {
  run = passed(record => {
    for fingerprint in ["1", "2"] { record.read("a", fingerprint) }
    record.missed("../b")
  })

  expect why(run, "a=2") == [
    "its record is incomplete: a changed while the test ran",
    `its record is incomplete: "../b" isn't a relative path below the top group, without ".."`,
  ]
}

test "a member that no group could have is blamed on the record, and not on a change" {
  member = each("./", "../", ".", "", "/", "g/x", "./x", "sub//")
  run = passed(record => {
    record.read("g/x", "1")
    record.listed("g", ["x", member])
  })

  expect why(run, "g/x=1")
    == ["its record is incomplete: \"{member}\" can't be a direct member of g"]
}

test "so is reading or missing the top group" {
  name = each(".", "")
  var run = passed(record => record.read("a", "1"))
  match each(0..4) {
    0 => run.record.read(name, "1")
    1 => run.record.missed(name)
    2 => run.record.searched([name], "a", "1")
    else => run.record.searched(["b"], name, "1")
  }

  problem = "\"{name}\" isn't a relative path below the top group, without \"..\""
  expect why(run, "a=1") == ["its record is incomplete: {problem}"]
}

test "a yes stands while the item or the group is there, whatever it holds" {
  run = passed(record => {
    record.checked_item("a", true)
    record.checked_group("g", true)
  })

  expect why(run, each("a=1 g/", "a=2 a/b=1 g/x=1 g=1")).is_empty()
  expect why(run, each("", "a/b=1 g=1")) == ["a is gone", "the group g is gone"]
}

test "a no stands until something of that kind takes the name" {
  run = passed(record => {
    record.checked_item("a", false)
    record.checked_group("g", false)
  })

  expect why(run, each("", "a/b=1 g=1")).is_empty()
  expect why(run, each("a=1 g/", "a=1 g/x/y=1")) == ["a is now an item", "g is now a group"]
}

test "what was checked for and also read or listed is gone just once" {
  run = passed(record => {
    record.checked_item("a", true)
    record.read("a", "1")
    record.listed("g", [])
    record.checked_group("g", true)
  })

  expect why(run, "") == ["a is gone", "the group g is gone"]
}

test "the top group is always a group" {
  expect why(passed(record => record.checked_group(".", true)), "").is_empty()
  expect why(passed(record => record.checked_group(".", false)), "") == [". is now a group"]
}

test "checks that agree with a record's other views leave it complete" {
  run = passed(record => {
    record.read("x", "1")
    record.missed("y")
    record.checked_item("x", true)
    record.checked_group("x", false)
    record.checked_item("y", false)
  })

  expect why(run, "x=1").is_empty()
  expect why(run, "x=1 y=1") == ["y now exists", "y is now an item"]
}

test "a miss and a yes are two views of one name" {
  run = passed(record => {
    record.missed("x")
    record.checked_group("x", true)
  })

  expect why(run, "")
    == ["its record is incomplete: x changed while the test ran", "the group x is gone"]
}

test "a search stands while the same names match, whatever they hold and whatever else exists" {
  run = passed(record => record.searched_by_pattern("./g//*.json", ["g/b.json/", "./g/a.json"]))
  expect why(run, each("g/a.json=1 g/b.json/", "g/b.json/c.json=1 g/a.json=2 g/c=1")).is_empty()
  expect why(run, "g/a.json=1 g/b.json=1")
    == ["g/b.json/ no longer matches g/*.json", "g/b.json now matches g/*.json"]
}

test "a search that found nothing stands whether or not its groups exist" {
  run = passed(record => record.searched_by_pattern("g/h/*", []))
  expect why(run, each("", "g=1", "g/", "g/h/", "g/h=1")).is_empty()
  expect why(run, "g/h/x/y=1") == ["g/h/x/ now matches g/h/*"]
}

test "added and removed matches count together, and those that stayed don't" {
  (added, removed) = (each(0..8), each(0..8))
  kept = each(0, 9)
  run = passed(record => {
    gone = List.filled_by(removed, at => "g/gone{at}")
    record.searched_by_pattern("g/*", gone + List.filled_by(kept, at => "g/n{at + 1}"))
  })

  found = reasons_for(run, numbered_items("g", kept + added))
  if added + removed >= 6 {
    expect found == [:matches_changed("g/*", added, removed)]
  } else {
    expect found.size == added + removed
    expect found.count(reason => reason is :match_added(_, _)) == added
    expect found.count(reason => reason is :match_removed(_, _)) == removed
  }
}

test "the limit is for each pattern" {
  run = passed(record => {
    for pattern in ["g/*", "h/*", "*/*"] { record.searched_by_pattern(pattern, []) }
  })

  found = why(run, "{numbered_items("g", 4)} {numbered_items("h", 4)}")
  expect found.size == 9 and found[8] == "the matches of */* have changed: 8 added, 0 removed"
}
