import ./tests/helpers { numbered_items, passed, reasons_for, why }

test "a yes stands while the item or the group is there, whatever it holds" {
  run = passed(record => {
    record.checked_item("a", true)
    record.checked_group("g", true)
  })

  expect why(run, each("a=1 g/", "a=2 a/b=1 g/x=1 g=1")).is_empty()
  expect why(run, each("", "a/b=1 g=1")) == ["a is gone", "the group g is gone"]
}

test "a no stands until something of that kind takes the name" {
  run = passed(record => {
    record.checked_item("a", false)
    record.checked_group("g", false)
  })

  expect why(run, each("", "a/b=1 g=1")).is_empty()
  expect why(run, each("a=1 g/", "a=1 g/x/y=1")) == ["a is now an item", "g is now a group"]
}

test "what was checked for and also read or listed is gone just once" {
  run = passed(record => {
    record.checked_item("a", true)
    record.read("a", "1")
    record.listed("g", [])
    record.checked_group("g", true)
  })

  expect why(run, "") == ["a is gone", "the group g is gone"]
}

test "the top group is always a group" {
  expect why(passed(record => record.checked_group(".", true)), "").is_empty()
  expect why(passed(record => record.checked_group(".", false)), "") == [". is now a group"]
}

test "checks that agree with a record's other views leave it complete" {
  run = passed(record => {
    record.read("x", "1")
    record.missed("y")
    record.checked_item("x", true)
    record.checked_group("x", false)
    record.checked_item("y", false)
  })

  expect why(run, "x=1").is_empty()
  expect why(run, "x=1 y=1") == ["y now exists", "y is now an item"]
}

test "a search stands while the same names match, whatever they hold and whatever else exists" {
  run = passed(record => record.searched_by_pattern("./g//*.json", ["g/b.json/", "./g/a.json"]))
  expect why(run, each("g/a.json=1 g/b.json/", "g/b.json/c.json=1 g/a.json=2 g/c=1")).is_empty()
  expect why(run, "g/a.json=1 g/b.json=1")
    == ["g/b.json/ no longer matches g/*.json", "g/b.json now matches g/*.json"]
}

test "a search that found nothing stands whether or not its groups exist" {
  run = passed(record => record.searched_by_pattern("g/h/*", []))
  expect why(run, each("", "g=1", "g/", "g/h/", "g/h=1")).is_empty()
  expect why(run, "g/h/x/y=1") == ["g/h/x/ now matches g/h/*"]
}

test "added and removed matches count together, and those that stayed don't" {
  (added, removed) = (each(0..8), each(0..8))
  kept = each(0, 9)
  run = passed(record => {
    gone = List.filled_by(removed, at => "g/gone{at}")
    record.searched_by_pattern("g/*", gone + List.filled_by(kept, at => "g/n{at + 1}"))
  })

  found = reasons_for(run, numbered_items("g", kept + added))
  if added + removed >= 6 {
    expect found == [:matches_changed("g/*", added, removed)]
  } else {
    expect found.size == added + removed
    expect found.count(reason => reason is :match_added(_, _)) == added
    expect found.count(reason => reason is :match_removed(_, _)) == removed
  }
}

test "the limit is for each pattern" {
  run = passed(record => {
    for pattern in ["g/*", "h/*", "*/*"] { record.searched_by_pattern(pattern, []) }
  })

  found = why(run, "{numbered_items("g", 4)} {numbered_items("h", 4)}")
  expect found.size == 9 and found[8] == "the matches of */* have changed: 8 added, 0 removed"
}
