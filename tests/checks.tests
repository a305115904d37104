// What a plan says of a test that asked whether a name is an item, or whether it's a group.

import ./helpers { outcome, passed, script, why }

test "a yes to a check stands while the item or the group is there, whatever it holds" {
  run = passed(record => {
    record.checked_item("a", true)
    record.checked_group("g", true)
  })

  expect why(run, each("a=1 g/", "a=2 a/b=1 g/x=1 g=1")).is_empty()
  expect why(run, each("", "a/b=1 g=1")) == ["a is gone", "the group g is gone"]
}

test "a no to a check stands until something of that kind takes the name" {
  run = passed(record => {
    record.checked_item("a", false)
    record.checked_group("g", false)
  })

  expect why(run, each("", "a/b=1 g=1")).is_empty()
  expect why(run, each("a=1 g/", "a=1 g/x/y=1")) == ["a is now an item", "g is now a group"]
}

test "checks stand while their answers do, and watch only an item's coming and going" {
  run = passed(record => {
    record.checked_item("data/big.bin", true)
    record.checked_group("data", true)
    record.checked_item("foo", false)
  })

  before = "data/big.bin=1 foo/x=1"
  expect outcome(run, before, before) == ([], [])
  expect outcome(run, before, "data/big.bin=2 foo/x=1 data/new=1")
    == ([], ["data/big.bin edited", "data/new created"])
  expect outcome(run, before, "foo/x=1") == (["data/big.bin is gone", "the group data is gone"], [])
  expect outcome(run, before, "data/big.bin=1 foo=1") == (["foo is now an item"], ["foo/x removed"])
}

test "what was checked for and also read or listed is gone just once" {
  run = passed(record => {
    record.checked_item("a", true)
    record.read("a", "1")
    record.listed("g", [])
    record.checked_group("g", true)
  })

  expect why(run, "") == ["a is gone", "the group g is gone"]
}

test "the top group is always a group" {
  expect why(passed(record => record.checked_group(".", true)), "").is_empty()
  expect why(passed(record => record.checked_group(".", false)), "") == [". is now a group"]
}

test "checks that agree with a record's other views leave it complete" {
  run = passed(record => {
    record.read("x", "1")
    record.missed("y")
    record.checked_item("x", true)
    record.checked_group("x", false)
    record.checked_item("y", false)
  })

  expect outcome(run, "x=1", "x=1") == ([], [])
  expect why(run, "x=1 y=1") == ["y now exists", "y is now an item"]
}

test "a check of the empty name is a check of the top group" {
  expect why(script(record => record.checked_group("", true)), "t.py=1").is_empty()
  expect why(script(record => record.checked_group("", false)), "t.py=1") == [". is now a group"]
}
