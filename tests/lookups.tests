// What a plan says of the items that a test read, and the names that it looked for in vain.

import rerun { Run }
import ./helpers { passed, plan_of, reasons_in, unwatched_in, why }

test "a verdict stands until an item that was read changes" {
  run = passed(record => record.read("a", "1"))
  expect why(run, each("a=1", "a=1 b=2")).is_empty()
  expect why(run, "a=2") == ["a has changed"]
  expect why(run, each("", "a/b=1")) == ["a is gone"]
}

test "a miss stands until an item or a group takes the name" {
  run = passed(record => record.missed("./a//b"))
  expect why(run, each("", "a/c=1", "a/bc=1", "b=1")).is_empty()
  expect why(run, each("a/b=1", "a/b=", "a/b/", "a/b/c/d=1")) == ["a/b now exists"]
}

test "a new item shadows an old one only if it comes earlier in the search" {
  run = passed(record => record.searched(["first/x"], "second/x", "1"))
  expect why(run, "second/x=1 third/x=1").is_empty()
  expect why(run, "first/x=1 second/x=1") == ["first/x now shadows second/x"]
  expect why(run, "first/x=1") == ["second/x is gone", "first/x now exists"]
}

test "a new item shadows each item that was used in its place, and is still there" {
  run = passed(record => {
    for found in ["a", "b", "c"] { record.searched(["x"], found, "1") }
  })

  expect why(run, "x=1 a=1 c=1") == ["b is gone", "x now shadows a", "x now shadows c"]
}

test "a miss watches only that very name, though anything inside it selects the test" {
  runs: Map<Text, Run> = Map.of_pairs([
    ("group", passed(record => record.missed("local"))),
    ("item", passed(record => record.missed("local/app.toml"))),
  ])

  result = plan_of(runs, "", "local/app.toml=1 local/extra.toml=1")
  expect reasons_in(result, "group") == ["local now exists"]
  expect reasons_in(result, "item") == ["local/app.toml now exists"]
  expect unwatched_in(result) == ["local/extra.toml created"]
}
