// What a plan says of a test that made names for itself.

import rerun { Run }
import ./helpers { outcome, passed, plan_of, reasons_in, script }

const project = "t.py=1 workshop/x=1"

test "a leftover doesn't select the test that made it, and is reported" {
  run = script(record => {
    record.made("./out//log.txt")
    record.read("out/log.txt", "1")
  })

  expect outcome(run, project, "{project} out/log.txt=2") == ([], ["out/log.txt created"])
}

test "everything inside a group that a test made is scratch, and nothing beside it" {
  run = script(record => {
    record.made("work")
    record.listed("work", [])
    record.read("work/a/b.txt", "1")
    record.listed("work", ["a/"])
    record.read("workshop/x", "1")
  })

  expect outcome(run, project, project) == ([], [])
  expect outcome(run, project, "t.py=1 workshop/x=2") == (["workshop/x has changed"], [])
  expect outcome(run, project, "{project} work/c=1") == ([], ["work/c created"])
}

test "scratch belongs to one test" {
  maker = script(record => {
    record.made("gen.txt")
    record.read("gen.txt", "1")
  })

  reader = script(record => record.read("gen.txt", "1"))
  runs: Map<Text, Run> = Map.of_pairs([("maker", maker), ("reader", reader)])
  result = plan_of(runs, project, project)
  expect result.skipped == ["maker"] and reasons_in(result, "reader") == ["gen.txt is gone"]
}

test "a record with nothing but scratch is empty" {
  run = passed(record => {
    record.made("s")
    record.read("s", "1")
  })

  expect outcome(run, project, project) == (["its record is empty"], [])
}

test "making a bad name is like reading it" {
  name = each("../s", ".", "/s", "")
  result = outcome(script(record => record.made(name)), project, project)
  expect result == outcome(script(record => record.read(name, "1")), project, project)
  expect result.0.size == 1
}

test "a listing further up, or a search by pattern, still shows scratch" {
  lister = script(record => {
    record.made("s")
    record.listed(".", ["t.py", "workshop/", "s"])
  })

  searcher = script(record => {
    record.made("work")
    record.searched_by_pattern("work/*", ["work/a"])
  })

  expect outcome(lister, project, project) == (["s was removed from ."], [])
  expect outcome(searcher, project, project) == (["work/a no longer matches work/*"], [])
}

test "what a test read or listed before it made that name still counts" {
  run = script(record => {
    record.listed("workshop", ["x"])
    record.read("workshop/x", "1")
    record.made("workshop")
    record.listed("workshop", [])
    record.read("workshop/x", "2")
  })

  expect outcome(run, project, project) == ([], [])
  expect outcome(run, project, "t.py=1 workshop/x=2") == (["workshop/x has changed"], [])
  expect outcome(run, project, "{project} workshop/y=1") == (["y was added to workshop"], [])
}

test "scratch may be checked for, and change while the test runs" {
  run = script(record => {
    record.made("scratch.tmp")
    record.checked_item("scratch.tmp", true)
    for fingerprint in ["1", "2"] { record.read("scratch.tmp", fingerprint) }
  })

  expect outcome(run, project, project) == ([], [])
  expect outcome(run, project, "t.py=2 workshop/x=1") == (["t.py has changed"], [])
  expect outcome(run, project, "{project} scratch.tmp=3") == ([], ["scratch.tmp created"])
}

test "a miss counts both before and after its name is made, and leaves the record complete" {
  cacher = script(record => {
    record.missed("cache.db")
    record.made("cache.db")
    record.read("cache.db", "1")
  })

  locker = script(record => {
    record.made("lock")
    record.read("lock", "1")
    record.missed("lock")
  })

  expect outcome(cacher, project, project) == ([], [])
  expect outcome(locker, project, project) == ([], [])
  expect outcome(cacher, project, "{project} cache.db=1") == (["cache.db now exists"], [])
  expect outcome(locker, project, "{project} lock=1") == (["lock now exists"], [])
}

test "a no to a check counts both before and after its name is made" {
  run = script(record => {
    record.checked_group("work", false)
    record.made("work")
    record.checked_group("work", true)
    for answer in [true, false, true] { record.checked_item("work/a", answer) }
  })

  expect outcome(run, project, project) == ([], [])
  expect outcome(run, project, "{project} work/a=1")
    == (["work/a is now an item", "work is now a group"], [])
}

test "a yes from before a name was made outlasts a later no" {
  run = script(record => {
    record.checked_group("workshop", true)
    record.checked_item("workshop/x", true)
    record.made("workshop")
    record.checked_item("workshop/x", false)
    record.checked_group("workshop", false)
  })

  expect outcome(run, project, project) == ([], [])
  expect outcome(run, project, "t.py=1")
    == (["workshop/x is gone", "the group workshop is gone"], [])
}

test "a test that read an item, and then made and missed it, is always rerun" {
  run = script(record => {
    record.read("workshop/x", "1")
    record.made("workshop/x")
    record.missed("workshop/x")
  })

  expect outcome(run, project, project) == (["workshop/x now exists"], [])
  expect outcome(run, project, "t.py=1 workshop/") == (["workshop/x is gone"], [])
  expect outcome(run, project, "t.py=1")
    == (["workshop/x is gone", "the group workshop is gone"], [])
}

test "a search that ends in scratch keeps its misses, and not its read" {
  run = script(record => {
    record.made("s")
    record.searched(["local"], "s", "1")
  })

  expect outcome(run, project, project) == ([], [])
  expect outcome(run, project, "{project} s=2") == ([], ["s created"])
  expect outcome(run, project, "{project} local=1") == (["local now exists"], [])
  expect outcome(run, project, "{project} local=1 s=2") == (["local now shadows s"], ["s created"])
}

test "a test that made a name depends on the group that it made it in" {
  run = script(record => {
    record.made("out/log.txt")
    record.read("out/log.txt", "1")
  })

  before = "t.py=1 out/"
  expect outcome(run, before, before) == ([], [])
  expect outcome(run, before, "t.py=1") == (["the group out is gone"], [])
  expect outcome(run, before, "t.py=1 out=1") == (["the group out is gone"], ["out created"])
}

test "making a name doesn't depend on the top group, or on a group that was already scratch" {
  nested = script(record => {
    for name in ["work", "work/a", "work/a/b.txt"] { record.made(name) }
  })

  backward = script(record => {
    for name in ["out/x", "out"] { record.made(name) }
  })

  expect outcome(nested, "t.py=1", "t.py=1") == ([], [])
  expect outcome(backward, "t.py=1", "t.py=1") == (["the group out is gone"], [])
}

test "making a name in a group that wasn't there is two views of that group" {
  run = script(record => {
    if each(true, false) { record.missed("out") } else { record.checked_group("out", false) }
    record.made("out/x")
  })

  expect outcome(run, "t.py=1", "t.py=1").0
    == ["its record is incomplete: out changed while the test ran", "the group out is gone"]
}

test "a record that only made a name in a group isn't empty" {
  run = passed(record => record.made("out/a/x"))
  expect outcome(run, "out/a/", "out/a/") == ([], [])
  expect outcome(run, "out/a/", each("out/", "")) == (["the group out/a is gone"], [])
}

test "scratch swallows a name that isn't a file, unless no folder would hold that name" {
  (name, expected) = each<(Text, (List<Text>, List<Text>))>(
    ("env/LANG", ([], ["env/LANG edited"])),
    ("$env/LANG", (["$env/LANG has changed"], [])),
  )

  run = script(record => {
    record.made("env")
    record.read(name, "1")
  })

  expect outcome(run, "t.py=1 {name}=1", "t.py=1 {name}=2") == expected
}

test "an item that's linked into scratch is watched by a read of where it came from" {
  run = script(record => {
    record.read("data/in.txt", "1")
    for name in ["work", "work/in"] { record.made(name) }
    record.read("work/in", "1")
  })

  before = "t.py=1 data/in.txt=1"
  expect outcome(run, before, before) == ([], [])
  expect outcome(run, before, "t.py=1 data/in.txt=2") == (["data/in.txt has changed"], [])
}

test "the yes from making a name in a group outlasts a no, only if that group is made too" {
  remade = script(record => {
    for name in ["out/x", "out"] { record.made(name) }
    record.checked_group("out", false)
  })

  lost = script(record => {
    record.made("out/x")
    record.checked_group("out", false)
  })

  before = "t.py=1 out/"
  expect outcome(remade, before, before) == ([], [])
  expect outcome(remade, before, "t.py=1") == (["the group out is gone"], [])
  expect outcome(lost, before, "t.py=1")
    == (["its record is incomplete: out changed while the test ran"], [])
}
