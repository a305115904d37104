// What a plan says of a run as a whole: its verdict, whether its record can be trusted, and the
// order of its reasons.

import rerun { Run }
import ./helpers { outcome, passed, script, why }

test "only a pass stands" {
  run = passed(record => record.read("a", "1"))
  expect why(Run { ..run, verdict: :failed }, "a=1") == ["it failed last time"]
  expect why(Run { ..run, verdict: :unfinished }, "a=1") == ["it didn't finish last time"]
}

test "an incomplete or empty record is never trusted" {
  var run = passed(_ => {})
  expect why(run, "") == ["its record is empty"]
  run.record.read("a", "1")
  run.record.mark_incomplete("used the clock")
  expect why(run, "a=1") == ["its record is incomplete: used the clock"]
}

test "a run that failed or didn't finish gets every other reason too" {
  var run = passed(record => {
    for item in ["a", "b", "c", "d"] { record.read(item, "1") }
    record.listed("g", ["w", "x"])
    record.listed("h", [])
    for name in ["m", "n"] { record.missed(name) }
    for cause in ["used the clock", "used the network"] { record.mark_incomplete(cause) }
  })

  run.verdict = each(:failed, :unfinished)
  expect why(run, "a=2 b=2 g/y=1 g/z=1 m=1 n/")[1..] == [
    "its record is incomplete: used the clock",
    "its record is incomplete: used the network",
    "a has changed",
    "b has changed",
    "c is gone",
    "d is gone",
    "y was added to g",
    "z was added to g",
    "w was removed from g",
    "x was removed from g",
    "the group h is gone",
    "m now exists",
    "n now exists",
  ]
}

test "a gap says what went wrong" {
  run = passed(record => {
    for fingerprint in ["1", "2"] { record.read("a", fingerprint) }
    record.missed("../b")
  })

  expect why(run, "a=2") == [
    "its record is incomplete: a changed while the test ran",
    `its record is incomplete: "../b" isn't a relative path below the top group, without ".."`,
  ]
}

test "a member that no group could have is blamed on the record, and not on a change" {
  member = each("./", "../", ".", "", "/", "g/x", "./x", "sub//")
  run = passed(record => {
    record.read("g/x", "1")
    record.listed("g", ["x", member])
  })

  expect why(run, "g/x=1")
    == ["its record is incomplete: \"{member}\" can't be a direct member of g"]
}

test "reading or missing the top group is blamed on the record, and not on a change" {
  name = each(".", "")
  var run = passed(record => record.read("a", "1"))
  match each(0..4) {
    0 => run.record.read(name, "1")
    1 => run.record.missed(name)
    2 => run.record.searched([name], "a", "1")
    else => run.record.searched(["b"], name, "1")
  }

  problem = "\"{name}\" isn't a relative path below the top group, without \"..\""
  expect why(run, "a=1") == ["its record is incomplete: {problem}"]
}

test "a name that was both read and missed never matches" {
  var run = passed(record => record.missed("a"))
  run.record.read("a", "1")
  (now, mismatch) = each(("", "a is gone"), ("a=1", "a now exists"))
  expect why(run, now) == ["its record is incomplete: a changed while the test ran", mismatch]
}

test "a miss and a yes are two views of one name" {
  run = passed(record => {
    record.missed("x")
    record.checked_group("x", true)
  })

  expect why(run, "")
    == ["its record is incomplete: x changed while the test ran", "the group x is gone"]
}

test "a bad search, or two views of one thing, is always rerun" {
  run = passed(record => {
    record.read("t.py", "1")
    match each(0..5) {
      0 => record.searched_by_pattern(each("*.[ch]", "../*", "src/**.py", "."), [])
      1 => record.searched_by_pattern("a/*.json", ["a/b/c.json"])
      2 => record.searched_by_pattern("a/*/", ["a/x"])
      3 => {
        record.searched_by_pattern("a/*", ["a/x"])
        record.searched_by_pattern("a/*", [])
      }
      else => {
        record.missed("x")
        record.checked_group("x", true)
      }
    }
  })

  result = outcome(run, "t.py=1", "t.py=1")
  expect result.0.count(reason => reason.starts_with("its record is incomplete: ")) == 1
}

test "reasons go by the kind of observation, whatever order those were made in" {
  var run = script(record => {
    record.searched_by_pattern("fx/*", ["fx/a"])
    record.checked_group("d", false)
    record.checked_item("i", false)
    record.missed("m")
    record.listed("g", ["a"])
    record.read("r", "1")
  })

  run.verdict = :failed
  (reasons, unwatched) =
    outcome(run, "t.py=1 fx/a=1 g/a=1 r=1", "t.py=1 r=2 fx/b=1 g/b=1 i=1 m=1 d/")
  expect unwatched.is_empty()
  expect reasons == [
    "it failed last time",
    "r has changed",
    "b was added to g",
    "a was removed from g",
    "m now exists",
    "i is now an item",
    "d is now a group",
    "fx/a no longer matches fx/*",
    "fx/b now matches fx/*",
  ]
}
