test "seeing the same thing twice records it once" {
  var record = Record()
  record.read("a", "1")
  record.read("./a", "1")
  record.listed("g", ["x", "y/"])
  record.listed("g/", ["y/", "x", "x"])
  record.missed("m")
  record.missed("m/.")
  expect record.reads.size == 1 and record.listings.size == 1 and record.misses.size == 1
  expect record.gaps.is_empty()
}

test "an item or a group that's seen in two states leaves a gap" {
  var record = Record()
  for fingerprint in ["1", "2", "1"] { record.read("a", fingerprint) }
  record.listed("g", [])
  record.listed("g", ["x"])
  expect record.gaps.keys() == [:changed_during_run("a"), :changed_during_run("g")]
}

test "a name that's both found and missed leaves a gap, in either order" {
  var record = Record()
  is_group = each(false, true)
  is_search = each(false, true)
  for is_found in each([false, true], [true, false]) {
    if is_found {
      if is_group { record.listed("cache", []) } else { record.read("cache", "1") }
    } else {
      if is_search { record.searched(["./cache"], "b", "1") } else { record.missed("./cache") }
    }
  }

  expect record.gaps.keys() == [:changed_during_run("cache")]
}

test "a search that finds a name that it had tried leaves a gap, and nothing shadows itself" {
  var record = Record()
  record.searched(["a", "b"], "./a", "1")
  expect record.gaps.keys() == [:changed_during_run("a")]
  expect record.misses["a"].is_empty() and record.misses["b"].keys() == ["a"]
}

test "a search keeps what it missed, and what it used instead" {
  var record = Record()
  record.searched(["a", "b"], "c", "1")
  record.searched(["a"], "d", "2")
  record.missed("a")
  expect record.misses["a"].keys() == ["c", "d"] and record.misses["b"].keys() == ["c"]
  expect record.reads["c"] == "1" and record.reads["d"] == "2"
}

test "a bad name leaves a gap, wherever it's given" {
  var record = Record()
  match each(0..7) {
    0 => record.read("../a", "1")
    1 => record.listed("../a", [])
    2 => record.missed("../a")
    3 => record.searched(["../a"], "b", "1")
    4 => record.checked_item("../a", each(false, true))
    5 => record.checked_group("../a", each(false, true))
    else => record.searched(["b"], "../a", "1")
  }

  expect record.gaps.keys() == [:bad_name("../a")]
}

test "a runner can report a gap" {
  var record = Record()
  record.mark_incomplete("used the network")
  expect record.gaps.map(gap => "{gap}") == ["used the network"]
}

test "each gap keeps those before it, and a search goes on past a bad name" {
  var record = Record()
  record.searched(["/a", "b", "/c"], "d", "1")
  record.listed("g", [""])
  record.listed("b", [])
  record.mark_incomplete("used the clock")
  expect record.gaps.keys() == [
    :bad_name("/a"),
    :bad_name("/c"),
    :bad_member("g", ""),
    :changed_during_run("b"),
    :reported("used the clock"),
  ]
}

type View = was_read | listed | missed | tried | item(Bool) | group(Bool)

fn Record.saw(edit self, name: Str, view: View) {
  match view {
    :was_read => @read(name, "1")
    :listed => @listed(name, [])
    :missed => @missed(name)
    :tried => @searched([name], "other", "1")
    :item(answer) => @checked_item(name, answer)
    :group(answer) => @checked_group(name, answer)
  }
}

test "a check clashes with just these views of its name, in either order" {
  clashes: List<(View, View)> = [
    (:item(true), :item(false)),
    (:group(true), :group(false)),
    (:item(true), :missed),
    (:item(true), :tried),
    (:group(true), :missed),
    (:group(true), :tried),
    (:item(false), :was_read),
    (:group(false), :listed),
  ]

  checks: List<View> = [:item(true), :item(false), :group(true), :group(false)]
  others: List<View> = [:was_read, :listed, :missed, :tried]
  (check, other) = (each(checks), each(checks + others))
  var record = Record()
  for view in each([check, other], [other, check]) { record.saw(each("x", "./x/"), view) }
  if clashes.has((check, other)) or clashes.has((other, check)) {
    expect record.gaps.keys() == [:changed_during_run("x")]
  } else {
    expect record.gaps.is_empty()
  }
}

test "the top group is a bad name for an item, whatever the answer" {
  var record = Record()
  record.checked_item(".", each(false, true))
  expect record.gaps.keys() == [:bad_name(".")] and record.is_empty()
}

fn Record.causes(self) -> List<Text> { @gaps.map(gap => "{gap}") }

test "a bad pattern leaves a gap that quotes it, and isn't recorded" {
  pattern = each("*.[ch]", "../*", "src/**.py", ".")
  var record = Record()
  record.searched_by_pattern(pattern, [])
  expect record.causes()
    == ["\"{pattern}\" isn't a relative path whose only wildcards are *, ? and a ** part"]
  expect record.is_empty()
}

test "a found name that doesn't match its pattern leaves a gap, and the search isn't recorded" {
  (pattern, name) = each(("a/*.json", "a/b/c.json"), ("a/*/", "a/x"), ("a/*.json", "./b.json"))
  var record = Record()
  record.searched_by_pattern(pattern, ["a/good.json/", name, "other"])
  expect record.causes() == ["\"{name}\" doesn't match {pattern}"] and record.is_empty()
}

test "a found name that's bad leaves a gap, and the search isn't recorded" {
  name = each("../a", "/a", ".", "./", "")
  var record = Record()
  record.searched_by_pattern("**", ["a", name])
  expect record.gaps.keys() == [:bad_name(name)] and record.is_empty()
}

test "two results for one pattern leave a gap, unless they have the same names" {
  var record = Record()
  record.searched_by_pattern("a/*", ["a/x", "a/y/"])
  record.searched_by_pattern("./a//*", ["a/y//", "./a/x", "a/x"])
  record.searched_by_pattern("a/*/", [])
  expect record.gaps.is_empty() and record.searches.size == 2

  record.searched_by_pattern("a/*", each<List<Text>>([], ["a/x"], ["a/x", "a/y"]))
  expect record.causes() == ["the matches of a/* changed while the test ran"]
}

test "a search by pattern isn't compared with any other view" {
  var record = Record()
  record.searched_by_pattern("x", [])
  record.searched_by_pattern("?", ["x", "x/"])
  record.saw("x", each(:was_read, :listed, :missed, :item(false), :group(true)))
  record.searched_by_pattern("x*", [])
  expect record.gaps.is_empty()
}

test "making a name closes no gap, and excuses no bad member" {
  var record = Record()
  for fingerprint in ["1", "2"] { record.read("a", fingerprint) }
  record.made("a")
  record.listed("a", ["../"])
  expect record.gaps.keys() == [:changed_during_run("a"), :bad_member("a", "../")]
}

test "the groups that a made name is in aren't scratch" {
  var record = Record()
  record.made("out/log.txt")
  record.listed("out", ["log.txt"])
  record.read("out/other.txt", "1")
  expect record.listings.keys() == ["out"] and record.reads.keys() == ["out/other.txt"]
}

test "no view of scratch clashes with one from before it was made, or after" {
  views: List<View> = [
    :was_read,
    :listed,
    :missed,
    :tried,
    :item(true),
    :item(false),
    :group(true),
    :group(false),
  ]
  var record = Record()
  record.saw("g/x", each(views))
  record.made(each("g", "g/x"))
  for _ in 0..2 { record.saw("g/x", each(views)) }
  record.searched(["g/x"], "g/x", "2")
  expect record.gaps.is_empty()
}
