import ../tests/helpers { passed, snapshot_of }

fn unwatched(before: Str, now: Str, observe: fn(edit Record)) -> List<Text> {
  var watched = Watched()
  watched.add(passed(observe).record)
  found = unwatched_changes(watched, snapshot_of(before), snapshot_of(now))
  found.map((item, change) => "{item} {change.name}")
}

test "every kind of change is reported, and an unchanged item isn't" {
  expect unwatched("a=1 b=1 c=1", "a=1 b=2 d=1", _ => {}) == ["b edited", "d created", "c removed"]
}

test "an item that's read or looked for is watched" {
  expect unwatched("a=1", each("a=2", ""), record => record.read("a", "1")).is_empty()
  expect unwatched("", "a=1", record => record.missed("a")).is_empty()
}

test "a listing watches its members come and go, but not their contents" {
  found = unwatched("g/a=1 g/b=1", "g/a=2 g/c=1", record => record.listed("g", ["a", "b"]))
  expect found == ["g/a edited"]
}

test "a listing doesn't watch a deeper item, even if a member comes or goes with it" {
  before = "g/kept/a=1 g/gone/deep/a=1"
  now = "g/kept/b=1 g/new/deep/a=1"
  found = unwatched(before, now, record => record.listed("g", ["kept/", "gone/"]))
  expect found
    == ["g/kept/b created", "g/new/deep/a created", "g/kept/a removed", "g/gone/deep/a removed"]
}

test "a missing group doesn't watch the items that create it" {
  found = unwatched("", "g/a=1 g/x/a=1 h/a=1", record => record.missed("g"))
  expect found == ["g/a created", "g/x/a created", "h/a created"]
}

test "a listing of a group that came or went watches only the items directly in it" {
  (before, now, change) = each(("", "g/a=1 g/x/a=1", "created"), ("g/a=1 g/x/a=1", "", "removed"))
  expect unwatched(before, now, record => record.listed("g", ["a", "x/"])) == ["g/x/a {change}"]
  expect unwatched(before, now, record => record.listed("g/other", [])).size == 2
}

test "asking whether a name is an item watches it come and go, but not its contents" {
  answer = each(false, true)
  found = unwatched("a=1 b=1", "a=2 c=1", record => {
    for name in ["a", "b", "c"] { record.checked_item(name, answer) }
  })

  expect found == ["a edited"]
}

test "asking whether a name is a group watches no item" {
  answer = each(false, true)
  expect unwatched("", "g=1 g/a=1", record => record.checked_group("g", answer))
    == ["g created", "g/a created"]
}

test "a search watches the items that it matches come and go, but not their contents" {
  found = unwatched(
    "g/a=1 g/b=1 h=1",
    "g/a=2 g/c=1 g/d/e=1",
    record => record.searched_by_pattern("g/*", ["g/a", "g/b"]),
  )
  expect found == ["g/a edited", "g/d/e created", "h removed"]
}

test "a search for groups watches no item" {
  expect unwatched("", "g=1 g/a=1", record => record.searched_by_pattern("**/", []))
    == ["g created", "g/a created"]
}

test "an edit to a match is watched if the test also read it" {
  found = unwatched("a=1 b=1", "a=2 b=2", record => {
    record.searched_by_pattern("*", ["a", "b"])
    record.read("a", "1")
  })

  expect found == ["b edited"]
}
