fn members(snapshot: Snapshot, group: Name) -> List<Text> { snapshot.groups[group].keys().sorted() }

test "an item is a member of its group, and each group of its parent" {
  var snapshot = Snapshot()
  for name in ["a/b/c", "a/b/d", "./a/e", "f"] { snapshot.add(name, "1") }
  expect members(snapshot, ".") == ["a/", "f"]
  expect members(snapshot, "a") == ["b/", "e"]
  expect members(snapshot, "a/b") == ["c", "d"]
  expect snapshot.has("a/b") and snapshot.has("a/e") and not snapshot.has("a/c")
}

test "a group may be empty, and adding one again keeps its members" {
  var snapshot = Snapshot()
  snapshot.add_group("a/b/")
  snapshot.add_group(each("a", "."))
  expect members(snapshot, ".") == ["a/"] and members(snapshot, "a") == ["b/"]
  expect members(snapshot, "a/b").is_empty()
}

test "a name may be both an item and a group" {
  var snapshot = Snapshot()
  for name in ["a", "a/b"] { snapshot.add(name, "1") }
  expect members(snapshot, ".") == ["a", "a/"]
}

test "an item can't have two fingerprints, however it's spelled" {
  var snapshot = Snapshot()
  snapshot.add("a", "1")
  snapshot.add("./a", "1")
  expect snapshot.add("./a", "2") fails :two_fingerprints("a")
  expect snapshot.items.get("a") == "1"
}

test "a bad name is refused and changes nothing" {
  var snapshot = Snapshot()
  expect snapshot.add(each("/a", "a/../b", ".", ""), "1") fails :bad_name(_)
  expect snapshot.add_group("../a") fails :bad_name("../a")
  expect snapshot == Snapshot()
}

test "a snapshot's refusal says what's wrong" {
  expect "{SnapshotError.bad_name("/a")}"
    == `"/a" isn't a relative path below the top group, without ".."`
  expect "{SnapshotError.two_fingerprints("a")}" == "a was given two different fingerprints"
}
