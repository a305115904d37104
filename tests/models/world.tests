// A small world of files and folders, and what a test could find out about it. Both plans.tests and
// scratch.tests run their imaginary tests here. It uses none of the package's code to answer a
// query.

import rerun { Record, Snapshot }
import ./matching { is_match }

// There are few places, so that steps often overlap. "ab" starts like "a", but isn't inside it.
pub table Place | path: Str {
  a             | "a"
  ab            | "ab"
  a_b           | "a/b"
  a_c           | "a/c"
  a_b_c         | "a/b/c"
  d_e_f         | "d/e/f"
}

pub table Target | path: Str {
  top            | "."
  a              | "a"
  ab             | "ab"
  a_b            | "a/b"
  a_b_c          | "a/b/c"
  d              | "d"
  d_e            | "d/e"
}

pub table Search | pattern: Str {
  everything     | "**"
  folders        | "**/"
  top_level      | "*"
  like_a         | "a*"
  in_a           | "a/?"
  folders_in_a   | "a/*/"
  a_and_below    | "a/**"
  any_c          | "**/c"
  third_level    | "*/*/*"
}

// A question that a test asks without opening anything.
pub type Probe = search(Search) | is_file(Place) | is_folder(Target)

pub data World { files: Map<Text, Text> = Map(), folders: Set<Text> = Set() }

// The paths of everything in the world, where a folder's ends with a slash.
fn World.paths(self) -> List<Text> { @files.keys() + @folders.map(folder => "{folder}/") }

pub fn World.list(self, folder: Str) -> List<Text>? {
  prefix = if folder == "." { "" } else { "{folder}/" }
  inside = @paths().filter(path => path.starts_with(prefix))
  if inside.is_empty() and folder != "." { return none }

  var members = List<Text>()
  for path in inside {
    (first, rest) = path[prefix.size..].cut('/')
    if first != "" {
      members.push_unique(if rest is none { "{first}" } else { "{first}/" })
    }
  }

  members.sorted()
}

pub fn World.search(self, pattern: Str) -> List<Text> {
  var everything = Set.of(@files.keys())
  for path in @paths() {
    for at, byte in path.bytes {
      if byte == '/' { everything.add(path[..=at]) }
    }
  }

  everything.keys().filter(path => is_match(pattern, path)).sorted()
}

pub fn World.snapshot(self) -> Snapshot {
  var snapshot = Snapshot()
  for path, contents in @files { snapshot.add(path, contents) }
  for folder in @folders { snapshot.add_group(folder) }
  snapshot
}

pub fn folder_of(path: Str) -> Text {
  if path.cut_last('/') is (folder, some(_)) { folder } else { "." }
}

// A world that has a file at each of these places.
pub fn world_with(places: [Place]) -> World {
  var world = World {}
  for place in places { world.files[place.path] = "1" }
  world
}

// A world for each set of places.
pub fn every_world() -> List<World> {
  var sets: List<List<Place>> = [[]]
  for place in Place.all { sets += sets.map(places => places + [place]) }
  sets.map(places => world_with(places))
}

// Anything that a test can find out about a world.
pub type Query =
  | file(Text)
  | folder(Text)
  | anything(Text)
  | search(Text)
  | is_file(Text)
  | is_folder(Text)

pub data Answer {
  contents: Text? = none,
  members: List<Text>? = none,
  is_file: Bool = false,
  is_folder: Bool = false,
  found: List<Text> = [],
}

pub fn World.answer(self, query: Query) -> Answer {
  match query {
    :file(path) => Answer { contents: @files.get(path) }
    :folder(path) => Answer { members: @list(path) }
    :anything(path) => Answer { contents: @files.get(path), is_folder: @list(path) is not none }
    :search(pattern) => Answer { found: @search(pattern) }
    :is_file(path) => Answer { is_file: @files.has(path) }
    :is_folder(path) => Answer { is_folder: @list(path) is not none }
  }
}

// Asks a question of the world, and records the answer.
pub fn ask(edit record: Record, world: World, probe: Probe) -> Query {
  match probe {
    :search(search) => {
      record.searched_by_pattern("./{search.pattern}", world.search(search.pattern))
      :search(search.pattern)
    }
    :is_file(place) => {
      record.checked_item(place.path, world.files.has(place.path))
      :is_file(place.path)
    }
    :is_folder(target) => {
      record.checked_group(target.path, world.list(target.path) is not none)
      :is_folder(target.path)
    }
  }
}

pub fn can_tell_apart(queries: [Query], one: World, other: World) -> Bool {
  queries.any(query => one.answer(query) != other.answer(query))
}

// Whether a test read this file or looked for it in vain. If it came or went, it's enough that
// the test listed its folder, asked whether it's a file, or searched by a pattern that it matches.
fn watches(queries: [Query], path: Str, came_or_went: Bool) -> Bool {
  queries.has(:file(path))
    or queries.has(:anything(path))
    or (came_or_went and queries.has(:folder(folder_of(path))))
    or (came_or_went and queries.has(:is_file(path)))
    or (came_or_went
      and queries.any(query => query is :search(pattern) and is_match(pattern, path)))
}

// The changes that none of these queries watches, in the words of the helper `unwatched_in`.
pub fn unwatched_in_model(queries: [Query], before: World, now: World) -> List<Text> {
  var found = List<Text>()
  for path in Set.of(before.files.keys() + now.files.keys()) {
    if before.files.get(path) == now.files.get(path) { continue }

    came_or_went = before.files.has(path) != now.files.has(path)
    if watches(queries, path, came_or_went) {
      // Watching is for real: making this change alone would alter the answer to some test's query.
      (base, source) = if now.files.has(path) { (before, now) } else { (now, before) }
      var altered = copy base
      altered.files[path] = source.files[path]
      expect can_tell_apart(queries, base, altered)
      continue
    }

    kind = if not now.files.has(path) {
      "removed"
    } else if before.files.has(path) {
      "edited"
    } else {
      "created"
    }

    found.push("{path} {kind}")
  }

  found.sorted()
}

test "there's a different world for each of the 64 sets of places" {
  expect Set.of(every_world().map(world => world.files.keys())).size == 64
}
