// Runs imaginary tests in a small world that keeps changing, and compares each plan with what
// running them again would show. The model uses none of the package's code to work that out.

import rerun { Record, Run, Snapshot, Verdict }
import ./matching { is_match }

// There are few places, so that steps often overlap. "ab" starts like "a", but isn't inside it.
table Place | path: Str {
  a         | "a"
  ab        | "ab"
  a_b       | "a/b"
  a_c       | "a/c"
  a_b_c     | "a/b/c"
  d_e_f     | "d/e/f"
}

table Target | path: Str {
  top        | "."
  a          | "a"
  ab         | "ab"
  a_b        | "a/b"
  a_b_c      | "a/b/c"
  d          | "d"
  d_e        | "d/e"
}

table Search   | pattern: Str {
  everything   | "**"
  folders      | "**/"
  top_level    | "*"
  like_a       | "a*"
  in_a         | "a/?"
  folders_in_a | "a/*/"
  a_and_below  | "a/**"
  any_c        | "**/c"
  third_level  | "*/*/*"
}

// A question that a test asks without opening anything.
type Probe = search(Search) | is_file(Place) | is_folder(Target)

type World { files: Map<Text, Text> = Map(), folders: Set<Text> = Set() }

// The paths of everything in the world, where a folder's ends with a slash.
fn World.paths(self) -> List<Text> { @files.keys() + @folders.map(folder => "{folder}/") }

fn World.list(self, folder: Str) -> List<Text>? {
  prefix = if folder == "." { "" } else { "{folder}/" }
  inside = @paths().filter(path => path.starts_with(prefix))
  if inside.is_empty() and folder != "." { return none }

  var members = List<Text>()
  for path in inside {
    (first, rest) = path[prefix.size..].cut('/')
    if first != "" {
      members.push_unique(if rest is none { "{first}" } else { "{first}/" })
    }
  }

  members.sorted()
}

fn World.search(self, pattern: Str) -> List<Text> {
  var everything = Set.of(@files.keys())
  for path in @paths() {
    for at, byte in path.bytes {
      if byte == '/' { everything.add(path[..=at]) }
    }
  }

  everything.keys().filter(path => is_match(pattern, path)).sorted()
}

fn World.snapshot(self) -> Snapshot {
  var snapshot = Snapshot()
  for path, contents in @files { snapshot.add(path, contents) }
  for folder in @folders { snapshot.add_group(folder) }
  snapshot
}

type Query =
  | file(Text)
  | folder(Text)
  | anything(Text)
  | search(Text)
  | is_file(Text)
  | is_folder(Text)

type Answer {
  contents: Text? = none,
  members: List<Text>? = none,
  is_file: Bool = false,
  is_folder: Bool = false,
  found: List<Text> = [],
}

fn World.answer(self, query: Query) -> Answer {
  match query {
    :file(path) => Answer { contents: @files.get(path) }
    :folder(path) => Answer { members: @list(path) }
    :anything(path) => Answer { contents: @files.get(path), is_folder: @list(path) is not none }
    :search(pattern) => Answer { found: @search(pattern) }
    :is_file(path) => Answer { is_file: @files.has(path) }
    :is_folder(path) => Answer { is_folder: @list(path) is not none }
  }
}

// What the model remembers of a test's last run.
type Memory { verdict: Verdict, is_traced: Bool, world: World, queries: List<Query> }

fn Memory.is_sound_pass(self) -> Bool {
  @verdict == :passed and @is_traced and not @queries.is_empty()
}

// A test opens each of its targets, and reads or lists whatever is there. Then it probes.
fn run_test(
  world: World,
  targets: [Target],
  verdict: Verdict,
  is_traced: Bool,
  probes: [Probe] = [],
) -> (Run, Memory) {
  var record = Record(), queries = List<Query>(), tried = List<Text>()
  for target in targets {
    path = target.path
    if world.files.get(path) is some(contents) {
      record.searched(tried, "./{path}", contents)
      queries.push(:file(path))
      tried.clear()
    } else if world.list(path) is some(members) {
      record.listed("{path}/", members)
      queries.push(:folder(path))
    } else {
      tried.push(path)
      queries.push(:anything(path))
    }
  }

  for path in tried { record.missed(path) }
  for probe in probes { queries.push(ask(edit record, world, probe)) }
  if not is_traced { record.mark_incomplete("not traced") }
  (Run { verdict, record }, Memory { verdict, is_traced, world, queries })
}

fn ask(edit record: Record, world: World, probe: Probe) -> Query {
  match probe {
    :search(search) => {
      record.searched_by_pattern("./{search.pattern}", world.search(search.pattern))
      :search(search.pattern)
    }
    :is_file(place) => {
      record.checked_item(place.path, world.files.has(place.path))
      :is_file(place.path)
    }
    :is_folder(target) => {
      record.checked_group(target.path, world.list(target.path) is not none)
      :is_folder(target.path)
    }
  }
}

fn Memory.can_tell_apart(self, one: World, other: World) -> Bool {
  @queries.any(query => one.answer(query) != other.answer(query))
}

// Every reason to run the test again, in the words that a user would see.
fn Memory.reasons(self, now: World) -> List<Text> {
  var reasons = Set<Text>()
  if @verdict == :failed { reasons.add("it failed last time") }
  if @verdict == :unfinished { reasons.add("it didn't finish last time") }
  if not @is_traced { reasons.add("its record is incomplete: not traced") }
  if @queries.is_empty() { reasons.add("its record is empty") }
  for query in @queries {
    if @world.answer(query) != now.answer(query) { reasons.extend(@differences(query, now)) }
  }

  reasons.keys().sorted()
}

// Says how the answer to a query has changed, given that it has.
fn Memory.differences(self, query: Query, now: World) -> List<Text> {
  match query {
    :file(path) => [if now.files.has(path) { "{path} has changed" } else { "{path} is gone" }]
    :folder(path) => {
      seen = @world.list(path) else panic("it was listed")
      current = now.list(path) else return ["the group {path} is gone"]
      added = current.filter(member => not seen.has(member))
      removed = seen.filter(member => not current.has(member))
      if added.size + removed.size >= 6 {
        return ["the group {path} has changed: {added.size} added, {removed.size} removed"]
      }

      added.map(member => "{member} was added to {path}")
        + removed.map(member => "{member} was removed from {path}")
    }
    :anything(path) => {
      hidden = @used_in_place_of(path).filter(file => now.files.has(file))
      if hidden.is_empty() { return ["{path} now exists"] }
      hidden.map(file => "{path} now shadows {file}")
    }
    :search(pattern) => {
      (seen, current) = (@world.search(pattern), now.search(pattern))
      added = current.filter(path => not seen.has(path))
      removed = seen.filter(path => not current.has(path))
      if added.size + removed.size >= 6 {
        return ["the matches of {pattern} have changed: {added.size} added, {removed.size} removed"]
      }

      added.map(path => "{path} now matches {pattern}")
        + removed.map(path => "{path} no longer matches {pattern}")
    }
    :is_file(path) => [if now.files.has(path) { "{path} is now an item" } else { "{path} is gone" }]
    :is_folder(path) => [
      if now.list(path) is none { "the group {path} is gone" } else { "{path} is now a group" },
    ]
  }
}

// The next file that the test opened, after each time that it didn't find this path.
fn Memory.used_in_place_of(self, path: Str) -> List<Text> {
  var used = List<Text>(), is_searching = false
  for query in @queries {
    if query == :anything(path) { is_searching = true }
    if is_searching and query is :file(file) {
      used.push(file)
      is_searching = false
    }
  }

  used
}

// Whether the test read this file or looked for it in vain. If it came or went, it's enough that
// the test listed its folder, asked whether it's a file, or searched by a pattern that it matches.
fn Memory.watches(self, path: Str, came_or_went: Bool) -> Bool {
  @queries.has(:file(path))
    or @queries.has(:anything(path))
    or (came_or_went and @queries.has(:folder(folder_of(path))))
    or (came_or_went and @queries.has(:is_file(path)))
    or (came_or_went
      and @queries.any(query => query is :search(pattern) and is_match(pattern, path)))
}

fn unwatched_in_model(memories: [Memory], before: World, now: World) -> List<Text> {
  var found = List<Text>()
  for path in Set.of(before.files.keys() + now.files.keys()) {
    if before.files.get(path) == now.files.get(path) { continue }

    came_or_went = before.files.has(path) != now.files.has(path)
    if memories.any(memory => memory.watches(path, came_or_went)) {
      // Watching is for real: making this change alone would alter the answer to some test's query.
      (base, source) = if now.files.has(path) { (before, now) } else { (now, before) }
      var altered = copy base
      altered.files[path] = source.files[path]
      expect memories.any(memory => memory.can_tell_apart(base, altered))
      continue
    }

    kind = if not now.files.has(path) {
      "removed"
    } else if before.files.has(path) {
      "edited"
    } else {
      "created"
    }

    found.push("{path} {kind}")
  }

  found.sorted()
}

type Test = first | second

type Step =
  | write(Place, Bool)
  | delete(Place)
  | make_folder(Place)
  | delete_folder(Place)
  | pass(Test, List<Target>)
  | run_once(Test, List<Target>, Verdict, is_traced: Bool)
  | probe(Test, List<Target>, List<Probe>, Verdict)
  | move_baseline

test "a plan matches what running the tests again would show" (steps: List<Step>) {
  var world = World {}, baseline = World {}
  var runs = Map<Text, Run>(), memories = Map<Text, Memory>()
  for step in steps {
    match step {
      :write(place, contents) => world.files[place.path] = "{contents}"
      :delete(place) => world.files.swap_remove(place.path)
      :make_folder(place) => world.folders.add(place.path)
      :delete_folder(place) => world.folders.swap_remove(place.path)
      :pass(which, targets) => {
        (run, memory) = run_test(world, targets, :passed, true)
        runs[which.name] = run
        memories[which.name] = memory
      }
      :run_once(which, targets, verdict, is_traced) => {
        (run, memory) = run_test(world, targets, verdict, is_traced)
        runs[which.name] = run
        memories[which.name] = memory
      }
      :probe(which, targets, probes, verdict) => {
        (run, memory) = run_test(world, targets, verdict, true, probes)
        runs[which.name] = run
        memories[which.name] = memory
      }
      :move_baseline => baseline = world
    }

    expect_plan(runs, memories, baseline, world)
  }
}

fn expect_plan(runs: Map<Text, Run>, memories: Map<Text, Memory>, before: World, now: World) {
  tests: List<Text> = ["first", "second"]
  plan = rerun.plan(tests, runs, before.snapshot(), now.snapshot())
  standing = tests.filter(name => {
    memory = memories.get(name) else return false
    memory.is_sound_pass() and not memory.can_tell_apart(memory.world, now)
  })

  expect plan.skipped == standing
  expect plan.reruns.keys() == tests.filter(name => not standing.has(name))
  for name, reasons in plan.reruns {
    expected: List<Text> = match memories.get(name) {
      none => ["it has never been run"]
      some(memory) => memory.reasons(now)
    }

    expect reasons.map(reason => "{reason}").sorted() == expected
  }

  unwatched = plan.unwatched.map((item, change) => "{item} {change.name}")
  expect unwatched.sorted() == unwatched_in_model(memories.values(), before, now)
}

// Bit i of `present` says whether the world has a file at place i.
fn world_of(present: Int) -> World {
  var world = World {}
  for at, place in Place.all {
    if (present >> at) % 2 == 1 { world.files[place.path] = "1" }
  }

  world
}

test "every lookup is judged rightly between every two sets of files" {
  set_time_limit(120s)
  worlds = List.filled_by(1 << Place.all.size, world_of)
  for before in worlds {
    for target in Target.all {
      (run, memory) = run_test(before, [target], :passed, true)
      runs: Map<Text, Run> = Map.of_pairs([("first", run)])
      memories: Map<Text, Memory> = Map.of_pairs([("first", memory)])
      for now in worlds { expect_plan(runs, memories, before, now) }
    }
  }
}

fn every_probe() -> List<Probe> {
  Search.all.map(search => Probe.search(search))
    + Place.all.map(place => Probe.is_file(place))
    + Target.all.map(target => Probe.is_folder(target))
}

fn expect_plans_from_every_world(targets: [Target], probes: [Probe]) {
  worlds = List.filled_by(1 << Place.all.size, world_of)
  for before in worlds {
    (run, memory) = run_test(before, targets, :passed, true, probes)
    runs: Map<Text, Run> = Map.of_pairs([("first", run)])
    memories: Map<Text, Memory> = Map.of_pairs([("first", memory)])
    for now in worlds { expect_plan(runs, memories, before, now) }
  }
}

test "so is every search and check" {
  set_time_limit(120s)
  expect_plans_from_every_world([], [each(every_probe())])
}

test "so are all of them together, beside reads, listings and misses of the same names" {
  set_time_limit(120s)
  expect_plans_from_every_world(Target.all, every_probe())
}

// Random steps seldom change several things that one test saw. This test looks for "ab" twice, so
// that it may use two different files in its place.
test "a test that looks everywhere gets all of its reasons, however its run ended" {
  set_time_limit(120s)
  (verdict, is_traced) =
    each((Verdict.passed, false), (Verdict.failed, true), (Verdict.unfinished, true))
  targets: List<Target> = [:top, :ab, :a_b, :ab, :a_b_c, :a, :d, :d_e]
  worlds = List.filled_by(1 << Place.all.size, world_of)
  for before in worlds {
    (run, memory) = run_test(before, targets, verdict, is_traced)
    runs: Map<Text, Run> = Map.of_pairs([("first", run)])
    memories: Map<Text, Memory> = Map.of_pairs([("first", memory)])
    for now in worlds { expect_plan(runs, memories, before, now) }
  }
}

// The places above are too few for a big change to a group. Here, each of six names in a folder may
// be a file, a folder, both or neither.
type Slot { is_file: Bool, is_folder: Bool }

fn World.fill(edit self, folder: Str, slots: [Slot]) {
  for at, slot in slots {
    if slot.is_file { @files["{folder}/{at}"] = "1" }
    if slot.is_folder { @files["{folder}/{at}/inner"] = "1" }
  }
}

fn wide_world(in_a: [Slot], in_a_b: [Slot]) -> World {
  var world = World {}
  world.fill("a", in_a)
  world.fill("a/b", in_a_b)
  world
}

test "changes of any size to two groups are judged rightly" (
  slots: [[Slot; 6]; 4],
  verdict: Verdict,
  probes: List<Probe>,
) {
  before = wide_world(slots[0], slots[1])
  (run, memory) = run_test(before, [:a, :a_b], verdict, true, probes)
  runs: Map<Text, Run> = Map.of_pairs([("first", run)])
  memories: Map<Text, Memory> = Map.of_pairs([("first", memory)])
  expect_plan(runs, memories, before, wide_world(slots[2], slots[3]))
}

// The tests below change their own copy of the world as they run.
type Action =
  | write(Place)
  | make_folder(Place)
  | clean_up(Place)
  | read(Place)
  | list(Target)
  | probe(Probe)

type Sight { query: Query, answer: Answer }

type Trial {
  world: World,
  record: Record = Record(),
  made: List<Text> = [],
  // Every answer that the test got, and those of them that its verdict rests on.
  answers: List<Answer> = [],
  sights: List<Sight> = [],
  is_complete: Bool = true,
}

fn is_within(path: Str, root: Str) -> Bool { "{path}/".starts_with("{root}/") }

fn folder_of(path: Str) -> Text {
  if path.cut_last('/') is (folder, some(_)) { folder } else { "." }
}

// Leaves nothing at this path or inside it. The folder that it's in stays, even if it's left empty.
fn World.clear(edit self, path: Str) {
  folder = folder_of(path)
  if folder != "." and @list(folder) is not none { @folders.add(folder) }
  @files.retain((file, _) => not is_within(file, path))
  @folders.retain(other => not is_within(other, path))
}

fn Trial.owns(self, path: Str) -> Bool { @made.any(root => is_within(path, root)) }

// As on a real disk, this fails if there's no folder to make it in.
fn Trial.make(edit self, path: Str) -> Bool {
  folder = folder_of(path)
  if folder != "." {
    @note(:is_folder(folder))
    if @world.list(folder) is none {
      @record.checked_group(folder, false)
      return false
    }
  }

  @world.clear(path)
  @made.push(path)
  @record.made("./{path}")
  true
}

fn Trial.read(edit self, place: Place) -> Query {
  contents = @world.files.get(place.path) else return @pass_over(place.path, :is_file(place))
  @record.read(place.path, contents)
  :file(place.path)
}

fn Trial.list(edit self, target: Target) -> Query {
  members = @world.list(target.path) else return @pass_over(target.path, :is_folder(target))
  @record.listed(target.path, members)
  :folder(target.path)
}

// Records that there was nothing at this path, or else not the kind of thing that was wanted.
fn Trial.pass_over(edit self, path: Str, wanted: Probe) -> Query {
  if @world.answer(:anything(path)) != Answer {} { return ask(edit @record, @world, wanted) }

  @record.missed(path)
  :anything(path)
}

// In its scratch, a test depends only on what it didn't find, and on its first answer to a check.
fn Trial.note(edit self, query: Query) {
  sight = Sight { query, answer: @world.answer(query) }
  @answers.push(sight.answer)
  if query is :search(_) or not @owns(query.subject()) {
    if @sights.any(earlier => clashes(earlier, sight)) { @is_complete = false }
    @sights.push(sight)
  } else if sight.answer == Answer {} and not @sights.any(earlier => earlier.query == query) {
    @sights.push(sight)
  }
}

fn try_out(actions: [Action], world: World) -> Trial {
  var trial = Trial { world }
  for at, action in actions {
    match action {
      :write(place) => if trial.make(place.path) { trial.world.files[place.path] = "step {at}" }
      :make_folder(place) => if trial.make(place.path) { trial.world.folders.add(place.path) }
      :clean_up(place) => if trial.owns(place.path) { trial.world.clear(place.path) }
      :read(place) => {
        query = trial.read(place)
        trial.note(query)
      }
      :list(target) => {
        query = trial.list(target)
        trial.note(query)
      }
      :probe(probe) => {
        query = ask(edit trial.record, trial.world, probe)
        trial.note(query)
      }
    }
  }

  trial
}

fn Query.subject(self) -> Text {
  match self {
    :file(text) | :folder(text) | :anything(text) | :search(text) => text
    :is_file(text) | :is_folder(text) => text
  }
}

// Outside its scratch, a test only ever changes what folders hold.
fn clashes(earlier: Sight, later: Sight) -> Bool {
  earlier.query == later.query and earlier.answer != later.answer
}

fn expect_plans_with_scratch(actions: [Action], before: World, others: [World]) {
  trial = try_out(actions, before)
  expect trial.record.gaps.is_empty() == trial.is_complete

  runs: Map<Text, Run> = Map.of_pairs([("t", Run { verdict: :passed, record: trial.record })])
  queries = trial.sights.map(sight => sight.query)
  memory = Memory { verdict: :passed, is_traced: true, world: before, queries }
  for now in others + [before, trial.world] {
    plan = rerun.plan(["t"], runs, before.snapshot(), now.snapshot())
    is_unchanged = trial.sights.all(sight => now.answer(sight.query) == sight.answer)
    expect plan.skipped.has("t") == (trial.is_complete and is_unchanged and not queries.is_empty())

    // The harm, whatever the rules say: a test is skipped, though it would now see something else.
    if plan.skipped.has("t") { expect try_out(actions, now).answers == trial.answers }

    unwatched = plan.unwatched.map((item, change) => "{item} {change.name}")
    expect unwatched.sorted() == unwatched_in_model([memory], before, now)
  }
}

type Files = Int where 0 <= it < 64

test "a test that makes scratch is skipped just when the rest is unchanged" (
  actions: List<Action>,
  before: Files,
  now: Files,
) {
  expect_plans_with_scratch(actions, world_of(before), [world_of(now)])
}

test "so is one that lists a folder, whose name a file then takes too" {
  expect_plans_with_scratch([:list(:a_b)], world_of(56), [world_of(28)])
}

test "so is one that takes any three steps around one name" {
  set_time_limit(120s)
  choices: List<Action> = [
    :write(:a_b),
    :make_folder(:a_b),
    :make_folder(:a),
    :clean_up(:a_b),
    :list(:a),
    :list(:a_b),
    :read(:ab),
    :read(:a_b),
    :probe(:is_file(:a_b)),
    :probe(:is_folder(:a_b)),
    :probe(:search(:in_a)),
  ]

  // These have nothing, then "ab" and "a/b", then "a/b/c", and then an empty "a".
  worlds = [0, 6, 16].map(world_of) + [World { folders: Set.of([Text("a")]) }]
  (first, before) = (each(choices), each(worlds))
  for second in choices {
    for third in choices {
      expect_plans_with_scratch([first, second, third], before, worlds)

      // The same, with the last step taken once the name is made and gone again.
      steps = [first, second, Action.write(:a_b), Action.clean_up(:a_b), third]
      expect_plans_with_scratch(steps, before, worlds)
    }
  }
}
