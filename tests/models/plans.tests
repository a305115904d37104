// Runs imaginary tests in a small world that keeps changing, and compares each plan with what
// running them again would show. The model uses none of the package's code to work that out.

import rerun { Record, Run, Verdict }
import ../helpers { unwatched_in }
import ./world {
  Place, Probe, Query, Search, Target, World, ask, can_tell_apart, unwatched_in_model, every_world,
}

// What the model remembers of a test's last run.
type Memory { verdict: Verdict, is_traced: Bool, world: World, queries: List<Query> }

fn Memory.is_sound_pass(self) -> Bool {
  @verdict == :passed and @is_traced and not @queries.is_empty()
}

// A test opens each of its targets, and reads or lists whatever is there. Then it probes.
fn run_test(
  world: World,
  targets: [Target],
  verdict: Verdict,
  is_traced: Bool,
  probes: [Probe] = [],
) -> (Run, Memory) {
  var record = Record(), queries = List<Query>(), tried = List<Text>()
  for target in targets {
    path = target.path
    if world.files.get(path) is some(contents) {
      record.searched(tried, "./{path}", contents)
      queries.push(:file(path))
      tried.clear()
    } else if world.list(path) is some(members) {
      record.listed("{path}/", members)
      queries.push(:folder(path))
    } else {
      tried.push(path)
      queries.push(:anything(path))
    }
  }

  for path in tried { record.missed(path) }
  for probe in probes { queries.push(ask(edit record, world, probe)) }
  if not is_traced { record.mark_incomplete("not traced") }
  (Run { verdict, record }, Memory { verdict, is_traced, world, queries })
}

// Every reason to run the test again, in the words that a user would see.
fn Memory.reasons(self, now: World) -> List<Text> {
  var reasons = Set<Text>()
  if @verdict == :failed { reasons.add("it failed last time") }
  if @verdict == :unfinished { reasons.add("it didn't finish last time") }
  if not @is_traced { reasons.add("its record is incomplete: not traced") }
  if @queries.is_empty() { reasons.add("its record is empty") }
  for query in @queries {
    if @world.answer(query) != now.answer(query) { reasons.extend(@differences(query, now)) }
  }

  reasons.keys().sorted()
}

// Says how the answer to a query has changed, given that it has.
fn Memory.differences(self, query: Query, now: World) -> List<Text> {
  match query {
    :file(path) => [if now.files.has(path) { "{path} has changed" } else { "{path} is gone" }]
    :folder(path) => {
      seen = @world.list(path) else panic("it was listed")
      current = now.list(path) else return ["the group {path} is gone"]
      added = current.filter(member => not seen.has(member))
      removed = seen.filter(member => not current.has(member))
      if added.size + removed.size >= 6 {
        return ["the group {path} has changed: {added.size} added, {removed.size} removed"]
      }

      added.map(member => "{member} was added to {path}")
        + removed.map(member => "{member} was removed from {path}")
    }
    :anything(path) => {
      hidden = @used_in_place_of(path).filter(file => now.files.has(file))
      if hidden.is_empty() { return ["{path} now exists"] }
      hidden.map(file => "{path} now shadows {file}")
    }
    :search(pattern) => {
      (seen, current) = (@world.search(pattern), now.search(pattern))
      added = current.filter(path => not seen.has(path))
      removed = seen.filter(path => not current.has(path))
      if added.size + removed.size >= 6 {
        return ["the matches of {pattern} have changed: {added.size} added, {removed.size} removed"]
      }

      added.map(path => "{path} now matches {pattern}")
        + removed.map(path => "{path} no longer matches {pattern}")
    }
    :is_file(path) => [if now.files.has(path) { "{path} is now an item" } else { "{path} is gone" }]
    :is_folder(path) => [
      if now.list(path) is none { "the group {path} is gone" } else { "{path} is now a group" },
    ]
  }
}

// The next file that the test opened, after each time that it didn't find this path.
fn Memory.used_in_place_of(self, path: Str) -> List<Text> {
  var used = List<Text>(), is_searching = false
  for query in @queries {
    if query == :anything(path) { is_searching = true }
    if is_searching and query is :file(file) {
      used.push(file)
      is_searching = false
    }
  }

  used
}

type Test = first | second

type Step =
  | write(Place, Bool)
  | delete(Place)
  | make_folder(Place)
  | delete_folder(Place)
  | pass(Test, List<Target>)
  | run_once(Test, List<Target>, Verdict, is_traced: Bool)
  | probe(Test, List<Target>, List<Probe>, Verdict)
  | move_baseline

test "a plan matches what running the tests again would show" (steps: List<Step>) {
  var world = World {}, baseline = World {}
  var runs = Map<Text, Run>(), memories = Map<Text, Memory>()
  for step in steps {
    match step {
      :write(place, contents) => world.files[place.path] = "{contents}"
      :delete(place) => world.files.swap_remove(place.path)
      :make_folder(place) => world.folders.add(place.path)
      :delete_folder(place) => world.folders.swap_remove(place.path)
      :pass(which, targets) => {
        (run, memory) = run_test(world, targets, :passed, true)
        runs[which.name] = run
        memories[which.name] = memory
      }
      :run_once(which, targets, verdict, is_traced) => {
        (run, memory) = run_test(world, targets, verdict, is_traced)
        runs[which.name] = run
        memories[which.name] = memory
      }
      :probe(which, targets, probes, verdict) => {
        (run, memory) = run_test(world, targets, verdict, true, probes)
        runs[which.name] = run
        memories[which.name] = memory
      }
      :move_baseline => baseline = world
    }

    expect_plan(runs, memories, baseline, world)
  }
}

fn expect_plan(runs: Map<Text, Run>, memories: Map<Text, Memory>, before: World, now: World) {
  tests: List<Text> = ["first", "second"]
  plan = rerun.plan(tests, runs, before.snapshot(), now.snapshot())
  standing = tests.filter(name => {
    memory = memories.get(name) else return false
    memory.is_sound_pass() and not can_tell_apart(memory.queries, memory.world, now)
  })

  expect plan.skipped == standing
  expect plan.reruns.keys() == tests.filter(name => not standing.has(name))
  for name, reasons in plan.reruns {
    expected: List<Text> = match memories.get(name) {
      none => ["it has never been run"]
      some(memory) => memory.reasons(now)
    }

    expect reasons.map(reason => "{reason}").sorted() == expected
  }

  queries = memories.values().flat_map(memory => memory.queries)
  expect unwatched_in(plan).sorted() == unwatched_in_model(queries, before, now)
}

// Runs one test in `before`, and checks its plan in each of the later worlds.
fn expect_plans(
  before: World,
  later: [World],
  targets: [Target],
  probes: [Probe],
  verdict: Verdict,
  is_traced: Bool,
) {
  (run, memory) = run_test(before, targets, verdict, is_traced, probes)
  runs: Map<Text, Run> = Map.of_pairs([("first", run)])
  memories: Map<Text, Memory> = Map.of_pairs([("first", memory)])
  for now in later { expect_plan(runs, memories, before, now) }
}

fn expect_plans_from_every_world(
  targets: [Target],
  probes: [Probe],
  verdict: Verdict = :passed,
  is_traced: Bool = true,
) {
  worlds = every_world()
  for before in worlds {
    expect_plans(before, worlds, targets, probes, verdict, is_traced)
  }
}

test "every lookup is judged rightly between every two sets of files" {
  set_time_limit(120s)
  expect_plans_from_every_world([each(Target.all)], [])
}

fn every_probe() -> List<Probe> {
  Search.all.map(search => Probe.search(search))
    + Place.all.map(place => Probe.is_file(place))
    + Target.all.map(target => Probe.is_folder(target))
}

test "every search and check is judged rightly between every two sets of files" {
  set_time_limit(120s)
  expect_plans_from_every_world([], [each(every_probe())])
}

test "searches and checks are judged rightly beside reads, listings and misses of the same names" {
  set_time_limit(120s)
  expect_plans_from_every_world(Target.all, every_probe())
}

// Random steps seldom change several things that one test saw. This test looks for "ab" twice, so
// that it may use two different files in its place.
test "a test that looks everywhere gets all of its reasons, however its run ended" {
  set_time_limit(120s)
  (verdict, is_traced) =
    each((Verdict.passed, false), (Verdict.failed, true), (Verdict.unfinished, true))
  targets: List<Target> = [:top, :ab, :a_b, :ab, :a_b_c, :a, :d, :d_e]
  expect_plans_from_every_world(targets, [], verdict, is_traced)
}

// The usual places are too few for a big change to a group. Here, each of six names in a folder may
// be a file, a folder, both or neither.
type Slot { is_file: Bool, is_folder: Bool }

fn World.fill(edit self, folder: Str, slots: [Slot]) {
  for at, slot in slots {
    if slot.is_file { @files["{folder}/{at}"] = "1" }
    if slot.is_folder { @files["{folder}/{at}/inner"] = "1" }
  }
}

fn wide_world(in_a: [Slot], in_a_b: [Slot]) -> World {
  var world = World {}
  world.fill("a", in_a)
  world.fill("a/b", in_a_b)
  world
}

test "changes of any size to two groups are judged rightly" (
  slots: [[Slot; 6]; 4],
  verdict: Verdict,
  probes: List<Probe>,
) {
  (before, now) = (wide_world(slots[0], slots[1]), wide_world(slots[2], slots[3]))
  expect_plans(before, [now], [:a, :a_b], probes, verdict, is_traced: true)
}
