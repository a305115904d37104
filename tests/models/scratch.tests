// Runs imaginary tests that make and delete names as they go. Each one that a plan skips is run
// again, to check that it would see just what it saw before.

import rerun { Record, Run }
import ../helpers { unwatched_in }
import ./world {
  Answer, Place, Probe, Query, Target, World, ask, folder_of, unwatched_in_model, world_with,
}

type Action =
  | write(Place)
  | make_folder(Place)
  | clean_up(Place)
  | read(Place)
  | list(Target)
  | probe(Probe)

type Sight { query: Query, answer: Answer }

// One run of a test, on its own copy of the world.
type Trial {
  world: World,
  record: Record = Record(),
  made: List<Text> = [],
  // Every answer that the test got, and those of them that its verdict rests on.
  answers: List<Answer> = [],
  sights: List<Sight> = [],
  is_complete: Bool = true,
}

fn is_within(path: Str, root: Str) -> Bool { "{path}/".starts_with("{root}/") }

// Leaves nothing at this path or inside it. The folder that it's in stays, even if it's left empty.
fn World.clear(edit self, path: Str) {
  folder = folder_of(path)
  if folder != "." and @list(folder) is not none { @folders.add(folder) }
  @files.retain((file, _) => not is_within(file, path))
  @folders.retain(other => not is_within(other, path))
}

fn Trial.owns(self, path: Str) -> Bool { @made.any(root => is_within(path, root)) }

// As on a real disk, this fails if there's no folder to make it in.
fn Trial.make(edit self, path: Str) -> Bool {
  folder = folder_of(path)
  if folder != "." {
    @note(:is_folder(folder))
    if @world.list(folder) is none {
      @record.checked_group(folder, false)
      return false
    }
  }

  @world.clear(path)
  @made.push(path)
  @record.made("./{path}")
  true
}

fn Trial.read(edit self, place: Place) -> Query {
  contents = @world.files.get(place.path) else return @pass_over(place.path, :is_file(place))
  @record.read(place.path, contents)
  :file(place.path)
}

fn Trial.list(edit self, target: Target) -> Query {
  members = @world.list(target.path) else return @pass_over(target.path, :is_folder(target))
  @record.listed(target.path, members)
  :folder(target.path)
}

// Records that there was nothing at this path, or else not the kind of thing that was wanted.
fn Trial.pass_over(edit self, path: Str, wanted: Probe) -> Query {
  if @world.answer(:anything(path)) != Answer {} { return ask(edit @record, @world, wanted) }

  @record.missed(path)
  :anything(path)
}

// In its scratch, a test depends only on what it didn't find, and on its first answer to a check.
fn Trial.note(edit self, query: Query) {
  sight = Sight { query, answer: @world.answer(query) }
  @answers.push(sight.answer)
  if query is :search(_) or not @owns(query.subject()) {
    if @sights.any(earlier => clashes(earlier, sight)) { @is_complete = false }
    @sights.push(sight)
  } else if sight.answer == Answer {} and not @sights.any(earlier => earlier.query == query) {
    @sights.push(sight)
  }
}

fn try_out(actions: [Action], world: World) -> Trial {
  var trial = Trial { world }
  for at, action in actions {
    match action {
      :write(place) => if trial.make(place.path) { trial.world.files[place.path] = "step {at}" }
      :make_folder(place) => if trial.make(place.path) { trial.world.folders.add(place.path) }
      :clean_up(place) => if trial.owns(place.path) { trial.world.clear(place.path) }
      :read(place) => {
        query = trial.read(place)
        trial.note(query)
      }
      :list(target) => {
        query = trial.list(target)
        trial.note(query)
      }
      :probe(probe) => {
        query = ask(edit trial.record, trial.world, probe)
        trial.note(query)
      }
    }
  }

  trial
}

fn Query.subject(self) -> Text {
  match self {
    :file(text) | :folder(text) | :anything(text) | :search(text) => text
    :is_file(text) | :is_folder(text) => text
  }
}

// Outside its scratch, a test only ever changes what folders hold.
fn clashes(earlier: Sight, later: Sight) -> Bool {
  earlier.query == later.query and earlier.answer != later.answer
}

fn expect_plans_with_scratch(actions: [Action], before: World, others: [World]) {
  trial = try_out(actions, before)
  expect trial.record.gaps.is_empty() == trial.is_complete

  runs: Map<Text, Run> = Map.of_pairs([("t", Run { verdict: :passed, record: trial.record })])
  queries = trial.sights.map(sight => sight.query)
  for now in others + [before, trial.world] {
    plan = rerun.plan(["t"], runs, before.snapshot(), now.snapshot())
    is_unchanged = trial.sights.all(sight => now.answer(sight.query) == sight.answer)
    expect plan.skipped.has("t") == (trial.is_complete and is_unchanged and not queries.is_empty())

    // The harm, whatever the rules say: a test is skipped, though it would now see something else.
    if plan.skipped.has("t") { expect try_out(actions, now).answers == trial.answers }

    expect unwatched_in(plan).sorted() == unwatched_in_model(queries, before, now)
  }
}

test "a test that makes scratch is skipped just when the rest is unchanged" (
  actions: List<Action>,
  before: Set<Place>,
  now: Set<Place>,
) {
  expect_plans_with_scratch(actions, world_with(before.keys()), [world_with(now.keys())])
}

test "a test that lists a folder is judged rightly once a file takes that name too" {
  before = world_with([:a_c, :a_b_c, :d_e_f])
  expect_plans_with_scratch([:list(:a_b)], before, [world_with([:a_b, :a_c, :a_b_c])])
}

test "a test that takes any three steps around a name in its scratch is judged rightly" {
  set_time_limit(120s)
  choices: List<Action> = [
    :write(:a_b),
    :make_folder(:a_b),
    :make_folder(:a),
    :clean_up(:a_b),
    :list(:a),
    :list(:a_b),
    :read(:ab),
    :read(:a_b),
    :probe(:is_file(:a_b)),
    :probe(:is_folder(:a_b)),
    :probe(:search(:in_a)),
  ]

  worlds: List<World> = [
    World {},
    world_with([:ab, :a_b]),
    world_with([:a_b_c]),
    World { folders: Set.of([Text("a")]) },
  ]

  (first, before) = (each(choices), each(worlds))
  for second in choices {
    for third in choices {
      expect_plans_with_scratch([first, second, third], before, worlds)

      // The same, with the last step taken once the name is made and gone again.
      steps = [first, second, Action.write(:a_b), Action.clean_up(:a_b), third]
      expect_plans_with_scratch(steps, before, worlds)
    }
  }
}
