import json
import rerun { Record, Run, Snapshot, Verdict }
import ./helpers { passed, script, snapshot_of, why }

const saved_run = `{"verdict":"passed","record":{"reads":{"b":"1"},"listings":{"g":["x","y/"]},"misses":{"a":["b"]},"gaps":[{"reported":"no trace"}],"item_checks":{"i":true},"group_checks":{"j":false},"searches":{"p/*":[{"item":"p/x"},{"group":"p/y"}]},"question_count":3}}`

// As it was saved before records had checks or searches by pattern.
const older_run = `{"verdict":"passed","record":{"reads":{"a":"1"},"listings":{"g":["x"]},"misses":{"m":[]},"gaps":[]}}`

test "a run is saved in a stable form, and reads back the same" {
  run = passed(record => {
    record.searched(["a"], "b", "1")
    record.listed("g", ["x", "y/"])
    record.mark_incomplete("no trace")
    record.checked_item("i", true)
    record.checked_group("j", false)
    record.searched_by_pattern("p/*", ["p/x", "p/y/"])
  })

  expect json.encode(run) == saved_run
  expect json.decode<Run>(saved_run) == run
}

const run_with_scratch = `{"verdict":"passed","record":{"reads":{},"listings":{},"misses":{},"gaps":[],"scratch":["work"],"scratch_count":1}}`

test "a run's scratch is saved in a stable form, without what it made inside that" {
  run = passed(record => {
    for name in ["./work/", "work", "work/a"] { record.made(name) }
  })

  expect json.encode(run) == run_with_scratch and json.decode<Run>(run_with_scratch) == run
}

test "saved scratch is refused if it has lost a field, or misspells a name" {
  (good, bad) = each((`"scratch"`, `"other"`), ("scratch_count", "other"), ("work", "work/"))
  expect json.try_decode<Run>(run_with_scratch.replace(good, bad)) is none
}

test "the yes from making a name is saved and counted as a check" {
  saved = `{"verdict":"passed","record":{"reads":{"t.py":"1"},"listings":{},"misses":{},"gaps":[],"group_checks":{"out":true},"question_count":1,"scratch":["out/log.txt"],"scratch_count":1}}`
  run = script(record => record.made("out/log.txt"))
  expect json.encode(run) == saved and json.decode<Run>(saved) == run
  expect json.try_decode<Run>(saved.replace(`"question_count":1`, `"question_count":2`)) is none
}

test "extra fields in a saved run are ignored, and aren't saved again" {
  run = json.decode<Run>(
    `{"verdict":"passed","seconds":3,"record":{"reads":{"t.py":"1"},"listings":{},"misses":{},"gaps":[],"note":"x"}}`
  )

  expect why(run, "t.py=1").is_empty() and why(run, "t.py=2") == ["t.py has changed"]
  expect json.encode(run)
    == `{"verdict":"passed","record":{"reads":{"t.py":"1"},"listings":{},"misses":{},"gaps":[]}}`
}

test "every verdict and gap is saved in a stable form" {
  (verdict, word) = each((Verdict.failed, "failed"), (Verdict.unfinished, "unfinished"))
  var run = passed(record => {
    record.missed("/a")
    for fingerprint in ["1", "2"] { record.read("b", fingerprint) }
    record.listed("g", ["../"])
  })

  run.verdict = verdict
  expect json.encode(run).starts_with("\{\"verdict\":\"{word}\",")
  expect json.encode(run)
    .contains(`"gaps":[{"bad_name":"/a"},{"changed_during_run":"b"},{"bad_member":["g","../"]}]`)
}

test "the gaps of a search by pattern are saved in a stable form" {
  run = passed(record => {
    record.searched_by_pattern("[", [])
    record.searched_by_pattern("a", ["b"])
    record.searched_by_pattern("a", ["a"])
    record.searched_by_pattern("a", [])
  })

  expect json.encode(run).contains(
    `"gaps":[{"bad_pattern":"["},{"bad_match":["a","b"]},{"matches_changed_during_run":"a"}]`
  )
}

// A few names that overlap or need escaping, and any other text.
type Spelling = short | nested | deep | awkward | outside | other(Text)

fn Spelling.written(self) -> Text {
  match self {
    :short => "a"
    :nested => "./a//b"
    :deep => "a/b/c/d"
    :awkward => "é \"\\\n/😀"
    :outside => "../a"
    :other(text) => text
  }
}

type Call =
  | read(Spelling, Text)
  | listed(Spelling, List<Text>)
  | missed(Spelling)
  | searched(List<Spelling>, Spelling, Text)
  | searched_by_pattern(Spelling, List<Spelling>)
  | searched_everywhere(List<Spelling>)
  | checked_item(Spelling, Bool)
  | checked_group(Spelling, Bool)
  | mark_incomplete(Text)
  | made(Spelling)

fn run_of(calls: [Call], verdict: Verdict) -> Run {
  var record = Record()
  for call in calls {
    match call {
      :read(name, fingerprint) => record.read(name.written(), fingerprint)
      :listed(name, members) => record.listed(name.written(), members)
      :missed(name) => record.missed(name.written())
      :searched(tried, found, fingerprint) =>
        record.searched(tried.map(name => name.written()), found.written(), fingerprint)
      :searched_by_pattern(pattern, found) =>
        record.searched_by_pattern(pattern.written(), found.map(name => name.written()))
      :searched_everywhere(found) =>
        record.searched_by_pattern("**", found.map(name => name.written()))
      :checked_item(name, answer) => record.checked_item(name.written(), answer)
      :checked_group(name, answer) => record.checked_group(name.written(), answer)
      :mark_incomplete(why) => record.mark_incomplete(why)
      :made(name) => record.made(name.written())
    }
  }

  Run { verdict, record }
}

test "any run reads back the same" (calls: List<Call>, verdict: Verdict) {
  run = run_of(calls, verdict)
  saved = json.encode(run)
  expect json.decode<Run>(saved) == run
  expect json.encode(json.decode<Run>(saved)) == saved
}

test "any saved run is refused with any one field taken out" (calls: List<Call>, verdict: Verdict) {
  saved = json.parse(json.encode(run_of(calls, verdict)))
  for field in saved.root().entries() {
    var damaged = saved.tree()
    _ = damaged.remove(field.name)
    expect json.try_decode<Run>(damaged.json()) is none
  }

  for field in saved.at("record").entries() {
    var record = saved.at("record").tree(), damaged = saved.tree()
    _ = record.remove(field.name)
    _ = damaged.put("record", record)
    expect json.try_decode<Run>(damaged.json()) is none
  }
}

test "a saved run that has lost a field is refused" {
  field = each(
    "verdict",
    "record",
    "reads",
    "listings",
    "misses",
    "gaps",
    "item_checks",
    "group_checks",
    "searches",
    "question_count",
  )
  expect json.try_decode<Run>(saved_run.replace(field, "other")) is none
}

test "an older run still reads, and is judged as it was" {
  runs = Map.of_pairs([(Text("t"), json.decode<Run>(older_run))])
  before = snapshot_of("a=1 g/x=1")
  expect rerun.plan(["t"], runs, before, before).skipped == ["t"]
  expect rerun.plan(["t"], runs, before, snapshot_of("a=1 g/x=1 m=1")).reruns["t"]
    == [:appeared("m")]
}

test "a run from before there was scratch still reads, and is saved as it was" {
  saved = `{"verdict":"passed","record":{"reads":{"t.py":"1"},"listings":{},"misses":{},"gaps":[],"item_checks":{"workshop/x":true},"searches":{"*.py":[{"item":"t.py"}]},"question_count":2}}`
  runs = Map.of_pairs([(Text("t"), json.decode<Run>(saved))])
  before = snapshot_of("t.py=1 workshop/x=1")
  expect rerun.plan(["t"], runs, before, before).skipped == ["t"]
  expect rerun.plan(["t"], runs, before, snapshot_of("t.py=2 u.py=1")).reruns["t"].size == 3
  expect json.encode(runs["t"]) == saved
}

test "a run from before making a name depended on its group is judged as it was" {
  saved = `{"verdict":"passed","record":{"reads":{"t.py":"1"},"listings":{},"misses":{},"gaps":[],"scratch":["out/log.txt"],"scratch_count":1}}`
  runs = Map.of_pairs([(Text("t"), json.decode<Run>(saved))])
  expect rerun.plan(["t"], runs, snapshot_of("t.py=1 out/"), snapshot_of("t.py=1")).skipped == ["t"]
  expect json.encode(runs["t"]) == saved
}

test "a run with no checks or searches is saved as it was before" {
  run = passed(record => {
    record.read("a", "1")
    record.listed("g", ["x"])
    record.missed("m")
  })

  expect json.encode(run) == older_run and json.decode<Run>(older_run) == run
}

test "an older run that has lost a field is still refused" {
  field = each("verdict", "record", "reads", "listings", "misses", "gaps")
  expect json.try_decode<Run>(older_run.replace(field, "other")) is none
}

test "a saved run that's cut short is refused" {
  for size in 0..saved_run.size { expect json.try_decode<Run>(saved_run[..size]) is none }
}

test "a saved miss is refused if its spelling could never match" {
  name = each("./a", "a/", "/a", "../a", "")
  expect json.try_decode<Run>(saved_run.replace(`"a":`, "\"{name}\":")) is none
}

test "a saved search is refused if its pattern is bad, or it or a name is misspelled" {
  (good, bad) =
    each(("p/*", "./p/*"), ("p/*", "p/*//"), ("p/*", "p/[*"), ("p/*", "p/@(x|y)"), ("p/x", "p//x"))
  expect json.try_decode<Run>(saved_run.replace(good, bad)) is none
}

test "a saved run can't give one item two fingerprints" {
  expect json.try_decode<Run>(saved_run.replace(`"b":"1"`, `"b":"0","b":"1"`)) is none
}

test "a saved run that both read and missed a name is accepted without a gap, but never skipped" {
  saved =
    `{"verdict":"passed","record":{"reads":{"a":"1"},"listings":{},"misses":{"a":[]},"gaps":[]}}`
  runs = Map.of_pairs([(Text("t"), json.decode<Run>(saved))])
  now = snapshot_of(each("", "a=1"))
  expect rerun.plan(["t"], runs, now, now).reruns.keys() == ["t"]
}

test "a snapshot reads back with all of its groups" {
  snapshot = snapshot_of(each("", "a=1 a/b=2", "a/b/c=1 a/empty/ x/y/z/"))
  expect json.decode<Snapshot>(json.encode(snapshot)) == snapshot
}

test "a snapshot is saved as its items and empty groups" {
  expect json.encode(snapshot_of("a/b=1 c/")) == `{"items":{"a/b":"1"},"empty_groups":["c"]}`
  expect json.try_decode<Snapshot>(`{"items":{".":"1"},"empty_groups":[]}`) is none
}

type Entry = item(Spelling, Text) | group(Spelling)

// This also checks that json takes the steps that proved.stet's `saved_and_read` does.
test "any snapshot reads back the same" (entries: List<Entry>) {
  var snapshot = Snapshot()
  for entry in entries {
    // One that's refused changes nothing.
    match entry {
      :item(name, fingerprint) => snapshot.add(name.written(), fingerprint) catch _ {}
      :group(name) => snapshot.add_group(name.written()) catch _ {}
    }
  }

  expect json.encode(snapshot) == json.encode(snapshot.stand_in())
  expect json.decode<Snapshot>(json.encode(snapshot)) == snapshot
}

test "a saved snapshot is refused if it has lost a field, or misspells a name" {
  damaged = each(
    `{"items":{"a":"1"}}`,
    `{"empty_groups":[]}`,
    `{"items":{"./a":"1"},"empty_groups":[]}`,
    `{"items":{},"empty_groups":["a/"]}`,
    `{"items":{"a":"1","a":"2"},"empty_groups":[]}`,
  )

  expect json.try_decode<Snapshot>(damaged) is none
}

test "a miss selects its test after further calls, and after everything is saved and read back" {
  run = passed(record => {
    record.searched(["./a//b"], "c", "1")
    record.missed("a/b/")
    record.read("d", "1")
  })

  runs = json.decode<Map<Text, Run>>(json.encode(Map.of_pairs([(Text("t"), run)])))
  before = snapshot_of("c=1 d=1")
  expect rerun.plan(["t"], runs, before, before).skipped == ["t"]

  created = each("a/b=1", "a/b/", "a/b/c/d=1", "a/b/c/")
  now = json.decode<Snapshot>(json.encode(snapshot_of("c=1 {created} d=1 e/")))
  expect rerun.plan(["t"], runs, before, now).reruns["t"] == [:shadows("a/b", "c")]
}
