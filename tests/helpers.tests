// What the tests share: short ways to write a snapshot or a run, and to see what a plan says of
// them.

import json
import rerun { Plan, Reason, Record, Run, Snapshot }

// Builds a snapshot from words such as "a=1", for an item, and "g/", for an empty group.
pub fn snapshot_of(words: Str) -> Snapshot {
  var snapshot = Snapshot()
  for word in words.words() {
    match word.cut('=') {
      (name, some(fingerprint)) => snapshot.add(name, fingerprint)
      (name, none) => snapshot.add_group(name)
    }
  }

  snapshot
}

// Words for `snapshot_of`, such as "g/n1=1 g/n2=1".
pub fn numbered_items(group: Str, count: Size) -> Text {
  List.filled_by(count, at => "{group}/n{at + 1}=1").join(" ")
}

pub fn passed(observe: fn(edit Record)) -> Run {
  var record = Record()
  observe(edit record)
  Run { verdict: :passed, record }
}

// A test that passed, and first read its own code, which is "t.py=1".
pub fn script(observe: fn(edit Record)) -> Run {
  passed(record => {
    record.read("t.py", "1")
    observe(edit record)
  })
}

// A test that passed, and made just this search.
pub fn searcher_by(pattern: Str, found: [Text]) -> Run {
  passed(record => record.searched_by_pattern(pattern, found))
}

// Plans the tests that have these runs, and expects the same plan once they're saved and read back.
pub fn plan_of(runs: Map<Text, Run>, before: Str, now: Str) -> Plan {
  (earlier, later) = (snapshot_of(before), snapshot_of(now))
  plan = rerun.plan(runs.keys(), runs, earlier, later)
  saved = json.decode<Map<Text, Run>>(json.encode(runs))
  from_saved = rerun.plan(runs.keys(), saved, earlier, later)
  expect from_saved == plan and unwatched_in(from_saved) == unwatched_in(plan)
  plan
}

pub fn reasons_in(plan: Plan, test_name: Str) -> List<Text> {
  plan.reruns[test_name].map(reason => "{reason}")
}

pub fn unwatched_in(plan: Plan) -> List<Text> {
  plan.unwatched.map((item, change) => "{item} {change.name}")
}

// Plans one test, and says why it's rerun and what's unwatched. There are no reasons if it's
// skipped.
pub fn outcome(run: Run, before: Str, now: Str) -> (List<Text>, List<Text>) {
  plan = plan_of(Map.of_pairs([(Text("t"), run)]), before, now)
  expect plan.skipped == ["t"] or not plan.reruns["t"].is_empty()
  (if plan.skipped == ["t"] { [] } else { reasons_in(plan, "t") }, unwatched_in(plan))
}

// Just the reasons from `outcome`, which don't depend on the earlier snapshot.
pub fn why(run: Run, now: Str) -> List<Text> { outcome(run, "", now).0 }

// The same as `why`, before the reasons are put into words.
pub fn reasons_for(run: Run, now: Str) -> List<Reason> {
  plan_of(Map.of_pairs([(Text("t"), run)]), "", now).reruns.get("t") else []
}
