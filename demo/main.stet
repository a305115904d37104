// A test runner's view of one change: record a run of each test, save the runs, and plan the next.

import json
import rerun { Plan, Record, Run, Snapshot }

// A real runner would walk its project, and use each file's hash as the fingerprint.
fn snapshot_of(files: [(Str, Str)]) -> Snapshot {
  var snapshot = Snapshot()
  for (name, fingerprint) in files { snapshot.add(name, fingerprint) }
  snapshot
}

// A real runner would fill in each record from a trace of the test.
fn first_runs() -> Map<Text, Run> {
  var parser = Record()
  parser.read("src/parser", "p1")
  parser.listed("fixtures", ["one.txt"])
  parser.read("fixtures/one.txt", "f1")

  var settings = Record()
  settings.read("src/settings", "s1")
  settings.searched(["local/app.toml"], "defaults/app.toml", "d1")

  var dates = Record()
  dates.read("src/dates", "t1")
  dates.missed("timezone")

  var download = Record()
  download.read("src/settings", "s1")
  download.mark_incomplete("it used the network")

  Map.of_pairs([
    ("parser", Run { verdict: :passed, record: parser }),
    ("settings", Run { verdict: :passed, record: settings }),
    ("dates", Run { verdict: :passed, record: dates }),
    ("download", Run { verdict: :passed, record: download }),
  ])
}

fn print_plan(plan: Plan) {
  for name, reasons in plan.reruns {
    for reason in reasons { Console.print("run {name}: {reason}") }
  }

  for name in plan.skipped { Console.print("skip {name}") }
  for item, change in plan.unwatched { Console.print("unwatched: {item} was {change.name}") }
}

fn main() {
  untouched: List<(Str, Str)> = [
    ("src/parser", "p1"),
    ("src/settings", "s1"),
    ("src/dates", "t1"),
    ("fixtures/one.txt", "f1"),
    ("defaults/app.toml", "d1"),
  ]

  before = snapshot_of(untouched + [("deploy.sh", "x1")])
  saved_runs = json.encode(first_runs())

  // Later, someone edits a script, and adds a fixture, some local settings and a test.
  now = snapshot_of(
    untouched + [("deploy.sh", "x2"), ("fixtures/two.txt", "f2"), ("local/app.toml", "l1")]
  )

  runs = json.decode<Map<Text, Run>>(saved_runs)
  print_plan(rerun.plan(["parser", "settings", "dates", "download", "export"], runs, before, now))
}
