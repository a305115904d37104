// Decides which earlier test verdicts still stand after a change, from what each test read, listed
// or looked for and failed to find.

pub module

// These cover every module that this one imports. A runner that crashed or hung would run no tests.
must not panic
must terminate

import ./judge
import ./reasons
import ./src/changes
import ./src/due { has_if_due, is_brief, is_due }
import ./src/gaps
import ./src/names
import ./src/patterns
import ./src/record
import ./src/search
import ./src/skipping { still_stands }
import ./src/snapshot

pub type Name = names.Name
pub type Entry = names.Entry
pub type Pattern = patterns.Pattern
pub type Fingerprint = snapshot.Fingerprint
pub type Snapshot = snapshot.Snapshot
pub type SnapshotError = snapshot.SnapshotError
pub type Record = record.Record
pub type Gap = gaps.Gap
pub type Run = record.Run
pub type Verdict = record.Verdict
pub type Reason = reasons.Reason
pub type Change = changes.Change

// Tests are in the order that they were given in.
pub data Plan {
  // Each test that has to be run, with at least one reason.
  reruns: Map<Text, List<Reason>>,
  // The tests whose passes still stand.
  skipped: List<Text>,
  // The changed items that no test watches. Only a read or a miss watches an edit.
  unwatched: Map<Name, Change>,
}

// Two tests with one name would share a record, so one's pass could hide the other's failure.
pub data DuplicateTest { name: Text }

DuplicateTest is Shown {
  fn text(self) -> Text { "two tests are named \"{@name}\"" }
}

// Decides which of `tests` to run, given each one's last run and a snapshot of all that they could
// see now. Runs of tests that no longer exist are ignored. `before` is the snapshot that unwatched
// changes are measured from, and has no effect on which tests are run.
pub fn plan(tests: [Text], runs: Map<Text, Run>, before: Snapshot, now: Snapshot) -> Plan
    fails DuplicateTest {
  claim fails == has_duplicate(tests)

  // Each test is rerun or skipped, and it's skipped exactly when its last verdict still stands.
  claim if succeeds {
    every name in tests { result.reruns.has(name) != result.skipped.has(name) }
  }

  claim if succeeds {
    every name in result.skipped {
      tests.has(name) and runs.get(name) is some(run) and still_stands(run, now)
    }
  }

  // One that's rerun gets every reason that's due, and no other. Only a true one is due.
  claim if succeeds {
    every name, why in result.reruns { tests.has(name) and is_justified(why, runs.get(name), now) }
  }

  // However much has changed, no test gets more than five reasons about one group's members or one
  // pattern's matches.
  claim if succeeds {
    every _, why in result.reruns { is_brief(why) }
  }

  // Both keep the order that the tests were given in.
  claim if succeeds {
    result.skipped == tests.filter(name => can_skip(runs.get(name), now))
  }

  claim if succeeds {
    result.reruns.keys() == tests.filter(name => not can_skip(runs.get(name), now))
  }

  // What's reported has changed, and no test watches it.
  claim if succeeds {
    every item, change in result.unwatched {
      changes.change_of(item, before, now) == change and not is_watched(item, change, tests, runs)
    }
  }

  // Every such item is reported.
  claim if succeeds {
    every item: Name {
      if changes.change_of(item, before, now) is some(change) {
        result.unwatched.has(item) or is_watched(item, change, tests, runs)
      }
    }
  }

  check_distinct(tests)

  // Each pattern is searched by just once, however many tests share it.
  watched = watched_by(tests, runs)
  matches = search.search(watched.patterns, now)

  var reruns = Map<Text, List<Reason>>(), skipped = List<Text>()
  for name in tests {
    why: List<Reason> = match runs.get(name) {
      none => [:new_test]
      some(run) => judge.reasons_to_rerun(run, now, matches)
    }

    if why.is_empty() { skipped.push(name) } else { reruns[name] = why }
  }

  prove every item: Name {
    every change: Change {
      watched.covers(item, change) == is_watched(item, change, tests, runs)
    }
  }

  unwatched = changes.unwatched_changes(watched, before, now)
  Plan { reruns, skipped, unwatched }
}

spec fn can_skip(last_run: Run?, now: Snapshot) -> Bool {
  last_run is some(run) and still_stands(run, now)
}

spec fn is_justified(why: [Reason], last_run: Run?, now: Snapshot) -> Bool {
  run = last_run else return why == [:new_test]
  not still_stands(run, now)
    and why.size > 0
    and (every reason in why { is_due(reason, run, now) })
    and every reason: Reason { has_if_due(why, reason, run, now) }
}

spec fn is_watched(item: Name, change: Change, tests: [Text], runs: Map<Text, Run>) -> Bool {
  any name in tests {
    runs.get(name) is some(run) and changes.watches(run.record, item, change)
  }
}

fn watched_by(tests: [Text], runs: Map<Text, Run>) -> changes.Watched {
  claim every item: Name {
    result.reads.has(item)
      == (any name in tests { runs.get(name) is some(run) and run.record.reads.has(item) })
  }

  claim every item: Name {
    result.listings.has(item) == (any name in tests {
      runs.get(name) is some(run) and run.record.listings.has(item)
    })
  }

  claim every item: Name {
    result.misses.has(item)
      == (any name in tests { runs.get(name) is some(run) and run.record.misses.has(item) })
  }

  claim every item: Name {
    result.item_checks.has(item) == (any name in tests {
      runs.get(name) is some(run) and run.record.item_checks.has(item)
    })
  }

  claim every pattern: Pattern {
    result.patterns.has(pattern) == (any name in tests {
      runs.get(name) is some(run) and run.record.searches.has(pattern)
    })
  }

  var watched = changes.Watched()
  for name in tests {
    if runs.get(name) is some(run) { watched.add(run.record) }
  }

  watched
}

spec fn has_duplicate(tests: [Text]) -> Bool {
  any i in 0..tests.size { tests[..i].has(tests[i]) }
}

fn check_distinct(tests: [Text]) {
  claim fails == has_duplicate(tests)

  var seen = Set<Text>()
  for name in tests {
    if not seen.add(name) { fail DuplicateTest { name } }
  }
}
