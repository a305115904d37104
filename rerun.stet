// Decides which earlier test verdicts still stand after a change, from what each test read, listed
// or looked for and failed to find.

pub module

import ./src/names
import ./src/reasons
import ./src/record
import ./src/snapshot

pub type Name = names.Name
pub type Fingerprint = snapshot.Fingerprint
pub type Snapshot = snapshot.Snapshot
pub type SnapshotError = snapshot.SnapshotError
pub type Record = record.Record
pub type Gap = record.Gap
pub type Run = record.Run
pub type Verdict = record.Verdict
pub type Reason = reasons.Reason

// Tests are in the order that they were given in.
pub data Plan {
  // Each test that has to be run, with at least one reason.
  reruns: Map<Text, List<Reason>>,
  // The tests whose passes still stand.
  skipped: List<Text>,
}

// Two tests with one name would share a record, so one's pass could hide the other's failure.
pub data DuplicateTest { name: Text }

DuplicateTest is Shown {
  fn text(self) -> Text { "two tests are named \"{@name}\"" }
}

// Decides which of `tests` to run, given each one's last run and a snapshot of all that they could
// see now. Runs of tests that no longer exist are ignored.
pub fn plan(tests: [Text], runs: Map<Text, Run>, now: Snapshot) -> Plan fails DuplicateTest {
  check_distinct(tests)

  var reruns = Map<Text, List<Reason>>(), skipped = List<Text>()
  for name in tests {
    why: List<Reason> = match runs.get(name) {
      none => [:new_test]
      some(run) => reasons.reasons_to_rerun(run, now)
    }

    if why.is_empty() { skipped.push(name) } else { reruns[name] = why }
  }

  Plan { reruns, skipped }
}

fn check_distinct(tests: [Text]) {
  var seen = Set<Text>()
  for name in tests {
    if not seen.add(name) { fail DuplicateTest { name } }
  }
}
