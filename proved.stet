// Laws about several calls. This file is only here for its proofs, so users can't import it.

import json
import ./rerun { Record, Run, Snapshot }
import ./src/snapshot { SavedSnapshot, restores }

// Creating an item that a test once looked for in vain always selects that test, whatever else it
// observed and whatever else exists.
pub fn miss_then_create(
  take earlier: Record,
  take others: Snapshot,
  before: Snapshot,
  name: Str,
  fingerprint: Str,
) -> Bool {
  claim if succeeds { result }

  var record = earlier, now = others
  record.missed(name)
  now.add(name, fingerprint)
  is_selected(record, before, now)
}

// So does changing an item that it read.
pub fn read_then_change(
  take earlier: Record,
  take others: Snapshot,
  before: Snapshot,
  name: Str,
  seen: Str,
  current: Str,
) -> Bool {
  claim if succeeds and seen != current { result }

  var record = earlier, now = others
  record.read(name, seen)
  now.add(name, current)
  is_selected(record, before, now)
}

fn is_selected(record: Record, before: Snapshot, now: Snapshot) -> Bool {
  var runs = Map<Text, Run>()
  runs["test"] = Run { verdict: :passed, record }
  rerun.plan(["test"], runs, before, now).reruns.has("test")
}

// A run that's saved reads back the same, alone or with the rest of its suite.
pub proof fn runs_read_back(run: Run, runs: Map<Text, Run>) {
  claim json.try_decode<Run>(json.encode(run)) == run
  claim json.try_decode<Map<Text, Run>>(json.encode(runs)) == runs
}

// So does a snapshot. These are the steps of `json.encode` and `json.decode`, whose own claims
// don't cover a Snapshot, because its groups may come back in another order.
pub fn saved_and_read(original: Snapshot) -> Snapshot? {
  claim result == original

  saved = try json.try_decode<SavedSnapshot>(json.encode(original.stand_in()))
  restored = try Snapshot.from_stand_in(copy saved)
  proof restores(original, saved, restored)
  restored
}
