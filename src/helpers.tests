import ./record { Record, Run }
import ./snapshot { Snapshot }

// Builds a snapshot from words such as "a=1", for an item, and "g/", for an empty group.
pub fn snapshot_of(words: Str) -> Snapshot {
  var snapshot = Snapshot()
  for word in words.words() {
    match word.cut('=') {
      (name, some(fingerprint)) => snapshot.add(name, fingerprint)
      (name, none) => snapshot.add_group(name)
    }
  }

  snapshot
}

pub fn passed(observe: fn(edit Record)) -> Run {
  var record = Record()
  observe(edit record)
  Run { verdict: :passed, record }
}
