// Why one test's last verdict no longer stands.

import ./names { Name }
import ./record { Gap, Record, Run }
import ./snapshot { Snapshot }

pub type Reason =
  | new_test
  | failed
  | unfinished
  | incomplete(Gap)
  | empty_record
  | changed(Name)  // An item that it read has another fingerprint.
  | removed(Name)  // An item that it read is gone.
  | group_removed(Name)
  | member_added(group: Name, member: Text)
  | member_removed(group: Name, member: Text)
  | appeared(Name)                     // Something that it looked for in vain now exists.
  | shadows(name: Name, hidden: Name)  // The same, where it would be found before an item it used.

pub Reason is Shown {
  fn text(self) -> Text {
    match self {
      :new_test => "it has never been run"
      :failed => "it failed last time"
      :unfinished => "it didn't finish last time"
      :incomplete(gap) => "its record is incomplete: {gap}"
      :empty_record => "its record is empty"
      :changed(item) => "{item} has changed"
      :removed(item) => "{item} is gone"
      :group_removed(group) => "the group {group} is gone"
      :member_added(group, member) => "{member} was added to {group}"
      :member_removed(group, member) => "{member} was removed from {group}"
      :appeared(name) => "{name} now exists"
      :shadows(name, hidden) => "{name} now shadows {hidden}"
    }
  }
}

// Returns every reason to run a test again, and none if its verdict still stands.
pub fn reasons_to_rerun(run: Run, now: Snapshot) -> List<Reason> {
  run_reasons(run)
    + read_reasons(run.record, now)
    + listing_reasons(run.record, now)
    + miss_reasons(run.record, now)
}

// The reasons that hold whether or not anything has changed.
fn run_reasons(run: Run) -> List<Reason> {
  var reasons: List<Reason> = match run.verdict {
    :passed => []
    :failed => [:failed]
    :unfinished => [:unfinished]
  }

  for gap in run.record.gaps { reasons.push(:incomplete(gap)) }

  // Every test depends on its own code at least, so this means that tracing didn't work.
  if run.record.is_empty() { reasons.push(:empty_record) }
  reasons
}

fn read_reasons(record: Record, now: Snapshot) -> List<Reason> {
  var reasons = List<Reason>()
  for item, seen in record.reads {
    match now.items.get(item) {
      none => reasons.push(:removed(item))
      some(current) => if current != seen { reasons.push(:changed(item)) }
    }
  }

  reasons
}

fn listing_reasons(record: Record, now: Snapshot) -> List<Reason> {
  var reasons = List<Reason>()
  for group, seen in record.listings {
    match now.groups.get(group) {
      none => reasons.push(:group_removed(group))
      some(current) => reasons.append(member_reasons(group, seen, current))
    }
  }

  reasons
}

fn member_reasons(group: Name, seen: Set<Text>, current: Set<Text>) -> List<Reason> {
  var reasons = List<Reason>()
  for member in current {
    if not seen.has(member) { reasons.push(:member_added(group, member)) }
  }

  for member in seen {
    if not current.has(member) { reasons.push(:member_removed(group, member)) }
  }

  reasons
}

fn miss_reasons(record: Record, now: Snapshot) -> List<Reason> {
  var reasons = List<Reason>()
  for name, fallbacks in record.misses {
    if now.has(name) { reasons.append(appearance_reasons(name, fallbacks, now)) }
  }

  reasons
}

// An item that's gone can't be shadowed, so one that was moved to `name` is said to have appeared.
fn appearance_reasons(name: Name, fallbacks: Set<Name>, now: Snapshot) -> List<Reason> {
  var reasons = List<Reason>()
  for item in fallbacks {
    if now.items.has(item) { reasons.push(:shadows(name, item)) }
  }

  if reasons.is_empty() { [:appeared(name)] } else { reasons }
}
