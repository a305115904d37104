// The items that differ between two snapshots, and whether any test watches them.

import ./names { Name }
import ./record { Record }
import ./snapshot { Snapshot }

pub type Change = created | edited | removed

// Every name that some test observed, so that a change can be looked up once and not in each
// record.
pub type Watched { reads: Set<Name>, listings: Set<Name>, misses: Set<Name> }

pub fn Watched.new() -> Watched { Watched { reads: Set(), listings: Set(), misses: Set() } }

pub fn Watched.add(edit self, record: Record) {
  for item, _ in record.reads { @reads.add(item) }
  for group, _ in record.listings { @listings.add(group) }
  for name, _ in record.misses { @misses.add(name) }
}

pub fn unwatched_changes(watched: Watched, before: Snapshot, now: Snapshot) -> Map<Name, Change> {
  changes(before, now).filter((item, change) => not watched.notices(item, change, before, now))
}

fn changes(before: Snapshot, now: Snapshot) -> Map<Name, Change> {
  var found = Map<Name, Change>()
  for item, current in now.items {
    match before.items.get(item) {
      none => found[item] = :created
      some(earlier) => if earlier != current { found[item] = :edited }
    }
  }

  for item, _ in before.items {
    if not now.items.has(item) { found[item] = :removed }
  }

  found
}

fn Watched.notices(self, item: Name, change: Change, before: Snapshot, now: Snapshot) -> Bool {
  if @reads.has(item) or @misses.has(item) { return true }

  match change {
    :edited => false  // A listing shows names, and not contents.
    :created => @notices_presence(item, without: before)
    :removed => @notices_presence(item, without: now)
  }
}

// Whether a test could tell that an item is there, compared with a snapshot that lacks it. Groups
// that the snapshot also lacks came or went with the item, so a test that notices one counts too.
fn Watched.notices_presence(self, item: Name, without: Snapshot) -> Bool {
  var group = item.parent()
  while not without.groups.has(group) {
    if @listings.has(group) or @misses.has(group) { return true }
    group = group.parent()
  }

  @listings.has(group)
}
