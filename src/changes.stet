// The items that differ between two snapshots, and whether any test watches them.

import ./names { Name }
import ./record { Record }
import ./snapshot { Snapshot }

pub type Change = created | edited | removed

// Every name that some test observed, so that a change can be looked up once and not in each
// record.
pub type Watched {
  pub readonly reads: Set<Name>,
  pub readonly listings: Set<Name>,
  pub readonly misses: Set<Name>,
}

pub fn Watched.new() -> Watched { Watched { reads: Set(), listings: Set(), misses: Set() } }

pub fn Watched.add(edit self, record: Record) {
  claim every name: Name {
    @reads.has(name) == ((old @reads).has(name) or record.reads.has(name))
      and @listings.has(name) == ((old @listings).has(name) or record.listings.has(name))
      and @misses.has(name) == ((old @misses).has(name) or record.misses.has(name))
  }

  add_keys(edit @reads, record.reads)
  add_keys(edit @listings, record.listings)
  add_keys(edit @misses, record.misses)
}

fn add_keys<V>(edit known: Set<Name>, observed: Map<Name, V>) {
  claim every name: Name {
    known.has(name) == ((old known).has(name) or observed.has(name))
  }

  for key, _ in observed { known.add(key) }
}

pub spec fn change_of(item: Name, before: Snapshot, now: Snapshot) -> Change? {
  if before.items.get(item) == now.items.get(item) { return none }
  if not before.items.has(item) {
    :created
  } else if not now.items.has(item) {
    :removed
  } else {
    :edited
  }
}

pub fn unwatched_changes(watched: Watched, before: Snapshot, now: Snapshot) -> Map<Name, Change> {
  claim every item, change in result {
    change_of(item, before, now) == change and not watched.covers(item, change)
  }

  claim every item: Name {
    if change_of(item, before, now) is some(change) and has_lasting_group(item, before, now) {
      result.has(item) or watched.covers(item, change)
    }
  }

  changes(before, now).filter((item, change) => not watched.notices(item, change, before, now))
}

fn changes(before: Snapshot, now: Snapshot) -> Map<Name, Change> {
  claim every item: Name { result.get(item) == change_of(item, before, now) }

  var found = Map<Name, Change>()
  for item, current in now.items {
    invariant every name: Name {
      found.get(name)
        == if now.items.has(name) and not _rest.has(name) {
          change_of(name, before, now)
        } else {
          none
        }
    }

    match before.items.get(item) {
      none => found[item] = :created
      some(earlier) => if earlier != current { found[item] = :edited }
    }
  }

  for item, _ in before.items {
    invariant every name: Name {
      found.get(name)
        == if now.items.has(name) or not _rest.has(name) {
          change_of(name, before, now)
        } else {
          none
        }
    }

    if not now.items.has(item) { found[item] = :removed }
  }

  found
}

pub spec fn has_lasting_group(item: Name, before: Snapshot, now: Snapshot) -> Bool {
  before.groups.has(item.parent()) and now.groups.has(item.parent())
}

pub spec fn Watched.covers(self, item: Name, change: Change) -> Bool {
  @reads.has(item) or @misses.has(item) or (change != :edited and @listings.has(item.parent()))
}

fn Watched.notices(self, item: Name, change: Change, before: Snapshot, now: Snapshot) -> Bool {
  claim if @covers(item, change) { result }
  claim if has_lasting_group(item, before, now) { result == @covers(item, change) }

  if @reads.has(item) or @misses.has(item) { return true }

  match change {
    :edited => false  // A listing shows names, and not contents.
    :created => @notices_presence(item, without: before)
    :removed => @notices_presence(item, without: now)
  }
}

// Whether a test could tell that an item is there, compared with a snapshot that lacks it. Groups
// that the snapshot also lacks came or went with the item, so a test that notices one counts too.
fn Watched.notices_presence(self, item: Name, without: Snapshot) -> Bool {
  claim terminates
  claim if @listings.has(item.parent()) { result }
  claim if without.groups.has(item.parent()) { result == @listings.has(item.parent()) }

  var group = item.parent()
  while not without.groups.has(group) {
    decreases group.distance_to_top()
    invariant group == item.parent()
      or not (@listings.has(item.parent()) or without.groups.has(item.parent()))

    if @listings.has(group) or @misses.has(group) { return true }
    group = group.parent()
  }

  @listings.has(group)
}
