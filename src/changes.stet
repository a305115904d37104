// The items that differ between two snapshots, and whether any test watches them.

import ./names { Name, top }
import ./reasons { still_stands }
import ./record { Record, Run }
import ./snapshot { Snapshot, has_groups_of, listing_shows }

pub type Change = created | edited | removed

// Every name that some test observed, so that a change can be looked up once and not in each
// record.
pub type Watched {
  pub readonly reads: Set<Name>,
  pub readonly listings: Set<Name>,
  pub readonly misses: Set<Name>,
}

pub fn Watched.new() -> Watched { Watched { reads: Set(), listings: Set(), misses: Set() } }

pub fn Watched.add(edit self, record: Record) {
  claim every name: Name {
    @reads.has(name) == ((old @reads).has(name) or record.reads.has(name))
      and @listings.has(name) == ((old @listings).has(name) or record.listings.has(name))
      and @misses.has(name) == ((old @misses).has(name) or record.misses.has(name))
  }

  add_keys(edit @reads, record.reads)
  add_keys(edit @listings, record.listings)
  add_keys(edit @misses, record.misses)
}

fn add_keys<V>(edit known: Set<Name>, observed: Map<Name, V>) {
  claim every name: Name {
    known.has(name) == ((old known).has(name) or observed.has(name))
  }

  for key, _ in observed { known.add(key) }
}

pub spec fn change_of(item: Name, before: Snapshot, now: Snapshot) -> Change? {
  if before.items.get(item) == now.items.get(item) { return none }
  if not before.items.has(item) {
    :created
  } else if not now.items.has(item) {
    :removed
  } else {
    :edited
  }
}

// The rule for whether one run watches a change. A listing shows names, and not contents, so it
// doesn't watch an edit.
pub spec fn watches(
  record: Record,
  item: Name,
  change: Change,
  before: Snapshot,
  now: Snapshot,
) -> Bool {
  record.reads.has(item)
    or record.misses.has(item)
    or (change == :created and watches_presence(record, item, without: before))
    or (change == :removed and watches_presence(record, item, without: now))
}

// It listed the item's group, or would notice any of the groups that came or went with the item.
spec fn watches_presence(record: Record, item: Name, without: Snapshot) -> Bool {
  record.listings.has(item.parent()) or any group: Name {
    is_lacked(group, item, without)
      and (record.misses.has(group)
        or record.listings.has(group)
        or record.listings.has(group.parent()))
  }
}

// Whether the item is inside this group, and the snapshot lacks it.
spec fn is_lacked(group: Name, item: Name, without: Snapshot) -> Bool {
  item.is_inside(group) and not without.groups.has(group)
}

pub fn unwatched_changes(watched: Watched, before: Snapshot, now: Snapshot) -> Map<Name, Change> {
  claim every item, change in result {
    change_of(item, before, now) == change and not watched.covers(item, change, before, now)
  }

  claim every item: Name {
    if change_of(item, before, now) is some(change) {
      result.has(item) or watched.covers(item, change, before, now)
    }
  }

  changes(before, now).filter((item, change) => not watched.notices(item, change, before, now))
}

fn changes(before: Snapshot, now: Snapshot) -> Map<Name, Change> {
  claim every item: Name { result.get(item) == change_of(item, before, now) }

  var found = Map<Name, Change>()
  for item, current in now.items {
    invariant every name: Name {
      found.get(name)
        == if now.items.has(name) and not _rest.has(name) {
          change_of(name, before, now)
        } else {
          none
        }
    }

    match before.items.get(item) {
      none => found[item] = :created
      some(earlier) => if earlier != current { found[item] = :edited }
    }
  }

  for item, _ in before.items {
    invariant every name: Name {
      found.get(name)
        == if now.items.has(name) or not _rest.has(name) {
          change_of(name, before, now)
        } else {
          none
        }
    }

    if not now.items.has(item) { found[item] = :removed }
  }

  found
}

// The same rule as `watches`, for all of the runs at once.
pub spec fn Watched.covers(
  self,
  item: Name,
  change: Change,
  before: Snapshot,
  now: Snapshot,
) -> Bool {
  opaque
  @reads.has(item)
    or @misses.has(item)
    or (change == :created and @covers_presence(item, without: before))
    or (change == :removed and @covers_presence(item, without: now))
}

spec fn Watched.covers_presence(self, item: Name, without: Snapshot) -> Bool {
  @listings.has(item.parent()) or any group: Name {
    is_lacked(group, item, without)
      and (@misses.has(group) or @listings.has(group) or @listings.has(group.parent()))
  }
}

fn Watched.notices(self, item: Name, change: Change, before: Snapshot, now: Snapshot) -> Bool {
  claim result == @covers(item, change, before, now)

  if @reads.has(item) or @misses.has(item) { return true }

  match change {
    :edited => false  // A listing shows names, and not contents.
    :created => @notices_presence(item, without: before)
    :removed => @notices_presence(item, without: now)
  }
}

// Whether a test could tell that an item is there, compared with a snapshot that lacks it. Groups
// that the snapshot also lacks came or went with the item, so a test that notices one counts too.
fn Watched.notices_presence(self, item: Name, without: Snapshot) -> Bool {
  claim terminates
  claim result == @covers_presence(item, without)

  var group = item.parent()
  while not without.groups.has(group) {
    decreases group.distance_to_top()
    invariant item.is_inside(group) or group == top
    invariant if @listings.has(group) { @covers_presence(item, without) }
    invariant if @covers_presence(item, without) {
      @listings.has(group) or any outer: Name {
        (outer == group or group.is_inside(outer))
          and not without.groups.has(outer)
          and (@misses.has(outer) or @listings.has(outer) or @listings.has(outer.parent()))
      }
    }

    if @listings.has(group) or @misses.has(group) { return true }
    group = group.parent()
  }

  proof has_groups_of(without, group)
  @listings.has(group)
}

// Watching is for real: a run that watches a change can't stand both before it and after.
pub proof fn watching_tells_apart(
  run: Run,
  item: Name,
  change: Change,
  before: Snapshot,
  now: Snapshot,
) {
  require change_of(item, before, now) == change, watches(run.record, item, change, before, now)
  claim not (still_stands(run, before) and still_stands(run, now))

  if change == :created { presence_tells_apart(run, item, now, without: before) }
  if change == :removed { presence_tells_apart(run, item, before, without: now) }
}

proof fn presence_tells_apart(run: Run, item: Name, holder: Snapshot, without: Snapshot) {
  require holder.items.has(item), not without.items.has(item)
  claim not (watches_presence(run.record, item, without)
    and still_stands(run, holder)
    and still_stands(run, without))

  listing_shows(holder, item)
  listing_shows(without, item)
  has_groups_of(holder, item)
  prove every group: Name {
    if is_lacked(group, item, without) and run.record.listings.has(group.parent()) {
      not (still_stands(run, holder) and still_stands(run, without))
    }
  } by {
    listing_shows(holder, group)
    listing_shows(without, group)
  }
}
