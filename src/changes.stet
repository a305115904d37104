// The items that differ between two snapshots, and whether any test watches them.

import ./names { Entry, Name }
import ./patterns { Pattern, matches }
import ./record { Record }
import ./search { matched_by_any }
import ./snapshot { Snapshot }

pub type Change = created | edited | removed

// Every name and pattern that some test observed, so that each is looked up once and not for each
// record.
pub type Watched {
  pub readonly reads: Set<Name>,
  pub readonly listings: Set<Name>,
  pub readonly misses: Set<Name>,
  pub readonly item_checks: Set<Name>,
  pub readonly patterns: Set<Pattern>,
}

pub fn Watched.new() -> Watched {
  Watched { reads: Set(), listings: Set(), misses: Set(), item_checks: Set(), patterns: Set() }
}

pub fn Watched.add(edit self, record: Record) {
  claim every name: Name {
    @reads.has(name) == ((old @reads).has(name) or record.reads.has(name))
      and @listings.has(name) == ((old @listings).has(name) or record.listings.has(name))
      and @misses.has(name) == ((old @misses).has(name) or record.misses.has(name))
      and @item_checks.has(name) == ((old @item_checks).has(name) or record.item_checks.has(name))
  }

  claim every pattern: Pattern {
    @patterns.has(pattern) == ((old @patterns).has(pattern) or record.searches.has(pattern))
  }

  add_keys(edit @reads, record.reads)
  add_keys(edit @listings, record.listings)
  add_keys(edit @misses, record.misses)
  add_keys(edit @item_checks, record.item_checks)
  add_keys(edit @patterns, record.searches)
}

fn add_keys<K: Key + Copy + Owned, V>(edit known: Set<K>, observed: Map<K, V>) {
  claim every key: K {
    known.has(key) == ((old known).has(key) or observed.has(key))
  }

  for key, _ in observed { known.add(key) }
}

pub spec fn change_of(item: Name, before: Snapshot, now: Snapshot) -> Change? {
  if before.items.get(item) == now.items.get(item) { return none }
  if not before.items.has(item) {
    :created
  } else if not now.items.has(item) {
    :removed
  } else {
    :edited
  }
}

// The rule for whether one run watches a change. A listing shows the names of direct members, so it
// doesn't watch an edit, or anything further down. Nor does a check or a search watch an edit.
pub spec fn watches(record: Record, item: Name, change: Change) -> Bool {
  record.reads.has(item)
    or record.misses.has(item)
    or (change is :created | :removed
      and (record.listings.has(item.parent())
        or record.item_checks.has(item)
        or any pattern, _ in record.searches { matches(pattern, :item(item)) }))
}

pub fn unwatched_changes(watched: Watched, before: Snapshot, now: Snapshot) -> Map<Name, Change> {
  claim every item, change in result {
    change_of(item, before, now) == change and not watched.covers(item, change)
  }

  claim every item: Name {
    if change_of(item, before, now) is some(change) {
      result.has(item) or watched.covers(item, change)
    }
  }

  left = changes(before, now).filter((item, change) => not watched.covers_by_name(item, change))
  if watched.patterns.is_empty() { return left }

  came_or_went =
    left.filter_map((item, change) => if change == :edited { none } else { Entry.item(item) })
  prove every item, change in left { came_or_went.has(:item(item)) == (change != :edited) }
  matched = matched_by_any(watched.patterns, came_or_went)
  left.filter((item, _) => not matched.has(:item(item)))
}

fn changes(before: Snapshot, now: Snapshot) -> Map<Name, Change> {
  claim every item: Name { result.get(item) == change_of(item, before, now) }

  var found = Map<Name, Change>()
  for item, current in now.items {
    invariant every name: Name {
      found.get(name)
        == if now.items.has(name) and not _rest.has(name) {
          change_of(name, before, now)
        } else {
          none
        }
    }

    match before.items.get(item) {
      none => found[item] = :created
      some(earlier) => if earlier != current { found[item] = :edited }
    }
  }

  for item, _ in before.items {
    invariant every name: Name {
      found.get(name)
        == if now.items.has(name) or not _rest.has(name) {
          change_of(name, before, now)
        } else {
          none
        }
    }

    if not now.items.has(item) { found[item] = :removed }
  }

  found
}

// The same rule as `watches`, for all of the runs at once.
pub spec fn Watched.covers(self, item: Name, change: Change) -> Bool {
  @covers_by_name(item, change)
    or (change != :edited and any pattern in @patterns { matches(pattern, :item(item)) })
}

fn Watched.covers_by_name(self, item: Name, change: Change) -> Bool {
  @reads.has(item)
    or @misses.has(item)
    or (change != :edited and (@listings.has(item.parent()) or @item_checks.has(item)))
}
