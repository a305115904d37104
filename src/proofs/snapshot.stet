// Lemmas about snapshots.

part of snapshot

// Whatever exists is in groups that exist, all the way up.
pub proof fn has_groups_of(snapshot: Snapshot, name: Name) {
  claim every group: Name {
    if snapshot.has(name) and name.is_inside(group) { snapshot.groups.has(group) }
  }

  decreases name.distance_to_top()

  if name != top { has_groups_of(snapshot, name.parent()) }
}

// The step that `add` and `add_group` share: the one member that they add stands for something.
proof fn still_lists_only_what_exists(
  old_items: Map<Name, Fingerprint>,
  old_groups: Map<Name, Set<Text>>,
  items: Map<Name, Fingerprint>,
  groups: Map<Name, Set<Text>>,
  parent: Name,
  added: Text,
) {
  require lists_only_what_exists(old_items, old_groups)
  require every item, _ in old_items { items.has(item) }
  require every group, _ in old_groups { groups.has(group) }
  require adds_only(old_groups, groups, parent, added)
  require is_item(items, parent, added) or is_group(groups, parent, added)
  claim lists_only_what_exists(items, groups)
}

// A listing shows a name exactly when it exists.
pub proof fn listing_shows(snapshot: Snapshot, name: Name) {
  claim is_member(snapshot.groups, name.parent(), name.as_item_member()) == snapshot.items.has(name)
  claim is_member(snapshot.groups, name.parent(), name.as_group_member())
    == (name != top and snapshot.groups.has(name))

  members_differ(name)
}

// Saving leaves out the members and most of the groups, and reading works them all out again.
pub proof fn restores(original: Snapshot, saved: SavedSnapshot, restored: Snapshot) {
  require is_saved_form(saved, original), is_restored(restored, saved)
  claim restored == original

  spec longest = original.groups.keys().sum(group => group.distance_to_top())
  prove every group, _ in original.groups { restored.groups.has(group) } by {
    leads_to_something_saved(original, saved, group, longest)
  }

  prove every group, _ in restored.groups { original.groups.has(group) } by {
    needed_group_exists(original, saved, group)
  }

  same_names_same_members(original, restored)
}

proof fn needed_group_exists(snapshot: Snapshot, saved: SavedSnapshot, group: Name) {
  require is_saved_form(saved, snapshot), is_needed(group, saved.items, saved.empty_groups)
  claim snapshot.groups.has(group)

  prove every name: Name {
    if snapshot.has(name) and name.is_inside(group) { snapshot.groups.has(group) }
  } by {
    has_groups_of(snapshot, name)
  }
}

// Going down from any group ends at an item or an empty group, since the names keep getting longer.
proof fn leads_to_something_saved(
  snapshot: Snapshot,
  saved: SavedSnapshot,
  group: Name,
  longest: Int,
) {
  require is_saved_form(saved, snapshot), snapshot.groups.has(group)
  require every other, _ in snapshot.groups { other.distance_to_top() <= longest }
  claim is_needed(group, saved.items, saved.empty_groups)
  decreases longest - group.distance_to_top()

  prove every inner, _ in snapshot.groups {
    if inner != top and inner.parent() == group {
      is_needed(group, saved.items, saved.empty_groups)
    }
  } by {
    leads_to_something_saved(snapshot, saved, inner, longest)
    prove inner.is_inside(group)
  }

  prove every _member in snapshot.groups[group] {
    is_needed(group, saved.items, saved.empty_groups)
  }
}

proof fn same_names_same_members(one: Snapshot, other: Snapshot) {
  require every item: Name { one.items.get(item) == other.items.get(item) }
  require every group: Name { one.groups.has(group) == other.groups.has(group) }
  claim one == other

  prove only_grew(one.groups, other.groups)
  prove only_grew(other.groups, one.groups)
}
