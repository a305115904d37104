// Lemmas about snapshots.

part of snapshot

// Whatever exists is in groups that exist, all the way up.
pub proof fn has_groups_of(snapshot: Snapshot, name: Name) {
  claim every group: Name {
    if snapshot.has(name) and name.is_inside(group) { snapshot.groups.has(group) }
  }

  decreases name.distance_to_top()

  if name != top { has_groups_of(snapshot, name.parent()) }
}

// The step that `add` and `add_group` share: the one member that they add stands for something.
proof fn still_lists_only_what_exists(
  old_items: Map<Name, Fingerprint>,
  old_groups: Map<Name, Set<Text>>,
  items: Map<Name, Fingerprint>,
  groups: Map<Name, Set<Text>>,
  parent: Name,
  added: Text,
) {
  require lists_only_what_exists(old_items, old_groups)
  require every item, _ in old_items { items.has(item) }
  require every group, _ in old_groups { groups.has(group) }
  require adds_only(old_groups, groups, parent, added)
  require is_item(items, parent, added) or is_group(groups, parent, added)
  claim lists_only_what_exists(items, groups)
}
