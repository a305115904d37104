// What exists at one moment: every item with its fingerprint, and the groups that hold them.

import json { Json }
import ./names { Name, top }

// Any text that changes whenever the item does, such as a hash of its contents.
pub type Fingerprint = Text

pub type Snapshot {
  pub readonly items: Map<Name, Fingerprint>,
  // Each group's direct members. Those that are groups themselves end with a slash.
  pub readonly groups: Map<Name, Set<Text>>,
}

pub type SnapshotError = bad_name(Text) | two_fingerprints(Name)

pub SnapshotError is Shown {
  fn text(self) -> Text {
    match self {
      :bad_name(name) => "\"{name}\" isn't a relative path below the top group, without \"..\""
      :two_fingerprints(name) => "{name} was given two different fingerprints"
    }
  }
}

pub fn Snapshot.new() -> Snapshot {
  Snapshot { items: Map(), groups: Map.of_pairs([(top, Set<Text>())]) }
}

// Adds an item, and the groups that it's in. A failure changes nothing.
pub fn Snapshot.add(edit self, name: Str, fingerprint: Str) fails SnapshotError {
  item = Name.parse(name) else fail :bad_name(name)
  if item == top { fail :bad_name(name) }
  if @items.get(item) is some(known) and known != fingerprint { fail :two_fingerprints(item) }

  @items[item] = fingerprint
  add_member(edit @groups, item.parent(), item.as_item_member())
}

// Adds a group. Only an empty one needs this, since `add` creates the others.
pub fn Snapshot.add_group(edit self, name: Str) fails SnapshotError {
  group = Name.parse(name) else fail :bad_name(name)
  if @groups.has(group) { return }

  @groups[group] = Set()
  add_member(edit @groups, group.parent(), group.as_group_member())
}

// Whether a lookup of this name would find something. A group counts, as a folder can shadow a
// file.
pub fn Snapshot.has(self, name: Name) -> Bool { @items.has(name) or @groups.has(name) }

// Members aren't saved but worked out again, so they can't disagree with the items.
pub data SavedSnapshot is Json { items: Map<Name, Fingerprint>, empty_groups: List<Name> }

pub Snapshot is StandIn {
  fn stand_in(self) -> SavedSnapshot {
    empty_groups =
      @groups.filter_map((name, members) => if members.is_empty() { name } else { none })
    SavedSnapshot { items: @items, empty_groups }
  }

  rejection = "can't have an item named \".\""

  fn from_stand_in(take saved: SavedSnapshot) -> Snapshot? {
    var snapshot = Snapshot()
    for item, fingerprint in saved.items {
      snapshot.add(Str(item), fingerprint) catch _ { return none }
    }

    for group in saved.empty_groups {
      snapshot.add_group(Str(group)) catch _ { return none }
    }

    snapshot
  }
}

// Adds a member to a group. If the group is new, it's added to its own parent, and so on upward.
fn add_member(edit groups: Map<Name, Set<Text>>, parent: Name, take first_member: Text) {
  var group = copy parent, member = first_member
  while not groups.has(group) {
    groups[group] = Set.of([member])
    member = group.as_group_member()
    group = group.parent()
  }

  groups[group].add(member)
}
