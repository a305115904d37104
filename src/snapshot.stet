// What exists at one moment: every item with its fingerprint, and the groups that hold them.

part proofs/snapshot

import json { Json }
import ./names { Entry, Name, bad_name_message, members_differ, top }

// Any text that changes whenever the item does, such as a hash of its contents.
pub type Fingerprint = Text

pub type Snapshot {
  pub readonly items: Map<Name, Fingerprint>,
  // Each group's direct members. Those that are groups themselves end with a slash.
  pub readonly groups: Map<Name, Set<Text>>,
}
  claim @groups.has(top) and not @items.has(top)

  // A listing leaves nothing out.
  claim every item, _ in @items { is_member(@groups, item.parent(), item.as_item_member()) }
  claim lists_every_group(@groups)

  // And it has nothing extra.
  claim lists_only_what_exists(@items, @groups)

  claim every pub method { loses_nothing(old self, self) }

pub type SnapshotError = bad_name(Text) | two_fingerprints(Name)

pub SnapshotError is Shown {
  fn text(self) -> Text {
    match self {
      :bad_name(name) => bad_name_message(name)
      :two_fingerprints(name) => "{name} was given two different fingerprints"
    }
  }
}

pub fn Snapshot.new() -> Snapshot {
  claim result.items.is_empty() and result.groups.size == 1

  Snapshot { items: Map(), groups: Map.of_pairs([(top, Set<Text>())]) }
}

// Adds an item, and the groups that it's in. A failure changes nothing.
pub fn Snapshot.add(edit self, name: Str, fingerprint: Str) fails SnapshotError {
  claim succeeds
    == (Name.parse(name) is some(item)
      and item != top
      and (not (old @items).has(item) or (old @items).get(item) == fingerprint))
  claim if fails { identical(self, old self) }
  claim if succeeds {
    every item: Name {
      if Name.parse(name) == item {
        @items.get(item) == fingerprint
      } else {
        @items.get(item) == (old @items).get(item)
      }
    }
  }

  claim if succeeds and Name.parse(name) is some(item) {
    every group: Name {
      @groups.has(group) == ((old @groups).has(group) or item.is_inside(group))
    }
  }

  item = Name.parse_below_top(name) else fail :bad_name(name)
  if @items.get(item) is some(known) and known != fingerprint { fail :two_fingerprints(item) }

  @items[item] = fingerprint
  add_member(edit @groups, item.parent(), item.as_item_member())
  proof still_lists_only_what_exists(
    old @items,
    old @groups,
    @items,
    @groups,
    item.parent(),
    item.as_item_member(),
  )
  proof has_groups_of(self, item)
}

// Adds a group. Only an empty one needs this, since `add` creates the others.
pub fn Snapshot.add_group(edit self, name: Str) fails SnapshotError {
  claim succeeds == (Name.parse(name) is not none)
  claim if fails { identical(self, old self) }
  claim identical(@items, old @items)
  claim if Name.parse(name) is some(added) {
    every group: Name {
      @groups.has(group) == ((old @groups).has(group) or group == added or added.is_inside(group))
    }
  }

  group = Name.parse(name) else fail :bad_name(name)
  proof has_groups_of(self, group)
  if @groups.has(group) { return }

  @groups[group] = Set()
  add_member(edit @groups, group.parent(), group.as_group_member())
  proof still_lists_only_what_exists(
    @items,
    old @groups,
    @items,
    @groups,
    group.parent(),
    group.as_group_member(),
  )
  proof has_groups_of(self, group)
}

// Whether a lookup of this name would find something. A group counts, as a folder can shadow a
// file.
pub fn Snapshot.has(self, name: Name) -> Bool { @items.has(name) or @groups.has(name) }

// Every item and group.
pub fn Snapshot.entries(self) -> List<Entry> {
  claim every entry: Entry { result.has(entry) == @has_entry(entry) }

  @items.map((name, _) => Entry.item(name)) + @groups.map((name, _) => Entry.group(name))
}

pub spec fn Snapshot.entry_list(self) -> [Entry] {
  @items.keys().map(name => Entry.item(name)) + @groups.keys().map(name => Entry.group(name))
}

pub spec fn Snapshot.has_entry(self, entry: Entry) -> Bool {
  match entry {
    :item(name) => @items.has(name)
    :group(name) => @groups.has(name)
  }
}

// Members aren't saved but worked out again, so they can't disagree with the items.
pub data SavedSnapshot is Json { items: Map<Name, Fingerprint>, empty_groups: List<Name> }

pub Snapshot is StandIn {
  fn stand_in(self) -> SavedSnapshot {
    claim is_saved_form(result, self)

    empty_groups =
      @groups.filter_map((name, members) => if members.is_empty() { name } else { none })
    SavedSnapshot { items: copy @items, empty_groups }
  }

  rejection = "can't have an item named \".\""

  fn from_stand_in(take saved: SavedSnapshot) -> Snapshot? {
    claim (result is none) == (old saved).items.has(top)
    claim if result is some(restored) { is_restored(restored, old saved) }

    var snapshot = Snapshot()
    for item, fingerprint in saved.items {
      invariant every name: Name {
        snapshot.items.get(name) == if _rest.has(name) { none } else { saved.items.get(name) }
      }

      invariant every group: Name {
        snapshot.groups.has(group) == is_needed(group, snapshot.items, [])
      }

      snapshot.add(Str(item), fingerprint) catch _ { return none }
    }

    for at, group in saved.empty_groups {
      invariant every name: Name { snapshot.items.get(name) == saved.items.get(name) }
      invariant every name: Name {
        snapshot.groups.has(name) == is_needed(name, saved.items, saved.empty_groups[..at])
      }

      snapshot.add_group(Str(group)) catch _ { return none }
    }

    snapshot
  }
}

pub spec fn is_saved_form(saved: SavedSnapshot, snapshot: Snapshot) -> Bool {
  (every item: Name { saved.items.get(item) == snapshot.items.get(item) }) and every group: Name {
    saved.empty_groups.has(group)
      == (snapshot.groups.get(group) is some(members) and members.size == 0)
  }
}

pub spec fn is_restored(snapshot: Snapshot, saved: SavedSnapshot) -> Bool {
  (every item: Name { snapshot.items.get(item) == saved.items.get(item) }) and every group: Name {
    snapshot.groups.has(group) == is_needed(group, saved.items, saved.empty_groups)
  }
}

// Whether a group has to exist, given that these items and groups do.
spec fn is_needed(group: Name, items: Map<Name, Fingerprint>, groups: [Name]) -> Bool {
  group == top
    or (any item, _ in items { item.is_inside(group) })
    or any other in groups { other == group or other.is_inside(group) }
}

// Adds a member to a group. If the group is new, it's added to its own parent, and so on upward.
fn add_member(edit groups: Map<Name, Set<Text>>, parent: Name, take first_member: Text) {
  proved require groups.has(top)

  claim terminates
  claim is_member(groups, parent, old first_member)
  claim if lacks_only(old groups, parent, old first_member) { lists_every_group(groups) }
  claim only_grew(old groups, groups)
  claim adds_only(old groups, groups, parent, old first_member)
  claim every name: Name {
    if groups.has(name) {
      (old groups).has(name) or name == parent or parent.is_inside(name)
    }
  }

  var group = copy parent, member = first_member
  while not groups.has(group) {
    decreases group.distance_to_top()
    invariant groups.has(top)
    invariant only_grew(old groups, groups)
    invariant adds_only(old groups, groups, parent, old first_member)
    invariant (group == parent and member == old first_member) or is_group(groups, group, member)
    invariant group == parent or parent.is_inside(group)
    invariant every name: Name {
      if groups.has(name) {
        (old groups).has(name) or name == parent or parent.is_inside(name)
      }
    }

    invariant (group == parent and member == old first_member)
      or is_member(groups, parent, old first_member)
    invariant if lacks_only(old groups, parent, old first_member) {
      lacks_only(groups, group, member)
    }

    groups[group] = Set.of([member])
    member = group.as_group_member()
    group = group.parent()
  }

  groups[group].add(member)
}

spec fn is_member(groups: Map<Name, Set<Text>>, group: Name, member: Text) -> Bool {
  groups.get(group) is some(members) and members.has(member)
}

spec fn lists_only_what_exists(
  items: Map<Name, Fingerprint>,
  groups: Map<Name, Set<Text>>,
) -> Bool {
  opaque
  every group, members in groups {
    every member in members {
      is_item(items, group, member) or is_group(groups, group, member)
    }
  }
}

// Whether a member of a listing stands for one of these items.
spec fn is_item(items: Map<Name, Fingerprint>, group: Name, member: Text) -> Bool {
  any item, _ in items { item.parent() == group and item.as_item_member() == member }
}

spec fn is_group(groups: Map<Name, Set<Text>>, parent: Name, member: Text) -> Bool {
  any group, _ in groups {
    group != top and group.parent() == parent and group.as_group_member() == member
  }
}

// Apart from one, each new member stands for a group.
spec fn adds_only(
  earlier: Map<Name, Set<Text>>,
  later: Map<Name, Set<Text>>,
  parent: Name,
  added: Text,
) -> Bool {
  every group, members in later {
    every member in members {
      is_member(earlier, group, member)
        or (group == parent and member == added)
        or is_group(later, group, member)
    }
  }
}

spec fn lists_every_group(groups: Map<Name, Set<Text>>) -> Bool {
  every group, _ in groups {
    group == top or is_member(groups, group.parent(), group.as_group_member())
  }
}

// Every group is listed in its parent, except perhaps the one that's about to be.
spec fn lacks_only(groups: Map<Name, Set<Text>>, parent: Name, member: Text) -> Bool {
  every group, _ in groups {
    group == top
      or is_member(groups, group.parent(), group.as_group_member())
      or (group.parent() == parent and group.as_group_member() == member)
  }
}

spec fn only_grew(earlier: Map<Name, Set<Text>>, later: Map<Name, Set<Text>>) -> Bool {
  every group, members in earlier {
    later.has(group) and every member in members { is_member(later, group, member) }
  }
}

pub spec fn loses_nothing(earlier: Snapshot, later: Snapshot) -> Bool {
  (every item, fingerprint in earlier.items { later.items.get(item) == fingerprint })
    and every group, _ in earlier.groups { later.groups.has(group) }
}
