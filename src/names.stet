// The names of items and groups. A name is a relative path, such as "src/config.toml", and each of
// its parents is a group.

part proofs/names

import json { Json }

// A name has only one spelling. Otherwise a test that missed "./a" wouldn't notice a new "a".
pub type Name = distinct Text where is_canonical(it)

// The group that holds everything else.
pub const top: Name = "."

// This goes by positions, and not by splitting, so that a name's parent is provably a name too.
fn is_canonical(text: Str) -> Bool {
  text == "." or every at in 0..=text.size { not starts_bad_part(text, at) }
}

// Whether a part that's empty, "." or ".." starts at this position.
fn starts_bad_part(text: Str, at: Size) -> Bool {
  is_edge(text, at - 1)
    and (is_edge(text, at)
      or (text.get(at) == '.'
        and (is_edge(text, at + 1) or (text.get(at + 1) == '.' and is_edge(text, at + 2)))))
}

fn is_edge(text: Str, at: Int) -> Bool { text.get(at) is none | some('/') }

// Reads a name, dropping any "." parts and extra slashes. Returns none for an absolute path or one
// with "..", since only the caller can tell which other name it stands for.
pub fn Name.parse(text: Str) -> Name? { spelled_name(text) }

// This is kept apart from `Name.parse`, and must have no other caller. In a program that imports
// the package, Stet can't prove a function that both calls this directly and names it in a claim.
fn spelled_name(text: Str) -> Name? {
  claim (result is none) == (text.starts_with("/") or text.bytes.parts('/').has(".."))
  claim if result is some(name) { real_parts(Str(name)) == real_parts(text) }

  // A name that's written out reads back.
  claim every name: Name {
    if text == Str(name) { result == name }
  }

  proof bad_starts_are_bad_parts(text)
  if Name.of(text) is some(name) { return name }
  if text.starts_with("/") { return none }

  parts = text.split('/').filter(part => part != "" and part != ".")
  if parts.is_empty() { return top }

  spelling = parts.join("/")
  prove parts == real_parts(text)
  proof splits_again(real_parts(text))
  proof bad_starts_are_bad_parts(spelling)
  Name.of(spelling)
}

// The parts of a path that lead somewhere.
spec fn real_parts(text: [u8]) -> [[u8]] {
  text.parts('/').filter(part => part != "" and part != ".")
}

// Reads a name that could be an item's, or be missing. The top group's can't.
pub fn Name.parse_below_top(text: Str) -> Name? {
  claim result == if Name.parse(text) == top { none } else { Name.parse(text) }

  name = try Name.parse(text)
  if name == top { none } else { name }
}

// Says what's wrong with a text that `Name.parse` or `Name.parse_below_top` refused.
pub fn bad_name_message(text: Str) -> Text {
  "\"{text}\" isn't a relative path below the top group, without \"..\""
}

// The group that this name is directly in. For the top group, that's itself.
pub fn Name.parent(self) -> Name {
  claim never panics
  claim self == top or result.distance_to_top() < @distance_to_top()
  claim if Str(self).has('/') {
    Str(self) == Str(result) + "/" + @as_item_member()
  } else {
    result == top
  }

  (parent, rest) = Str(self).cut_last('/')

  // The check that this is a name stays in the code, but the claim above shows that it can't fail.
  // allow(slow-guard): it's one pass over a single name.
  if rest is none { top } else { Name(parent) }
}

// A measure that falls with each step up, which shows that a walk through a name's parents ends.
pub spec fn Name.distance_to_top(self) -> Int {
  if self == top { 0 } else { Str(self).size + 1 }
}

// Whether this name is in the group, directly or further down.
pub spec fn Name.is_inside(self, group: Name) -> Bool {
  opaque
  self != top and (group == top or Str(self).starts_with(Str(group) + "/"))
}

// Going up through a name's parents visits exactly the groups that it's inside.
pub proof fn inside_parent(name: Name, group: Name) {
  about name.is_inside(group), name.parent()
  claim name.is_inside(group)
    == (name != top and (name.parent() == group or name.parent().is_inside(group)))
}

pub proof fn inside_inside(name: Name, inner: Name, outer: Name) {
  about name.is_inside(inner), inner.is_inside(outer)
  claim if name.is_inside(inner) and inner.is_inside(outer) { name.is_inside(outer) }
}

// What a listing of the parent shows for an item of this name.
pub fn Name.as_item_member(self) -> Text {
  claim not result.has('/') and Str(self).ends_with(result)
  claim Str(self).has('/') or result == Str(self)

  Str(self).cut_last('/').1 else Text(self)
}

// What it shows for a group. The slash lets a test that walked a tree notice when an item is
// replaced by a group, which it would have gone into.
pub fn Name.as_group_member(self) -> Text {
  claim result == @as_item_member() + "/"

  "{@as_item_member()}/"
}

// Whether a listing could show this text, for an item or for a group.
pub fn could_be_member(text: Str) -> Bool {
  part = text.strip_suffix("/") else text
  not part.has('/') and part != "" and part != "." and part != ".."
}

// So a true listing is never refused.
pub proof fn real_members_pass(name: Name) {
  require name != top
  claim could_be_member(name.as_item_member()) and could_be_member(name.as_group_member())
}

// No two things look alike in a listing.
pub proof fn members_differ(name: Name) {
  claim every other: Name {
    name.as_item_member() != other.as_group_member()
      and name.as_group_member() != other.as_item_member()
  }

  claim every other: Name {
    if other != name and other.parent() == name.parent() {
      other.as_item_member() != name.as_item_member()
        and other.as_group_member() != name.as_group_member()
    }
  }
}

// An item or a group, as a search by pattern finds it.
pub type Entry = item(Name) | group(Name)

pub Entry is Json

pub Entry is Shown {
  fn text(self) -> Text {
    match self {
      :item(name) => "{name}"
      :group(name) => "{name}/"
    }
  }
}

// Reads a name below the top group, which is a group's if it ends with a slash.
pub fn Entry.parse(text: Str) -> Entry? {
  claim (result is none) == (Name.parse_below_top(text) is none)
  claim if result is some(entry) {
    Name.parse_below_top(text) == entry.name() and (entry is :group(_)) == text.ends_with("/")
  }

  name = try Name.parse_below_top(text)
  if text.ends_with("/") { :group(name) } else { :item(name) }
}

pub fn Entry.name(self) -> read Name {
  match self {
    :item(name) | :group(name) => name
  }
}

// Its name with a slash after every part, which is the form that patterns are matched against.
pub fn Entry.path(self) -> Text {
  claim result == Str(@name()) + "/"

  "{@name()}/"
}
