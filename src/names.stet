// The names of items and groups. A name is a relative path, such as "src/config.toml", and each of
// its parents is a group.

// A name has only one spelling. Otherwise a test that missed "./a" wouldn't notice a new "a".
pub type Name = distinct Text where is_canonical(it)

// The group that holds everything else.
pub const top: Name = "."

fn is_canonical(text: Str) -> Bool {
  text == "." or text.split('/').all(part => part != "" and part != "." and part != "..")
}

// Reads a name, dropping any "." parts and extra slashes. Returns none for an absolute path or one
// with "..", since only the caller can tell which other name it stands for.
pub fn Name.parse(text: Str) -> Name? {
  if Name.of(text) is some(name) { return name }
  if text.starts_with("/") { return none }

  parts = text.split('/').filter(part => part != "" and part != ".")
  if parts.is_empty() { top } else { Name.of(parts.join("/")) }
}

// The group that this name is directly in. For the top group, that's itself.
pub fn Name.parent(self) -> Name {
  (parent, rest) = Str(self).cut_last('/')
  if rest is none { top } else { Name(parent) }
}

// What a listing of the parent shows for an item of this name.
pub fn Name.as_item_member(self) -> Text { Str(self).cut_last('/').1 else Text(self) }

// What it shows for a group. The slash lets a test that walked a tree notice when an item is
// replaced by a group, which it would have gone into.
pub fn Name.as_group_member(self) -> Text { "{@as_item_member()}/" }
