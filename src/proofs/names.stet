// Which spellings are the same name.

part of names

// Two spellings of one path are never two names, so a miss can't overlook a new item. And two paths
// are never one name, so an item can't be taken for another.
pub proof fn same_parts_same_name(one: Str, other: Str) {
  claim if Name.parse(one) is some(first) and Name.parse(other) is some(second) {
    (first == second) == (real_parts(one) == real_parts(other))
  } by {
    if Name.parse(one) is some(first) and Name.parse(other) is some(second) {
      parts_spell_name(first)
      parts_spell_name(second)
    }
  }
}

proof fn parts_spell_name(name: Name) {
  spec text = Str(name)

  claim (name == top) == (real_parts(text).size == 0)
  claim name == top or real_parts(text).join("/") == text

  prove name == top or real_parts(text) == text.bytes.parts('/')
}

// Going by positions, as `is_canonical` does, finds the same faults as splitting.
proof fn bad_starts_are_bad_parts(text: Str) {
  claim (every at in 0..=text.size { not starts_bad_part(text, at) })
    == (every part in text.bytes.parts('/') { not is_bad_part(part) })
  decreases text.size

  (first, others) = text.cut('/')
  if others is some(rest) { bad_starts_are_bad_parts(rest) }
}

spec fn is_bad_part(part: [u8]) -> Bool { part == "" or part == "." or part == ".." }

proof fn splits_again(parts: [[u8]]) {
  require parts.size > 0, every part in parts { not part.has('/') }
  claim parts.join("/").parts('/') == parts
  decreases parts.size

  last = parts.size - 1
  if last > 0 { splits_again(parts[..last]) }
}
