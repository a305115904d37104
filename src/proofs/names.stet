// Which spellings are the same name.

part of names

// Two spellings of one path are never two names, so a miss can't overlook a new item. And two paths
// are never one name, so an item can't be taken for another.
pub proof fn same_steps_same_name(one: Str, other: Str) {
  claim if Name.parse(one) is some(first) and Name.parse(other) is some(second) {
    (first == second) == (steps(one) == steps(other))
  } by {
    if Name.parse(one) is some(first) and Name.parse(other) is some(second) {
      steps_spell_name(first)
      steps_spell_name(second)
    }
  }
}

proof fn steps_spell_name(name: Name) {
  spec text = Str(name)

  claim (name == top) == (steps(text).size == 0)
  claim name == top or steps(text).join("/") == text

  bad_starts_are_bad_parts(text)
  parts_rejoin(text, text.bytes.parts('/'), "/")
  prove name == top or steps(text) == text.bytes.parts('/')
}

// Going by positions, as `is_canonical` does, finds the same faults as splitting.
proof fn bad_starts_are_bad_parts(text: Str) {
  claim (every at in 0..=text.size { not starts_bad_part(text, at) })
    == (every part in text.bytes.parts('/') { not is_bad_part(part) })
  decreases text.size

  (first, others) = text.cut('/')
  prove starts_bad_part(text, 0) == is_bad_part(first)
  prove every at in 1..=first.size { not starts_bad_part(text, at) }
  if others is some(rest) {
    start = first.size + 1
    bad_starts_are_bad_parts(rest)
    parts_join(first, '/', rest)
    prove text.bytes.parts('/') == [first.bytes] + rest.bytes.parts('/')
    prove every at in 0..=rest.size {
      starts_bad_part(rest, at) == starts_bad_part(text, start + at)
    }

    prove every at in start..=text.size {
      starts_bad_part(text, at) == starts_bad_part(rest, at - start)
    }
  } else {
    parts_one(text, '/')
  }
}

spec fn is_bad_part(part: [u8]) -> Bool { part == "" or part == "." or part == ".." }

proof fn splits_again(parts: [[u8]]) {
  require parts.size > 0, every part in parts { not part.has('/') }
  claim parts.join("/").parts('/') == parts
  decreases parts.size

  last = parts.size - 1
  if last > 0 {
    splits_again(parts[..last])
    parts_join(parts[..last].join("/"), '/', parts[last])
  } else {
    parts_one(parts[0], '/')
  }
}
