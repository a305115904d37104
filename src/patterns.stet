// Patterns such as "fixtures/**/*.json", and the items and groups that they match.

import ./names { Entry, Name, top }

// Like a name, a pattern has only one spelling. It ends with a slash if it only matches groups.
pub type Pattern = distinct Text where is_pattern(it)

// Other tools give these a meaning, so taking them literally would overlook what a test would find.
const foreign_syntax = ascii_set("[\{\\")

fn is_pattern(text: Str) -> Bool {
  stem = text.trim_suffix("/")
  Name.of(stem) is some(name)
    and name != top
    and stem.find_in(foreign_syntax) is none
    and stem.split('/').all(part => part == "**" or not part.contains("**"))
}

pub fn Pattern.parse(text: Str) -> Pattern? { Pattern.of("{try Entry.parse(text)}") }

// The rule for what a pattern matches. The matcher below is proved to follow it.
pub spec fn matches(pattern: Pattern, entry: Entry) -> Bool {
  opaque
  entry.name() != top
    and (entry is :group(_) or not Str(pattern).ends_with("/"))
    and fits(with_last_slash(pattern), Str(entry.name()) + "/")
}

spec fn with_last_slash(pattern: Pattern) -> [u8] { Str(pattern).trim_suffix("/") + "/" }

// Here every part of the pattern and of the path ends with a slash, so that the last part needs no
// rule of its own.
spec fn fits(pattern: [u8], path: [u8]) -> Bool {
  decreases pattern.size + path.size

  if pattern.size == 0 { return path.size == 0 }
  if pattern.starts_with("**/") {
    return fits(pattern[3..], path)
      or (path.find('/') is some(at) and fits(pattern, path[at + 1..]))
  }

  match pattern[0] {
    '*' => fits(pattern[1..], path) or (starts_in_part(path) and fits(pattern, path[1..]))
    '?' => starts_in_part(path)
      and path.decode_char(0) is some((_, size))
      and fits(pattern[1..], path[size..])
    else => path.first() == pattern[0] and fits(pattern[1..], path[1..])
  }
}

spec fn starts_in_part(path: [u8]) -> Bool { path.size > 0 and path[0] != '/' }

type Piece = literal(List<u8>) | any_char | any_chars | any_parts

// A pattern that has been cut into pieces, once for all of the names that it's tried on.
pub type Matcher { pub readonly pattern: Pattern, pieces: List<Piece> }

pub fn Matcher.new(pattern: Pattern) -> Matcher {
  Matcher { pattern, pieces: cut_into_pieces("{Str(pattern).trim_suffix("/")}/") }
}

const wildcards = ascii_set("*?")

fn cut_into_pieces(pattern: [u8]) -> List<Piece> {
  var pieces = List<Piece>(), rest = pattern
  while not rest.is_empty() {
    if rest.starts_with("**/") {
      rest = rest[3..]

      // Several in a row mean the same as one.
      if not rest.starts_with("**/") { pieces.push(:any_parts) }
    } else if rest[0] is '*' | '?' {
      pieces.push(if rest[0] == '*' { :any_chars } else { :any_char })
      rest = rest[1..]
    } else {
      size = rest.find_in(wildcards) else rest.size
      pieces.push(:literal(copy rest[..size]))
      rest = rest[size..]
    }
  }

  pieces
}

pub fn Matcher.accepts(self, entry: Entry) -> Bool {
  claim result == matches(@pattern, entry)

  entry.name() != top
    and (entry is :group(_) or not Str(@pattern).ends_with("/"))
    and pieces_fit(@pieces, entry.path())
}

// The runs of plain text in the pattern. The path of each entry that it matches has them all.
pub fn Matcher.clues(self) -> List<List<u8>> {
  @pieces.filter_map(piece => if piece is :literal(text) { text } else { none })
}

// This never backtracks, so no pattern can make it hang. It takes the pieces from the last to the
// first, and keeps each position from which those so far fit the rest of the path.
fn pieces_fit(pieces: [Piece], path: [u8]) -> Bool {
  var fits_from = List.filled(path.size + 1, false)
  fits_from[path.size] = true
  for piece in reverse pieces {
    match piece {
      :literal(text) => put_literal_first(edit fits_from, text, path)
      :any_char => put_char_first(edit fits_from, path)
      :any_chars => put_chars_first(edit fits_from, path)
      :any_parts => put_parts_first(edit fits_from, path)
    }

    // So a huge pattern costs no more than one that's a few times as long as the path.
    if not fits_from.has(true) { return false }
  }

  fits_from[0]
}

fn put_literal_first(edit fits_from: [Bool], text: [u8], path: [u8]) {
  proved require fits_from.size == path.size + 1

  for at in 0..fits_from.size {
    fits_from[at] =
      text.size <= path.size - at and fits_from[at + text.size] and path[at..].starts_with(text)
  }
}

fn put_char_first(edit fits_from: [Bool], path: [u8]) {
  proved require fits_from.size == path.size + 1

  for at in 0..fits_from.size {
    fits_from[at] =
      path[at..].decode_char(0) is some((_, size)) and path[at] != '/' and fits_from[at + size]
  }
}

fn put_chars_first(edit fits_from: [Bool], path: [u8]) {
  proved require fits_from.size == path.size + 1

  for at in reverse 0..path.size {
    if path[at] != '/' and fits_from[at + 1] { fits_from[at] = true }
  }
}

fn put_parts_first(edit fits_from: [Bool], path: [u8]) {
  proved require fits_from.size == path.size + 1

  var fits_from_next_part = false
  for at in reverse 0..path.size {
    if path[at] == '/' { fits_from_next_part = fits_from[at + 1] }
    if fits_from_next_part { fits_from[at] = true }
  }
}
