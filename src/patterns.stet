// Patterns such as "fixtures/**/*.json", and the items and groups that they match.

part proofs/patterns

import ./names { Entry, Name, top }

// Like a name, a pattern has only one spelling. It ends with a slash if it only matches groups.
pub type Pattern = distinct Text where is_pattern(it)

// Other tools give these a meaning, so taking them literally would overlook what a test would find.
const foreign_syntax = ascii_set("[\{\\")
const extended_globs: List<Text> = ["@(", "+(", "!(", "?(", "*("]

fn is_pattern(text: Str) -> Bool {
  stem = text.trim_suffix("/")
  Name.of(stem) is some(name)
    and name != top
    and stem.find_in(foreign_syntax) is none
    and not extended_globs.any(opening => stem.contains(opening))
    and stem.split('/').all(part => part == "**" or not part.contains("**"))
}

pub fn Pattern.parse(text: Str) -> Pattern? {
  // It's spelled like a name, and keeps a slash at its end.
  claim if result is some(pattern) {
    Name.parse_below_top(text) is some(name)
      and Str(pattern) == if text.ends_with("/") { Str(name) + "/" } else { Str(name) }
  }

  Pattern.of("{try Entry.parse(text)}")
}

// The rule for what a pattern matches. The matcher below is proved to follow it.
pub spec fn matches(pattern: Pattern, entry: Entry) -> Bool {
  opaque
  entry.name() != top
    and (entry is :group(_) or not Str(pattern).ends_with("/"))
    and fits(with_last_slash(pattern), Str(entry.name()) + "/")
}

spec fn with_last_slash(pattern: Pattern) -> [u8] { Str(pattern).trim_suffix("/") + "/" }

// Here every part of the pattern and of the path ends with a slash, so that the last part needs no
// rule of its own.
spec fn fits(pattern: [u8], path: [u8]) -> Bool {
  decreases pattern.size + path.size

  if pattern.size == 0 { return path.size == 0 }
  if pattern.starts_with("**/") {
    return fits(pattern[3..], path)
      or (path.find('/') is some(at) and fits(pattern, path[at + 1..]))
  }

  match pattern[0] {
    '*' => fits(pattern[1..], path) or (starts_in_part(path) and fits(pattern, path[1..]))
    '?' => starts_in_part(path)
      and utf8_whole(path, 0)
      and fits(pattern[1..], path[utf8_width(path[0])..])
    else => path.first() == pattern[0] and fits(pattern[1..], path[1..])
  }
}

spec fn starts_in_part(path: [u8]) -> Bool { path.size > 0 and path[0] != '/' }

// Whether the entry's path has this run of text in it.
pub spec fn has_clue(entry: Entry, clue: [u8]) -> Bool {
  spec path = Str(entry.name()) + "/"
  any at in 0..path.size { path[at..].starts_with(clue) }
}

// What one piece of a pattern stands for.
pub type Step = literal(List<u8>) | any_char | any_chars | any_parts

// Whether a step could stand for the text between two positions in a path.
pub spec fn spans(step: Step, path: [u8], from: Int, to: Int) -> Bool {
  0 <= from <= to <= path.size and match step {
    :literal(clue) => clue.size > 0 and path[from..].starts_with(clue) and to == from + clue.size
    :any_char => starts_in_part(path[from..])
      and utf8_whole(path[from..], 0)
      and to == from + utf8_width(path[from])
    :any_chars => every at in from..to { path[at] != '/' }
    :any_parts => to == from or path[to - 1] == '/'
  }
}

// Whether the steps that are left could stand for the rest of the path.
pub spec fn leads_to_end(steps: [Step], done: Int, path: [u8], from: Int) -> Bool {
  decreases max(steps.size - done, 0)

  if not (0 <= done < steps.size) { return from == path.size }
  any to in 0..=path.size {
    spans(steps[done], path, from, to) and leads_to_end(steps, done + 1, path, to)
  }
}

type Kind = literal | any_char | any_chars | any_parts

// A wildcard, or a run of plain text, and where it is in its pattern.
type Piece { kind: Kind, from: Size, to: Size }

// A pattern that has been cut into pieces, once for all of the names that it's tried on.
pub type Matcher { pub readonly pattern: Pattern, text: List<u8>, pieces: List<Piece> }
  claim @text == with_last_slash(@pattern) and are_pieces(@pieces, @text, @text.size)

pub fn Matcher.new(pattern: Pattern) -> Matcher {
  claim result.pattern == pattern

  text = concat([Str(pattern).trim_suffix("/"), "/"])
  var pieces = List<Piece>(), done: Size = 0
  while done < text.size {
    decreases text.size - done

    piece = piece_at(text, done)
    pieces.push(piece)
    done = piece.to
  }

  Matcher { pattern, text, pieces }
}

fn piece_at(text: [u8], from: Size) -> Piece {
  proved require from < text.size
  claim result.from == from and is_piece(result, text)

  // Several double stars in a row make one piece.
  var to = from
  while text[to..].starts_with("**/") {
    decreases text.size - to

    to += 3
  }

  if to > from { return Piece { kind: :any_parts, from, to } }
  if text[from] == '*' { return Piece { kind: :any_chars, from, to: from + 1 } }
  if text[from] == '?' { return Piece { kind: :any_char, from, to: from + 1 } }

  while to < text.size and text[to] is not '*' | '?' { to += 1 }

  Piece { kind: :literal, from, to }
}

pub fn Matcher.accepts(self, entry: Entry) -> Bool {
  claim result == matches(@pattern, entry)

  entry.name() != top
    and (entry is :group(_) or not Str(@pattern).ends_with("/"))
    and @fits_path(entry.path())
}

// The runs of plain text in the pattern. The path of each entry that it matches has them all.
pub fn Matcher.clues(self) -> List<List<u8>> {
  claim every clue in result {
    clue.size > 0 and every entry: Entry {
      if matches(@pattern, entry) { has_clue(entry, clue) }
    }
  }

  var clues = List<List<u8>>()
  for number, piece in @pieces {
    if piece.kind == :literal {
      proof literal_is_clue(self, number)
      clues.push(copy @text[piece.from..piece.to])
    }
  }

  clues
}

// Every path that the pattern matches can be followed to its end by these steps.
pub fn Matcher.steps(self) -> List<Step> {
  claim every entry: Entry {
    if matches(@pattern, entry) { leads_to_end(result, 0, Str(entry.name()) + "/", 0) }
  } by {
    if matches(@pattern, entry) {
      steps_lead_to_end(self, result, 0, Str(entry.name()) + "/", 0)
    }
  }

  var steps = List<Step>()
  for piece in @pieces {
    steps.push(match piece.kind {
      :literal => :literal(copy @text[piece.from..piece.to])
      :any_char => :any_char
      :any_chars => :any_chars
      :any_parts => :any_parts
    })
  }

  steps
}

// This never backtracks, so no pattern can make it hang. It takes the pieces from the last to the
// first, and keeps each position from which those so far fit the rest of the path.
fn Matcher.fits_path(self, path: [u8]) -> Bool {
  claim result == fits(@text, path)

  var fits_from = List.filled(path.size + 1, false)
  fits_from[path.size] = true
  for number, piece in reverse @pieces {
    invariant tracks(fits_from, 0, fits_from.size, @text, size_of(@pieces, number), path)

    put_first(piece, @text, path, edit fits_from)

    // So a huge pattern costs no more than one that's a few times as long as the path.
    if not fits_from.has(true) {
      proof rest_fits_an_end(self, number, path)
      return false
    }
  }

  fits_from[0]
}

// Given where the text after a piece fits the path, works out where the text from that piece does.
fn put_first(piece: Piece, text: [u8], path: [u8], edit fits_from: [Bool]) {
  proved require is_piece(piece, text) and fits_from.size == path.size + 1
  proved require tracks(fits_from, 0, fits_from.size, text, piece.to, path)
  claim tracks(fits_from, 0, fits_from.size, text, piece.from, path)

  match piece.kind {
    :literal => for at in 0..fits_from.size {
      // Each loop changes the flags in place, so those it hasn't reached are still the old ones.
      invariant tracks(fits_from, 0, at, text, piece.from, path)
        and tracks(fits_from, at, fits_from.size, text, piece.to, path)

      proof literal_fits(text, piece.from, piece.to, path, at)
      size = piece.to - piece.from
      fits_from[at] = size <= path.size - at
        and fits_from[at + size]
        and path[at..].starts_with(text[piece.from..piece.to])
    }
    :any_char => for at in 0..fits_from.size {
      fits_from[at] =
        path[at..].decode_char(0) is some((_, size)) and path[at] != '/' and fits_from[at + size]
    }
    :any_chars => for at in reverse 0..path.size {
      invariant tracks(fits_from, 0, at, text, piece.to, path)

      if path[at] != '/' and fits_from[at + 1] { fits_from[at] = true }
    }
    :any_parts => {
      var fits_from_next_part = false
      proof double_stars_fit(text, piece.from, piece.to, path, path.size)
      for at in reverse 0..path.size {
        invariant tracks(fits_from, at, fits_from.size, text, piece.from, path)
        invariant fits_from_next_part == fits_after_slash(text[piece.from..], path[at..])

        proof double_stars_fit(text, piece.from, piece.to, path, at)
        if path[at] == '/' { fits_from_next_part = fits_from[at + 1] }
        if fits_from_next_part { fits_from[at] = true }
      }
    }
  }
}
