// Decides whether one pattern matches one entry.

import ../names { Entry, top }
import ../patterns { Pattern, matches }
import ./pieces { Piece, are_pieces_of, leads_to_end, passes_each_piece, pieces_of, spans }

// A pattern that has been cut into pieces, once for all of the names that it's tried on.
pub type Matcher { pub readonly pattern: Pattern, pub readonly pieces: List<Piece> }
  claim are_pieces_of(@pieces, @pattern)

pub fn Matcher.new(pattern: Pattern) -> Matcher {
  claim result.pattern == pattern

  Matcher { pattern, pieces: pieces_of(pattern) }
}

pub fn Matcher.accepts(self, entry: Entry) -> Bool {
  claim result == matches(@pattern, entry)

  entry.name() != top
    and (entry is :group(_) or not Str(@pattern).ends_with("/"))
    and @fits_path(entry.path())
}

// The runs of plain text in the pattern. The path of each entry that it matches has them all.
pub fn Matcher.literals(self) -> List<[u8]> {
  claim every literal in result {
    literal.size > 0 and every entry: Entry {
      if matches(@pattern, entry) { has_literal(entry, literal) }
    }
  }

  var literals = List<[u8]>()
  for number, piece in @pieces {
    if piece is :literal(text) {
      prove every entry: Entry {
        if matches(@pattern, entry) { has_literal(entry, text) }
      } by {
        passes_each_piece(@pieces, number, Str(entry.name()) + "/")
      }

      literals.push(text)
    }
  }

  literals
}

// Whether the entry's path has this run of text in it.
pub spec fn has_literal(entry: Entry, literal: [u8]) -> Bool {
  spec path = Str(entry.name()) + "/"
  any at in 0..path.size { path[at..].starts_with(literal) }
}

// This never backtracks, so no pattern can make it hang. It takes the pieces from the last to the
// first, and keeps each position from which those so far fit the rest of the path.
fn Matcher.fits_path(self, path: [u8]) -> Bool {
  claim result == leads_to_end(@pieces, 0, path, 0)

  var fits_from = List.filled(path.size + 1, false)
  fits_from[path.size] = true
  for number, piece in reverse @pieces {
    invariant every at in 0..=path.size { fits_from[at] == leads_to_end(@pieces, number, path, at) }

    put_first(piece, path, edit fits_from)

    // So a huge pattern costs no more than one that's a few times as long as the path.
    if not fits_from.has(true) {
      proof passes_each_piece(@pieces, number, path)
      return false
    }
  }

  fits_from[0]
}

// Given where the pieces after this one fit the path from, works out where they do with it in
// front.
fn put_first(piece: Piece, path: [u8], edit fits_from: [Bool]) {
  proved require fits_from.size == path.size + 1
  proved require if piece is :literal(text) { text.size > 0 }
  claim every at in 0..=path.size {
    fits_from[at] == spans_to_flag(piece, path, at, old fits_from)
  }

  match piece {
    :literal(text) => for at in 0..fits_from.size {
      // Each loop changes the flags in place, so those it hasn't reached are still the old ones.
      invariant are_updated(fits_from, 0, at, piece, path, old fits_from)

      fits_from[at] =
        text.size <= path.size - at and fits_from[at + text.size] and path[at..].starts_with(text)
    }
    :any_char => for at in 0..fits_from.size {
      fits_from[at] =
        path[at..].decode_char(0) is some((_, size)) and path[at] != '/' and fits_from[at + size]
    }
    :any_chars => for at in reverse 0..path.size {
      invariant are_updated(fits_from, at, fits_from.size, piece, path, old fits_from)

      if path[at] != '/' and fits_from[at + 1] { fits_from[at] = true }
    }
    :any_parts => {
      var fits_from_next_part = false
      for at in reverse 0..path.size {
        invariant fits_from_next_part
          == any to in at + 1..=path.size { path[to - 1] == '/' and (old fits_from)[to] }

        if path[at] == '/' { fits_from_next_part = fits_from[at + 1] }
        if fits_from_next_part { fits_from[at] = true }
      }
    }
  }
}

// Whether the piece could stand for the text from this position to one whose flag is set.
spec fn spans_to_flag(piece: Piece, path: [u8], from: Int, flags: [Bool]) -> Bool {
  any to in 0..flags.size { spans(piece, path, from, to) and flags[to] }
}

// Whether the flags from `low` to `high` allow for the piece, and the others are as they were.
spec fn are_updated(
  flags: [Bool],
  low: Int,
  high: Int,
  piece: Piece,
  path: [u8],
  earlier: [Bool],
) -> Bool {
  flags.size == earlier.size and every at in 0..flags.size {
    flags[at]
      == if low <= at < high { spans_to_flag(piece, path, at, earlier) } else { earlier[at] }
  }
}
