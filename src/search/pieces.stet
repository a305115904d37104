// Cuts a pattern into pieces, which is the form that every way of searching works from.

part proofs/pieces

import ../names { Entry }
import ../patterns { Pattern, fits, starts_in_part, with_last_slash }

// A run of plain text, or one of the wildcards "?", "*" and "**/".
pub type Piece = literal(List<u8>) | any_char | any_chars | any_parts

// Whether a piece could stand for the text between two positions in a path.
pub spec fn spans(piece: Piece, path: [u8], from: Int, to: Int) -> Bool {
  0 <= from <= to <= path.size and match piece {
    :literal(text) => text.size > 0 and path[from..].starts_with(text) and to == from + text.size
    :any_char => starts_in_part(path[from..])
      and utf8_whole(path[from..], 0)
      and to == from + utf8_width(path[from])
    :any_chars => every at in from..to { path[at] != '/' }
    :any_parts => to == from or path[to - 1] == '/'
  }
}

// Whether the pieces that are left could stand for the rest of the path.
pub spec fn leads_to_end(pieces: [Piece], done: Int, path: [u8], from: Int) -> Bool {
  decreases max(pieces.size - done, 0)

  if not (0 <= done < pieces.size) { return from == path.size }
  any to in 0..=path.size {
    spans(pieces[done], path, from, to) and leads_to_end(pieces, done + 1, path, to)
  }
}

// Whether the pieces could stand for just those paths that the pattern fits.
pub spec fn are_pieces_of(pieces: [Piece], pattern: Pattern) -> Bool {
  (every piece in pieces {
    if piece is :literal(text) { text.size > 0 }
  })
    and every entry: Entry {
      leads_to_end(pieces, 0, Str(entry.name()) + "/", 0)
        == fits(with_last_slash(pattern), Str(entry.name()) + "/")
    }
}

pub fn pieces_of(pattern: Pattern) -> List<Piece> {
  claim are_pieces_of(result, pattern)

  text = concat([Str(pattern).trim_suffix("/"), "/"])
  var pieces = List<Piece>(), done: Size = 0
  spec var cuts: [Int] = [0]
  while done < text.size {
    decreases text.size - done
    invariant are_cut_at(pieces, text, cuts) and cuts[pieces.size] == done

    (piece, end) = piece_at(text, done)
    pieces.push(piece)
    done = end
    spec cuts = cuts + [done]
  }

  prove every entry: Entry {
    leads_to_end(pieces, 0, Str(entry.name()) + "/", 0) == fits(text, Str(entry.name()) + "/")
  } by {
    pieces_fit_like_text(pieces, text, cuts, 0, Str(entry.name()) + "/", 0)
  }

  pieces
}

// The piece that starts at this position, and where it ends.
fn piece_at(text: [u8], from: Size) -> (Piece, Size) {
  proved require from < text.size
  claim is_piece(result.0, text, from, result.1)

  // Several double stars in a row make one piece.
  var to = from
  while text[to..].starts_with("**/") {
    decreases text.size - to

    to += 3
  }

  if to > from { return (:any_parts, to) }
  if text[from] == '*' { return (:any_chars, from + 1) }
  if text[from] == '?' { return (:any_char, from + 1) }

  while to < text.size and text[to] is not '*' | '?' { to += 1 }

  (:literal(copy text[from..to]), to)
}
