// Why a pattern's pieces follow the rule for patterns.

part of pieces

// Whether each piece is the text between one cut and the next.
spec fn are_cut_at(pieces: [Piece], text: [u8], cuts: [Int]) -> Bool {
  cuts.size == pieces.size + 1
    and cuts[0] == 0
    and every number, piece in pieces { is_piece(piece, text, cuts[number], cuts[number + 1]) }
}

spec fn is_piece(piece: Piece, text: [u8], from: Int, to: Int) -> Bool {
  0 <= from < to <= text.size and match piece {
    :literal(plain) => plain == text[from..to] and is_plain(text, from, to)
    :any_char => text[from] == '?' and to == from + 1
    :any_chars => text[from] == '*' and to == from + 1 and not text[from..].starts_with("**/")
    :any_parts => are_double_stars(text, from, to)
  }
}

spec fn is_plain(text: [u8], from: Int, to: Int) -> Bool {
  every at in from..to { text.get(at) is some(byte) and byte != '*' and byte != '?' }
}

spec fn are_double_stars(text: [u8], from: Int, to: Int) -> Bool {
  decreases max(to - from, 0)

  to == from
    or (0 <= from <= to - 3
      and to <= text.size
      and text[to - 3..].starts_with("**/")
      and are_double_stars(text, from, to - 3))
}

spec fn fits_after_slash(pattern: [u8], path: [u8]) -> Bool {
  path.find('/') is some(at) and fits(pattern, path[at + 1..])
}

proof fn literal_fits(text: [u8], from: Int, to: Int, path: [u8], at: Int) {
  require 0 <= from <= to <= text.size, is_plain(text, from, to), 0 <= at <= path.size
  claim fits(text[from..], path[at..])
    == (path[at..].starts_with(text[from..to]) and fits(text[to..], path[at + to - from..]))
  decreases to - from

  if from < to and at < path.size { literal_fits(text, from + 1, to, path, at + 1) }
}

// Several double stars in a row mean the same as one.
proof fn double_stars_fit(text: [u8], from: Int, to: Int, path: [u8], at: Int) {
  require 0 <= from < to <= text.size, are_double_stars(text, from, to), 0 <= at <= path.size
  claim fits(text[from..], path[at..])
    == (fits(text[to..], path[at..]) or fits_after_slash(text[from..], path[at..]))
  decreases to - from

  if to - 3 > from {
    double_stars_fit(text, from, to - 3, path, at)
    if path[at..].find('/') is some(slash) {
      double_stars_fit(text, from, to - 3, path, at + slash + 1)
    }
  }
}

proof fn pieces_fit_like_text(
  pieces: [Piece],
  text: [u8],
  cuts: [Int],
  done: Int,
  path: [u8],
  at: Int,
) {
  require are_cut_at(pieces, text, cuts), cuts[pieces.size] == text.size
  require 0 <= done <= pieces.size, 0 <= at <= path.size
  claim leads_to_end(pieces, done, path, at) == fits(text[cuts[done]..], path[at..])
  decreases pieces.size - done + path.size - at

  if done < pieces.size {
    match pieces[done] {
      :literal(plain) => {
        literal_fits(text, cuts[done], cuts[done + 1], path, at)
        if at + plain.size <= path.size {
          pieces_fit_like_text(pieces, text, cuts, done + 1, path, at + plain.size)
        }
      }
      :any_char => if at < path.size and utf8_whole(path[at..], 0) {
        pieces_fit_like_text(pieces, text, cuts, done + 1, path, at + utf8_width(path[at]))
      }
      :any_chars => {
        pieces_fit_like_text(pieces, text, cuts, done + 1, path, at)
        if at < path.size { pieces_fit_like_text(pieces, text, cuts, done, path, at + 1) }
      }
      :any_parts => {
        double_stars_fit(text, cuts[done], cuts[done + 1], path, at)
        pieces_fit_like_text(pieces, text, cuts, done + 1, path, at)
        if path[at..].find('/') is some(slash) {
          pieces_fit_like_text(pieces, text, cuts, done, path, at + slash + 1)
        }
      }
    }
  }
}

// Pieces that lead through a whole path pass through some position on the way to each piece.
pub proof fn passes_each_piece(pieces: [Piece], done: Int, path: [u8]) {
  require 0 <= done <= pieces.size
  claim if leads_to_end(pieces, 0, path, 0) {
    any at in 0..=path.size { leads_to_end(pieces, done, path, at) }
  }

  decreases done

  if done > 0 { passes_each_piece(pieces, done - 1, path) }
}
