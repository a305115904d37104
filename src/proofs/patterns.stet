// Why matching piece by piece follows the rule for patterns.

part of patterns

// Whether these pieces make up the text, as far as `end`.
spec fn are_pieces(pieces: [Piece], text: [u8], end: Int) -> Bool {
  size_of(pieces, pieces.size) == end and every number, piece in pieces {
    piece.from == size_of(pieces, number) and is_piece(piece, text)
  }
}

// How much text the first few pieces cover.
spec fn size_of(pieces: [Piece], count: Int) -> Int {
  if pieces.get(count - 1) is some(last) { last.to } else { 0 }
}

spec fn is_piece(piece: Piece, text: [u8]) -> Bool {
  piece.from < piece.to <= text.size and match piece.kind {
    :literal => is_plain(text, piece.from, piece.to)
    :any_char => text[piece.from] == '?' and piece.to == piece.from + 1
    :any_chars => text[piece.from] == '*'
      and piece.to == piece.from + 1
      and not text[piece.from..].starts_with("**/")
    :any_parts => are_double_stars(text, piece.from, piece.to)
  }
}

spec fn is_plain(text: [u8], from: Int, to: Int) -> Bool {
  every at in from..to { text.get(at) is some(byte) and byte != '*' and byte != '?' }
}

spec fn are_double_stars(text: [u8], from: Int, to: Int) -> Bool {
  decreases max(to - from, 0)

  to == from
    or (0 <= from <= to - 3
      and to <= text.size
      and text[to - 3..].starts_with("**/")
      and are_double_stars(text, from, to - 3))
}

// Whether the flags from `low` to `high` say where the text from `start` fits the rest of the path.
spec fn tracks(flags: [Bool], low: Int, high: Int, text: [u8], start: Int, path: [u8]) -> Bool {
  0 <= start <= text.size
    and 0 <= low
    and high <= flags.size
    and high <= path.size + 1
    and every at in low..high { flags[at] == fits(text[start..], path[at..]) }
}

spec fn fits_after_slash(pattern: [u8], path: [u8]) -> Bool {
  path.find('/') is some(at) and fits(pattern, path[at + 1..])
}

spec fn fits_an_end(pattern: [u8], path: [u8]) -> Bool {
  any at in 0..=path.size { fits(pattern, path[at..]) }
}

proof fn literal_fits(text: [u8], from: Int, to: Int, path: [u8], at: Int) {
  require 0 <= from <= to <= text.size, is_plain(text, from, to), 0 <= at <= path.size
  claim fits(text[from..], path[at..])
    == (path[at..].starts_with(text[from..to]) and fits(text[to..], path[at + to - from..]))
  decreases to - from

  if from < to and at < path.size { literal_fits(text, from + 1, to, path, at + 1) }
}

// Several double stars in a row mean the same as one.
proof fn double_stars_fit(text: [u8], from: Int, to: Int, path: [u8], at: Int) {
  require 0 <= from < to <= text.size, are_double_stars(text, from, to), 0 <= at <= path.size
  claim fits(text[from..], path[at..])
    == (fits(text[to..], path[at..]) or fits_after_slash(text[from..], path[at..]))
  decreases to - from

  if to - 3 > from {
    double_stars_fit(text, from, to - 3, path, at)
    if path[at..].find('/') is some(slash) {
      double_stars_fit(text, from, to - 3, path, at + slash + 1)
    }
  }
}

// If the text from a piece fits an end of the path, so does the text after it.
proof fn piece_leads_on(piece: Piece, text: [u8], path: [u8], at: Int) {
  require is_piece(piece, text), 0 <= at <= path.size, fits(text[piece.from..], path[at..])
  claim fits_an_end(text[piece.to..], path)
  decreases path.size - at

  match piece.kind {
    :literal => literal_fits(text, piece.from, piece.to, path, at)
    :any_char => {}
    :any_chars => if not fits(text[piece.to..], path[at..]) {
      piece_leads_on(piece, text, path, at + 1)
    }
    :any_parts => {
      double_stars_fit(text, piece.from, piece.to, path, at)
      if not fits(text[piece.to..], path[at..]) and path[at..].find('/') is some(slash) {
        piece_leads_on(piece, text, path, at + slash + 1)
      }
    }
  }
}

proof fn rest_fits_an_end(matcher: Matcher, number: Int, path: [u8]) {
  require 0 <= number < matcher.pieces.size
  claim if fits(matcher.text, path) {
    fits_an_end(matcher.text[matcher.pieces[number].from..], path)
  }

  decreases number

  if number > 0 {
    rest_fits_an_end(matcher, number - 1, path)
    earlier = matcher.pieces[number - 1]
    prove every at in 0..=path.size {
      if fits(matcher.text[earlier.from..], path[at..]) {
        fits_an_end(matcher.text[earlier.to..], path)
      }
    } by {
      piece_leads_on(earlier, matcher.text, path, at)
    }
  }
}

proof fn literal_is_clue(matcher: Matcher, number: Int) {
  require 0 <= number < matcher.pieces.size, matcher.pieces[number].kind == :literal

  spec piece = matcher.pieces[number]

  claim every entry: Entry {
    if matches(matcher.pattern, entry) { has_clue(entry, matcher.text[piece.from..piece.to]) }
  } by {
    spec path = Str(entry.name()) + "/"
    rest_fits_an_end(matcher, number, path)
    prove every at in 0..=path.size {
      if fits(matcher.text[piece.from..], path[at..]) {
        at < path.size and path[at..].starts_with(matcher.text[piece.from..piece.to])
      }
    } by {
      literal_fits(matcher.text, piece.from, piece.to, path, at)
    }
  }
}

spec fn is_step(step: Step, piece: Piece, text: [u8]) -> Bool {
  match step {
    :literal(clue) => piece.kind == :literal
      and piece.from <= piece.to <= text.size
      and clue == text[piece.from..piece.to]
    :any_char => piece.kind == :any_char
    :any_chars => piece.kind == :any_chars
    :any_parts => piece.kind == :any_parts
  }
}

// Whether the step can end somewhere that leaves the rest of the pattern fitting.
spec fn leads_on(step: Step, rest: [u8], path: [u8], from: Int) -> Bool {
  any to in 0..=path.size { spans(step, path, from, to) and fits(rest, path[to..]) }
}

// Here the step began at `from`, and has stood for the text as far as `at`.
proof fn step_leads_on(step: Step, piece: Piece, text: [u8], path: [u8], from: Int, at: Int) {
  require is_piece(piece, text), is_step(step, piece, text), 0 <= from <= at <= path.size
  require fits(text[piece.from..], path[at..])
  require if step is :any_chars | :any_parts { spans(step, path, from, at) } else { from == at }
  claim leads_on(step, text[piece.to..], path, from)
  decreases path.size - at

  match piece.kind {
    :literal => literal_fits(text, piece.from, piece.to, path, at)
    :any_char => {}
    :any_chars => if not fits(text[piece.to..], path[at..]) {
      step_leads_on(step, piece, text, path, from, at + 1)
    }
    :any_parts => {
      double_stars_fit(text, piece.from, piece.to, path, at)
      if not fits(text[piece.to..], path[at..]) and path[at..].find('/') is some(slash) {
        step_leads_on(step, piece, text, path, from, at + slash + 1)
      }
    }
  }
}

proof fn steps_lead_to_end(matcher: Matcher, steps: [Step], done: Int, path: [u8], from: Int) {
  require steps.size == matcher.pieces.size, 0 <= done <= steps.size, 0 <= from <= path.size
  require every at, step in steps { is_step(step, matcher.pieces[at], matcher.text) }
  require fits(matcher.text[size_of(matcher.pieces, done)..], path[from..])
  claim leads_to_end(steps, done, path, from)
  decreases steps.size - done

  if done < steps.size {
    piece = matcher.pieces[done]
    step_leads_on(steps[done], piece, matcher.text, path, from, from)
    prove every to in 0..=path.size {
      if fits(matcher.text[piece.to..], path[to..]) { leads_to_end(steps, done + 1, path, to) }
    } by {
      steps_lead_to_end(matcher, steps, done + 1, path, to)
    }
  }
}
