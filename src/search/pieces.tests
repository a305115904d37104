test "a pattern's pieces are its wildcards and its runs of plain text" {
  expect pieces_of("a/**/**/*.?") == [
    :literal(copy "a/".bytes),
    :any_parts,
    :any_chars,
    :literal(copy ".".bytes),
    :any_char,
    :literal(copy "/".bytes),
  ]
}
