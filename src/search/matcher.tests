// Returns those of the names that match. The names of groups end with a slash.
fn matching(pattern: Str, names: Str) -> Text {
  matcher = Matcher(Pattern.parse(pattern) else panic("a bad pattern"))
  names.words()
    .filter(name => Entry.parse(name) is some(entry) and matcher.accepts(entry))
    .join(" ")
}

test "a star stands for any characters of one part, or none" {
  expect matching("a/*.json", "a/x.json a/.json a/.x.json a/x.json/ a/b/x.json a/x.jsonl x.json")
    == "a/x.json a/.json a/.x.json a/x.json/"
  expect matching("a/*", "a a/ a/x a/x/y") == "a/x"
  expect matching("*a*ab", "aab ab aaab abab aaba") == "aab aaab abab"
}

test "a question mark stands for one code point" {
  expect matching("p?", "p p1 p. pé p€ p😀 p10 p/1 pe\u{301}") == "p1 p. pé p€ p😀"
  expect matching("?a", ".a a") == ".a"
  expect matching("*??", "é € 😀 éé") == "éé"
  expect matching("a?b", "a/b") == ""
}

test "a double star stands for any number of parts" {
  expect matching("**/x", "x a/x .a/b/x ax a/x/b") == "x a/x .a/b/x"
  expect matching("a/**/b", "a/b a/x/y/b a/xb ab") == "a/b a/x/y/b"
  expect matching(each("a/**", "a/**/**"), "a a/ a/x a/x/y/ ab") == "a a/ a/x a/x/y/"
}

test "a slash at the end matches only groups" {
  expect matching(each("a/*/", "**/x/"), "a/x a/x/") == "a/x/"
}

test "nothing matches the top group" {
  expect not Matcher(each("*", "?", "**", "**/", ".*")).accepts(:group(top))
}

test "wildcards in a name are ordinary characters" {
  expect matching("a?", `a* a? a[ a\ *`) == `a* a? a[ a\`
}

test "no pattern makes matching hang" {
  names = "{"a".repeat(200)} {"a/".repeat(59)}a"
  repeats = each(30, 100_000)
  piece = each("*a", "**/a/", "**/", "*?", "**/*/")
  expect matching("{piece.repeat(repeats)}b", names) == ""
  expect matching("b/{piece.repeat(repeats)}", names) == ""
}
