// Compares searches by pattern with a slow, plain matcher, which uses none of the package's code.

import json
import rerun { Run, Snapshot }
import ../helpers { searcher_by }

// Whether a pattern matches a path. Both are in their one spelling, and a group's ends with a
// slash.
pub fn is_match(pattern: Str, path: Str) -> Bool {
  if pattern.ends_with("/") and not path.ends_with("/") { return false }
  parts_match(pattern.trim_suffix("/").split('/').list(), path.trim_suffix("/").split('/').list())
}

fn parts_match(pattern: [Str], name: [Str]) -> Bool {
  first = pattern.first() else return name.is_empty()
  if first == "**" {
    for skipped in 0..=name.size {
      if parts_match(pattern[1..], name[skipped..]) { return true }
    }

    return false
  }

  not name.is_empty()
    and chars_match(first.char_list(), name[0].char_list())
    and parts_match(pattern[1..], name[1..])
}

fn chars_match(pattern: [Char], part: [Char]) -> Bool {
  first = pattern.first() else return part.is_empty()
  if first == '*' {
    for skipped in 0..=part.size {
      if chars_match(pattern[1..], part[skipped..]) { return true }
    }

    return false
  }

  not part.is_empty()
    and (first == '?' or first == part[0])
    and chars_match(pattern[1..], part[1..])
}

// Every text that's made of one to `most` of the pieces, with the separator between them.
fn joinings(pieces: [Text], separator: Str, most: Size) -> List<Text> {
  if most == 1 { return copy pieces }
  shorter = joinings(pieces, separator, most - 1)
  pieces + pieces.flat_map(first => shorter.map(rest => "{first}{separator}{rest}"))
}

// Has a test for each pattern, in one plan. A test that found just what the plain matcher finds is
// skipped, and one that found nothing is told of each match, or of how many there are.
fn expect_same_matches(patterns: [Text], items: [Text]) {
  var now = Snapshot(), paths = Set<Text>()
  for item in items {
    now.add(item, "1")
    paths.add(item)
    for at, byte in item.bytes {
      if byte == '/' { paths.add(item[..=at]) }
    }
  }

  var exact = Map<Text, Run>(), blind = Map<Text, Run>(), expected = Map<Text, List<Text>>()
  var matched = Set<Text>()
  for pattern in patterns {
    found = paths.keys().filter(path => is_match(pattern, path))
    matched.extend(found)
    exact[pattern] = searcher_by(pattern, found)
    blind[pattern] = searcher_by(pattern, [])
    if found.size >= 6 {
      expected[pattern] = ["the matches of {pattern} have changed: {found.size} added, 0 removed"]
    } else if not found.is_empty() {
      expected[pattern] = found.map(path => "{path} now matches {pattern}").sorted()
    }
  }

  tests = exact.keys()
  expect rerun.plan(tests, exact, now, now).skipped == tests

  plan = rerun.plan(tests, blind, Snapshot(), now)
  expect plan.reruns.keys() == expected.keys()
  for name, reasons in plan.reruns {
    expect reasons.map(reason => "{reason}").sorted() == expected[name]
  }

  unwatched = plan.unwatched.map((item, _) => Text(item))
  expect Set.of(unwatched) == Set.of(items).difference(matched)
}

test "every short part of a pattern matches what it should" {
  set_time_limit(120s)
  patterns = joinings(["a", "é", "*", "?"], "", 4).filter(pattern => not pattern.contains("**"))
  expect_same_matches(patterns, joinings(["a", "é", "😀"], "", 4))
}

test "every pattern of a few parts matches what it should" {
  set_time_limit(120s)
  patterns = joinings(["a", "b", "*", "a*", "**"], "/", 4)
  end = each("", "/")
  expect_same_matches(patterns.map(pattern => "{pattern}{end}"), joinings(["a", "b", "ab"], "/", 4))
}

table PatternPart | text: Str {
  a               | "a"
  ab              | "ab"
  star            | "*"
  double_star     | "**"
  one             | "?"
  starts_with_a   | "a*"
  ends_with_b     | "*b"
  has_accent      | "*é*"
  two_or_more     | "?*?"
  hidden          | ".?*"
}

table NamePart | text: Str {
  a            | "a"
  b            | "b"
  ab           | "ab"
  aab          | "aab"
  accented     | "é"
  hidden       | ".éb"
  star         | "*"
}

type Parts<T> = List<T> where 1 <= it.size <= 6

test "any patterns match what they should, among any items" (
  patterns: List<(Parts<PatternPart>, Bool)>,
  items: List<Parts<NamePart>>,
) {
  expect_same_matches(
    patterns.map(((parts, only_groups)) => {
      parts.map(part => part.text).join("/") + if only_groups { "/" } else { "" }
    }),
    items.map(parts => parts.map(part => part.text).join("/")),
  )
}

// Whether a shell would take some of this for syntax that the package doesn't have.
fn has_other_syntax(pattern: Str) -> Bool {
  openings: List<Text> = ["[", `{`, `\`, "@(", "+(", "!(", "?(", "*("]
  openings.any(opening => pattern.contains(opening))
    or pattern.split('/').any(part => part.contains("**") and part != "**")
}

fn expect_refused_just_for_other_syntax(pattern: Str) {
  expect searcher_by(pattern, []).record.gaps.is_empty() == not has_other_syntax(pattern)

  saved = json.encode(searcher_by("x", [])).replace(`"x"`, json.encode(pattern))
  expect (json.try_decode<Run>(saved) is none) == has_other_syntax(pattern)
}

test "a pattern is refused exactly when it has another tool's syntax, for any two characters" {
  set_time_limit(120s)
  (before, after) = each(("a", "b"), ("a/x", ""), ("é", "x/"))
  for first in ' '..='~' {
    for second in ' '..='~' {
      if first == '/' or second == '/' { continue }
      expect_refused_just_for_other_syntax("{before}{Char(first)}{Char(second)}{after}")
    }
  }
}

test "a short pattern is refused exactly when it has another tool's syntax, wherever that is" {
  set_time_limit(120s)
  for pattern in joinings(["a", "(", ")", "@", "+", "!", "?", "*", "a/", "*/"], "", 4) {
    expect_refused_just_for_other_syntax(pattern)
  }
}
