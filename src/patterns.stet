// Patterns such as "fixtures/**/*.json", and the items and groups that they match.

import ./names { Entry, Name, top }

// Like a name, a pattern has only one spelling. It ends with a slash if it only matches groups.
pub type Pattern = distinct Text where is_pattern(it)

// Other tools give these a meaning, so taking them literally would overlook what a test would find.
const foreign_syntax = ascii_set("[\{\\")
const extended_globs: List<Text> = ["@(", "+(", "!(", "?(", "*("]

fn is_pattern(text: Str) -> Bool {
  stem = text.trim_suffix("/")
  Name.of(stem) is some(name)
    and name != top
    and stem.find_in(foreign_syntax) is none
    and not (stem.has('(') and extended_globs.any(opening => stem.contains(opening)))
    and stem.split('/').all(part => part == "**" or not part.contains("**"))
}

pub fn Pattern.parse(text: Str) -> Pattern? {
  // It's spelled like a name, and keeps a slash at its end.
  claim if result is some(pattern) {
    Name.parse_below_top(text) is some(name)
      and Str(pattern) == if text.ends_with("/") { Str(name) + "/" } else { Str(name) }
  }

  Pattern.of("{try Entry.parse(text)}")
}

// The rule for what a pattern matches. The code in search/ is proved to follow it.
pub spec fn matches(pattern: Pattern, entry: Entry) -> Bool {
  opaque
  entry.name() != top
    and (entry is :group(_) or not Str(pattern).ends_with("/"))
    and fits(with_last_slash(pattern), Str(entry.name()) + "/")
}

pub spec fn with_last_slash(pattern: Pattern) -> [u8] { Str(pattern).trim_suffix("/") + "/" }

// Here every part of the pattern and of the path ends with a slash, so that the last part needs no
// rule of its own.
pub spec fn fits(pattern: [u8], path: [u8]) -> Bool {
  decreases pattern.size + path.size

  if pattern.size == 0 { return path.size == 0 }
  if pattern.starts_with("**/") {
    return fits(pattern[3..], path)
      or (path.find('/') is some(at) and fits(pattern, path[at + 1..]))
  }

  match pattern[0] {
    '*' => fits(pattern[1..], path) or (starts_in_part(path) and fits(pattern, path[1..]))
    '?' => starts_in_part(path)
      and utf8_whole(path, 0)
      and fits(pattern[1..], path[utf8_width(path[0])..])
    else => path.first() == pattern[0] and fits(pattern[1..], path[1..])
  }
}

pub spec fn starts_in_part(path: [u8]) -> Bool { path.size > 0 and path[0] != '/' }
