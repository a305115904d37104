// Finds what each of many patterns matches.

import ./names { Entry }
import ./patterns { Matcher, Pattern, matches }
import ./snapshot { Snapshot }

pub type Matches = Map<Pattern, Set<Entry>>

// Whether a search of the snapshot would find this entry.
pub spec fn finds(pattern: Pattern, entry: Entry, snapshot: Snapshot) -> Bool {
  snapshot.has_entry(entry) and matches(pattern, entry)
}

// Whether these are just the entries that it would find.
pub spec fn is_result(found: Set<Entry>, pattern: Pattern, snapshot: Snapshot) -> Bool {
  every entry: Entry { found.has(entry) == finds(pattern, entry, snapshot) }
}

pub fn search(patterns: Set<Pattern>, snapshot: Snapshot) -> Matches {
  claim every pattern in patterns { result.has(pattern) }
  claim every pattern, found in result { is_result(found, pattern, snapshot) }

  if patterns.is_empty() { Map() } else { find_matches(patterns, snapshot.entries()) }
}

pub fn find_matches(patterns: Set<Pattern>, entries: [Entry]) -> Matches {
  claim every pattern: Pattern { result.has(pattern) == patterns.has(pattern) }
  claim every pattern, found in result { are_matches(found, pattern, entries) }

  var all = Matches()
  for pattern in patterns {
    matcher = Matcher(pattern)
    var found = Set<Entry>()
    for entry in entries {
      if matcher.accepts(entry) { found.add(entry) }
    }

    all[pattern] = found
  }

  all
}

pub spec fn are_matches(found: Set<Entry>, pattern: Pattern, entries: [Entry]) -> Bool {
  every entry: Entry {
    found.has(entry) == (entries.has(entry) and matches(pattern, entry))
  }
}
