// Finds what each of many patterns matches, without trying every entry on every pattern.

import ./index { Clues, Index }
import ./names { Entry }
import ./patterns { Matcher, Pattern, matches }
import ./snapshot { Snapshot }

pub type Matches = Map<Pattern, Set<Entry>>

// Whether a search of the snapshot would find this entry.
pub spec fn finds(pattern: Pattern, entry: Entry, snapshot: Snapshot) -> Bool {
  snapshot.has_entry(entry) and matches(pattern, entry)
}

// Whether these are just the entries that it would find.
pub spec fn is_result(found: Set<Entry>, pattern: Pattern, snapshot: Snapshot) -> Bool {
  every entry: Entry { found.has(entry) == finds(pattern, entry, snapshot) }
}

pub fn search(patterns: Set<Pattern>, snapshot: Snapshot) -> Matches {
  claim every pattern in patterns { result.has(pattern) }
  claim every pattern, found in result { is_result(found, pattern, snapshot) }

  if patterns.is_empty() { Map() } else { find_matches(patterns, snapshot.entries()) }
}

pub fn find_matches(patterns: Set<Pattern>, entries: [Entry]) -> Matches {
  claim every pattern: Pattern { result.has(pattern) == patterns.has(pattern) }
  claim every pattern, found in result { are_matches(found, pattern, entries) }

  matchers = patterns.map(pattern => Matcher(pattern))
  var clues = Clues()
  for matcher in matchers {
    for clue in matcher.clues() { clues.add(clue) }
  }

  index = Index(clues, entries)
  var all = Matches()
  for matcher in matchers { all[matcher.pattern] = matches_of(matcher, entries, index) }
  all
}

// Only the entries that have the pattern's rarest clue are tried. "**" has no clue, and needs none.
fn matches_of(matcher: Matcher, entries: [Entry], index: Index) -> Set<Entry> {
  clues = matcher.clues()
  rarest = clues.min_by(clue => index.holders(clue).size)
    else return Set.of(entries.filter(entry => matcher.accepts(entry)))

  var found = Set<Entry>()
  for at in index.holders(rarest) {
    if matcher.accepts(entries[at]) { found.add(entries[at]) }
  }

  found
}

pub spec fn are_matches(found: Set<Entry>, pattern: Pattern, entries: [Entry]) -> Bool {
  every entry: Entry {
    found.has(entry) == (entries.has(entry) and matches(pattern, entry))
  }
}
