// Finds what each of many patterns matches, without trying every entry on every pattern.

import ./index { Clues, Index }
import ./names { Entry }
import ./patterns { Matcher, Pattern, has_clue, matches }
import ./snapshot { Snapshot }

pub type Matches = Map<Pattern, Set<Entry>>

// Whether a search of the snapshot would find this entry.
pub spec fn finds(pattern: Pattern, entry: Entry, snapshot: Snapshot) -> Bool {
  snapshot.has_entry(entry) and matches(pattern, entry)
}

// Whether these are just the entries that it would find.
pub spec fn is_result(found: Set<Entry>, pattern: Pattern, snapshot: Snapshot) -> Bool {
  every entry: Entry { found.has(entry) == finds(pattern, entry, snapshot) }
}

pub fn search(patterns: Set<Pattern>, snapshot: Snapshot) -> Matches {
  claim every pattern in patterns { result.has(pattern) }
  claim every pattern, found in result { is_result(found, pattern, snapshot) }

  if patterns.is_empty() { Map() } else { find_matches(patterns, snapshot.entries()) }
}

pub fn matched_by_any(patterns: Set<Pattern>, entries: [Entry]) -> Set<Entry> {
  claim every entry: Entry {
    result.has(entry)
      == (entries.has(entry) and any pattern in patterns { matches(pattern, entry) })
  }

  all = find_matches(patterns, entries)
  var matched = Set<Entry>()
  for _, found in all {
    invariant every entry in matched {
      entries.has(entry) and any pattern in patterns { matches(pattern, entry) }
    }

    invariant every pattern, earlier in all {
      _rest.has(pattern) or every entry in earlier { matched.has(entry) }
    }

    matched.add_all(found)
  }

  matched
}

fn find_matches(patterns: Set<Pattern>, entries: [Entry]) -> Matches {
  claim every pattern: Pattern { result.has(pattern) == patterns.has(pattern) }
  claim every pattern, found in result { are_matches(found, pattern, entries) }

  matchers = patterns.map(pattern => Matcher(pattern))
  index = Index(clues_of(matchers), entries)
  var all = Matches()
  for done, matcher in matchers {
    invariant every pattern: Pattern { all.has(pattern) == patterns.keys()[..done].has(pattern) }

    all[matcher.pattern] = matches_of(matcher, entries, index)
  }

  all
}

fn clues_of(matchers: [Matcher]) -> Clues {
  claim every matcher in matchers {
    every clue in matcher.clues() { result.has(clue) }
  }

  var clues = Clues()
  for matcher in matchers {
    for clue in matcher.clues() { clues.add(clue) }
  }

  clues
}

// Only the entries that have the pattern's rarest clue are tried. "**" has no clue, and needs none.
fn matches_of(matcher: Matcher, entries: [Entry], index: Index) -> Set<Entry> {
  proved require index.is_within(entries.size)
  proved require every clue in matcher.clues() { index.overlooks_none(clue, entries) }
  claim are_matches(result, matcher.pattern, entries)

  clues = matcher.clues()
  rarest = clues.min_by(clue => index.holders(clue).size)
    else return Set.of(entries.filter(entry => matcher.accepts(entry)))

  candidates = index.holders(rarest)
  prove every at, entry in entries {
    if matches(matcher.pattern, entry) { has_clue(entry, rarest) and candidates.has(at) }
  }

  var found = Set<Entry>()
  for tried, at in candidates {
    invariant every earlier in candidates[..tried] {
      if matches(matcher.pattern, entries[earlier]) { found.has(entries[earlier]) }
    }

    if matcher.accepts(entries[at]) { found.add(entries[at]) }
  }

  found
}

spec fn are_matches(found: Set<Entry>, pattern: Pattern, entries: [Entry]) -> Bool {
  every entry: Entry {
    found.has(entry) == (entries.has(entry) and matches(pattern, entry))
  }
}
