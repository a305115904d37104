// Finds what each of many patterns matches, without trying every entry on every pattern.

import ./names { Entry }
import ./patterns { Pattern, matches }
import ./search/clues { Clues, lists_all_that_have }
import ./search/hash { hashed }
import ./search/index { Index }
import ./search/matcher { Matcher, has_clue }
import ./search/tree { Tree, lists_all_that_fit, tip_of }
import ./snapshot { Snapshot }

// A pattern is tried on each entry that has its rarest clue, if that's within its share of this
// many tries for each entry. The others go in a tree, which costs about as much to take an entry
// through.
const tries_per_entry = 10

pub type Matches = Map<Pattern, Set<Entry>>

// Whether a search of the snapshot would find this entry.
pub spec fn finds(pattern: Pattern, entry: Entry, snapshot: Snapshot) -> Bool {
  snapshot.has_entry(entry) and matches(pattern, entry)
}

// Whether these are just the entries that it would find.
pub spec fn is_result(found: Set<Entry>, pattern: Pattern, snapshot: Snapshot) -> Bool {
  every entry: Entry { found.has(entry) == finds(pattern, entry, snapshot) }
}

pub fn search(patterns: Set<Pattern>, snapshot: Snapshot) -> Matches {
  claim every pattern in patterns { result.has(pattern) }
  claim every pattern, found in result { is_result(found, pattern, snapshot) }

  if patterns.is_empty() { Map() } else { find_matches(patterns, snapshot.entries()) }
}

pub fn matched_by_any(patterns: Set<Pattern>, entries: [Entry]) -> Set<Entry> {
  claim every entry: Entry {
    result.has(entry)
      == (entries.has(entry) and any pattern in patterns { matches(pattern, entry) })
  }

  all = find_matches(patterns, entries)
  var matched = Set<Entry>()
  for _, found in all {
    invariant every entry in matched {
      entries.has(entry) and any pattern in patterns { matches(pattern, entry) }
    }

    invariant every pattern, earlier in all {
      _rest.has(pattern) or every entry in earlier { matched.has(entry) }
    }

    matched.add_all(found)
  }

  matched
}

fn find_matches(patterns: Set<Pattern>, entries: [Entry]) -> Matches {
  claim every pattern: Pattern { result.has(pattern) == patterns.has(pattern) }
  claim every pattern, found in result { are_matches(found, pattern, entries) }

  matchers = patterns.map(pattern => Matcher(pattern))
  by_clue = clues_of(matchers).index(entries)
  most_tries = tries_per_entry * entries.size / max(matchers.size, 1)
  by_tip = tree_of(matchers, by_clue, most_tries).index(entries)

  var all = Matches()
  for done, matcher in matchers {
    // The prover can do without this here, but not always in a program that imports the package.
    invariant every pattern: Pattern { all.has(pattern) == patterns.keys()[..done].has(pattern) }

    // Either way of searching gives just the pattern's matches.
    invariant every pattern, found in all { are_matches(found, pattern, entries) }

    all[matcher.pattern] = match rare_clue(matcher, by_clue, most_tries) {
      some(clue) => matches_by_clue(matcher, clue, entries, by_clue)
      none => matches_by_tip(matcher, entries, by_tip)
    }
  }

  all
}

fn clues_of(matchers: [Matcher]) -> Clues {
  claim every matcher in matchers {
    every clue in matcher.clues() { result.has(clue) }
  }

  var clues = Clues()
  for matcher in matchers {
    for clue in matcher.clues() { clues.add(clue) }
  }

  clues
}

// The pattern's rarest clue, if few enough entries have that to try them all.
fn rare_clue(matcher: Matcher, index: Index, most_tries: Int) -> [u8]? {
  claim if result is some(clue) { matcher.clues().has(clue) }

  clues = matcher.clues()
  rarest = try clues.min_by(clue => index.under(hashed(clue)).size)
  if index.under(hashed(rarest)).size <= most_tries { rarest } else { none }
}

// A tree of the patterns that have no rare clue.
fn tree_of(matchers: [Matcher], index: Index, most_tries: Int) -> Tree {
  claim every matcher in matchers {
    rare_clue(matcher, index, most_tries) is not none or result.has(matcher.pieces)
  }

  var tree = Tree()
  for matcher in matchers {
    if rare_clue(matcher, index, most_tries) is none { tree.add(matcher.pieces) }
  }

  tree
}

fn matches_by_clue(matcher: Matcher, clue: [u8], entries: [Entry], index: Index) -> Set<Entry> {
  proved require index.is_within(entries.size) and lists_all_that_have(index, clue, entries)
  proved require any other in matcher.clues() { other == clue }
  claim are_matches(result, matcher.pattern, entries)

  candidates = index.under(hashed(clue))

  // Whatever matches has the clue, so it's among these.
  prove every at, entry in entries {
    if matches(matcher.pattern, entry) { has_clue(entry, clue) and candidates.has(at) }
  }

  matches_among(candidates, matcher, entries)
}

fn matches_by_tip(matcher: Matcher, entries: [Entry], index: Index) -> Set<Entry> {
  proved require index.is_within(entries.size)
    and lists_all_that_fit(index, matcher.pieces, entries)
  claim are_matches(result, matcher.pattern, entries)

  matches_among(index.under(tip_of(matcher.pieces)), matcher, entries)
}

fn matches_among(candidates: [Size], matcher: Matcher, entries: [Entry]) -> Set<Entry> {
  proved require every at in candidates { at < entries.size }
  proved require every at, entry in entries {
    if matches(matcher.pattern, entry) { candidates.has(at) }
  }

  claim are_matches(result, matcher.pattern, entries)

  var found = Set<Entry>()
  for tried, at in candidates {
    invariant every earlier in candidates[..tried] {
      if matches(matcher.pattern, entries[earlier]) { found.has(entries[earlier]) }
    }

    if matcher.accepts(entries[at]) { found.add(entries[at]) }
  }

  found
}

spec fn are_matches(found: Set<Entry>, pattern: Pattern, entries: [Entry]) -> Bool {
  every entry: Entry {
    found.has(entry) == (entries.has(entry) and matches(pattern, entry))
  }
}
