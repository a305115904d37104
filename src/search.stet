// Finds what each of many patterns matches, without trying every entry on every pattern.
//
// patterns.stet has the rule for what matches. `find_matches` gets there by this route, and the
// files named here are in search/.
//
// 1. Each pattern is cut into pieces (pieces.stet). "fx/*.json" becomes the literal "fx/", a star
//    and the literal ".json/", since both patterns and paths are given a slash at the end.
// 2. One pass over the entries notes which of them have each literal (literals.stet). If few have a
//    pattern's rarest literal, those are its candidates.
// 3. The other patterns go in a tree, and a second pass takes each entry down it (tree.stet). The
//    entries that get to the end of a pattern are its candidates.
// 4. Each pattern is tried on each of its candidates (matcher.stet), which gives its matches.
//
// Both passes fill in an index (index.stet), whose keys are hashes (hash.stet). They may give too
// many candidates, which only costs time, and are proved never to leave out a match.

import ./names { Entry }
import ./patterns { Pattern, matches }
import ./search/hash { hashed }
import ./search/index { Index }
import ./search/literals { Literals, lists_all_that_have }
import ./search/matcher { Matcher, has_literal }
import ./search/tree { Tree, key_of, lists_all_that_fit }
import ./snapshot { Snapshot }

// A pattern is tried on each entry that has its rarest literal, if that's within its share of this
// many tries for each entry. The others go in a tree, which costs about as much to take an entry
// through.
const tries_per_entry = 10

pub type Matches = Map<Pattern, Set<Entry>>

// Whether a search of the snapshot would find this entry.
pub spec fn finds(pattern: Pattern, entry: Entry, snapshot: Snapshot) -> Bool {
  snapshot.has_entry(entry) and matches(pattern, entry)
}

// Whether these are just the entries that it would find.
pub spec fn is_result(found: Set<Entry>, pattern: Pattern, snapshot: Snapshot) -> Bool {
  every entry: Entry { found.has(entry) == finds(pattern, entry, snapshot) }
}

pub fn search(patterns: Set<Pattern>, snapshot: Snapshot) -> Matches {
  claim every pattern in patterns { result.has(pattern) }
  claim every pattern, found in result { is_result(found, pattern, snapshot) }

  if patterns.is_empty() { Map() } else { find_matches(patterns, snapshot.entries()) }
}

pub fn matched_by_any(patterns: Set<Pattern>, entries: [Entry]) -> Set<Entry> {
  claim every entry: Entry {
    result.has(entry)
      == (entries.has(entry) and any pattern in patterns { matches(pattern, entry) })
  }

  all = find_matches(patterns, entries)
  var matched = Set<Entry>()
  for _, found in all {
    invariant every entry in matched {
      entries.has(entry) and any pattern in patterns { matches(pattern, entry) }
    }

    invariant every pattern, earlier in all {
      _rest.has(pattern) or every entry in earlier { matched.has(entry) }
    }

    matched.add_all(found)
  }

  matched
}

fn find_matches(patterns: Set<Pattern>, entries: [Entry]) -> Matches {
  claim every pattern: Pattern { result.has(pattern) == patterns.has(pattern) }
  claim every pattern, found in result { are_matches(found, pattern, entries) }

  matchers = patterns.map(pattern => Matcher(pattern))
  by_literal = literals_of(matchers).index(entries)
  most_tries = tries_per_entry * entries.size / max(matchers.size, 1)
  by_tree = tree_of(matchers, by_literal, most_tries).index(entries)

  var all = Matches()
  for done, matcher in matchers {
    // The prover can do without this here, but not always in a program that imports the package.
    invariant every pattern: Pattern { all.has(pattern) == patterns.keys()[..done].has(pattern) }

    // Either way of searching gives just the pattern's matches.
    invariant every pattern, found in all { are_matches(found, pattern, entries) }

    all[matcher.pattern] = match rare_literal(matcher, by_literal, most_tries) {
      some(literal) => matches_by_literal(matcher, literal, entries, by_literal)
      none => matches_by_tree(matcher, entries, by_tree)
    }
  }

  all
}

fn literals_of(matchers: [Matcher]) -> Literals {
  claim every matcher in matchers {
    every literal in matcher.literals() { result.has(literal) }
  }

  var literals = Literals()
  for matcher in matchers {
    for literal in matcher.literals() { literals.add(literal) }
  }

  literals
}

// The pattern's rarest literal, if few enough entries have that to try them all.
fn rare_literal(matcher: Matcher, index: Index, most_tries: Int) -> [u8]? {
  claim if result is some(literal) { matcher.literals().has(literal) }

  literals = matcher.literals()
  rarest = try literals.min_by(literal => index.under(hashed(literal)).size)
  if index.under(hashed(rarest)).size <= most_tries { rarest } else { none }
}

// A tree of the patterns that have no rare literal.
fn tree_of(matchers: [Matcher], index: Index, most_tries: Int) -> Tree {
  claim every matcher in matchers {
    rare_literal(matcher, index, most_tries) is not none or result.has(matcher.pieces)
  }

  var tree = Tree()
  for matcher in matchers {
    if rare_literal(matcher, index, most_tries) is none { tree.add(matcher.pieces) }
  }

  tree
}

fn matches_by_literal(
  matcher: Matcher,
  literal: [u8],
  entries: [Entry],
  index: Index,
) -> Set<Entry> {
  proved require index.is_within(entries.size) and lists_all_that_have(index, literal, entries)
  proved require any other in matcher.literals() { other == literal }
  claim are_matches(result, matcher.pattern, entries)

  candidates = index.under(hashed(literal))

  // Whatever matches has the literal, so it's among these.
  prove every at, entry in entries {
    if matches(matcher.pattern, entry) { has_literal(entry, literal) and candidates.has(at) }
  }

  matches_among(candidates, matcher, entries)
}

fn matches_by_tree(matcher: Matcher, entries: [Entry], index: Index) -> Set<Entry> {
  proved require index.is_within(entries.size)
    and lists_all_that_fit(index, matcher.pieces, entries)
  claim are_matches(result, matcher.pattern, entries)

  matches_among(index.under(key_of(matcher.pieces)), matcher, entries)
}

fn matches_among(candidates: [Size], matcher: Matcher, entries: [Entry]) -> Set<Entry> {
  proved require every at in candidates { at < entries.size }
  proved require every at, entry in entries {
    if matches(matcher.pattern, entry) { candidates.has(at) }
  }

  claim are_matches(result, matcher.pattern, entries)

  var found = Set<Entry>()
  for tried, at in candidates {
    invariant every earlier in candidates[..tried] {
      if matches(matcher.pattern, entries[earlier]) { found.has(entries[earlier]) }
    }

    if matcher.accepts(entries[at]) { found.add(entries[at]) }
  }

  found
}

spec fn are_matches(found: Set<Entry>, pattern: Pattern, entries: [Entry]) -> Bool {
  every entry: Entry {
    found.has(entry) == (entries.has(entry) and matches(pattern, entry))
  }
}
