// Says which entries have each of many clues in their paths. A clue is a run of plain text from a
// pattern, such as "conftest.py/" or "src/parser/test_", so only those entries can match it.

import ../names { Entry }
import ./hash { Hash, empty_hash, extended, hash_of, same_start_same_hash }
import ./index { Index }
import ./matcher { has_clue }

pub type Clues {
  whole: Set<Hash>,
  // Every text that some clue starts with, so that a scan knows when to give up.
  starts: Set<Hash>,
}

pub fn Clues.new() -> Clues { Clues { whole: Set(), starts: Set() } }

pub spec fn Clues.has(self, clue: [u8]) -> Bool {
  clue.size > 0
    and @whole.has(hash_of(clue, clue.size))
    and every size in 1..=clue.size { @starts.has(hash_of(clue, size)) }
}

pub fn Clues.add(edit self, clue: [u8]) {
  claim clue.size == 0 or @has(clue)
  claim every other: List<u8> {
    if (old self).has(other) { @has(other) }
  }

  var hash = empty_hash
  for at, byte in clue {
    invariant hash == hash_of(clue, at)

    hash = extended(hash, byte)
    @starts.add(hash)
  }

  @whole.add(hash)
}

fn Clues.found_in(self, entry: Entry) -> Set<Hash> {
  claim every clue: List<u8> {
    if @has(clue) and has_clue(entry, clue) { result.has(hash_of(clue, clue.size)) }
  }

  path = entry.path()
  var found = Set<Hash>()
  for from in 0..path.size {
    invariant every clue: List<u8> {
      every at in 0..from {
        if @has(clue) and path.bytes[at..].starts_with(clue) { found.has(hash_of(clue, clue.size)) }
      }
    }

    for (hash, _) in @at_start(path.bytes[from..]) { found.add(hash) }
  }

  found
}

// The hash and the size of each clue that the text starts with.
pub fn Clues.at_start(self, text: [u8]) -> List<(Hash, Size)> {
  claim every (_, size) in result { size <= text.size }
  claim every clue: List<u8> {
    if @has(clue) and text.starts_with(clue) { result.has((hash_of(clue, clue.size), clue.size)) }
  }

  var found = List<(Hash, Size)>(), hash = empty_hash
  for at, byte in text {
    // Each clue that the bytes so far spell has been found.
    invariant hash == hash_of(text, at)
    invariant every clue: List<u8> {
      if @has(clue) and text.starts_with(clue) and clue.size <= at {
        found.has((hash_of(clue, clue.size), clue.size))
      }
    }

    hash = extended(hash, byte)
    prove every clue: List<u8> {
      if text.starts_with(clue) and at < clue.size { hash == hash_of(clue, at + 1) }
    } by {
      same_start_same_hash(text, clue, at + 1)  // So the scan can't give up partway through a clue.
    }

    if not @starts.has(hash) { break }
    if @whole.has(hash) { found.push((hash, at + 1)) }
  }

  found
}

// Lists each entry under the hash of each clue that it has. This goes through the entries just
// once.
pub fn Clues.index(self, entries: [Entry]) -> Index {
  claim result.is_within(entries.size)
  claim every clue: List<u8> {
    if @has(clue) { lists_all_that_have(result, clue, entries) }
  }

  var index = Index()
  for at, entry in entries { index.add(at, @found_in(entry)) }

  index
}

pub spec fn lists_all_that_have(index: Index, clue: [u8], entries: [Entry]) -> Bool {
  every at, entry in entries {
    if has_clue(entry, clue) { index.lists(hash_of(clue, clue.size), at) }
  }
}
