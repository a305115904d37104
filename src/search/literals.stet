// The first way to narrow a search: says which entries have each of many literals in their paths.
// A literal is a piece of plain text, such as "conftest.py/" or "src/parser/test_", so only those
// entries can match its pattern.

import ../names { Entry }
import ./hash { Hash, empty_hash, extended, hash_of, same_start_same_hash }
import ./index { Index }
import ./matcher { has_literal }

pub type Literals {
  whole: Set<Hash>,
  // Every text that some literal starts with, so that a scan knows when to give up.
  starts: Set<Hash>,
}

pub fn Literals.new() -> Literals { Literals { whole: Set(), starts: Set() } }

pub spec fn Literals.has(self, literal: [u8]) -> Bool {
  literal.size > 0
    and @whole.has(hash_of(literal, literal.size))
    and every size in 1..=literal.size { @starts.has(hash_of(literal, size)) }
}

pub fn Literals.add(edit self, literal: [u8]) {
  claim literal.size == 0 or @has(literal)
  claim every other: List<u8> {
    if (old self).has(other) { @has(other) }
  }

  var hash = empty_hash
  for at, byte in literal {
    invariant hash == hash_of(literal, at)

    hash = extended(hash, byte)
    @starts.add(hash)
  }

  @whole.add(hash)
}

fn Literals.found_in(self, entry: Entry) -> Set<Hash> {
  claim every literal: List<u8> {
    if @has(literal) and has_literal(entry, literal) { result.has(hash_of(literal, literal.size)) }
  }

  path = entry.path()
  var found = Set<Hash>()
  for from in 0..path.size {
    invariant every literal: List<u8> {
      every at in 0..from {
        if @has(literal) and path.bytes[at..].starts_with(literal) {
          found.has(hash_of(literal, literal.size))
        }
      }
    }

    for (hash, _) in @at_start(path.bytes[from..]) { found.add(hash) }
  }

  found
}

// The hash and the size of each literal that the text starts with.
pub fn Literals.at_start(self, text: [u8]) -> List<(Hash, Size)> {
  claim every (_, size) in result { size <= text.size }
  claim every literal: List<u8> {
    if @has(literal) and text.starts_with(literal) {
      result.has((hash_of(literal, literal.size), literal.size))
    }
  }

  var found = List<(Hash, Size)>(), hash = empty_hash
  for at, byte in text {
    // Each literal that the bytes so far spell has been found.
    invariant hash == hash_of(text, at)
    invariant every literal: List<u8> {
      if @has(literal) and text.starts_with(literal) and literal.size <= at {
        found.has((hash_of(literal, literal.size), literal.size))
      }
    }

    hash = extended(hash, byte)
    prove every literal: List<u8> {
      if text.starts_with(literal) and at < literal.size { hash == hash_of(literal, at + 1) }
    } by {
      // So the scan can't give up partway through a literal.
      same_start_same_hash(text, literal, at + 1)
    }

    if not @starts.has(hash) { break }
    if @whole.has(hash) { found.push((hash, at + 1)) }
  }

  found
}

// Lists each entry under the hash of each literal that it has. This goes through the entries just
// once.
pub fn Literals.index(self, entries: [Entry]) -> Index {
  claim result.is_within(entries.size)
  claim every literal: List<u8> {
    if @has(literal) { lists_all_that_have(result, literal, entries) }
  }

  var index = Index()
  for at, entry in entries { index.add(at, @found_in(entry)) }

  index
}

pub spec fn lists_all_that_have(index: Index, literal: [u8], entries: [Entry]) -> Bool {
  every at, entry in entries {
    if has_literal(entry, literal) { index.lists(hash_of(literal, literal.size), at) }
  }
}
