// Says which entries have each of many clues in their paths. A clue is a run of plain text from a
// pattern, such as "conftest.py/" or "src/parser/test_", so only those entries can match it.

import ./names { Entry }
import ./patterns { has_clue }

// Texts are known by their hashes, since a hash can be extended by a byte at no cost. If two texts
// share one, there are just more entries to try.
pub type Hash = u64

pub const empty_hash: Hash = 0xcbf2_9ce4_8422_2325

// This is FNV-1a.
fn extended(hash: Hash, byte: u8) -> Hash { (hash ^ u64(byte)) *% 0x100_0000_01b3 }

// The hash of a text's first few bytes.
pub spec fn hash_of(text: [u8], size: Int) -> Hash {
  decreases max(size, 0)

  if 0 < size <= text.size { extended(hash_of(text, size - 1), text[size - 1]) } else { empty_hash }
}

pub fn hashed(text: [u8]) -> Hash {
  claim result == hash_of(text, text.size)

  var hash = empty_hash
  for byte in text { hash = extended(hash, byte) }

  hash
}

proof fn same_start_same_hash(text: [u8], start: [u8], size: Int) {
  require text.starts_with(start), 0 <= size <= start.size
  claim hash_of(text, size) == hash_of(start, size)
  decreases size

  if size > 0 { same_start_same_hash(text, start, size - 1) }
}

pub type Clues {
  whole: Set<Hash>,
  // Every text that some clue starts with, so that a scan knows when to give up.
  starts: Set<Hash>,
}

pub fn Clues.new() -> Clues { Clues { whole: Set(), starts: Set() } }

pub spec fn Clues.has(self, clue: [u8]) -> Bool {
  clue.size > 0
    and @whole.has(hash_of(clue, clue.size))
    and every size in 1..=clue.size { @starts.has(hash_of(clue, size)) }
}

pub fn Clues.add(edit self, clue: [u8]) {
  claim clue.size == 0 or @has(clue)
  claim every other: List<u8> {
    if (old self).has(other) { @has(other) }
  }

  var hash = empty_hash
  for at, byte in clue {
    invariant hash == hash_of(clue, at)

    hash = extended(hash, byte)
    @starts.add(hash)
  }

  @whole.add(hash)
}

fn Clues.found_in(self, entry: Entry) -> Set<Hash> {
  claim every clue: List<u8> {
    if @has(clue) and has_clue(entry, clue) { result.has(hash_of(clue, clue.size)) }
  }

  path = entry.path()
  var found = Set<Hash>()
  for from in 0..path.size {
    invariant every clue: List<u8> {
      every at in 0..from {
        if @has(clue) and path.bytes[at..].starts_with(clue) { found.has(hash_of(clue, clue.size)) }
      }
    }

    for (hash, _) in @at_start(path.bytes[from..]) { found.add(hash) }
  }

  found
}

// The hash and the size of each clue that the text starts with.
pub fn Clues.at_start(self, text: [u8]) -> List<(Hash, Size)> {
  claim every (_, size) in result { size <= text.size }
  claim every clue: List<u8> {
    if @has(clue) and text.starts_with(clue) { result.has((hash_of(clue, clue.size), clue.size)) }
  }

  var found = List<(Hash, Size)>(), hash = empty_hash
  for at, byte in text {
    // Each clue that the bytes so far spell has been found.
    invariant hash == hash_of(text, at)
    invariant every clue: List<u8> {
      if @has(clue) and text.starts_with(clue) and clue.size <= at {
        found.has((hash_of(clue, clue.size), clue.size))
      }
    }

    hash = extended(hash, byte)
    prove every clue: List<u8> {
      if text.starts_with(clue) and at < clue.size { hash == hash_of(clue, at + 1) }
    } by {
      same_start_same_hash(text, clue, at + 1)  // So the scan can't give up partway through a clue.
    }

    if not @starts.has(hash) { break }
    if @whole.has(hash) { found.push((hash, at + 1)) }
  }

  found
}

pub type Index { positions: Map<Hash, List<Size>> }

// This goes through the entries just once, however many clues there are.
pub fn Index.new(clues: Clues, entries: [Entry]) -> Index {
  claim result.is_within(entries.size)
  claim every clue: List<u8> {
    if clues.has(clue) { result.overlooks_none(clue, entries) }
  }

  var index = Index.empty()
  for at, entry in entries { index.add(at, clues.found_in(entry)) }

  index
}

pub fn Index.empty() -> Index {
  claim result.is_within(0)

  Index { positions: Map() }
}

pub fn Index.add(edit self, at: Size, hashes: Set<Hash>) {
  claim every hash: Hash {
    every position: Size {
      @lists(hash, position)
        == ((old self).lists(hash, position) or (position == at and hashes.has(hash)))
    }
  }

  for hash in hashes {
    invariant every other: Hash {
      every position: Size {
        @lists(other, position)
          == ((old self).lists(other, position)
            or (position == at and hashes.has(other) and not _rest.has(other)))
      }
    }

    @positions.get_or_insert(hash, []).push(at)
  }
}

// The positions of the entries that have this clue, and perhaps of some others.
pub fn Index.holders(self, clue: [u8]) -> [Size] {
  claim every at: Size { result.has(at) == @lists(hash_of(clue, clue.size), at) }

  @under(hashed(clue))
}

pub fn Index.under(self, hash: Hash) -> [Size] {
  claim every at: Size { result.has(at) == @lists(hash, at) }

  if @positions.get(hash) is some(found) { found } else { [] }
}

pub spec fn Index.lists(self, hash: Hash, at: Size) -> Bool {
  @positions.get(hash) is some(found) and found.has(at)
}

pub spec fn Index.is_within(self, size: Int) -> Bool {
  every hash: Hash {
    every at: Size {
      if @lists(hash, at) { at < size }
    }
  }
}

pub spec fn Index.overlooks_none(self, clue: [u8], entries: [Entry]) -> Bool {
  every at, entry in entries {
    if has_clue(entry, clue) { @lists(hash_of(clue, clue.size), at) }
  }
}
