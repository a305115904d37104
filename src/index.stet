// Says which entries have each of many clues in their paths. A clue is a run of plain text from a
// pattern, such as "conftest.py/" or "src/parser/test_", so only those entries can match it.

import ./names { Entry }

// Texts are known by their hashes, since a hash can be extended by a byte at no cost. If two texts
// share one, there are just more entries to try.
type Hash = u64

const empty_hash: Hash = 0xcbf2_9ce4_8422_2325

// This is FNV-1a.
fn extended(hash: Hash, byte: u8) -> Hash { (hash ^ u64(byte)) *% 0x100_0000_01b3 }

fn hash_of(text: [u8]) -> Hash {
  var hash = empty_hash
  for byte in text { hash = extended(hash, byte) }
  hash
}

pub type Clues {
  whole: Set<Hash>,
  // Every text that some clue starts with, so that a scan knows when to give up.
  starts: Set<Hash>,
}

pub fn Clues.new() -> Clues { Clues { whole: Set(), starts: Set() } }

pub fn Clues.add(edit self, clue: [u8]) {
  var hash = empty_hash
  for byte in clue {
    hash = extended(hash, byte)
    @starts.add(hash)
  }

  @whole.add(hash)
}

fn Clues.found_in(self, path: [u8]) -> Set<Hash> {
  var found = Set<Hash>()
  for from in 0..path.size { @find_at_start(path[from..], edit found) }
  found
}

fn Clues.find_at_start(self, text: [u8], edit found: Set<Hash>) {
  var hash = empty_hash
  for byte in text {
    hash = extended(hash, byte)
    if not @starts.has(hash) { return }
    if @whole.has(hash) { found.add(hash) }
  }
}

pub type Index { positions: Map<Hash, List<Size>> }

// This goes through the entries just once, however many clues there are.
pub fn Index.new(clues: Clues, entries: [Entry]) -> Index {
  var positions = Map<Hash, List<Size>>()
  for at, entry in entries {
    for hash in clues.found_in(entry.path()) { positions.get_or_insert(hash, []).push(at) }
  }

  Index { positions }
}

// The positions of the entries that have this clue, and perhaps of some others.
pub fn Index.holders(self, clue: [u8]) -> [Size] {
  if @positions.get(hash_of(clue)) is some(found) { found } else { [] }
}
