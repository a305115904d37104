// In a search, texts are known by their hashes, since a hash can be extended by a byte at no cost.
// If two texts share one, there are just more entries to try.

pub type Hash = u64

pub const empty_hash: Hash = 0xcbf2_9ce4_8422_2325

// This is FNV-1a.
pub fn extended(hash: Hash, byte: u8) -> Hash { (hash ^ u64(byte)) *% 0x100_0000_01b3 }

// The hash of a text's first few bytes.
pub spec fn hash_of(text: [u8], size: Int) -> Hash {
  decreases max(size, 0)

  if 0 < size <= text.size { extended(hash_of(text, size - 1), text[size - 1]) } else { empty_hash }
}

pub fn hashed(text: [u8]) -> Hash {
  claim result == hash_of(text, text.size)

  var hash = empty_hash
  for byte in text { hash = extended(hash, byte) }

  hash
}

pub proof fn same_start_same_hash(text: [u8], start: [u8], size: Int) {
  require text.starts_with(start), 0 <= size <= start.size
  claim hash_of(text, size) == hash_of(start, size)
  decreases size

  if size > 0 { same_start_same_hash(text, start, size - 1) }
}
