// Lists the positions of entries under hashes. What a hash stands for is up to whoever fills it in.

import ./hash { Hash }

pub type Index { positions: Map<Hash, List<Size>> }

pub fn Index.new() -> Index {
  claim result.is_within(0)

  Index { positions: Map() }
}

pub fn Index.add(edit self, at: Size, hashes: Set<Hash>) {
  claim every hash: Hash {
    every position: Size {
      @lists(hash, position)
        == ((old self).lists(hash, position) or (position == at and hashes.has(hash)))
    }
  }

  for hash in hashes {
    invariant every other: Hash {
      every position: Size {
        @lists(other, position)
          == ((old self).lists(other, position)
            or (position == at and hashes.has(other) and not _rest.has(other)))
      }
    }

    @positions.get_or_insert(hash, []).push(at)
  }
}

pub fn Index.under(self, hash: Hash) -> [Size] {
  claim every at: Size { result.has(at) == @lists(hash, at) }

  if @positions.get(hash) is some(found) { found } else { [] }
}

pub spec fn Index.lists(self, hash: Hash, at: Size) -> Bool {
  @positions.get(hash) is some(found) and found.has(at)
}

pub spec fn Index.is_within(self, size: Int) -> Bool {
  every hash: Hash {
    every at: Size {
      if @lists(hash, at) { at < size }
    }
  }
}
