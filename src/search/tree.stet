// The second way to narrow a search: says which entries each of many patterns could match, by
// following them all at once. A branch is the first few pieces of a pattern, and is shared by all
// that begin that way. A path only goes down the branches that it fits, so it doesn't matter how
// many other paths have each of a pattern's literals.

import ../names { Entry }
import ./hash { Hash, empty_hash, hashed }
import ./index { Index }
import ./literals { Literals }
import ./pieces { Piece, leads_to_end, spans }

// A branch is known by a hash of its pieces. If two share one, there are just more entries to try.
pub type Tree {
  literals: Literals,
  branches: Set<Hash>,
  // The branches that are the whole of some pattern. Such a branch is that pattern's key.
  whole: Set<Hash>,
  // The most pieces that any pattern has.
  height: Size,
}

const any_char_hash: Hash = 1
const any_chars_hash: Hash = 2
const any_parts_hash: Hash = 3

fn piece_hash(piece: Piece) -> Hash {
  match piece {
    :literal(literal) => hashed(literal)
    :any_char => any_char_hash
    :any_chars => any_chars_hash
    :any_parts => any_parts_hash
  }
}

fn child(branch: Hash, next_piece: Hash) -> Hash {
  (branch.rotate_left(27) ^ next_piece) *% 0x9e37_79b9_7f4a_7c15
}

// The branch that the first few pieces lead to.
pub spec fn branch_of(pieces: [Piece], count: Int) -> Hash {
  decreases max(count, 0)

  if 0 < count <= pieces.size {
    child(branch_of(pieces, count - 1), piece_hash(pieces[count - 1]))
  } else {
    empty_hash
  }
}

pub fn Tree.new() -> Tree {
  Tree { literals: Literals(), branches: Set(), whole: Set(), height: 0 }
}

pub spec fn Tree.has(self, pieces: [Piece]) -> Bool {
  pieces.size <= @height
    and @whole.has(branch_of(pieces, pieces.size))
    and every done in 0..pieces.size { @has_piece(branch_of(pieces, done), pieces[done]) }
}

spec fn Tree.has_piece(self, branch: Hash, piece: Piece) -> Bool {
  @branches.has(child(branch, piece_hash(piece)))
    and if piece is :literal(literal) { literal.size == 0 or @literals.has(literal) }
}

pub fn Tree.add(edit self, pieces: [Piece]) {
  claim @has(pieces)
  claim every other: List<Piece> {
    if (old self).has(other) { @has(other) }
  }

  var branch = empty_hash
  for done, piece in pieces {
    invariant branch == branch_of(pieces, done)
    invariant every earlier in 0..done { @has_piece(branch_of(pieces, earlier), pieces[earlier]) }
    invariant every other: Hash {
      every taken: Piece {
        if (old self).has_piece(other, taken) { @has_piece(other, taken) }
      }
    }

    if piece is :literal(literal) { @literals.add(literal) }
    branch = child(branch, piece_hash(piece))
    @branches.add(branch)
  }

  @whole.add(branch)
  @height = max(@height, pieces.size)
}

// For each branch, a flag at each position in a path where its pieces could have ended.
type Progress { flags: Map<Hash, List<Bool>> }

spec fn Progress.has(self, branch: Hash, at: Int) -> Bool {
  @flags.get(branch) is some(ends) and 0 <= at < ends.size and ends[at]
}

spec fn Progress.includes(self, other: Progress) -> Bool {
  every branch: Hash {
    every at: Size {
      if other.has(branch, at) { @has(branch, at) }
    }
  }
}

fn Progress.add(edit self, branch: Hash, at: Size) {
  claim @has(branch, at) and @includes(old self)

  edit ends = @flags.get_or_insert(branch, [])
  ends.grow_to(at + 1, false)
  ends[at] = true
}

// The keys of the patterns whose pieces could stand for the whole of this entry's path.
fn Tree.patterns_that_fit(self, entry: Entry) -> Set<Hash> {
  claim every pieces: List<Piece> {
    if @has(pieces) and leads_to_end(pieces, 0, Str(entry.name()) + "/", 0) {
      result.has(branch_of(pieces, pieces.size))
    }
  }

  path = entry.path()
  var found = Set<Hash>(), progress = Progress { flags: Map() }
  progress.add(empty_hash, 0)
  for done in 0..@height {
    // Each pattern that fits has been found, or has got to a position from which it can finish.
    invariant every pieces: List<Piece> {
      if @has(pieces) and leads_to_end(pieces, 0, path, 0) {
        if pieces.size <= done {
          found.has(branch_of(pieces, pieces.size))
        } else {
          any at in 0..=path.size {
            progress.has(branch_of(pieces, done), at) and leads_to_end(pieces, done, path, at)
          }
        }
      }
    }

    if progress.flags.is_empty() { break }
    progress = @advance(progress, path)
    @add_finished(progress, path.size, edit found)
  }

  found
}

fn Tree.add_finished(self, progress: Progress, end: Size, edit found: Set<Hash>) {
  claim every key in old found { found.has(key) }
  claim every key in @whole {
    if progress.has(key, end) { found.has(key) }
  }

  for branch, ends in progress.flags {
    invariant every key in @whole {
      if progress.has(key, end) and not _rest.has(key) { found.has(key) }
    }

    if ends.get(end) == true and @whole.has(branch) { found.add(branch) }
  }
}

// Takes each piece that the tree has, from wherever a branch has ended. A wildcard takes one pass
// over the path, however many positions it could start from.
fn Tree.advance(self, progress: Progress, path: [u8]) -> Progress {
  claim every branch, ends in progress.flags {
    every piece: Piece {
      if @has_piece(branch, piece) { result.follows(branch, ends, piece, path) }
    }
  }

  var next = Progress { flags: Map() }
  for branch, ends in progress.flags {
    @pass_literals(branch, ends, path, edit next)
    if @branches.has(child(branch, any_char_hash)) { next.pass_char(branch, ends, path) }
    if @branches.has(child(branch, any_chars_hash)) { next.pass_chars(branch, ends, path) }
    if @branches.has(child(branch, any_parts_hash)) { next.pass_parts(branch, ends, path) }
  }

  next
}

// Whether these include each position that the piece leads to, from where its branch could have
// ended.
spec fn Progress.follows(self, branch: Hash, ends: [Bool], piece: Piece, path: [u8]) -> Bool {
  @follows_before(path.size + 1, branch, ends, piece, path)
}

spec fn Progress.follows_before(
  self,
  limit: Int,
  branch: Hash,
  ends: [Bool],
  piece: Piece,
  path: [u8],
) -> Bool {
  every from in 0..ends.size {
    every to in 0..limit {
      if ends[from] and spans(piece, path, from, to) { @has(child(branch, piece_hash(piece)), to) }
    }
  }
}

fn Tree.pass_literals(self, branch: Hash, ends: [Bool], path: [u8], edit next: Progress) {
  claim next.includes(old next)
  claim every literal: List<u8> {
    if @has_piece(branch, :literal(literal)) { next.follows(branch, ends, :literal(literal), path) }
  }

  for from in 0..path.size {
    invariant every literal: List<u8> {
      every at in 0..from {
        if literal.size > 0
            and @has_piece(branch, :literal(literal))
            and ends.get(at) == true
            and path[at..].starts_with(literal) {
          next.has(child(branch, piece_hash(:literal(literal))), at + literal.size)
        }
      }
    }

    if ends.get(from) == true { @pass_literals_at(branch, from, path, edit next) }
  }
}

fn Tree.pass_literals_at(self, branch: Hash, from: Size, path: [u8], edit next: Progress) {
  require from <= path.size
  claim next.includes(old next)
  claim every literal: List<u8> {
    if literal.size > 0
        and @has_piece(branch, :literal(literal))
        and path[from..].starts_with(literal) {
      next.has(child(branch, piece_hash(:literal(literal))), from + literal.size)
    }
  }

  literals = @literals.at_start(path[from..])
  for done, (hash, size) in literals {
    invariant every earlier in literals[..done] {
      if @branches.has(child(branch, earlier.0)) {
        next.has(child(branch, earlier.0), from + earlier.1)
      }
    }

    if @branches.has(child(branch, hash)) { next.add(child(branch, hash), from + size) }
  }
}

fn Progress.pass_char(edit self, branch: Hash, ends: [Bool], path: [u8]) {
  claim @includes(old self) and @follows(branch, ends, :any_char, path)

  for from in 0..path.size {
    // This makes the proof quick and steady.
    invariant @follows(branch, ends[..min(from, ends.size)], :any_char, path)

    if ends.get(from) == true
        and path[from] != '/'
        and path[from..].decode_char(0) is some((_, size)) {
      @add(child(branch, any_char_hash), from + size)
    }
  }
}

fn Progress.pass_chars(edit self, branch: Hash, ends: [Bool], path: [u8]) {
  claim @includes(old self) and @follows(branch, ends, :any_chars, path)

  var is_reached = false
  for to in 0..path.size + 1 {
    invariant every from in 0..to {
      if ends.get(from) == true and spans(:any_chars, path, from, to - 1) { is_reached }
    }

    // Each earlier position that the star could reach has been added.
    invariant @follows_before(to, branch, ends, :any_chars, path)

    is_reached = ends.get(to) == true or (is_reached and path.get(to - 1) != '/')
    if is_reached { @add(child(branch, any_chars_hash), to) }
  }
}

fn Progress.pass_parts(edit self, branch: Hash, ends: [Bool], path: [u8]) {
  claim @includes(old self) and @follows(branch, ends, :any_parts, path)

  var has_begun = false
  for to in 0..path.size + 1 {
    invariant has_begun or every from in 0..to { ends.get(from) != true }

    // Each earlier position that the double star could reach has been added.
    invariant @follows_before(to, branch, ends, :any_parts, path)

    if ends.get(to) == true or (has_begun and path.get(to - 1) == '/') {
      has_begun = true
      @add(child(branch, any_parts_hash), to)
    }
  }
}

// Lists each entry under the key of each pattern that it fits. This goes through the entries just
// once.
pub fn Tree.index(self, entries: [Entry]) -> Index {
  claim result.is_within(entries.size)
  claim every pieces: List<Piece> {
    if @has(pieces) { lists_all_that_fit(result, pieces, entries) }
  }

  var index = Index()
  if @height == 0 { return index }

  for at, entry in entries { index.add(at, @patterns_that_fit(entry)) }

  index
}

pub spec fn lists_all_that_fit(index: Index, pieces: [Piece], entries: [Entry]) -> Bool {
  every at, entry in entries {
    if leads_to_end(pieces, 0, Str(entry.name()) + "/", 0) {
      index.lists(branch_of(pieces, pieces.size), at)
    }
  }
}

// Where an index from `Tree.index` lists the entries that these pieces could stand for.
pub fn key_of(pieces: [Piece]) -> Hash {
  claim result == branch_of(pieces, pieces.size)

  var branch = empty_hash
  for piece in pieces { branch = child(branch, piece_hash(piece)) }

  branch
}
