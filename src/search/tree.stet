// Says which entries each of many patterns could match, by following them all at once. Patterns
// that begin with the same pieces share a branch, and a path only goes down the branches that it
// fits. So it doesn't matter how many other paths have each of a pattern's clues.

import ../names { Entry }
import ./clues { Clues }
import ./hash { Hash, empty_hash, hashed }
import ./index { Index }
import ./pieces { Piece, leads_to_end, spans }

// A branch is known by a hash of its pieces. If two share one, there are just more entries to try.
pub type Tree {
  clues: Clues,
  branches: Set<Hash>,
  // The branches at which some pattern ends.
  tips: Set<Hash>,
  // The most pieces that any pattern has.
  height: Size,
}

const any_char_label: Hash = 1
const any_chars_label: Hash = 2
const any_parts_label: Hash = 3

fn label_of(piece: Piece) -> Hash {
  match piece {
    :literal(clue) => hashed(clue)
    :any_char => any_char_label
    :any_chars => any_chars_label
    :any_parts => any_parts_label
  }
}

fn child(branch: Hash, label: Hash) -> Hash {
  (branch.rotate_left(27) ^ label) *% 0x9e37_79b9_7f4a_7c15
}

// The branch that the first few pieces lead to.
pub spec fn branch_of(pieces: [Piece], count: Int) -> Hash {
  decreases max(count, 0)

  if 0 < count <= pieces.size {
    child(branch_of(pieces, count - 1), label_of(pieces[count - 1]))
  } else {
    empty_hash
  }
}

pub fn Tree.new() -> Tree {
  Tree { clues: Clues(), branches: Set(), tips: Set(), height: 0 }
}

pub spec fn Tree.has(self, pieces: [Piece]) -> Bool {
  pieces.size <= @height
    and @tips.has(branch_of(pieces, pieces.size))
    and every done in 0..pieces.size { @has_piece(branch_of(pieces, done), pieces[done]) }
}

spec fn Tree.has_piece(self, branch: Hash, piece: Piece) -> Bool {
  @branches.has(child(branch, label_of(piece)))
    and if piece is :literal(clue) { clue.size == 0 or @clues.has(clue) }
}

pub fn Tree.add(edit self, pieces: [Piece]) {
  claim @has(pieces)
  claim every other: List<Piece> {
    if (old self).has(other) { @has(other) }
  }

  var branch = empty_hash
  for done, piece in pieces {
    invariant branch == branch_of(pieces, done)
    invariant every earlier in 0..done { @has_piece(branch_of(pieces, earlier), pieces[earlier]) }
    invariant every other: Hash {
      every taken: Piece {
        if (old self).has_piece(other, taken) { @has_piece(other, taken) }
      }
    }

    if piece is :literal(clue) { @clues.add(clue) }
    branch = child(branch, label_of(piece))
    @branches.add(branch)
  }

  @tips.add(branch)
  @height = max(@height, pieces.size)
}

// For each branch, a flag at each position in a path where its pieces could have ended.
type Places { flags: Map<Hash, List<Bool>> }

spec fn Places.has(self, branch: Hash, at: Int) -> Bool {
  @flags.get(branch) is some(ends) and 0 <= at < ends.size and ends[at]
}

spec fn Places.includes(self, other: Places) -> Bool {
  every branch: Hash {
    every at: Size {
      if other.has(branch, at) { @has(branch, at) }
    }
  }
}

fn Places.add(edit self, branch: Hash, at: Size) {
  claim @has(branch, at) and @includes(old self)

  edit ends = @flags.get_or_insert(branch, [])
  ends.grow_to(at + 1, false)
  ends[at] = true
}

// The tips whose pieces could stand for the whole of this entry's path.
fn Tree.tips_for(self, entry: Entry) -> Set<Hash> {
  claim every pieces: List<Piece> {
    if @has(pieces) and leads_to_end(pieces, 0, Str(entry.name()) + "/", 0) {
      result.has(branch_of(pieces, pieces.size))
    }
  }

  path = entry.path()
  var found = Set<Hash>(), places = Places { flags: Map() }
  places.add(empty_hash, 0)
  for done in 0..@height {
    // Each pattern that fits has been found, or has a place from which it can still finish.
    invariant every pieces: List<Piece> {
      if @has(pieces) and leads_to_end(pieces, 0, path, 0) {
        if pieces.size <= done {
          found.has(branch_of(pieces, pieces.size))
        } else {
          any at in 0..=path.size {
            places.has(branch_of(pieces, done), at) and leads_to_end(pieces, done, path, at)
          }
        }
      }
    }

    if places.flags.is_empty() { break }
    places = @advance(places, path)
    @add_tips(places, path.size, edit found)
  }

  found
}

fn Tree.add_tips(self, places: Places, end: Size, edit found: Set<Hash>) {
  claim every tip in old found { found.has(tip) }
  claim every tip in @tips {
    if places.has(tip, end) { found.has(tip) }
  }

  for branch, ends in places.flags {
    invariant every tip in @tips {
      if places.has(tip, end) and not _rest.has(tip) { found.has(tip) }
    }

    if ends.get(end) == true and @tips.has(branch) { found.add(branch) }
  }
}

// Takes each piece that the tree has, from each of these places. A wildcard takes one pass over the
// path, however many positions it could start from.
fn Tree.advance(self, places: Places, path: [u8]) -> Places {
  claim every branch, ends in places.flags {
    every piece: Piece {
      if @has_piece(branch, piece) { result.follows(branch, ends, piece, path) }
    }
  }

  var next = Places { flags: Map() }
  for branch, ends in places.flags {
    @pass_clues(branch, ends, path, edit next)
    if @branches.has(child(branch, any_char_label)) { next.pass_char(branch, ends, path) }
    if @branches.has(child(branch, any_chars_label)) { next.pass_chars(branch, ends, path) }
    if @branches.has(child(branch, any_parts_label)) { next.pass_parts(branch, ends, path) }
  }

  next
}

// Whether these include each place that the piece leads to, from where its branch could have ended.
spec fn Places.follows(self, branch: Hash, ends: [Bool], piece: Piece, path: [u8]) -> Bool {
  @follows_before(path.size + 1, branch, ends, piece, path)
}

spec fn Places.follows_before(
  self,
  limit: Int,
  branch: Hash,
  ends: [Bool],
  piece: Piece,
  path: [u8],
) -> Bool {
  every from in 0..ends.size {
    every to in 0..limit {
      if ends[from] and spans(piece, path, from, to) { @has(child(branch, label_of(piece)), to) }
    }
  }
}

fn Tree.pass_clues(self, branch: Hash, ends: [Bool], path: [u8], edit next: Places) {
  claim next.includes(old next)
  claim every clue: List<u8> {
    if @has_piece(branch, :literal(clue)) { next.follows(branch, ends, :literal(clue), path) }
  }

  for from in 0..path.size {
    invariant every clue: List<u8> {
      every at in 0..from {
        if clue.size > 0
            and @has_piece(branch, :literal(clue))
            and ends.get(at) == true
            and path[at..].starts_with(clue) {
          next.has(child(branch, label_of(:literal(clue))), at + clue.size)
        }
      }
    }

    if ends.get(from) == true { @pass_clues_at(branch, from, path, edit next) }
  }
}

fn Tree.pass_clues_at(self, branch: Hash, from: Size, path: [u8], edit next: Places) {
  require from <= path.size
  claim next.includes(old next)
  claim every clue: List<u8> {
    if clue.size > 0 and @has_piece(branch, :literal(clue)) and path[from..].starts_with(clue) {
      next.has(child(branch, label_of(:literal(clue))), from + clue.size)
    }
  }

  clues = @clues.at_start(path[from..])
  for done, (label, size) in clues {
    invariant every earlier in clues[..done] {
      if @branches.has(child(branch, earlier.0)) {
        next.has(child(branch, earlier.0), from + earlier.1)
      }
    }

    if @branches.has(child(branch, label)) { next.add(child(branch, label), from + size) }
  }
}

fn Places.pass_char(edit self, branch: Hash, ends: [Bool], path: [u8]) {
  claim @includes(old self) and @follows(branch, ends, :any_char, path)

  for from in 0..path.size {
    // This makes the proof quick and steady.
    invariant @follows(branch, ends[..min(from, ends.size)], :any_char, path)

    if ends.get(from) == true
        and path[from] != '/'
        and path[from..].decode_char(0) is some((_, size)) {
      @add(child(branch, any_char_label), from + size)
    }
  }
}

fn Places.pass_chars(edit self, branch: Hash, ends: [Bool], path: [u8]) {
  claim @includes(old self) and @follows(branch, ends, :any_chars, path)

  var is_reached = false
  for to in 0..path.size + 1 {
    invariant every from in 0..to {
      if ends.get(from) == true and spans(:any_chars, path, from, to - 1) { is_reached }
    }

    // Each earlier position that the star could reach has been added.
    invariant @follows_before(to, branch, ends, :any_chars, path)

    is_reached = ends.get(to) == true or (is_reached and path.get(to - 1) != '/')
    if is_reached { @add(child(branch, any_chars_label), to) }
  }
}

fn Places.pass_parts(edit self, branch: Hash, ends: [Bool], path: [u8]) {
  claim @includes(old self) and @follows(branch, ends, :any_parts, path)

  var has_begun = false
  for to in 0..path.size + 1 {
    invariant has_begun or every from in 0..to { ends.get(from) != true }

    // Each earlier position that the double star could reach has been added.
    invariant @follows_before(to, branch, ends, :any_parts, path)

    if ends.get(to) == true or (has_begun and path.get(to - 1) == '/') {
      has_begun = true
      @add(child(branch, any_parts_label), to)
    }
  }
}

// Lists each entry under the tips that it reaches. This goes through the entries just once.
pub fn Tree.index(self, entries: [Entry]) -> Index {
  claim result.is_within(entries.size)
  claim every pieces: List<Piece> {
    if @has(pieces) { lists_all_that_fit(result, pieces, entries) }
  }

  var index = Index()
  if @height == 0 { return index }

  for at, entry in entries { index.add(at, @tips_for(entry)) }

  index
}

pub spec fn lists_all_that_fit(index: Index, pieces: [Piece], entries: [Entry]) -> Bool {
  every at, entry in entries {
    if leads_to_end(pieces, 0, Str(entry.name()) + "/", 0) {
      index.lists(branch_of(pieces, pieces.size), at)
    }
  }
}

// Where an index from `Tree.index` lists the entries that these pieces could stand for.
pub fn tip_of(pieces: [Piece]) -> Hash {
  claim result == branch_of(pieces, pieces.size)

  var branch = empty_hash
  for piece in pieces { branch = child(branch, label_of(piece)) }

  branch
}
