// How a set that a test saw differs from what's there now.

part proofs/differences

// A bigger change is summed up, since its reasons would be too many to read or to store.
const max_itemized = 5

pub type Difference<T: Key> = few(added: Set<T>, removed: Set<T>) | many(added: Size, removed: Size)

pub spec fn count_only_in<T: Key + Copy>(these: Set<T>, those: Set<T>) -> Int {
  these.keys().count(member => not those.has(member))
}

pub spec fn is_big_change<T: Key + Copy>(seen: Set<T>, current: Set<T>) -> Bool {
  count_only_in(current, seen) + count_only_in(seen, current) >= 6
}

pub fn compare<T: Key + Copy>(seen: Set<T>, current: Set<T>) -> Difference<T> {
  claim (result is :many(_, _)) == is_big_change(seen, current)
  claim if result is :many(added, removed) {
    added == count_only_in(current, seen) and removed == count_only_in(seen, current)
  }

  claim if result is :few(added, removed) {
    added.size + removed.size <= 5 and every member: T {
      added.has(member) == (current.has(member) and not seen.has(member))
        and removed.has(member) == (seen.has(member) and not current.has(member))
    }
  }

  // New members are counted without visiting them, or a plan would take tests times members.
  went = seen.difference(current)
  removed = went.size
  added = current.size - (seen.size - removed)
  proof shared_counts_agree(seen, current)
  prove removed == count_only_in(seen, current)
  prove added == count_only_in(current, seen)
  if added + removed > max_itemized { return :many(added, removed) }

  :few(if added == 0 { Set() } else { current.difference(seen) }, went)
}
