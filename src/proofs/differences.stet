// Lemmas about counting the members of two sets.

part of differences

// The members that two sets share come to the same number, whichever set they're counted in.
proof fn shared_counts_agree<T: Key + Copy>(one: Set<T>, other: Set<T>) {
  claim one.size - count_only_in(one, other) == other.size - count_only_in(other, one)

  shares_no_more(one, other)
  shares_no_more(other, one)  // Neither count is more than the other, so they're equal.
}

proof fn shares_no_more<T: Key + Copy>(one: Set<T>, other: Set<T>) {
  claim one.size - count_only_in(one, other) <= other.size - count_only_in(other, one)

  spec these = one.keys().filter(member => other.has(member))
  spec those = other.keys().filter(member => one.has(member))
  prove these.size == one.size - count_only_in(one, other)
  prove those.size == other.size - count_only_in(other, one)
  pigeonhole(these, member => member, those)
}
