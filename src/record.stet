// What a test observed in one run, and how that run ended.
//
// Recording never fails. What can't be recorded leaves a gap instead, so that the test is run again
// even if its runner ignores the problem.

import json { Json }
import ./names { Name, could_be_member }
import ./snapshot { Fingerprint }

// A test that was skipped, canceled or timed out is `unfinished`.
pub type Verdict = passed | failed | unfinished

pub data Run { verdict: Verdict, record: Record }

pub type Record {
  pub readonly reads: Map<Name, Fingerprint>,
  // The members that were seen in each group. Those that are groups themselves end with a slash.
  pub readonly listings: Map<Name, Set<Text>>,
  // Each name that wasn't found, with any items that the test used in its place.
  pub readonly misses: Map<Name, Set<Name>>,
  pub readonly gaps: Set<Gap>,
}
  claim every pub method { forgets_nothing(old self, self) }

  // This is said of the methods and not of every value, so that any saved record can still be read.
  claim every pub method {
    if not (old self).hides_conflict() { not @hides_conflict() }
  }

// No field has a default, so that a saved record that has lost one is refused and not trusted.
pub Record is Json
pub Run is Json
pub Gap is Json

// Why a record can't be trusted to hold all that the test depends on.
pub type Gap =
  | reported(Text)
  | bad_name(Text)
  | bad_member(group: Name, member: Text)
  | changed_during_run(Name)

pub Gap is Shown {
  fn text(self) -> Text {
    match self {
      :reported(why) => why
      :bad_name(name) => "\"{name}\" isn't a relative path below the top group, without \"..\""
      :bad_member(group, member) => "\"{member}\" can't be a direct member of {group}"
      :changed_during_run(name) => "{name} changed while the test ran"
    }
  }
}

pub fn Record.new() -> Record {
  claim result.is_empty() and not result.has_gap()

  Record { reads: Map(), listings: Map(), misses: Map(), gaps: Set() }
}

// Records that the test read an item, or only checked that it was there.
pub fn Record.read(edit self, name: Str, fingerprint: Str) {
  claim if Name.parse_below_top(name) is some(item) {
    @reads.get(item) == fingerprint
  } else {
    @has_gap()
  }

  claim @has_gap() == ((old self).has_gap() or not (old self).can_read(name, fingerprint))
  claim every item: Name {
    Name.parse_below_top(name) == item or @reads.get(item) == (old @reads).get(item)
  }

  claim identical(@listings, old @listings) and identical(@misses, old @misses)

  item = Name.parse_below_top(name) else {
    @gaps.add(:bad_name(name))
    return
  }

  if @misses.has(item) or (@reads.get(item) is some(earlier) and earlier != fingerprint) {
    @gaps.add(:changed_during_run(item))
  }

  @reads[item] = fingerprint
}

// Records a group's direct members, in any order, as in ["a.json", "old/"].
pub fn Record.listed(edit self, name: Str, members: [Text]) {
  claim if Name.parse(name) is some(group) and members.all(could_be_member) {
    @listings.get(group) == Set.of(members)
  } else {
    @has_gap() and identical(@listings, old @listings)
  }

  claim @has_gap() == ((old self).has_gap() or not (old self).can_list(name, members))
  claim every group: Name {
    Name.parse(name) == group or @listings.get(group) == (old @listings).get(group)
  }

  claim identical(@reads, old @reads) and identical(@misses, old @misses)

  group = Name.parse(name) else {
    @gaps.add(:bad_name(name))
    return
  }

  if members.first_where(member => not could_be_member(member)) is some(member) {
    @gaps.add(:bad_member(group, member))
    return
  }

  seen = Set.of(members)
  if @misses.has(group) or (@listings.get(group) is some(earlier) and earlier != seen) {
    @gaps.add(:changed_during_run(group))
  }

  @listings[group] = seen
}

// Records that the test looked for an item or a group, and found nothing.
pub fn Record.missed(edit self, name: Str) {
  claim if Name.parse_below_top(name) is some(missing) { @misses.has(missing) } else { @has_gap() }
  claim @has_gap() == ((old self).has_gap() or not (old self).can_miss(name))
  claim every other: Name {
    Name.parse_below_top(name) == other or @misses.has(other) == (old @misses).has(other)
  }

  claim every missing: Name {
    every item: Name {
      @used_instead(missing, item) == (old self).used_instead(missing, item)
    }
  }

  claim identical(@reads, old @reads) and identical(@listings, old @listings)

  missing = Name.parse_below_top(name) else {
    @gaps.add(:bad_name(name))
    return
  }

  if @reads.has(missing) or @listings.has(missing) { @gaps.add(:changed_during_run(missing)) }
  if not @misses.has(missing) { @misses[missing] = Set() }
}

// Records a search that tried some names in vain and then read `found`. An item that's later
// created under one of those names would shadow it.
pub fn Record.searched(edit self, tried: [Text], found: Str, fingerprint: Str) {
  claim if Name.parse_below_top(found) is some(item) {
    @reads.get(item) == fingerprint
  } else {
    @has_gap()
  }

  claim every name in tried {
    if Name.parse_below_top(name) is some(missing) { @misses.has(missing) } else { @has_gap() }
  }

  claim @has_gap()
    == ((old self).has_gap() or not (old self).can_read(found, fingerprint) or any name in tried {
      not (old self).can_miss(name) or Name.parse_below_top(name) == Name.parse_below_top(found)
    })

  claim every item: Name {
    Name.parse_below_top(found) == item or @reads.get(item) == (old @reads).get(item)
  }

  claim every other: Name {
    is_among(other, tried) or @misses.has(other) == (old @misses).has(other)
  }

  claim every missing: Name {
    every item: Name {
      @used_instead(missing, item)
        == ((old self).used_instead(missing, item)
          or (is_among(missing, tried) and Name.parse_below_top(found) == item and item != missing))
    }
  }

  claim identical(@listings, old @listings)

  @read(found, fingerprint)
  fallback = Name.parse_below_top(found)
  for name in tried {
    @missed(name)
    if Name.parse_below_top(name) is some(missing) and fallback is some(item) and item != missing {
      @misses[missing].add(item)
    }
  }
}

// Records that the test depends on something that wasn't traced, such as the network or the clock.
pub fn Record.mark_incomplete(edit self, why: Str) {
  claim @has_gap() and @gaps.has(:reported(why))
  claim identical(self, Record { ..old self, gaps: @gaps })

  @gaps.add(:reported(why))
}

pub fn Record.is_empty(self) -> Bool {
  claim result == (@reads.size + @listings.size + @misses.size == 0)

  @reads.is_empty() and @listings.is_empty() and @misses.is_empty()
}

pub spec fn Record.has_gap(self) -> Bool { @gaps.size > 0 }

// Whether it passes as complete, though it says that some name both was and wasn't there.
spec fn Record.hides_conflict(self) -> Bool {
  not @has_gap() and any name, _ in @misses { @reads.has(name) or @listings.has(name) }
}

// Whether a search missed one name, and then read the other.
pub spec fn Record.used_instead(self, missing: Name, item: Name) -> Bool {
  @misses.get(missing) is some(fallbacks) and fallbacks.has(item)
}

// Whether the name is good, and the record has no other view of it.
spec fn Record.can_read(self, name: Str, fingerprint: Str) -> Bool {
  Name.parse_below_top(name) is some(item)
    and not @misses.has(item)
    and (not @reads.has(item) or @reads.get(item) == fingerprint)
}

spec fn Record.can_list(self, name: Str, members: [Text]) -> Bool {
  Name.parse(name) is some(group)
    and members.all(could_be_member)
    and not @misses.has(group)
    and (not @listings.has(group) or @listings.get(group) == Set.of(members))
}

spec fn Record.can_miss(self, name: Str) -> Bool {
  Name.parse_below_top(name) is some(missing)
    and not @reads.has(missing)
    and not @listings.has(missing)
}

spec fn is_among(name: Name, spellings: [Text]) -> Bool {
  any text in spellings { Name.parse_below_top(text) == name }
}

// An observation is only ever replaced in a record that has a gap, and a gap is never closed.
pub spec fn forgets_nothing(earlier: Record, later: Record) -> Bool {
  (every name, _ in earlier.misses { later.misses.has(name) })
    and (every gap in earlier.gaps { later.gaps.has(gap) })
    and (later.has_gap()
      or (not earlier.has_gap()
        and (every item, seen in earlier.reads { later.reads.get(item) == seen })
        and every group, seen in earlier.listings { later.listings.get(group) == seen }))
}
