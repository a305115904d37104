// The calls by which a runner records what a test did.
//
// Recording never fails. What can't be recorded leaves a gap instead, so that the test is run again
// even if its runner ignores the problem.

part of record

// Records that the test read an item, unless it's reading back its scratch.
pub fn Record.read(edit self, name: Str, fingerprint: Str) {
  claim if Name.parse_below_top(name) is some(item) {
    if @is_scratch(item) { identical(self, old self) } else { @reads.get(item) == fingerprint }
  } else {
    @has_gap()
  }

  claim @has_gap() == ((old self).has_gap() or not (old self).can_read(name, fingerprint))
  claim every item: Name {
    Name.parse_below_top(name) == item or @reads.get(item) == (old @reads).get(item)
  }

  claim identical(self, Record { ..old self, reads: @reads, gaps: @gaps })

  item = Name.parse_below_top(name) else {
    @gaps.add(:bad_name(name))
    return
  }

  if @scratch_covers(item) { return }
  if @saw_no_item(item) or (@reads.get(item) is some(earlier) and earlier != fingerprint) {
    @gaps.add(:changed_during_run(item))
  }

  @reads[item] = fingerprint
}

// Records a group's direct members, in any order, as in ["a.json", "old/"]. A listing of scratch
// isn't recorded.
pub fn Record.listed(edit self, name: Str, members: [Text]) {
  claim if Name.parse(name) is some(group) and members.all(could_be_member) {
    if @is_scratch(group) {
      identical(self, old self)
    } else {
      @listings.get(group) == Set.of(members)
    }
  } else {
    @has_gap() and identical(@listings, old @listings)
  }

  claim @has_gap() == ((old self).has_gap() or not (old self).can_list(name, members))
  claim every group: Name {
    Name.parse(name) == group or @listings.get(group) == (old @listings).get(group)
  }

  claim identical(self, Record { ..old self, listings: @listings, gaps: @gaps })

  group = Name.parse(name) else {
    @gaps.add(:bad_name(name))
    return
  }

  if members.first_where(member => not could_be_member(member)) is some(member) {
    @gaps.add(:bad_member(group, member))
    return
  }

  if @scratch_covers(group) { return }

  seen = Set.of(members)
  if @saw_no_group(group) or (@listings.get(group) is some(earlier) and earlier != seen) {
    @gaps.add(:changed_during_run(group))
  }

  @listings[group] = seen
}

// Records that the test looked for an item or a group, and found nothing. This counts even in its
// scratch, since creating what a test missed always selects it.
pub fn Record.missed(edit self, name: Str) {
  claim if Name.parse_below_top(name) is some(missing) { @misses.has(missing) } else { @has_gap() }
  claim @has_gap() == ((old self).has_gap() or not (old self).can_miss(name))
  claim every other: Name {
    Name.parse_below_top(name) == other or @misses.has(other) == (old @misses).has(other)
  }

  claim every missing: Name {
    every item: Name {
      @used_instead(missing, item) == (old self).used_instead(missing, item)
    }
  }

  claim identical(self, Record { ..old self, misses: @misses, gaps: @gaps })

  missing = Name.parse_below_top(name) else {
    @gaps.add(:bad_name(name))
    return
  }

  if (@saw_item(missing) or @saw_group(missing)) and not @scratch_covers(missing) {
    @gaps.add(:changed_during_run(missing))
  }

  if not @misses.has(missing) { @misses[missing] = Set() }
}

// Records a search that tried some names in vain and then read `found`. An item that's later
// created under one of those names would shadow it.
pub fn Record.searched(edit self, tried: [Text], found: Str, fingerprint: Str) {
  claim if Name.parse_below_top(found) is some(item) {
    if @is_scratch(item) { identical(@reads, old @reads) } else { @reads.get(item) == fingerprint }
  } else {
    @has_gap()
  }

  claim every name in tried {
    if Name.parse_below_top(name) is some(missing) { @misses.has(missing) } else { @has_gap() }
  }

  claim @has_gap()
    == ((old self).has_gap() or not (old self).can_read(found, fingerprint) or any name in tried {
      not (old self).can_miss(name)
        or (Name.parse_below_top(found) is some(item)
          and Name.parse_below_top(name) == item
          and not @is_scratch(item))
    })

  claim every item: Name {
    Name.parse_below_top(found) == item or @reads.get(item) == (old @reads).get(item)
  }

  claim every other: Name {
    is_among(other, tried) or @misses.has(other) == (old @misses).has(other)
  }

  claim every missing: Name {
    every item: Name {
      @used_instead(missing, item)
        == ((old self).used_instead(missing, item)
          or (is_among(missing, tried) and Name.parse_below_top(found) == item and item != missing))
    }
  }

  claim identical(self, Record { ..old self, reads: @reads, misses: @misses, gaps: @gaps })

  @read(found, fingerprint)
  fallback = Name.parse_below_top(found)
  for name in tried {
    @missed(name)
    if Name.parse_below_top(name) is some(missing) and fallback is some(item) and item != missing {
      @misses[missing].add(item)
    }
  }
}

// Records a search by a pattern such as "fixtures/**/*.json", with the full names of all that it
// found, in any order. Those of groups end with a slash.
pub fn Record.searched_by_pattern(edit self, pattern: Str, found: [Text]) {
  claim if Pattern.parse(pattern) is some(search) and all_match(search, found) {
    @searches.get(search) is some(seen) and are_spelled(seen, found)
  } else {
    @has_gap() and identical(@searches, old @searches)
  }

  claim @has_gap() == ((old self).has_gap() or not (old self).can_search(pattern, found))
  claim every search: Pattern {
    Pattern.parse(pattern) == search or @searches.get(search) == (old @searches).get(search)
  }

  claim identical(self, Record {
    ..old self,
    searches: @searches,
    question_count: @question_count,
    gaps: @gaps,
  })

  search = Pattern.parse(pattern) else {
    @gaps.add(:bad_pattern(pattern))
    return
  }

  seen = entries_found(search, found) catch gap {
    @gaps.add(gap)
    return
  }

  // This step makes the proof of when there's a gap quick and steady.
  prove if @searches.get(search) is some(earlier) {
    (earlier == seen) == are_spelled(earlier, found)
  }

  if @searches.get(search) is some(earlier) and earlier != seen {
    @gaps.add(:matches_changed_during_run(search))
  }

  if not @searches.has(search) { @question_count += 1 }
  @searches[search] = seen
}

// Reads the names that a search found, and fails at the first one that it couldn't have.
fn entries_found(pattern: Pattern, found: [Text]) -> Set<Entry> fails Gap {
  claim succeeds == all_match(pattern, found)
  claim if succeeds { are_spelled(result, found) }

  matcher = Matcher(pattern)
  var entries = Set<Entry>()
  for name in found {
    entry = Entry.parse(name) else fail :bad_name(name)
    if not matcher.accepts(entry) { fail :bad_match(pattern, name) }
    entries.add(entry)
  }

  entries
}

// Records that the test asked whether a name is an item, and the answer. The item's contents don't
// matter, and nor does a group of that name. In scratch only a no is recorded, and it doesn't
// replace a yes from before the name was made.
pub fn Record.checked_item(edit self, name: Str, is_item: Bool) {
  claim if Name.parse_below_top(name) is some(item) {
    if @is_scratch(item) and (is_item or (old @item_checks).has(item)) {
      identical(self, old self)
    } else {
      @item_checks.get(item) == is_item
    }
  } else {
    @has_gap()
  }

  claim @has_gap() == ((old self).has_gap() or not (old self).can_check_item(name, is_item))
  claim every item: Name {
    Name.parse_below_top(name) == item or @item_checks.get(item) == (old @item_checks).get(item)
  }

  claim identical(self, Record {
    ..old self,
    item_checks: @item_checks,
    question_count: @question_count,
    gaps: @gaps,
  })

  item = Name.parse_below_top(name) else {
    @gaps.add(:bad_name(name))
    return
  }

  @add_check(:is_item, item, is_item)
}

// Records that the test asked whether a name is a group, and the answer. The group's members don't
// matter, and nor does an item of that name. Scratch is treated as in `checked_item`.
pub fn Record.checked_group(edit self, name: Str, is_group: Bool) {
  claim if Name.parse(name) is some(group) {
    if @is_scratch(group) and (is_group or (old @group_checks).has(group)) {
      identical(self, old self)
    } else {
      @group_checks.get(group) == is_group
    }
  } else {
    @has_gap()
  }

  claim @has_gap() == ((old self).has_gap() or not (old self).can_check_group(name, is_group))
  claim every group: Name {
    Name.parse(name) == group or @group_checks.get(group) == (old @group_checks).get(group)
  }

  claim identical(self, Record {
    ..old self,
    group_checks: @group_checks,
    question_count: @question_count,
    gaps: @gaps,
  })

  group = Name.parse(name) else {
    @gaps.add(:bad_name(name))
    return
  }

  @add_check(:is_group, group, is_group)
}

type Question = is_item | is_group

// This is inline so that each caller pays only for its own question.
inline fn Record.add_check(edit self, question: Question, take name: Name, answer: Bool) {
  in_scratch = @scratch_covers(name)
  if not in_scratch and @saw_otherwise(question, name, answer) {
    @gaps.add(:changed_during_run(name))
  }

  edit answers = if question == :is_item { @item_checks } else { @group_checks }

  // In scratch only a no is recorded, and it doesn't replace a yes from before the name was made.
  if in_scratch and (answer or answers.has(name)) { return }
  if not answers.has(name) { @question_count += 1 }
  answers[name] = answer
}

fn Record.saw_otherwise(self, question: Question, name: Name, answer: Bool) -> Bool {
  match question {
    :is_item => if answer { @saw_no_item(name) } else { @saw_item(name) }
    :is_group => if answer { @saw_no_group(name) } else { @saw_group(name) }
  }
}

// Records that the test wrote a whole item, or created an empty group. From now on, that name and
// everything inside it is its scratch. What it saw there before still counts. It couldn't have
// done that without the group that the name is in, so this also counts as a yes to that group.
pub fn Record.made(edit self, name: Str) {
  claim every other: Name {
    @is_scratch(other)
      == ((old self).is_scratch(other)
        or (Name.parse_below_top(name) is some(made) and (other == made or other.is_inside(made))))
  }

  claim every group: Name {
    if (old self).needs_group(name, group) {
      @group_checks.get(group) == true
    } else {
      @group_checks.get(group) == (old @group_checks).get(group)
    }
  }

  claim @has_gap() == ((old self).has_gap() or not (old self).can_make(name))
  claim identical(self, Record {
    ..old self,
    group_checks: @group_checks,
    question_count: @question_count,
    scratch: @scratch,
    scratch_count: @scratch_count,
    gaps: @gaps,
  })

  made = Name.parse_below_top(name) else {
    @gaps.add(:bad_name(name))
    return
  }

  group = made.parent()
  if group != top { @add_check(:is_group, group, true) }
  if @scratch_covers(made) { return }
  @scratch.add(made)
  @scratch_count += 1
}

// Records that the test depends on something that wasn't traced, such as the network or the clock.
pub fn Record.mark_incomplete(edit self, why: Str) {
  claim @has_gap() and @gaps.has(:reported(why))
  claim identical(self, Record { ..old self, gaps: @gaps })

  @gaps.add(:reported(why))
}
