// The terms in which a record's claims are written. They're kept apart from the code that they
// check, however alike the two look.

part of record

pub spec fn Record.observation_count(self) -> Int {
  @reads.size
    + @listings.size
    + @misses.size
    + @item_checks.size
    + @group_checks.size
    + @searches.size
}

pub spec fn Record.has_gap(self) -> Bool { @gaps.size > 0 }

// Whether the test made this name, or a group that it's inside.
pub spec fn Record.is_scratch(self, name: Name) -> Bool {
  any made in @scratch { name == made or name.is_inside(made) }
}

// Whether it passes as complete, though it says that some name both was and wasn't there. Only
// scratch may come and go. If this is private, Stet wrongly warns that nothing uses it.
internal spec fn Record.hides_conflict(self) -> Bool {
  not @has_gap() and any name: Name {
    not @is_scratch(name)
      and ((@saw_item(name) and @saw_no_item(name)) or (@saw_group(name) and @saw_no_group(name)))
  }
}

// Whether a search missed one name, and then read the other.
pub spec fn Record.used_instead(self, missing: Name, item: Name) -> Bool {
  @misses.get(missing) is some(fallbacks) and fallbacks.has(item)
}

// Each `can_` function says whether a call would leave no gap. That takes a good name, which is
// either scratch or one that the record has no other view of.
spec fn Record.can_read(self, name: Str, fingerprint: Str) -> Bool {
  Name.parse_below_top(name) is some(item)
    and (@is_scratch(item)
      or (not @misses.has(item)
        and @item_checks.get(item) != false
        and (not @reads.has(item) or @reads.get(item) == fingerprint)))
}

spec fn Record.can_list(self, name: Str, members: [Text]) -> Bool {
  Name.parse(name) is some(group)
    and members.all(could_be_member)
    and (@is_scratch(group)
      or (not @misses.has(group)
        and @group_checks.get(group) != false
        and (not @listings.has(group) or @listings.get(group) == Set.of(members))))
}

spec fn Record.can_miss(self, name: Str) -> Bool {
  Name.parse_below_top(name) is some(missing)
    and (@is_scratch(missing)
      or (not @reads.has(missing)
        and not @listings.has(missing)
        and @item_checks.get(missing) != true
        and @group_checks.get(missing) != true))
}

spec fn Record.can_check_item(self, name: Str, is_item: Bool) -> Bool {
  Name.parse_below_top(name) is some(item)
    and (@is_scratch(item)
      or ((not @item_checks.has(item) or @item_checks.get(item) == is_item)
        and if is_item { not @misses.has(item) } else { not @reads.has(item) }))
}

spec fn Record.can_check_group(self, name: Str, is_group: Bool) -> Bool {
  Name.parse(name) is some(group)
    and (@is_scratch(group)
      or ((not @group_checks.has(group) or @group_checks.get(group) == is_group)
        and if is_group { not @misses.has(group) } else { not @listings.has(group) }))
}

// Whether making the name would count as a yes to this group.
spec fn Record.needs_group(self, name: Str, group: Name) -> Bool {
  Name.parse_below_top(name) is some(made)
    and made.parent() == group
    and group != top
    and not @is_scratch(group)
}

spec fn Record.can_make(self, name: Str) -> Bool {
  Name.parse_below_top(name) is some(made)
    and (not @needs_group(name, made.parent())
      or (not @misses.has(made.parent()) and @group_checks.get(made.parent()) != false))
}

spec fn Record.can_search(self, pattern: Str, found: [Text]) -> Bool {
  Pattern.parse(pattern) is some(search)
    and all_match(search, found)
    and if @searches.get(search) is some(earlier) { are_spelled(earlier, found) }
}

spec fn all_match(pattern: Pattern, spellings: [Text]) -> Bool {
  every text in spellings { Entry.parse(text) is some(entry) and matches(pattern, entry) }
}

// Whether these are just the entries that the spellings stand for.
spec fn are_spelled(entries: Set<Entry>, spellings: [Text]) -> Bool {
  every entry: Entry {
    entries.has(entry) == (any text in spellings { Entry.parse(text) == entry })
  }
}

spec fn is_among(name: Name, spellings: [Text]) -> Bool {
  any text in spellings { Name.parse_below_top(text) == name }
}

// An observation is only ever replaced in a record that has a gap, and a gap is never closed.
// Scratch stays scratch.
pub spec fn forgets_nothing(earlier: Record, later: Record) -> Bool {
  (every name, _ in earlier.misses { later.misses.has(name) })
    and (every name in earlier.scratch { later.scratch.has(name) })
    and (every gap in earlier.gaps { later.gaps.has(gap) })
    and (later.has_gap()
      or (not earlier.has_gap()
        and (every item, seen in earlier.reads { later.reads.get(item) == seen })
        and (every group, seen in earlier.listings { later.listings.get(group) == seen })
        and (every item, seen in earlier.item_checks { later.item_checks.get(item) == seen })
        and (every group, seen in earlier.group_checks { later.group_checks.get(group) == seen })
        and every pattern, seen in earlier.searches { later.searches.get(pattern) == seen }))
}
