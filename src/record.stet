// What a test observed in one run, and how that run ended. The calls that fill in a record are in
// record/calls.stet.

part record/calls, record/specs

import json { Json }
import ./gaps { Gap }
import ./names { Entry, Name, could_be_member, top }
import ./patterns { Pattern, matches }
import ./search/matcher { Matcher }
import ./snapshot { Fingerprint }

// A test that was skipped, canceled or timed out is `unfinished`.
pub type Verdict = passed | failed | unfinished

pub data Run { verdict: Verdict, record: Record }

pub type Record {
  pub readonly reads: Map<Name, Fingerprint>,
  // The members that were seen in each group. Those that are groups themselves end with a slash.
  pub readonly listings: Map<Name, Set<Text>>,
  // Each name that wasn't found, with any items that the test used in its place.
  pub readonly misses: Map<Name, Set<Name>>,
  pub readonly gaps: Set<Gap>,
  // The answers that it got when it asked whether a name is an item, or whether it's a group.
  pub readonly item_checks: Map<Name, Bool> = Map(),
  pub readonly group_checks: Map<Name, Bool> = Map(),
  // Each pattern that it searched by, with all that it found.
  pub readonly searches: Map<Pattern, Set<Entry>> = Map(),
  // How many checks and searches there are. Older saves lack those three fields, so a missing one
  // reads as empty, and only this count shows that a newer save has lost one.
  question_count: Size = 0,
  // The names that it made for itself. What it then found in them is in none of the fields above.
  scratch: Set<Name> = Set(),
  // The size of `scratch`, which shows in the same way that a save has lost that field.
  scratch_count: Size = 0,
}
  claim @question_count == @item_checks.size + @group_checks.size + @searches.size,
    "has lost a check or a search"

  claim @scratch_count == @scratch.size, "has lost its scratch"

  claim every pub method { forgets_nothing(old self, self) }

  // This is said of the methods and not of every value, so that any saved record can still be read.
  claim every pub method {
    if not (old self).hides_conflict() { not @hides_conflict() }
  }

// A saved record that has lost a field is refused and not trusted. The first four have no default,
// and the others are only saved if they hold something.
pub Record is Json { omits_defaults = true }
pub Run is Json

pub fn Record.new() -> Record {
  claim result.is_empty() and not result.has_gap()
  claim every name: Name { not result.is_scratch(name) }

  Record { reads: Map(), listings: Map(), misses: Map(), gaps: Set() }
}

pub fn Record.is_empty(self) -> Bool {
  claim result == (@observation_count() == 0)

  @reads.is_empty()
    and @listings.is_empty()
    and @misses.is_empty()
    and @item_checks.is_empty()
    and @group_checks.is_empty()
    and @searches.is_empty()
}

// Whether the test made this name, or a group that it's inside. This goes up through the name's
// groups, so it takes no longer for a test that made many names.
fn Record.scratch_covers(self, name: Name) -> Bool {
  claim result == @is_scratch(name)

  if @scratch.is_empty() { return false }

  var outer = copy name
  while not @scratch.has(outer) {
    decreases outer.distance_to_top()
    invariant @is_scratch(outer) == @is_scratch(name)

    if outer == top { return false }
    outer = outer.parent()
  }

  true
}

fn Record.saw_item(self, name: Name) -> Bool { @reads.has(name) or @item_checks.get(name) == true }

fn Record.saw_no_item(self, name: Name) -> Bool {
  @misses.has(name) or @item_checks.get(name) == false
}

fn Record.saw_group(self, name: Name) -> Bool {
  @listings.has(name) or @group_checks.get(name) == true
}

fn Record.saw_no_group(self, name: Name) -> Bool {
  @misses.has(name) or @group_checks.get(name) == false
}
