// The rule for which reasons a test is due. It's kept apart from the code in judge.stet, which is
// proved to follow it.

import ../reasons { Reason }
import ./differences { count_only_in, is_big_change }
import ./names { Entry, Name }
import ./patterns { Pattern }
import ./record { Run }
import ./search { finds }
import ./snapshot { Snapshot }

// What each reason says about a test's last run and the present.
pub spec fn is_true(reason: Reason, run: Run, now: Snapshot) -> Bool {
  match reason {
    :new_test => false
    :failed => run.verdict == :failed
    :unfinished => run.verdict == :unfinished
    :incomplete(gap) => run.record.gaps.has(gap)
    :empty_record => run.record.observation_count() == 0
    :changed(item) => run.record.reads.get(item) is some(seen)
      and now.items.get(item) is some(current)
      and current != seen
    :removed(item) => (run.record.reads.has(item) or run.record.item_checks.get(item) == true)
      and not now.items.has(item)
    :group_removed(group) => (run.record.listings.has(group)
        or run.record.group_checks.get(group) == true)
      and not now.groups.has(group)
    :member_added(group, member) => is_only_in(now.groups, run.record.listings, group, member)
    :member_removed(group, member) => is_only_in(run.record.listings, now.groups, group, member)
    :group_changed(group, added, removed) => run.record.listings.get(group) is some(seen)
      and now.groups.get(group) is some(current)
      and added == count_only_in(current, seen)
      and removed == count_only_in(seen, current)
    :appeared(name) => run.record.misses.get(name) is some(fallbacks)
      and are_all_gone(fallbacks, now)
      and (now.items.has(name) or now.groups.has(name))
    :shadows(name, hidden) => run.record.misses.get(name) is some(fallbacks)
      and fallbacks.has(hidden)
      and now.items.has(hidden)
      and (now.items.has(name) or now.groups.has(name))
    :now_an_item(name) => run.record.item_checks.get(name) == false and now.items.has(name)
    :now_a_group(name) => run.record.group_checks.get(name) == false and now.groups.has(name)
    :match_added(pattern, entry) => run.record.searches.get(pattern) is some(seen)
      and finds(pattern, entry, now)
      and not seen.has(entry)
    :match_removed(pattern, entry) => run.record.searches.get(pattern) is some(seen)
      and seen.has(entry)
      and not finds(pattern, entry, now)
    :matches_changed(pattern, added, removed) => run.record.searches.get(pattern) is some(seen)
      and added == count_new_matches(pattern, seen, now)
      and removed == count_lost_matches(pattern, seen, now)
  }
}

pub spec fn count_new_matches(pattern: Pattern, seen: Set<Entry>, now: Snapshot) -> Int {
  now.entry_list().count(entry => finds(pattern, entry, now) and not seen.has(entry))
}

pub spec fn count_lost_matches(pattern: Pattern, seen: Set<Entry>, now: Snapshot) -> Int {
  seen.keys().count(entry => not finds(pattern, entry, now))
}

pub spec fn are_all_gone(items: Set<Name>, now: Snapshot) -> Bool {
  every item in items { not now.items.has(item) }
}

spec fn is_only_in(
  one: Map<Name, Set<Text>>,
  other: Map<Name, Set<Text>>,
  group: Name,
  member: Text,
) -> Bool {
  one.get(group) is some(these)
    and other.get(group) is some(those)
    and these.has(member)
    and not those.has(member)
}

// A test gets each reason that's true, except that a change to a group's members, or to a pattern's
// matches, is either summed up or given one by one, and never both.
pub spec fn is_due(reason: Reason, run: Run, now: Snapshot) -> Bool {
  opaque
  is_true(reason, run, now) and match reason {
    :member_added(group, _) | :member_removed(group, _) => not has_big_change(group, run, now)
    :group_changed(group, _, _) => has_big_change(group, run, now)
    :match_added(pattern, _) | :match_removed(pattern, _) => not has_many_changes(pattern, run, now)
    :matches_changed(pattern, _, _) => has_many_changes(pattern, run, now)
    else => true
  }
}

pub spec fn has_if_due(reasons: [Reason], reason: Reason, run: Run, now: Snapshot) -> Bool {
  reasons.has(reason) or not is_due(reason, run, now)
}

spec fn has_big_change(group: Name, run: Run, now: Snapshot) -> Bool {
  run.record.listings.get(group) is some(seen)
    and now.groups.get(group) is some(current)
    and is_big_change(seen, current)
}

spec fn has_many_changes(pattern: Pattern, run: Run, now: Snapshot) -> Bool {
  run.record.searches.get(pattern) is some(seen)
    and count_new_matches(pattern, seen, now) + count_lost_matches(pattern, seen, now) >= 6
}

// Whether there are at most five reasons about the members of any one group, or about the matches
// of any one pattern.
pub spec fn is_brief(reasons: [Reason]) -> Bool {
  opaque
  every topic: Topic { count_about(reasons, topic) <= 5 }
}

pub type Topic = members(Name) | matches(Pattern)

pub spec fn count_about(reasons: [Reason], topic: Topic) -> Int {
  reasons.count(reason => topic_of(reason) == topic)
}

pub spec fn topic_of(reason: Reason) -> Topic? {
  match reason {
    :member_added(group, _) | :member_removed(group, _) | :group_changed(group, _, _) =>
      :members(group)
    :match_added(pattern, _) | :match_removed(pattern, _) | :matches_changed(pattern, _, _) =>
      :matches(pattern)
    else => none
  }
}
