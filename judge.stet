// Judges one test's last run against the present, and gives every reason to run it again. The rules
// that it's proved to follow are in src/skipping.stet and src/due.stet.
//
// This module is private. It's beside rerun.stet so that `reasons_to_rerun` can be `internal`.

part src/proofs/judge

import ./reasons { Reason }
import ./src/differences { compare, count_only_in, is_big_change }
import ./src/due {
  Topic, are_all_gone, count_about, count_lost_matches, count_new_matches, has_if_due, is_brief,
  is_due, topic_of,
}
import ./src/names { Entry, Name }
import ./src/patterns { Pattern }
import ./src/record { Record, Run }
import ./src/search { Matches, finds, is_result }
import ./src/skipping {
  checks_match, have_same_members, is_complete_pass, listings_match, misses_match, reads_match,
  searches_match, still_stands,
}
import ./src/snapshot { Snapshot }

// Whether `current` says what each of the record's searches would find now.
pub spec fn answers_searches(current: Matches, record: Record, now: Snapshot) -> Bool {
  every pattern, _ in record.searches {
    current.get(pattern) is some(found) and is_result(found, pattern, now)
  }
}

// Returns every reason that a test is due, and none if its verdict still stands. This mustn't be
// `pub`, or its `proved require` would have every release of a runner prove these claims again.
internal fn reasons_to_rerun(run: Run, now: Snapshot, current: Matches) -> List<Reason> {
  proved require answers_searches(current, run.record, now)
  claim result.is_empty() == still_stands(run, now)
  claim is_brief(result)
  claim every reason in result { is_due(reason, run, now) }
  claim every reason: Reason { has_if_due(result, reason, run, now) } by {
    whole_run_is_explained(result, run, now)
    prove explains(result, :reads, run, now)
    prove explains(result, :listings, run, now)
    prove explains(result, :misses, run, now)
    prove explains(result, :checks, run, now)
    prove explains(result, :searches, run, now)
    sources_explain_all(result, run, now)
  }

  about_names = run_reasons(run)
    + read_reasons(run, now)
    + listing_reasons(run, now)
    + miss_reasons(run, now)
    + check_reasons(run, now)
  about_patterns = search_reasons(run, now, current)
  prove is_brief(about_names)
  proof still_brief_together(about_names, about_patterns)
  about_names + about_patterns
}

// The reasons that hold whether or not anything has changed.
fn run_reasons(run: Run) -> List<Reason> {
  claim result.is_empty() == is_complete_pass(run)
  claim every reason in result { topic_of(reason) is none }
  claim result.has(:failed) == (run.verdict == :failed)
  claim result.has(:unfinished) == (run.verdict == :unfinished)
  claim result.has(:empty_record) == run.record.is_empty()
  claim every gap in run.record.gaps { result.has(:incomplete(gap)) }
  claim every reason in result {
    reason is :failed | :unfinished | :empty_record
      or (reason is :incomplete(gap) and run.record.gaps.has(gap))
  }

  var reasons: List<Reason> = match run.verdict {
    :passed => []
    :failed => [:failed]
    :unfinished => [:unfinished]
  }

  for gap in run.record.gaps { reasons.push(:incomplete(gap)) }

  // Every test depends on its own code at least, so this means that tracing didn't work.
  if run.record.is_empty() { reasons.push(:empty_record) }
  reasons
}

fn read_reasons(run: Run, now: Snapshot) -> List<Reason> {
  claim result.is_empty() == reads_match(run.record, now)
  claim every reason in result { topic_of(reason) is none }
  claim every reason in result { is_due(reason, run, now) }
  claim every item, _ in run.record.reads {
    has_if_due(result, :changed(item), run, now) and has_if_due(result, :removed(item), run, now)
  }

  claim explains(result, :reads, run, now)

  var reasons = List<Reason>()
  for item, seen in run.record.reads {
    match now.items.get(item) {
      none => reasons.push(:removed(item))
      some(current) => if current != seen { reasons.push(:changed(item)) }
    }
  }

  reasons
}

fn listing_reasons(run: Run, now: Snapshot) -> List<Reason> {
  claim result.is_empty() == listings_match(run.record, now)
  claim is_brief(result)
  claim every reason in result { topic_of(reason) is none | some(:members(_)) }
  claim every reason in result { is_due(reason, run, now) }
  claim every group, _ in run.record.listings { explains_listing(result, group, run, now) }
  claim explains(result, :listings, run, now)

  var reasons = List<Reason>()
  for group, seen in run.record.listings {
    invariant every topic: Topic {
      count_about(reasons, topic)
        <= if topic is :members(other) and not _rest.has(other) { 5 } else { 0 }
    }

    invariant every name, _ in run.record.listings {
      _rest.has(name) or explains_listing(reasons, name, run, now)
    }

    match now.groups.get(group) {
      none => reasons.push(:group_removed(group))
      some(current) => {
        found = member_reasons(group, seen, current)
        prove explains_listing(found, group, run, now)  // This makes the proof quick and steady.
        reasons.append(found)
      }
    }
  }

  reasons
}

fn miss_reasons(run: Run, now: Snapshot) -> List<Reason> {
  claim result.is_empty() == misses_match(run.record, now)
  claim every reason in result { topic_of(reason) is none }
  claim every reason in result { is_due(reason, run, now) }
  claim every name, fallbacks in run.record.misses {
    has_if_due(result, :appeared(name), run, now)
      and every item in fallbacks { has_if_due(result, :shadows(name, item), run, now) }
  }

  claim explains(result, :misses, run, now)

  var reasons = List<Reason>()
  for name, fallbacks in run.record.misses {
    if now.has(name) { reasons.append(appearance_reasons(name, fallbacks, now)) }
  }

  reasons
}

// An item that's gone can't be shadowed, so one that was moved to `name` is said to have appeared.
fn appearance_reasons(name: Name, fallbacks: Set<Name>, now: Snapshot) -> List<Reason> {
  claim not result.is_empty()
  claim every reason in result {
    (reason == :appeared(name) and are_all_gone(fallbacks, now))
      or (reason is :shadows(found, hidden)
        and found == name
        and fallbacks.has(hidden)
        and now.items.has(hidden))
  }

  claim if are_all_gone(fallbacks, now) { result.has(:appeared(name)) }
  claim every item in fallbacks {
    if now.items.has(item) { result.has(:shadows(name, item)) }
  }

  var reasons = List<Reason>()
  for item in fallbacks {
    if now.items.has(item) { reasons.push(:shadows(name, item)) }
  }

  if reasons.is_empty() { [:appeared(name)] } else { reasons }
}

// If something that's gone was also read or listed, that has already given it a reason.
fn check_reasons(run: Run, now: Snapshot) -> List<Reason> {
  claim if checks_match(run.record, now) { result.is_empty() }
  claim if result.is_empty() and reads_match(run.record, now) and listings_match(run.record, now) {
    checks_match(run.record, now)
  }

  claim every reason in result { topic_of(reason) is none }
  claim every reason in result { is_due(reason, run, now) }
  claim every name, _ in run.record.item_checks {
    has_if_due(result, :now_an_item(name), run, now)
      and (run.record.reads.has(name) or has_if_due(result, :removed(name), run, now))
  }

  claim every name, _ in run.record.group_checks {
    has_if_due(result, :now_a_group(name), run, now)
      and (run.record.listings.has(name) or has_if_due(result, :group_removed(name), run, now))
  }

  claim explains(result, :checks, run, now)

  var reasons = List<Reason>()
  for name, was_item in run.record.item_checks {
    if now.items.has(name) {
      if not was_item { reasons.push(:now_an_item(name)) }
    } else if was_item and not run.record.reads.has(name) {
      reasons.push(:removed(name))
    }
  }

  for name, was_group in run.record.group_checks {
    if now.groups.has(name) {
      if not was_group { reasons.push(:now_a_group(name)) }
    } else if was_group and not run.record.listings.has(name) {
      reasons.push(:group_removed(name))
    }
  }

  reasons
}

fn search_reasons(run: Run, now: Snapshot, current: Matches) -> List<Reason> {
  proved require answers_searches(current, run.record, now)
  claim result.is_empty() == searches_match(run.record, now)
  claim is_brief(result)
  claim every reason in result { topic_of(reason) is some(:matches(_)) }
  claim every reason in result { is_due(reason, run, now) }
  claim every pattern, _ in run.record.searches { explains_search(result, pattern, run, now) }
  claim explains(result, :searches, run, now) by { searches_are_explained(result, run, now) }

  var reasons = List<Reason>()
  for pattern, seen in run.record.searches {
    invariant every topic: Topic {
      count_about(reasons, topic)
        <= if topic is :matches(other) and not _rest.has(other) { 5 } else { 0 }
    }

    invariant every other, _ in run.record.searches {
      _rest.has(other) or explains_search(reasons, other, run, now)
    }

    invariant reasons.is_empty() == every other, earlier in run.record.searches {
      _rest.has(other) or is_result(earlier, other, now)
    }

    found = match_reasons(pattern, seen, current[pattern])
    proof counts_of_matches(pattern, seen, current[pattern], now)
    prove found.is_empty() == is_result(seen, pattern, now)
    prove explains_search(found, pattern, run, now)
    reasons.append(found)
  }

  reasons
}

fn member_reasons(group: Name, seen: Set<Text>, current: Set<Text>) -> List<Reason> {
  claim every reason in result { topic_of(reason) == :members(group) }

  difference_reasons(
    seen,
    current,
    order: :additions_first,
    addition: member => :member_added(group, member),
    removal: member => :member_removed(group, member),
    summary: (added, removed) => :group_changed(group, added, removed),
  )
}

fn match_reasons(pattern: Pattern, seen: Set<Entry>, current: Set<Entry>) -> List<Reason> {
  claim every reason in result { topic_of(reason) == :matches(pattern) }

  difference_reasons(
    seen,
    current,
    order: :removals_first,
    addition: entry => :match_added(pattern, entry),
    removal: entry => :match_removed(pattern, entry),
    summary: (added, removed) => :matches_changed(pattern, added, removed),
  )
}

// A listing gives its additions first, and a search its removals. The difference has no meaning,
// but each order is part of the answers that users get, so it has to stay (NOTES.md).
type Order = additions_first | removals_first

// Gives a reason for each member that came or went, or else one summary of a big change.
fn difference_reasons<T: Key + Copy>(
  seen: Set<T>,
  current: Set<T>,
  order: Order,
  addition: pure fn(T) -> Reason,
  removal: pure fn(T) -> Reason,
  summary: pure fn(Size, Size) -> Reason,
) -> List<Reason> {
  claim result.is_empty() == every member: T { seen.has(member) == current.has(member) }
  claim result.size <= 5
  claim if is_big_change(seen, current) {
    result.size == 1
      and result[0] == summary(count_only_in(current, seen), count_only_in(seen, current))
  }

  claim is_big_change(seen, current) or every reason in result {
    (any member in current { not seen.has(member) and reason == addition(member) })
      or any member in seen { not current.has(member) and reason == removal(member) }
  }

  claim is_big_change(seen, current)
    or every member in current { seen.has(member) or result.has(addition(member)) }

  claim is_big_change(seen, current)
    or every member in seen { current.has(member) or result.has(removal(member)) }

  match compare(seen, current) {
    :few(added, removed) => {
      additions = added.map(member => addition(member))
      removals = removed.map(member => removal(member))
      match order {
        :additions_first => additions + removals
        :removals_first => removals + additions
      }
    }
    :many(added, removed) => [summary(added, removed)]
  }
}
