// The rule for skipping a test. It's kept apart from the code in judge.stet, which is proved to
// follow it.

import ./names { Entry }
import ./record { Record, Run }
import ./search { is_result }
import ./snapshot { Snapshot }

pub spec fn still_stands(run: Run, now: Snapshot) -> Bool {
  is_complete_pass(run)
    and reads_match(run.record, now)
    and listings_match(run.record, now)
    and misses_match(run.record, now)
    and checks_match(run.record, now)
    and searches_match(run.record, now)
}

pub spec fn is_complete_pass(run: Run) -> Bool {
  run.verdict == :passed and run.record.gaps.size == 0 and run.record.observation_count() > 0
}

pub spec fn reads_match(record: Record, now: Snapshot) -> Bool {
  every item, seen in record.reads { now.items.get(item) == seen }
}

pub spec fn listings_match(record: Record, now: Snapshot) -> Bool {
  every group, seen in record.listings {
    now.groups.get(group) is some(current) and have_same_members(seen, current)
  }
}

pub spec fn have_same_members(seen: Set<Text>, current: Set<Text>) -> Bool {
  (every member in seen { current.has(member) }) and every member in current { seen.has(member) }
}

pub spec fn misses_match(record: Record, now: Snapshot) -> Bool {
  every name, _ in record.misses { not now.items.has(name) and not now.groups.has(name) }
}

pub spec fn checks_match(record: Record, now: Snapshot) -> Bool {
  (every name, was_item in record.item_checks { now.items.has(name) == was_item })
    and every name, was_group in record.group_checks { now.groups.has(name) == was_group }
}

pub spec fn searches_match(record: Record, now: Snapshot) -> Bool {
  every pattern, seen in record.searches { is_result(seen, pattern, now) }
}

// This needs saying because equal runs may hold their observations in different orders.
pub proof fn equal_run_stands(one: Run, other: Run, now: Snapshot) {
  require one == other, still_stands(one, now)
  claim still_stands(other, now)

  prove every group, seen in other.record.listings {
    now.groups.get(group) is some(current) and have_same_members(seen, current)
  } by {
    prove one.record.listings.has(group) and now.groups.has(group)
    prove have_same_members(seen, one.record.listings[group])
    prove have_same_members(one.record.listings[group], now.groups[group])
  }

  prove every pattern, seen in other.record.searches { is_result(seen, pattern, now) } by {
    prove one.record.searches.has(pattern) and one.record.searches[pattern] == seen
    prove is_result(one.record.searches[pattern], pattern, now)
    prove every entry: Entry { seen.has(entry) == one.record.searches[pattern].has(entry) }
  }
}
