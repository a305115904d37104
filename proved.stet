// Laws about several calls. This file is only here for its proofs, so users can't import it.

import json
import ./rerun { Change, Entry, Name, Pattern, Record, Run, Snapshot, Verdict }
import ./src/changes { change_of, watches }
import ./src/names { could_be_member }
import ./src/patterns { matches }
import ./src/record { forgets_nothing }
import ./src/skipping { equal_run_stands, still_stands }
import ./src/snapshot { SavedSnapshot, has_groups_of, listing_shows, loses_nothing, restores }

// What a runner can do to a record.
pub type RecordCall =
  | read(name: Text, fingerprint: Text)
  | listed(name: Text, members: List<Text>)
  | missed(Text)
  | searched(tried: List<Text>, found: Text, fingerprint: Text)
  | searched_by_pattern(pattern: Text, found: List<Text>)
  | checked_item(name: Text, is_item: Bool)
  | checked_group(name: Text, is_group: Bool)
  | mark_incomplete(Text)
  | made(Text)

// And to a snapshot.
pub type SnapshotCall = add(name: Text, fingerprint: Text) | add_group(Text) | save_and_read

// A test among any others, which is about to be planned.
pub data Suite {
  test: Text,
  verdict: Verdict,
  tests: List<Text>,
  other_runs: Map<Text, Run>,
  before: Snapshot,
  // Whether the runs are saved and read back first.
  is_saved: Bool,
}

// Creating an item that a test once looked for in vain always selects that test, however the name
// was spelled, and whatever calls come before and after on either side. So does creating a group
// of that name. The only failure is `plan`'s, for two tests with one name.
pub fn miss_then_create(
  name: Name,
  take earlier: Record,
  lookup: RecordCall,
  later_calls: [RecordCall],
  take others: Snapshot,
  creation: SnapshotCall,
  later_additions: [SnapshotCall],
  suite: Suite,
) -> Bool {
  proved require looks_in_vain(lookup, name) and creates(creation, name)
  proved require suite.tests.has(suite.test)
  claim succeeds == suite.tests.all_distinct(test => test)
  claim if succeeds { result }

  var record = earlier, now = others
  record_call(edit record, lookup)
  record_calls(edit record, later_calls)
  snapshot_call(edit now, creation)
  snapshot_calls(edit now, later_additions)
  is_selected(record, now, suite)
}

spec fn looks_in_vain(call: RecordCall, name: Name) -> Bool {
  match call {
    :missed(text) => Name.parse(text) == name
    :searched(tried, _, _) => any text in tried { Name.parse(text) == name }
    else => false
  }
}

// Whether the call adds something of this name, or inside it.
spec fn creates(call: SnapshotCall, name: Name) -> Bool {
  match call {
    :add(text, _) | :add_group(text) =>
      Name.parse(text) is some(added) and (added == name or added.is_inside(name))
    :save_and_read => false
  }
}

// So does creating an item or a group that matches a test's pattern, and that its search didn't
// find, or one that it checked for and was told wasn't there. That leaves out a no about scratch
// that the test had found to be there before it made that name.
pub fn ask_then_create(
  entry: Entry,
  take earlier: Record,
  question: RecordCall,
  later_calls: [RecordCall],
  take others: Snapshot,
  creation: SnapshotCall,
  later_additions: [SnapshotCall],
  suite: Suite,
) -> Bool {
  proved require asks_in_vain(question, entry) and creates_entry(creation, entry)
  proved require not follows_a_yes(question, entry, earlier)
  proved require suite.tests.has(suite.test)
  claim succeeds == suite.tests.all_distinct(test => test)
  claim if succeeds { result }

  var record = earlier, now = others
  record_call(edit record, question)
  record_calls(edit record, later_calls)
  prove record.has_gap() or rules_out(record, entry)
  snapshot_call(edit now, creation)
  snapshot_calls(edit now, later_additions)
  prove now.has_entry(entry)
  is_selected(record, now, suite)
}

spec fn asks_in_vain(call: RecordCall, entry: Entry) -> Bool {
  match call {
    :searched_by_pattern(text, found) => Pattern.parse(text) is some(pattern)
      and matches(pattern, entry)
      and every name in found { Entry.parse(name) != entry }
    :checked_item(text, false) => entry is :item(name) and Name.parse(text) == name
    :checked_group(text, false) => entry is :group(name) and Name.parse(text) == name
    else => false
  }
}

spec fn follows_a_yes(call: RecordCall, entry: Entry, record: Record) -> Bool {
  call is not :searched_by_pattern(_, _) and match entry {
    :item(name) => record.is_scratch(name) and record.item_checks.get(name) == true
    :group(name) => record.is_scratch(name) and record.group_checks.get(name) == true
  }
}

// Whether the call adds this very item, or this group or something inside it.
spec fn creates_entry(call: SnapshotCall, entry: Entry) -> Bool {
  match entry {
    :item(name) => name != "." and call is :add(text, _) and Name.parse(text) == name
    :group(name) => match call {
      :add(text, _) => Name.parse(text) is some(added) and added.is_inside(name)
      else => creates(call, name)
    }
  }
}

// Whether a search or a check in the record says that this isn't there.
spec fn rules_out(record: Record, entry: Entry) -> Bool {
  (any pattern, seen in record.searches { matches(pattern, entry) and not seen.has(entry) })
    or match entry {
      :item(name) => record.item_checks.get(name) == false
      :group(name) => record.group_checks.get(name) == false
    }
}

// So does changing an item that it read and hadn't made, even if it went on to make it.
pub fn read_then_change(
  take earlier: Record,
  later_calls: [RecordCall],
  take others: Snapshot,
  later_additions: [SnapshotCall],
  name: Str,
  seen: Str,
  current: Str,
  suite: Suite,
) -> Bool {
  proved require suite.tests.has(suite.test)
  claim if suite.tests.all_distinct(test => test)
      and Name.parse_below_top(name) is some(item)
      and not (old others).items.has(item) {
    succeeds
  }

  claim if succeeds
      and seen != current
      and Name.parse(name) is some(item)
      and not (old earlier).is_scratch(item) {
    result
  }

  var record = earlier, now = others
  record.read(name, seen)
  record_calls(edit record, later_calls)
  now.add(name, current)
  snapshot_calls(edit now, later_additions)
  is_selected(record, now, suite)
}

// A test that made a name is never skipped once the group that it made it in is gone, unless that
// group was already its scratch.
pub fn make_then_lose_group(
  name: Name,
  take earlier: Record,
  spelling: Str,
  later_calls: [RecordCall],
  now: Snapshot,
  suite: Suite,
) -> Bool {
  proved require Name.parse(spelling) == name and not now.groups.has(name.parent())
  proved require not earlier.is_scratch(name.parent())
  proved require suite.tests.has(suite.test)
  claim succeeds == suite.tests.all_distinct(test => test)
  claim if succeeds { result }

  var record = earlier
  record.made(spelling)
  record_calls(edit record, later_calls)
  is_selected(record, now, suite)
}

// Reading back what a test made never gets it rerun, and nor does listing it or finding that it's
// there. Whatever calls came in between, it leaves no trace in the record, so no plan can differ.
pub fn make_then_read_back(
  name: Name,
  take earlier: Record,
  spelling: Str,
  later_calls: [RecordCall],
  look: RecordCall,
) -> (Record, Record) {
  proved require Name.parse_below_top(spelling) == name and finds_within(look, name)
  claim identical(result.0, result.1)

  var record = earlier
  record.made(spelling)
  prove record.is_scratch(name)
  record_calls(edit record, later_calls)
  without_look = copy record
  record_call(edit record, look)
  (without_look, record)
}

// Whether the call reads, lists or finds this name, or something inside it.
spec fn finds_within(call: RecordCall, name: Name) -> Bool {
  match call {
    :read(text, _) | :checked_item(text, true) | :checked_group(text, true) => is_within(text, name)
    :listed(text, members) => is_within(text, name) and members.all(could_be_member)
    else => false
  }
}

spec fn is_within(text: Str, name: Name) -> Bool {
  Name.parse_below_top(text) is some(found) and (found == name or found.is_inside(name))
}

// A test that made nothing has no scratch, so none of the exceptions for scratch apply to it.
pub fn nothing_made(calls: [RecordCall]) -> Record {
  proved require every call in calls { call is not :made(_) }
  claim every name: Name { not result.is_scratch(name) }

  var record = Record()
  for call in calls { record_call(edit record, call) }

  record
}

// No change slips by in silence. If every test was skipped before an item changed, then afterward
// the item is reported, or some test is rerun.
pub fn change_is_noticed(
  item: Name,
  tests: [Text],
  runs: Map<Text, Run>,
  before: Snapshot,
  now: Snapshot,
) -> Bool {
  claim succeeds == tests.all_distinct(test => test)
  claim if succeeds and before.items.get(item) != now.items.get(item) { result }

  if not rerun.plan(tests, runs, before, before).reruns.is_empty() { return true }

  plan = rerun.plan(tests, runs, before, now)
  prove every name in tests {
    if runs.get(name) is some(run)
        and change_of(item, before, now) is some(change)
        and watches(run.record, item, change) {
      plan.reruns.has(name)
    }
  } by {
    if runs.get(name) is some(run) and change_of(item, before, now) is some(change) {
      watching_tells_apart(run, item, change, before, now)
    }
  }

  plan.unwatched.has(item) or not plan.reruns.is_empty()
}

// Watching is for real: a run that watches a change can't stand both before it and after.
pub proof fn watching_tells_apart(
  run: Run,
  item: Name,
  change: Change,
  before: Snapshot,
  now: Snapshot,
) {
  require change_of(item, before, now) == change, watches(run.record, item, change)
  claim not (still_stands(run, before) and still_stands(run, now))

  listing_shows(before, item)
  listing_shows(now, item)
}

// A run that's saved reads back the same, alone or with the rest of its suite.
pub proof fn runs_read_back(run: Run, runs: Map<Text, Run>) {
  claim json.try_decode<Run>(json.encode(run)) == run
  claim json.try_decode<Map<Text, Run>>(json.encode(runs)) == runs
}

// So does a snapshot. These are the steps of `json.encode` and `json.decode`, whose own claims
// don't cover a Snapshot, because its groups may come back in another order.
pub fn saved_and_read(original: Snapshot) -> Snapshot? {
  claim result == original

  saved = try json.try_decode<SavedSnapshot>(json.encode(original.stand_in()))
  restored = try Snapshot.from_stand_in(copy saved)
  proof restores(original, saved, restored)
  restored
}

fn record_call(edit record: Record, call: RecordCall) {
  claim forgets_nothing(old record, record)
  claim every name: Name {
    if looks_in_vain(call, name) { record.misses.has(name) or record.has_gap() }
  }

  claim every entry: Entry {
    if asks_in_vain(call, entry) and not follows_a_yes(call, entry, old record) {
      rules_out(record, entry) or record.has_gap()
    }
  }

  claim every name: Name {
    if (old record).is_scratch(name) and finds_within(call, name) { identical(record, old record) }
  }

  claim call is :made(_)
    or every name: Name { record.is_scratch(name) == (old record).is_scratch(name) }

  match call {
    :read(name, fingerprint) => record.read(name, fingerprint)
    :listed(name, members) => record.listed(name, members)
    :missed(name) => record.missed(name)
    :searched(tried, found, fingerprint) => record.searched(tried, found, fingerprint)
    :searched_by_pattern(pattern, found) => record.searched_by_pattern(pattern, found)
    :checked_item(name, is_item) => record.checked_item(name, is_item)
    :checked_group(name, is_group) => record.checked_group(name, is_group)
    :mark_incomplete(why) => record.mark_incomplete(why)
    :made(name) => record.made(name)
  }
}

fn record_calls(edit record: Record, calls: [RecordCall]) {
  claim forgets_nothing(old record, record)

  for call in calls {
    spec before = record
    record_call(edit record, call)
    proof still_forgets_nothing(old record, before, record)
  }
}

proof fn still_forgets_nothing(first: Record, second: Record, third: Record) {
  require forgets_nothing(first, second), forgets_nothing(second, third)
  claim forgets_nothing(first, third)

  prove every pattern, seen in first.searches {
    third.has_gap() or third.searches.get(pattern) == seen
  } by {
    if not third.has_gap() {
      prove second.searches.has(pattern) and third.searches.has(pattern)
      prove every entry: Entry { second.searches[pattern].has(entry) == seen.has(entry) }
      prove every entry: Entry { third.searches[pattern].has(entry) == seen.has(entry) }
    }
  }
}

// The runner carries on if a call is refused.
fn snapshot_call(edit now: Snapshot, call: SnapshotCall) {
  claim loses_nothing(old now, now)
  claim every name: Name {
    if creates(call, name) { now.has(name) }
  }

  claim every entry: Entry {
    if creates_entry(call, entry) { now.has_entry(entry) }
  }

  match call {
    :add(name, fingerprint) => {
      now.add(name, fingerprint) catch _ {}
      if Name.parse(name) is some(item) {
        proof has_groups_of(now, item)
      }
    }
    :add_group(name) => now.add_group(name) catch _ {}
    :save_and_read => now = saved_and_read(now) else never
  }
}

fn snapshot_calls(edit now: Snapshot, calls: [SnapshotCall]) {
  claim loses_nothing(old now, now)

  for call in calls { snapshot_call(edit now, call) }
}

fn is_selected(record: Record, now: Snapshot, suite: Suite) -> Bool {
  proved require suite.tests.has(suite.test)
  claim succeeds == suite.tests.all_distinct(test => test)
  claim if succeeds {
    result or still_stands(Run { verdict: suite.verdict, record }, now)
  }

  run = Run { verdict: suite.verdict, record }
  var runs = copy suite.other_runs
  runs[suite.test] = copy run
  if suite.is_saved {
    runs = json.try_decode<Map<Text, Run>>(json.encode(runs)) else return false
  }

  prove if still_stands(runs[suite.test], now) { still_stands(run, now) } by {
    equal_run_stands(runs[suite.test], run, now)
  }

  rerun.plan(suite.tests, runs, suite.before, now).reruns.has(suite.test)
}
