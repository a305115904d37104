// Why a test has to be run. Users know this type as `rerun.Reason`.

import ./src/gaps { Gap }
import ./src/names { Entry, Name }
import ./src/patterns { Pattern }

pub type Reason =
  | new_test
  | failed
  | unfinished
  | incomplete(Gap)
  | empty_record
  | changed(Name)  // An item that it read has another fingerprint.
  | removed(Name)  // An item that it read or checked for is gone.
  | group_removed(Name)
  | member_added(group: Name, member: Text)
  | member_removed(group: Name, member: Text)
  | group_changed(group: Name, added: Size, removed: Size)  // In place of six or more of those two.
  | appeared(Name)  // Something that it looked for in vain now exists.
  | shadows(name: Name, hidden: Name)  // The same, where it would be found before an item it used.
  | now_an_item(Name)  // It asked, and was told that this wasn't one.
  | now_a_group(Name)
  | match_added(pattern: Pattern, entry: Entry)
  | match_removed(pattern: Pattern, entry: Entry)
  | matches_changed(pattern: Pattern, added: Size, removed: Size)  // In place of six or more.

pub Reason is Shown {
  fn text(self) -> Text {
    match self {
      :new_test => "it has never been run"
      :failed => "it failed last time"
      :unfinished => "it didn't finish last time"
      :incomplete(gap) => "its record is incomplete: {gap}"
      :empty_record => "its record is empty"
      :changed(item) => "{item} has changed"
      :removed(item) => "{item} is gone"
      :group_removed(group) => "the group {group} is gone"
      :member_added(group, member) => "{member} was added to {group}"
      :member_removed(group, member) => "{member} was removed from {group}"
      :group_changed(group, added, removed) =>
        "the group {group} has changed: {added} added, {removed} removed"
      :appeared(name) => "{name} now exists"
      :shadows(name, hidden) => "{name} now shadows {hidden}"
      :now_an_item(name) => "{name} is now an item"
      :now_a_group(name) => "{name} is now a group"
      :match_added(pattern, entry) => "{entry} now matches {pattern}"
      :match_removed(pattern, entry) => "{entry} no longer matches {pattern}"
      :matches_changed(pattern, added, removed) =>
        "the matches of {pattern} have changed: {added} added, {removed} removed"
    }
  }
}
