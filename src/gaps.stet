// Why a record can't be trusted to hold all that its test depends on.

import json { Json }
import ./names { Name, bad_name_message }
import ./patterns { Pattern }

pub type Gap =
  | reported(Text)
  | bad_name(Text)
  | bad_member(group: Name, member: Text)
  | changed_during_run(Name)
  | bad_pattern(Text)
  | bad_match(pattern: Pattern, found: Text)
  | matches_changed_during_run(Pattern)

pub Gap is Json

pub Gap is Shown {
  fn text(self) -> Text {
    match self {
      :reported(why) => why
      :bad_name(name) => bad_name_message(name)
      :bad_member(group, member) => "\"{member}\" can't be a direct member of {group}"
      :changed_during_run(name) => "{name} changed while the test ran"
      :bad_pattern(pattern) =>
        "\"{pattern}\" isn't a relative path whose only wildcards are *, ? and a ** part"
      :bad_match(pattern, found) => "\"{found}\" doesn't match {pattern}"
      :matches_changed_during_run(pattern) => "the matches of {pattern} changed while the test ran"
    }
  }
}
