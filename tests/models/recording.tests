// A record is complete exactly when a test could really have seen what it says of a name. To judge
// that, these tests try to build a snapshot that shows it all.

import rerun { Name, Record, Snapshot }

type Sight = item(Text) | group(List<Text>) | nothing | is_item(Bool) | is_group(Bool)

// Adds whatever the sight says is there.
fn make_so(edit snapshot: Snapshot, name: Name, sight: Sight) {
  match sight {
    :item(fingerprint) => snapshot.add(Str(name), fingerprint)
    :group(members) => {
      snapshot.add_group(Str(name))
      for member in members {
        path = "{name}/{member}"
        if member.ends_with("/") { snapshot.add_group(path) } else { snapshot.add(path, "1") }
      }
    }
    :is_group(true) => snapshot.add_group(Str(name))
    :nothing | :is_item(_) | :is_group(false) => {}
  }
}

fn could_be_seen(text: Str, sights: [Sight]) -> Bool {
  name = Name.parse(text) else return false
  var snapshot = Snapshot()
  for sight in sights {
    make_so(edit snapshot, name, sight) catch _ { return false }
  }

  // If no sight gave the item a fingerprint, any will do.
  if sights.has(:is_item(true)) and not snapshot.items.has(name) {
    snapshot.add(Str(name), "1") catch _ { return false }
  }

  sights.all(sight => match sight {
    :item(fingerprint) => snapshot.items.get(name) == fingerprint
    :group(members) => snapshot.groups.get(name) == Set.of(members)
    :nothing => not snapshot.has(name)
    :is_item(answer) => name != "." and snapshot.items.has(name) == answer
    // A no about the top group is recorded, and is only found to be wrong by a plan (NOTES.md).
    :is_group(answer) => snapshot.groups.has(name) == answer
      or (name == "." and not sights.any(other => other is :group(_) | :is_group(true)))
  })
}

fn expect_complete_if_possible(name: Str, sights: [Sight]) {
  var record = Record()
  for at, sight in sights {
    match sight {
      :item(fingerprint) => record.read(name, fingerprint)
      :group(members) => record.listed(name, members)
      :nothing => record.missed(name)
      :is_item(answer) => record.checked_item(name, answer)
      :is_group(answer) => record.checked_group(name, answer)
    }

    expect record.gaps.is_empty() == could_be_seen(name, sights[..=at])
  }
}

// Every text of up to three letters, dots and slashes.
fn short_texts() -> List<Text> {
  pieces: List<Text> = ["", "a", ".", "/"]
  Set.of(pieces.flat_map(x => pieces.flat_map(y => pieces.map(z => "{x}{y}{z}")))).keys()
}

test "every two sights of a short name are complete exactly when they're possible" {
  name = each(short_texts())
  plain: List<Sight> = [:item("1"), :item("2"), :group([]), :nothing]
  checks = [false, true].flat_map(answer => [Sight.is_item(answer), Sight.is_group(answer)])
  sights = plain + checks + short_texts().map(member => Sight.group([member]))
  for first in sights {
    for second in sights { expect_complete_if_possible(name, [first, second]) }
  }
}

test "any sights of any name are complete exactly when they're possible" (
  name: Text,
  sights: List<Sight>,
) {
  expect_complete_if_possible(name, sights)
}
