// A record is complete exactly when a test could really have seen what it says of a name. To judge
// that, these tests try to build a snapshot that shows it all.

import rerun { Name, Record, Snapshot }

type Sight = item(Text) | group(List<Text>) | nothing

// Adds whatever the sight says is there.
fn make_so(edit snapshot: Snapshot, name: Name, sight: Sight) {
  match sight {
    :item(fingerprint) => snapshot.add(Str(name), fingerprint)
    :group(members) => {
      snapshot.add_group(Str(name))
      for member in members {
        path = "{name}/{member}"
        if member.ends_with("/") { snapshot.add_group(path) } else { snapshot.add(path, "1") }
      }
    }
    :nothing => {}
  }
}

fn could_be_seen(text: Str, sights: [Sight]) -> Bool {
  name = Name.parse(text) else return false
  var snapshot = Snapshot()
  for sight in sights {
    make_so(edit snapshot, name, sight) catch _ { return false }
  }

  sights.all(sight => match sight {
    :item(fingerprint) => snapshot.items.get(name) == fingerprint
    :group(members) => snapshot.groups.get(name) == Set.of(members)
    :nothing => not snapshot.has(name)
  })
}

fn expect_complete_if_possible(name: Str, sights: [Sight]) {
  var record = Record()
  for at, sight in sights {
    match sight {
      :item(fingerprint) => record.read(name, fingerprint)
      :group(members) => record.listed(name, members)
      :nothing => record.missed(name)
    }

    expect record.gaps.is_empty() == could_be_seen(name, sights[..=at])
  }
}

// Every text of up to three letters, dots and slashes.
fn short_texts() -> List<Text> {
  pieces: List<Text> = ["", "a", ".", "/"]
  Set.of(pieces.flat_map(x => pieces.flat_map(y => pieces.map(z => "{x}{y}{z}")))).keys()
}

test "every two sights of a short name are complete exactly when they're possible" {
  name = each(short_texts())
  plain: List<Sight> = [:item("1"), :item("2"), :group([]), :nothing]
  sights = plain + short_texts().map(member => Sight.group([member]))
  for first in sights {
    for second in sights { expect_complete_if_possible(name, [first, second]) }
  }
}

test "so are any sights of any name" (name: Text, sights: List<Sight>) {
  expect_complete_if_possible(name, sights)
}
