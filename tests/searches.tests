// What a plan says of a test that searched by a pattern.

import ./helpers { numbered_items, outcome, passed, reasons_for, script, searcher_by, why }

test "a search stands while the same names match, whatever they hold and whatever else exists" {
  run = passed(record => record.searched_by_pattern("./g//*.json", ["g/b.json/", "./g/a.json"]))
  expect why(run, each("g/a.json=1 g/b.json/", "g/b.json/c.json=1 g/a.json=2 g/c=1")).is_empty()
  expect why(run, "g/a.json=1 g/b.json=1")
    == ["g/b.json/ no longer matches g/*.json", "g/b.json now matches g/*.json"]
}

test "a search that found nothing stands whether or not its groups exist" {
  run = passed(record => record.searched_by_pattern("g/h/*", []))
  expect why(run, each("", "g=1", "g/", "g/h/", "g/h=1")).is_empty()
  expect why(run, "g/h/x/y=1") == ["g/h/x/ now matches g/h/*"]
}

test "a search for fixtures notices only those that match" {
  run = searcher_by("./fx//*.json", ["fx/a.json"])
  before = "fx/a.json=1 fx/notes.txt=1"
  expect outcome(run, before, "fx/a.json=2 fx/notes.txt=1 fx/README=1 fx/old/b.json=1")
    == ([], ["fx/a.json edited", "fx/README created", "fx/old/b.json created"])
  expect outcome(run, before, "{before} fx/.b.json=1") == (["fx/.b.json now matches fx/*.json"], [])
  expect outcome(run, before, "fx/a.json/x=1 fx/notes.txt=1")
    == (
      ["fx/a.json no longer matches fx/*.json", "fx/a.json/ now matches fx/*.json"],
      ["fx/a.json/x created"],
    )
}

test "a search that found nothing notices a match at any depth, and sums up six" {
  run = searcher_by("plugins/**/p?.py", [])
  expect outcome(run, "t.py=1", "t.py=1") == ([], [])
  expect outcome(run, "t.py=1", "t.py=1 plugins/p.py=1 plugins/p10.py=1")
    == ([], ["plugins/p.py created", "plugins/p10.py created"])
  expect outcome(run, "t.py=1", "t.py=1 plugins/pé.py=1 plugins/a/b/p1.py=1")
    == (
      [
        "plugins/pé.py now matches plugins/**/p?.py",
        "plugins/a/b/p1.py now matches plugins/**/p?.py",
      ],
      [],
    )

  six = List.filled_by(6, at => "plugins/p{at + 1}.py=1").join(" ")
  expect outcome(run, "t.py=1", "t.py=1 {six}")
    == (["the matches of plugins/**/p?.py have changed: 6 added, 0 removed"], [])
}

test "a search for groups notices a new group, and not a new item" {
  run = searcher_by("cases/*/", ["cases/one/"])
  before = "cases/one/in.txt=1"
  expect outcome(run, before, "{before} cases/README=1") == ([], ["cases/README created"])
  expect outcome(run, before, "{before} cases/two/in.txt=1")
    == (["cases/two/ now matches cases/*/"], ["cases/two/in.txt created"])
}

test "added and removed matches count together toward a summary, and those that stayed don't" {
  (added, removed) = (each(0..8), each(0..8))
  kept = each(0, 9)
  run = passed(record => {
    gone = List.filled_by(removed, at => "g/gone{at}")
    record.searched_by_pattern("g/*", gone + List.filled_by(kept, at => "g/n{at + 1}"))
  })

  found = reasons_for(run, numbered_items("g", kept + added))
  if added + removed >= 6 {
    expect found == [:matches_changed("g/*", added, removed)]
  } else {
    expect found.size == added + removed
    expect found.count(reason => reason is :match_added(_, _)) == added
    expect found.count(reason => reason is :match_removed(_, _)) == removed
  }
}

test "the limit of five reasons is for each pattern" {
  run = passed(record => {
    for pattern in ["g/*", "h/*", "*/*"] { record.searched_by_pattern(pattern, []) }
  })

  found = why(run, "{numbered_items("g", 4)} {numbered_items("h", 4)}")
  expect found.size == 9 and found[8] == "the matches of */* have changed: 8 added, 0 removed"
}

test "a search by an extended glob is always rerun" {
  pattern = each("fx/@(a|b).json", "fx/+(a).json", "fx/!(b).json", "fx/?(a).json", "fx/*(a).json")
  run = script(record => record.searched_by_pattern(pattern, []))
  cause = "\"{pattern}\" isn't a relative path whose only wildcards are *, ? and a ** part"
  expect outcome(run, "t.py=1", each("t.py=1", "t.py=1 fx/a.json=1")).0
    == ["its record is incomplete: {cause}"]
}

test "round brackets that don't open an extended glob are plain text" {
  run = script(record => {
    record.searched_by_pattern("app/*/(shop)/*.ts", ["app/en/(shop)/a.ts"])
    record.searched_by_pattern("@types/c++/*.h", [])
  })

  before = "t.py=1 app/en/(shop)/a.ts=1"
  expect outcome(run, before, before) == ([], [])
  expect outcome(run, before, "{before} app/en/(shop)/b.ts=1")
    == (["app/en/(shop)/b.ts now matches app/*/(shop)/*.ts"], [])
}

test "patterns that would make a backtracking matcher hang are planned at once" {
  run = passed(record => {
    for piece in ["*a", "**/a/"] { record.searched_by_pattern("{piece.repeat(30)}b", []) }
  })

  // With a "b" in them, these names can't be ruled out without matching.
  extra = each("", "b{"a".repeat(200)}=1 b/{"a/".repeat(59)}a=1", "ab/{"a/".repeat(60)}ab=1")
  items = "{"a".repeat(200)}=1 {"a/".repeat(59)}a=1 {extra}"
  expect outcome(run, items, items) == ([], [])
}

test "a question mark can stand for a square bracket in a name" {
  run = script(record => record.searched_by_pattern("app/?id?/*.ts", ["app/[id]/a.ts"]))
  before = "t.py=1 app/[id]/a.ts=1"
  expect outcome(run, before, before) == ([], [])
  expect outcome(run, before, "{before} app/[id]/b.ts=1")
    == (["app/[id]/b.ts now matches app/?id?/*.ts"], [])
}
