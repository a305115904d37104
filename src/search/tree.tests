import ../names { Name }
import ../patterns { Pattern }
import ./matcher { Matcher }

// Every text that's made of one to three of the parts.
fn paths_of(parts: [Text]) -> List<Text> {
  pairs = parts.flat_map(first => parts.map(second => "{first}/{second}"))
  parts + pairs + pairs.flat_map(pair => parts.map(last => "{pair}/{last}"))
}

// The proofs allow extra entries, which would only cost time. So this checks that there are none.
test "a tree lists just the entries that each of its patterns matches" {
  set_time_limit(120s)
  matchers =
    paths_of(["a", "ab", "*", "**", "?", "a*", "*b", "?*b"]).map(text => Matcher(Pattern(text)))
  entries = paths_of(["a", "b", "ab", "éb", "*"]).filter_map(name => Entry.parse(name))

  var tree = Tree()
  for matcher in matchers { tree.add(matcher.pieces) }
  index = tree.index(entries)
  for matcher in matchers {
    expect index.under(key_of(matcher.pieces)).map(at => entries[at])
      == entries.filter(entry => matcher.accepts(entry))
  }
}

test "no pattern makes a tree hang" {
  piece = each("*a", "**/a/", "**/", "*?", "**/*/")
  pieces = Matcher(Pattern("{piece.repeat(each(30, 100_000))}b")).pieces
  entries: List<Entry> = [:item(Name("a".repeat(200))), :item(Name("{"a/".repeat(59)}a"))]

  var tree = Tree()
  tree.add(pieces)
  expect tree.index(entries).under(key_of(pieces)).is_empty()
}
