test "every spelling of a name gives the same name" {
  expect Name.parse(each("a/b", "./a/b", "a//b", "a/./b", "a/b/", "././a/b/.")) == "a/b"
}

test "the top group may be written as a dot or as nothing" {
  expect Name.parse(each(".", "", "./", "./.")) == top
}

test "a name that depends on where it's used is refused" {
  expect Name.parse(each("/", "/a", "//a", "..", "../a", "a/..", "a/../b", "./../a")) is none
}

test "dots, spaces and capitals inside a part are kept" {
  text = each(".git/HEAD", "a..b", "...", "a b/ c", "Café/É")
  expect Name.parse(text) is some(name) and Str(name) == text
}

test "a name with extra dots and slashes keeps all that's inside its parts" {
  text = each("Café/É", " a/ /b ", "a\\b", "~/a", "C:/a", "a\n")
  expect Name.parse("./{text}/") is some(name) and Str(name) == text
}

test "a name is a member of its parent" {
  expect Name("a/b/c").parent() == "a/b" and Name("a").parent() == top and top.parent() == top
  expect Name("a/b/c").as_item_member() == "c" and Name("a").as_item_member() == "a"
  expect Name("a/b").as_group_member() == "b/"
}

table Symbol | text: Str {
  letter     | "a"
  accented   | "é"
  dot        | "."
  slash      | "/"
}

fn text_of(symbols: [Symbol]) -> Text { symbols.map(symbol => symbol.text).join("") }

test "any text is refused or has a spelling that reads back" (symbols: List<Symbol>) {
  text = text_of(symbols)
  expect (Name.parse(text) is none) == (text.starts_with("/") or text.split('/').has(".."))
  if Name.parse(text) is some(name) { expect Name.parse(Str(name)) == name }
}

test "each step up from any name drops just its last part" (symbols: List<Symbol>) {
  text = text_of(symbols)
  var name = Name.parse(text) else return
  var parts = text.split('/').filter(part => part != "" and part != ".")
  while not parts.is_empty() {
    expect Str(name) == parts.join("/") and parts.pop() == name.as_item_member()
    name = name.parent()
  }

  expect name == top
}
