test "a pattern is spelled like a name, and keeps a slash at its end" {
  expect Pattern.parse(each("a/*.json", "./a//*.json", "a/./*.json/.")) == "a/*.json"
  expect Pattern.parse(each("a/*/", "./a/*//", "a/*/./")) == "a/*/"
}

test "a bad name, another tool's syntax or a double star inside a part is refused" {
  expect Pattern.parse(each("", ".", "./", "/", "/a", "../*", "*/..")) is none
  expect Pattern.parse(each("*.[ch]", "[", `{a,b}`, `a\*`)) is none
  expect Pattern.parse(each("src/**.py", "a**", "***", "a/**?/b", "**a/")) is none
  expect Pattern.parse(each("**", "**/", "**/**", "*/*", "*?*", "]}", "..*")) is not none
}
