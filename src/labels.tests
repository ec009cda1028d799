test "any kind of space puts a name in quotes" {
  name = "no{each('\u{a0}', '\u{2003}', '\u{3000}')}failure"
  expect label(name) == "\"{name}\""
}
