test "a line can span several pieces" {
  var lines = Lines.new()
  expect lines.add("a\n\nb").join("|") == "a|"
  expect lines.add("").is_empty() and lines.add("c").is_empty()
  expect lines.add("d\ne").join("|") == "bcd" and lines.partial == "e"
}
