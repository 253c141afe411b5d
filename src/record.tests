test "a record is a time, a device, a tag and a kind" {
  expect parse("1500 sda 7 submit") == Record { time: 1500, device: "sda", tag: "7", kind: :submit }
  expect parse(" 9223372036854775807\t259,0  3:17 complete\r")
    == Record { time: Int.max_value(), device: "259,0", tag: "3:17", kind: :complete }
}

test "blank lines and comments hold no record" {
  expect parse(each("", " \t\r", "#", " # 1 sda 7 submit")) is none
}

test "anything else is malformed" {
  line = each(
    "-1 sda 7 submit",
    "1.5 sda 7 submit",
    "9223372036854775808 sda 7 submit",
    "1 sda 7 merge",
    "1 sda 7 submit 4096",
    "1 s\u{1b}da 7 submit",
    "1 sda é submit",
  )
  expect parse(line) fails Malformed {}
}

test "a record that was cut short is malformed" {
  line = "1500 sda 17 complete"
  expect parse(line[..each(1..line.size)]) fails Malformed {}
}

test "any bytes can be parsed without a panic" (line: List<u8>) {
  _ = parse(line) catch _ { none }
}
