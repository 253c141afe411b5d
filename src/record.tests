test "a record is a time, a device, a tag and a kind" {
  expect parse("1500 sda 7 submit")
    == :record(Record { time: 1500, device: "sda", tag: "7", kind: :submit })
  expect parse(" 9223372036854775807\t259,0  3:17 complete\r")
    == :record(Record { time: Int.max_value(), device: "259,0", tag: "3:17", kind: :complete })
}

test "a gap names one device, or none" {
  expect parse(each("gap", " \tgap \r")) == :gap(Gap { device: none })
  expect parse(each("gap 259,0", " gap\t 259,0\r")) == :gap(Gap { device: "259,0" })
}

test "a line that's nearly a gap is malformed" {
  line = each("Gap", "ga", "gaps", "gap:", "7 gap", "gap sda sdb", "gap sda 7 submit", "gap é")
  expect parse(line) fails Malformed {}
}

test "blank lines and comments hold no record" {
  expect parse(each("", " \t\r", "#", " # 1 sda 7 submit")) is none
}

test "anything else is malformed" {
  line = each(
    "-1 sda 7 submit",
    "1.5 sda 7 submit",
    "9223372036854775808 sda 7 submit",
    "1 sda 7 merge",
    "1 sda 7 submit 4096",
    "1 s\u{1b}da 7 submit",
    "1 sda é submit",
  )
  expect parse(line) fails Malformed {}
}

test "a record that was cut short is malformed" {
  line = "1500 sda 17 complete"
  expect parse(line[..each(1..line.size)]) fails Malformed {}
}

test "any bytes can be parsed without a panic" (line: List<u8>) {
  _ = parse(line) catch _ { none }
}
