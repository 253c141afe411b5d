// Reads one line of a trace, such as `1500 sda 7 submit` or `gap sda`.
//
// The kind comes last so that a line which was cut short can't pass for another record, as it
// could if it ended with a tag or a time.
import ./device { Kind }
import ./histogram { Nanoseconds }

pub data Record { time: Nanoseconds, device: Str, tag: Str, kind: Kind }

// Records may be missing here: this device's, or with none, any device's.
pub data Gap { device: Str? }

pub type Entry = record(Record) | gap(Gap)

pub data Malformed {}

// Returns none for a blank line or a comment.
pub fn parse(line: [u8]) -> Entry? {
  claim fails == is_malformed(line)
  claim if succeeds {
    record_in(line) == if result is some(:record(found)) { found } else { none }
  }

  claim if succeeds {
    gap_in(line) == if result is some(:gap(gap)) { gap } else { none }
  }

  var words = line.words()
  first = try words.next()
  if first.starts_with("#") { return none }
  if first == "gap" {
    name = words.next() else return :gap(Gap { device: none })
    if words.next() is not none { fail Malformed {} }
    return :gap(Gap { device: parse_name(name) })
  }

  time = first.parse_digits(10) else fail Malformed {}
  device = parse_name(words.next() else fail Malformed {})
  tag = parse_name(words.next() else fail Malformed {})
  kind = parse_kind(words.next() else fail Malformed {})
  if words.next() is not none { fail Malformed {} }
  :record(Record { time, device, tag, kind })
}

// Names are printed in the report, so they can't hold anything that a terminal would act on.
fn parse_name(word: [u8]) -> Str {
  if not word.all(byte => byte is '!'..='~') { fail Malformed {} }
  word.utf8() else panic("ASCII is UTF-8")
}

fn parse_kind(word: [u8]) -> Kind {
  if word == "submit" {
    :submit
  } else if word == "complete" {
    :complete
  } else {
    fail Malformed {}
  }
}

// The format, in terms of a line's words.

pub spec fn record_in(line: [u8]) -> Record? {
  [time, device, tag, kind] = line.word_list() else return none
  if not is_name(device) or not is_name(tag) { return none }
  if kind != "submit" and kind != "complete" { return none }
  Record {
    time: try time.parse_digits(10),
    device: try device.utf8(),
    tag: try tag.utf8(),
    kind: if kind == "submit" { :submit } else { :complete },
  }
}

pub spec fn gap_in(line: [u8]) -> Gap? {
  match line.word_list() {
    [word] if word == "gap" => Gap { device: none }
    [word, device] if word == "gap" and is_name(device) => Gap { device: try device.utf8() }
    else => none
  }
}

pub spec fn is_malformed(line: [u8]) -> Bool {
  first = line.word_list().first() else return false
  not first.starts_with("#") and record_in(line) is none and gap_in(line) is none
}

// No real word is over this size, but one in a proof can be.
spec fn is_name(word: [u8]) -> Bool {
  word.size <= Size.max_items() and every byte in word { 0x20 < byte < 0x7f }
}
