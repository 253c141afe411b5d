// Drawn traces, and a plain model of what should be found in them.
import ./device
import ./measuring { Measuring, Mode }

// With so few devices and tags, generated records often meet.
pub type Disk = sda | sdb
pub type Tag = a | b
pub data Traced { time: u16, disk: Disk, tag: Tag, kind: device.Kind }

pub type Line =
  | traced(Traced)
  | request(Disk, Tag, start: u16, latency: u32)
  | gap(Disk?)
  | comment
  | junk

// Returns the trace's text, and the record on each of its lines.
pub fn write_trace(generated: [Line]) -> (Text, List<Written>) {
  var text = "", written = List<Written>()
  for line in generated {
    match line {
      :traced(it) => written.push(:record(Int(it.time), it.disk, it.tag, it.kind))
      :request(disk, tag, start, latency) => {
        written.push(:record(Int(start), disk, tag, :submit))
        written.push(:record(Int(start) + latency, disk, tag, :complete))
      }
      :gap(disk) => written.push(:gap(disk))
      :comment => written.push(:comment)
      :junk => written.push(:junk)
    }
  }

  for line in written {
    text.add(match line {
      :record(time, disk, tag, kind) => "{time} {disk.name} {tag.name} {kind.name}\n"
      :gap(none) => "gap\n"
      :gap(some(disk)) => "gap {disk.name}\n"
      :comment => "# é\r\n"
      :junk => "1 sda a\n"
    })
  }

  (text, written)
}

// Cuts bytes into pieces of about these sizes, which may be empty.
pub fn cut(bytes: [u8], sizes: [u8]) -> List<List<u8>> {
  var pieces = List<List<u8>>(), at = 0
  for size in sizes {
    end = min(at + size % 40, bytes.size)
    pieces.push(copy bytes[at..end])
    at = end
  }

  pieces.push(copy bytes[at..])
  pieces
}

pub type Written = record(Int, Disk, Tag, device.Kind) | gap(Disk?) | comment | junk

// The options to try on a trace: each mode, with each end of a warm-up.
pub fn options_for(written: [Written], drawn: u16, starts_late: Bool) -> List<Measuring> {
  ends = warm_up_ends(written, drawn)
  Mode.all.flat_map(mode => ends.map(from => Measuring { mode, from, starts_late }))
}

// The ends of a warm-up that are worth trying: none, a drawn one, and on or just after a submit.
fn warm_up_ends(written: [Written], drawn: u16) -> List<Size> {
  var ends: List<Size> = [0, drawn]
  submits = written.filter(line => line is :record(_, _, _, :submit))
  if not submits.is_empty() and submits[drawn % submits.size] is :record(time, _, _, _) {
    ends.extend([time, time + 1])
  }

  ends
}

pub data Expected { buckets: List<(Text, Int)> = [], anomalies: List<(Int, Text)> = [] }

// A plain model of the spec. It takes one tag at a time, and splits its records into the stretches
// for which the tag is busy. Only a stretch of one submit and one completion is a clean pair,
// and only if no gap on its disk falls inside it. When it's lossy, any completion ends a stretch.
// A pair that starts before `from` is warm-up, and gives neither a latency nor an anomaly.
// Nor does one that starts on line 1, if --first may have truncated that line's time.
pub fn expected(written: [Written], measuring: Measuring) -> Expected {
  var found = Expected {}
  for index, line in written {
    if line is :junk { found.anomalies.push((index + 1, "malformed")) }
    if line is :gap(_) { found.anomalies.push((index + 1, "gap")) }
  }

  for disk in Disk.all {
    for tag in Tag.all { model_tag(written, disk, tag, measuring, edit found) }
  }

  Expected { buckets: found.buckets.sorted(), anomalies: found.anomalies.sorted() }
}

fn model_tag(written: [Written], disk: Disk, tag: Tag, measuring: Measuring, edit found: Expected) {
  var open_lines = List<Int>(), stretch = List<Int>(), is_spoiled = false
  for index, line in written {
    if (line == :gap(none) or line == :gap(disk)) and not stretch.is_empty() { is_spoiled = true }
    :record(time, its_disk, its_tag, kind) = line else continue
    if (its_disk, its_tag) != (disk, tag) { continue }
    if kind is :submit {
      if measuring.starts_late and index == 0 { is_spoiled = true }
      if not open_lines.is_empty() { found.anomalies.push((index + 1, "reused")) }
      if measuring.mode is :lossy { open_lines.clear() }
      open_lines.push(index + 1)
    } else if open_lines.pop() is none {
      found.anomalies.push((index + 1, "orphan"))
    }

    stretch.push(time)
    if not open_lines.is_empty() { continue }
    if stretch is [start, end] and not is_spoiled and start >= measuring.from {
      if end < start {
        found.anomalies.push((index + 1, "early"))
      } else {
        found.buckets.push((disk.name, halvings((end - start) / 1000)))
      }
    }

    stretch.clear()
    is_spoiled = false
  }

  for line in open_lines { found.anomalies.push((line, "open")) }
}

// The count of submits for --lossy. What became of a submit depends on its tag's next record.
fn expected_submits(written: [Written], device_name: Str, measuring: Measuring) -> Text {
  var submits = 0, lost = 0, ended = 0, open = 0
  for index, line in written {
    :record(time, disk, tag, :submit) = line else continue
    if disk.name != device_name or time < measuring.from { continue }
    submits += 1
    next = written[index + 1..].first_where(
      later => later is :record(_, its_disk, its_tag, _) and (its_disk, its_tag) == (disk, tag)
    )
    match next {
      some(:record(_, _, _, :submit)) => lost += 1
      some(_) => ended += 1
      none => open += 1
    }
  }

  measured = expected(written, measuring).buckets.count(bucket => bucket.0 == device_name)
  "  {submits} {if submits == 1 { "submit" } else { "submits" }}: {measured} measured, "
    + "{lost} lost, {ended - measured} discarded, {open} open"
}

pub fn halvings(number: Int) -> Int {
  if number < 2 { 0 } else { 1 + halvings(number / 2) }
}

// Reads a final report as a person would, and expects it to agree with itself and with the trace.
pub fn expect_report(report: Str, written: [Written], measuring: Measuring) {
  sections = report.split_text("\n\n").list()
  expect sections[0].words().get(2) == "{written.size}" and report.starts_with("Final report: ")
  from = measuring.from
  expect sections[0].cut_text(", ").1 == if from == 0 { none } else { "warm-up until {from} ns" }

  var printed = Expected {}
  for section in sections[1..sections.size - 1] {
    var rows = section.lines()
    if measuring.mode is :lossy {
      counts = rows.remove(1)
      expect counts == expected_submits(written, rows[0].cut(':').0, measuring)
    }

    read_histogram(rows, edit printed)
  }

  read_anomalies(sections[sections.size - 1], written, edit printed)
  expect printed.buckets == expected(written, measuring).buckets
  expect printed.anomalies.sorted() == expected(written, measuring).anomalies
  expect printed.anomalies.map(anomaly => anomaly.0).is_sorted()
}

// Returns the bucket of each latency in a report on one device, without --lossy.
pub fn buckets_in(report: Str) -> List<Int> {
  var printed = Expected {}
  read_histogram(report.split_text("\n\n").list()[1].lines(), edit printed)
  printed.buckets.map(bucket => bucket.1)
}

fn read_histogram(rows: [Str], edit printed: Expected) {
  device_name = rows[0].cut(':').0
  var total = 0
  for row in rows[min(2, rows.size)..] {
    cells = row.words().list()
    (bucket, count) = (number(cells[0]), number(cells[2]))
    expect cells[1] == "{if bucket == 0 { 0 } else { 2.pow(bucket) }}-{2.pow(bucket + 1) - 1}"
    expect row.contains("#") == (count > 0)
    printed.buckets.grow_by(count, (device_name, bucket))
    total += count
  }

  expect rows[0].starts_with("{device_name}: {total} clean pair")
}

fn read_anomalies(section: Str, written: [Written], edit printed: Expected) {
  rows = section.lines()
  expect rows[0].starts_with("{rows.size - 1} anomal")
  for row in rows[1..] {
    words = row.words().list()
    line = number(words[1].trim_suffix(":"))
    printed.anomalies.push((line, words[2].trim_suffix(":")))
    if written[line - 1] is :record(time, disk, tag, _) {
      expect row.contains(": {disk.name} tag {tag.name} at {time} ns")
    }

    if written[line - 1] is :gap(disk) {
      expect row.ends_with(": gap: {disk?.name else "all devices"}")
    }
  }
}

fn number(text: Str) -> Size { text.parse_digits(10) else panic("expected a number") }
