fn collect(pieces: [Str]) -> Collector {
  var collector = Collector.new()
  for piece in pieces { collector.add(piece) }
  collector.finish()
  collector
}

test "a request pairs across pieces, and the last line needs no newline" {
  collector = collect(["1000 sda 7 sub", "mit\n50", "00 sda 7 complete"])
  expect collector.devices["sda"].histogram.counts[2] == 1
  expect collector.anomalies.is_empty() and collector.line_count == 2
}

test "devices don't share tags" {
  collector = collect(["1 sda 7 submit\n2 sdb 7 complete\n"])
  expect collector.anomalies == [
    :orphan_completion(Subject { device: "sdb", tag: "7", stamp: Stamp { line: 2, time: 2 } }),
    :open_request(Subject { device: "sda", tag: "7", stamp: Stamp { line: 1, time: 1 } }),
  ]
}

// With so few devices and tags, generated records often meet.
type Disk = sda | sdb
type Tag = a | b
data Traced { time: u16, disk: Disk, tag: Tag, kind: device.Kind }
type Line = traced(Traced) | request(Disk, Tag, start: u16, latency: u32) | comment | junk

// Returns the trace's text, and the record on each of its lines.
fn write_trace(generated: [Line]) -> (Text, List<Written>) {
  var text = "", written = List<Written>()
  for line in generated {
    match line {
      :traced(it) => written.push(:record(Int(it.time), it.disk, it.tag, it.kind))
      :request(disk, tag, start, latency) => {
        written.push(:record(Int(start), disk, tag, :submit))
        written.push(:record(Int(start) + latency, disk, tag, :complete))
      }
      :comment => written.push(:comment)
      :junk => written.push(:junk)
    }
  }

  for line in written {
    text.add(match line {
      :record(time, disk, tag, kind) => "{time} {disk.name} {tag.name} {kind.name}\n"
      :comment => "# é\r\n"
      :junk => "1 sda a\n"
    })
  }

  (text, written)
}

type Written = record(Int, Disk, Tag, device.Kind) | comment | junk

data Findings { buckets: List<(Text, Int)> = [], anomalies: List<(Int, Text)> = [] }

// A plain model of the spec. It takes one tag at a time, and cuts its records into the stretches
// for which the tag is busy. Only a stretch of one submit and one completion is a clean pair.
fn model(written: [Written]) -> Findings {
  var found = Findings {}
  for index, line in written {
    if line is :junk { found.anomalies.push((index + 1, "malformed")) }
  }

  for disk in Disk.all {
    for tag in Tag.all { model_tag(written, disk, tag, edit found) }
  }

  Findings { buckets: found.buckets.sorted(), anomalies: found.anomalies.sorted() }
}

fn model_tag(written: [Written], disk: Disk, tag: Tag, edit found: Findings) {
  var open_lines = List<Int>(), stretch = List<Int>()
  for index, line in written {
    :record(time, its_disk, its_tag, kind) = line else continue
    if (its_disk, its_tag) != (disk, tag) { continue }
    if kind is :submit {
      if not open_lines.is_empty() { found.anomalies.push((index + 1, "reused")) }
      open_lines.push(index + 1)
    } else if open_lines.pop() is none {
      found.anomalies.push((index + 1, "orphan"))
    }

    stretch.push(time)
    if not open_lines.is_empty() { continue }
    if stretch is [start, end] {
      if end < start {
        found.anomalies.push((index + 1, "early"))
      } else {
        found.buckets.push((disk.name, halvings((end - start) / 1000)))
      }
    }

    stretch.clear()
  }

  for line in open_lines { found.anomalies.push((line, "open")) }
}

fn halvings(number: Int) -> Int {
  if number < 2 { 0 } else { 1 + halvings(number / 2) }
}

fn findings_of(collector: Collector) -> Findings {
  var buckets = List<(Text, Int)>()
  for name, state in collector.devices {
    for bucket, count in state.histogram.counts { buckets.grow_by(count, (name, bucket)) }
  }

  anomalies: List<(Int, Text)> =
    collector.anomalies.map(anomaly => (anomaly.line(), word_for(anomaly)))
  Findings { buckets: buckets.sorted(), anomalies: anomalies.sorted() }
}

fn word_for(anomaly: Anomaly) -> Text {
  match anomaly {
    :reused_tag(_, _) => "reused"
    :orphan_completion(_) => "orphan"
    :early_completion(_, _) => "early"
    :open_request(_) => "open"
    :malformed_line(_) => "malformed"
  }
}

test "matches a plain model" (generated: List<Line>) {
  (text, written) = write_trace(generated)
  expect findings_of(collect([text])) == model(written)
}

test "where the trace is cut makes no difference" (generated: List<Line>, sizes: List<u8>) {
  (text, _) = write_trace(generated)
  var cut = Collector.new(), at = 0
  for size in sizes {
    end = min(at + size % 40, text.size)
    cut.add(text.bytes[at..end])
    at = end
  }

  cut.add(text.bytes[at..])
  cut.finish()
  whole = collect([text])
  expect findings_of(cut) == findings_of(whole) and cut.anomalies == whole.anomalies
}
