import ./model { Expected, Line, write_trace }

fn collect(pieces: [Str]) -> Collector {
  var collector = Collector.new()
  for piece in pieces { collector.add(piece) }
  collector.finish()
  collector
}

test "a request pairs across pieces, and the last line needs no newline" {
  collector = collect(["1000 sda 7 sub", "mit\n50", "00 sda 7 complete"])
  expect collector.devices["sda"].histogram.counts[2] == 1
  expect collector.anomalies.is_empty() and collector.line_count == 2
}

test "devices don't share tags" {
  collector = collect(["1 sda 7 submit\n2 sdb 7 complete\n"])
  expect collector.anomalies == [
    :orphan_completion(Subject { device: "sdb", tag: "7", stamp: Stamp { line: 2, time: 2 } }),
    :open_request(Subject { device: "sda", tag: "7", stamp: Stamp { line: 1, time: 1 } }),
  ]
}

fn findings_of(collector: Collector) -> Expected {
  var buckets = List<(Text, Int)>()
  for name, state in collector.devices {
    for bucket, count in state.histogram.counts { buckets.grow_by(count, (name, bucket)) }
  }

  anomalies: List<(Int, Text)> =
    collector.anomalies.map(anomaly => (anomaly.line(), word_for(anomaly)))
  Expected { buckets: buckets.sorted(), anomalies: anomalies.sorted() }
}

fn word_for(anomaly: Anomaly) -> Text {
  match anomaly {
    :reused_tag(_, _) => "reused"
    :orphan_completion(_) => "orphan"
    :early_completion(_, _) => "early"
    :open_request(_) => "open"
    :malformed_line(_) => "malformed"
  }
}

test "matches a plain model" (generated: List<Line>) {
  (text, written) = write_trace(generated)
  expect findings_of(collect([text])) == model.expected(written)
}

test "where the trace is cut makes no difference" (generated: List<Line>, sizes: List<u8>) {
  (text, _) = write_trace(generated)
  var cut = Collector.new()
  for piece in model.cut(text, sizes) { cut.add(piece) }
  cut.finish()
  whole = collect([text])
  expect findings_of(cut) == findings_of(whole) and cut.anomalies == whole.anomalies
}
