import ./device { Stamp }
import ./findings { Anomaly, Subject }
import ./model { Expected, Line, write_trace }

fn collect(pieces: [Str]) -> Findings {
  var collector = Collector.new()
  for piece in pieces { collector.add(piece) }
  collector.finish()
}

test "a request pairs across pieces, and the last line needs no newline" {
  found = collect(["1000 sda 7 sub", "mit\n50", "00 sda 7 complete"])
  expect found.devices["sda"].histogram.counts[2] == 1
  expect found.anomalies.is_empty() and found.line_count == 2
}

test "devices don't share tags" {
  found = collect(["1 sda 7 submit\n2 sdb 7 complete\n"])
  expect found.anomalies == [
    :orphan_completion(Subject { device: "sdb", tag: "7", stamp: Stamp { line: 2, time: 2 } }),
    :open_request(Subject { device: "sda", tag: "7", stamp: Stamp { line: 1, time: 1 } }),
  ]
}

fn summary_of(found: Findings) -> Expected {
  var buckets = List<(Text, Int)>()
  for name, state in found.devices {
    for bucket, count in state.histogram.counts { buckets.grow_by(count, (name, bucket)) }
  }

  anomalies: List<(Int, Text)> = found.anomalies.map(anomaly => (anomaly.line(), word_for(anomaly)))
  Expected { buckets: buckets.sorted(), anomalies: anomalies.sorted() }
}

fn word_for(anomaly: Anomaly) -> Text {
  match anomaly {
    :reused_tag(_, _) => "reused"
    :orphan_completion(_) => "orphan"
    :early_completion(_, _) => "early"
    :open_request(_) => "open"
    :malformed_line(_) => "malformed"
    :gap(_, _) => "gap"
  }
}

test "matches a plain model" (generated: List<Line>) {
  (text, written) = write_trace(generated)
  expect summary_of(collect([text])) == model.expected(written)
}

test "where the trace is cut makes no difference" (generated: List<Line>, sizes: List<u8>) {
  (text, _) = write_trace(generated)
  var collector = Collector.new()
  for piece in model.cut(text, sizes) { collector.add(piece) }
  cut = collector.finish()
  whole = collect([text])
  expect summary_of(cut) == summary_of(whole) and cut.anomalies == whole.anomalies
}
